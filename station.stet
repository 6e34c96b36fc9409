// The mooring that does the work, and its meter. All traffic with the drives goes through here.

pub module

import ./devices { Drives, Slot }
import ./planner { Source }
import ./volume { Mooring, Volume }

// A read counts when it's asked for, whatever comes back.
pub data Traffic { remote_reads: Size = 0, battery: Size = 0 }

// The battery that a read takes, or none if it doesn't use the link.
internal type Price = u32?

// The totals after one more read.
internal inline fn Traffic.plus(self, price: Price) -> Traffic {
  battery = price else return self
  Traffic { remote_reads: @remote_reads + 1, battery: @battery + battery }
}

pub data Station {
  // Reads from this mooring's own drive are free. For a ship, use a number that's outside the herd.
  mooring: Mooring,
  // The battery that it takes to fetch a block from a mooring. One that isn't listed costs 1.
  link_costs: Map<Mooring, u32> = Map(),
  // These moorings are left alone: they aren't read from, and aren't repaired.
  offline: Set<Mooring> = Set(),
  // How hard the planner searches, for each pattern of losses.
  effort: Size = planner.default_effort,
  // Every remote read that was made through this value, even by a call that then failed.
  traffic: Traffic = Traffic {},
}

pub type Error =
  | undetermined(List<Size>)  // The survivors don't determine the data of these stripes.
  | unreachable(Mooring)      // Try again later.
  | journal_failed            // The journal couldn't be read or written.
  | canceled

Error is Shown {
  fn text(self) -> Text {
    match self {
      :undetermined(stripes) =>
        "too few blocks survive in {stripes.size.with_noun("stripe", "stripes")}"
      :unreachable(mooring) => "mooring {mooring} didn't answer"
      :journal_failed => "the journal couldn't be read or written"
      :canceled => "the work was canceled"
    }
  }
}

inline fn Station.link_cost(self, mooring: Mooring) -> u32 {
  // Costs are usually listed in the moorings' order, and then there's no need to hash.
  if mooring < @link_costs.size and @link_costs.key_at(mooring) == mooring {
    return @link_costs.value_at(mooring)
  }

  @link_costs.get(mooring) else 1
}

internal inline fn Station.is_offline(self, mooring: Mooring) -> Bool {
  not @offline.is_empty() and @offline.has(mooring)
}

// What it takes to read a block that's on a mooring's drive.
internal fn Station.source(self, mooring: Mooring) -> Source {
  if @is_offline(mooring) {
    :absent
  } else if mooring == @mooring {
    :local
  } else {
    :remote(@link_cost(mooring))
  }
}

internal inline fn Station.price(self, mooring: Mooring) -> Price {
  if mooring == @mooring { none } else { @link_cost(mooring) }
}

// Says whether this is `before` with these fetches added to its meter, and nothing else changed.
internal spec fn Station.has_metered(
  self,
  before: Station,
  fetches: [CallOf<Drives.fetch>],
) -> Bool {
  identical(self, Station { ..before, traffic: @traffic })
    and @traffic.remote_reads
      == before.traffic.remote_reads + fetches.count(call => call.args.mooring != before.mooring)
    and @traffic.battery
      == before.traffic.battery + fetches.sum(call => {
        if call.args.mooring == before.mooring {
          0
        } else {
          Int(before.link_costs.get(call.args.mooring) else 1)
        }
      })
}

// Reads a block from its drive, without checking its seal. Returns none if it's missing.
internal fn Station.fetch(edit self, mooring: Mooring, slot: Slot) -> List<u8>? fails Error {
  claim @has_metered(old self, Drives.fetch.calls)

  @traffic = @traffic.plus(@price(mooring))
  match take Drives.fetch(mooring, slot) {
    :block(sealed) => sealed
    :missing => none
    :unreachable | :timed_out | :malformed => fail :unreachable(mooring)
    :canceled => fail :canceled
  }
}

// The stripes that a mooring's drive has a block of.
internal fn inventory(volume: Volume, mooring: Mooring) -> List<Size> fails Error {
  match take Drives.inventory(mooring, volume.id) {
    :stripes(stripes) => stripes
    :unreachable | :timed_out | :malformed => fail :unreachable(mooring)
    :canceled => fail :canceled
  }
}

// Writes a sealed block to its drive.
internal fn put(mooring: Mooring, slot: Slot, take sealed: List<u8>) fails Error {
  match Drives.put(mooring, slot, sealed) {
    :stored => {}
    :unreachable | :timed_out | :malformed => fail :unreachable(mooring)
    :canceled => fail :canceled
  }
}
