// Where one stripe's blocks live, and how they're sealed.

import ../devices { Drives, Slot }
import ../station { Error, Station }
import ../volume { Layout, Mooring, Seals, StripeSeals, Volume }
import ./positions { Positions }

pub type Site {
  pub readonly layout: Layout,
  pub readonly slot: Slot,
  pub readonly first_home: Mooring,
  pub readonly seals: StripeSeals,
}
  claim @first_home == @layout.home(@slot.stripe, 0)

pub fn Site.new(volume: Volume, seals: Seals, stripe: Size) -> Site {
  claim result.layout == volume.layout and result.slot == Slot { volume: volume.id, stripe }

  Site {
    layout: volume.layout,
    slot: Slot { volume: volume.id, stripe },
    first_home: volume.layout.home(stripe, 0),
    seals: seals.of(stripe),
  }
}

pub inline fn Site.home(self, position: Size) -> Mooring {
  require position < @layout.code.width()
  claim result == @layout.home(@slot.stripe, position)

  @layout.home_after(@first_home, position)
}

// The positions whose moorings are offline.
pub fn Site.offline(self, station: Station) -> Positions {
  var found = Positions.empty()
  for position in 0..@layout.code.width() {
    if station.is_offline(@home(position)) { found.add(position) }
  }

  found
}

// Reads a sealed block from its drive. Returns none if it's missing or damaged.
pub inline fn Site.fetch(self, position: Size, edit station: Station) -> List<u8>? fails Error {
  claim before Drives.fetch(from, slot) {
    position < @layout.code.width()
      and from == @layout.home(@slot.stripe, position)
      and slot == @slot
  }

  claim if succeeds and result is some(block) { @seals.is_sound(position, block) }

  sealed = try station.fetch(@home(position), @slot)
  if @seals.is_sound(position, sealed) { sealed } else { none }
}

// The blocks past the end of the data, which are known to be zeros.
pub fn padding(volume: Volume, stripe: Size) -> Positions {
  var found = Positions.empty()
  (code, size) = (volume.layout.code, volume.layout.stripe_size())
  if (stripe + 1) * size <= volume.size { return found }
  for index in volume.size_of(stripe).ceil_div(volume.layout.block_size)..code.data_blocks() {
    found.add(code.data_position(index))
  }

  found
}
