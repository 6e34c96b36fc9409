// A herd of simulated moorings, whose drives are in memory and can be made to fail.

pub module

import ./devices { Drives, Slot }
import ./volume { Mooring }

pub data Drive { blocks: Map<Slot, List<u8>> = Map(), is_reachable: Bool = true }

pub type Herd {
  pub drives: List<Drive>,
  // The mooring that each fetch was sent to, and each put. This is the simulation's own record,
  // which the package's counts can be checked against.
  pub fetches: List<Mooring> = [],
  pub puts: List<Mooring> = [],
}

pub fn Herd.new(moorings: Size) -> Herd { Herd { drives: List.filled(moorings, Drive {}) } }

// Swaps a mooring's drive for an empty one.
pub fn Herd.lose_drive(edit self, mooring: Mooring) {
  require mooring < @drives.size

  @drives[mooring].blocks.clear()
}

// Flips a bit in a block, as a failing drive might. Returns false if there's nothing there to
// damage.
pub fn Herd.damage(edit self, mooring: Mooring, slot: Slot) -> Bool {
  require mooring < @drives.size

  edit block = @drives[mooring].blocks.get(slot) else return false
  if block.is_empty() { return false }
  block[block.size / 2] ^= 1
  true
}

fn Herd.answers(self, mooring: Mooring) -> Bool {
  mooring < @drives.size and @drives[mooring].is_reachable
}

pub Herd is Drives {
  fn inventory(edit self, mooring: Mooring, volume: u64) -> Drives.inventory {
    if not @answers(mooring) { return :unreachable }
    slots = @drives[mooring].blocks.keys().filter(slot => slot.volume == volume)
    :stripes(slots.map(slot => slot.stripe))
  }

  fn fetch(edit self, mooring: Mooring, slot: Slot) -> Drives.fetch {
    @fetches.push(mooring)
    if not @answers(mooring) { return :unreachable }
    if @drives[mooring].blocks.get(slot) is some(block) { :block(block) } else { :missing }
  }

  fn put(edit self, mooring: Mooring, slot: Slot, take block: List<u8>) -> Drives.put {
    @puts.push(mooring)
    if not @answers(mooring) { return :unreachable }
    @drives[mooring].blocks[slot] = block
    :stored
  }
}
