// Judges a herd by the blocks that really exist, wherever they are, and by plain linear algebra.
// It knows nothing of the journal's names or of the package's own working.

import mooring { Error, Station, Volume }
import mooring/devices { Slot }
import mooring/herd { Herd }
import ../../model { Model }

// A volume as it was stored. Its methods return positions in a stripe, with a bit for each.
pub data Truth { whole: Herd, volume: Volume, model: Model }

pub fn Truth.new(whole: Herd, volume: Volume) -> Truth {
  Truth { whole, volume, model: Model.new(volume.layout.code) }
}

// The test is given each block's home, slot and sealed bytes.
pub fn Truth.blocks_where(self, stripe: Size, test: fn(Size, Slot, List<u8>) -> Bool) -> Int {
  slot = Slot { volume: @volume.id, stripe }
  var set = 0
  for position in 0..@volume.layout.code.width() {
    home = @volume.layout.home(stripe, position)
    if test(home, slot, @whole.drives[home].blocks[slot]) { set |= 1 << position }
  }

  set
}

pub fn Truth.journaled(self, herd: Herd, stripe: Size) -> Int {
  @blocks_where(stripe, (_, _, block) => herd.journal.any((_, entry) => entry == block))
}

pub fn Truth.dropped(self, before: Herd, after: Herd, stripe: Size) -> Int {
  @journaled(before, stripe) & ~@journaled(after, stripe)
}

// The blocks that the drives in reach list.
pub fn Truth.listed(self, herd: Herd, stripe: Size, station: Station) -> Int {
  @blocks_where(stripe, (home, slot, _) => {
    not station.offline.has(home) and herd.drives[home].blocks.has(slot)
  })
}

pub fn Truth.sound(self, herd: Herd, stripe: Size, station: Station) -> Int {
  @blocks_where(stripe, (home, slot, block) => {
    not station.offline.has(home) and herd.drives[home].blocks.get(slot) == block
  })
}

pub fn Truth.padding(self, stripe: Size) -> Int {
  (code, block_size) = (@volume.layout.code, @volume.layout.block_size)
  var set = 0
  for index in @volume.size_of(stripe).ceil_div(block_size)..code.data_blocks() {
    set |= 1 << code.data_position(index)
  }

  set
}

pub fn Truth.expect_hopeless(self, herd: Herd, stripe: Size, station: Station) {
  known = @sound(herd, stripe, station) | @journaled(herd, stripe) | @padding(stripe)
  in_reach = @listed(@whole, stripe, station)
  expect not @model.determines(known, in_reach)
}

// Says whether a stripe's data follows from its padding and the blocks that are as in `whole`.
pub fn survives(whole: Herd, herd: Herd, volume: Volume, stripe: Size) -> Bool {
  (layout, code, slot) = (volume.layout, volume.layout.code, Slot { volume: volume.id, stripe })
  var known = 0
  for position in 0..code.width() {
    home = layout.home(stripe, position)
    if herd.drives[home].blocks.get(slot) == whole.drives[home].blocks.get(slot) {
      known |= 1 << position
    }
  }

  for index in volume.size_of(stripe).ceil_div(layout.block_size)..code.data_blocks() {
    known |= 1 << code.data_position(index)
  }

  Model.new(code).determines(known, (1 << code.width()) - 1)
}

// Expects that a repair or a salvage left no block missing, or only refused stripes that are gone.
pub fn expect_fair_ending(whole: Herd, herd: Herd, volume: Volume, outcome: Error?) {
  if outcome is some(:undetermined(stripes)) {
    for stripe in stripes { expect not survives(whole, herd, volume, stripe) }
  } else {
    expect outcome is none
    for at, drive in herd.drives { expect drive.blocks.size == whole.drives[at].blocks.size }
  }
}
