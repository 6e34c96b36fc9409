// Judges a herd by the blocks that really exist, wherever they are, and by plain linear algebra.
// It knows nothing of the journal's names or of the package's own working.

import mooring { Error, Station, Volume }
import mooring/devices { Slot }
import mooring/herd { Herd }
import ../../model { Model }
import ./setup { ship }

// A volume as it was stored. An Int that a method returns is a set of a stripe's blocks, with a bit
// for each position. A station that's left out is a ship, which has every mooring in reach.
pub data Truth { whole: Herd, volume: Volume, model: Model }

pub fn Truth.new(whole: Herd, volume: Volume) -> Truth {
  Truth { whole, volume, model: Model.new(volume.layout.code) }
}

pub fn Truth.slot(self, stripe: Size) -> Slot { Slot { volume: @volume.id, stripe } }

// The sealed block that a mooring was given.
pub fn Truth.block(self, stripe: Size, home: Size) -> read List<u8> {
  @whole.drives[home].blocks[@slot(stripe)]
}

pub fn Truth.is_sound(self, herd: Herd, stripe: Size, home: Size) -> Bool {
  herd.drives[home].blocks.get(@slot(stripe)) == @block(stripe, home)
}

pub fn Truth.all_blocks(self) -> Int { (1 << @volume.layout.code.width()) - 1 }

// The blocks whose homes pass a test.
pub fn Truth.homed(self, stripe: Size, test: fn(Size) -> Bool) -> Int {
  var set = 0
  for position in 0..@volume.layout.code.width() {
    if test(@volume.layout.home(stripe, position)) { set |= 1 << position }
  }

  set
}

pub fn Truth.in_reach(self, stripe: Size, station: Station) -> Int {
  @homed(stripe, home => not station.offline.has(home))
}

// The blocks whose moorings don't answer.
pub fn Truth.silent(self, herd: Herd, stripe: Size) -> Int {
  @homed(stripe, home => not herd.drives[home].is_reachable)
}

// The blocks that the drives in reach list.
pub fn Truth.listed(self, herd: Herd, stripe: Size, station: Station = ship()) -> Int {
  @in_reach(stripe, station) & @homed(stripe, home => herd.drives[home].blocks.has(@slot(stripe)))
}

// Those of them that are as they were stored.
pub fn Truth.sound(self, herd: Herd, stripe: Size, station: Station = ship()) -> Int {
  @in_reach(stripe, station) & @homed(stripe, home => @is_sound(herd, stripe, home))
}

// Each block is sealed with its place, so its bytes are enough to find it in the journal.
pub fn Truth.journaled(self, herd: Herd, stripe: Size) -> Int {
  @homed(stripe, home => {
    block = @block(stripe, home)
    herd.journal.any((_, entry) => entry == block)
  })
}

pub fn Truth.dropped(self, before: Herd, after: Herd, stripe: Size) -> Int {
  @journaled(before, stripe) & ~@journaled(after, stripe)
}

// The blocks that there's a sound copy of, on a drive in reach or in the journal.
pub fn Truth.survivors(self, herd: Herd, stripe: Size, station: Station = ship()) -> Int {
  @sound(herd, stripe, station) | @journaled(herd, stripe)
}

// The data blocks whose offsets in the volume pass a test.
fn Truth.data_where(self, stripe: Size, test: fn(Int) -> Bool) -> Int {
  code = @volume.layout.code
  var set = 0
  for index in 0..code.data_blocks() {
    offset = (stripe * code.data_blocks() + index) * @volume.layout.block_size
    if test(offset) { set |= 1 << code.data_position(index) }
  }

  set
}

// The blocks that hold any byte from `start` up to `end`.
pub fn Truth.holding(self, stripe: Size, start: Size, end: Size) -> Int {
  @data_where(stripe, at => max(at, start) < min(at + @volume.layout.block_size, end))
}

pub fn Truth.padding(self, stripe: Size) -> Int { @data_where(stripe, at => at >= @volume.size) }

// Says whether the `wanted` blocks follow from the `known` ones and the stripe's padding.
pub fn Truth.determines(self, stripe: Size, known: Int, wanted: Int) -> Bool {
  @model.determines(known | @padding(stripe), wanted)
}

// Says whether a stripe's data follows from its drives, without the journal.
pub fn Truth.drives_determine(self, herd: Herd, stripe: Size) -> Bool {
  @determines(stripe, @sound(herd, stripe), @all_blocks())
}

// The blocks that have to be had are those in reach, and any that are `also_wanted`.
pub fn Truth.expect_hopeless(
  self,
  herd: Herd,
  stripe: Size,
  station: Station,
  also_wanted: Int = 0,
) {
  wanted = @in_reach(stripe, station) | also_wanted
  expect not @determines(stripe, @survivors(herd, stripe, station), wanted)
}

// Expects that a repair or a salvage left no block missing, or only refused stripes that are gone.
pub fn Truth.expect_fair_ending(self, herd: Herd, outcome: Error?) {
  if outcome is some(:undetermined(stripes)) {
    for stripe in stripes { expect not @drives_determine(herd, stripe) }
  } else {
    expect outcome is none
    for at, drive in herd.drives { expect drive.blocks.size == @whole.drives[at].blocks.size }
  }
}
