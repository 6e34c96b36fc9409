// Judges a repair by what's really on the drives, whatever its journal remembers.

import mooring { Code, Error, Layout, Station, Volume }
import random
import mooring/devices { Slot }
import mooring/herd { Cut, Herd }
import ../model { Model }
import ./setup { herd_with, readings }
import ./trial { Call, attempt }

// Up to 12 stripes in any small code.
pub fn any_herd(edit rng: random.Rng, block_size: Size = 3) -> (Herd, Volume) {
  (groups, group_size) = (1 + rng.below(3), 1 + rng.below(4))
  code = Code { groups, group_size, global_parities: 1 + rng.below(2) }
  layout = Layout { code, moorings: code.width() + rng.below(3), block_size }
  herd_with(readings(1 + rng.below(12 * layout.stripe_size())), layout)
}

// Loses drives and damages blocks, and sometimes too many.
pub fn batter(edit herd: Herd, volume: Volume, edit rng: random.Rng) {
  for _ in 0..rng.below(5) { herd.lose_drive(rng.below(herd.drives.size)) }
  for _ in 0..rng.below(3 * volume.stripes()) {
    slot = Slot { volume: volume.id, stripe: rng.below(volume.stripes()) }
    _ = herd.damage(rng.below(herd.drives.size), slot)
  }
}

// Says whether a stripe's data follows from its padding and the blocks that are as in `whole`.
pub fn survives(whole: Herd, herd: Herd, volume: Volume, stripe: Size) -> Bool {
  (layout, code, slot) = (volume.layout, volume.layout.code, Slot { volume: volume.id, stripe })
  var known = 0
  for position in 0..code.width() {
    home = layout.home(stripe, position)
    if herd.drives[home].blocks.get(slot) == whole.drives[home].blocks.get(slot) {
      known |= 1 << position
    }
  }

  for index in volume.size_of(stripe).ceil_div(layout.block_size)..code.data_blocks() {
    known |= 1 << code.data_position(index)
  }

  Model.new(code).determines(known, (1 << code.width()) - 1)
}

// Expects that a repair or a salvage left no block missing, or only refused stripes that are gone.
pub fn expect_fair_ending(whole: Herd, herd: Herd, volume: Volume, outcome: Error?) {
  if outcome is some(:undetermined(stripes)) {
    for stripe in stripes { expect not survives(whole, herd, volume, stripe) }
  } else {
    expect outcome is none
    for at, drive in herd.drives { expect drive.blocks.size == whole.drives[at].blocks.size }
  }
}

test "whatever earlier runs left in the journal, a repair only refuses data that's gone" (
  seed: Int,
  call: Call,
) {
  var rng = random.new(seed)
  (whole, volume) = any_herd(edit rng)
  var herd = copy whole
  for _ in 0..20 {
    // Another station mends all the drives, or else the new losses add to the old.
    if rng.chance(0.8) { herd.drives = whole.drives }
    batter(edit herd, volume, edit rng)
    if rng.chance(0.6) {
      herd.cut_power(herd.drives.size + rng.below(60), Cut.all[rng.below(3)])
    }

    outcome = attempt(edit herd, volume, Station { mooring: rng.below(herd.drives.size) }, call)
    if not herd.restore_power() { expect_fair_ending(whole, herd, volume, outcome) }
  }
}

test "whatever earlier runs left in the journal, a restarted repair ends like one left alone" (
  seed: Int,
  call: Call,
) {
  set_time_limit(120s)
  var rng = random.new(seed)
  (whole, volume) = any_herd(edit rng)
  var start = copy whole
  for _ in 0..4 {
    start.drives = whole.drives
    batter(edit start, volume, edit rng)
    station = Station { mooring: rng.below(start.drives.size), effort: 0 }
    var alone = copy start
    ending = attempt(edit alone, volume, station, call)

    // The journal of one of these cuts is the next round's.
    var next = copy start
    for _ in 0..8 {
      var herd = copy start
      herd.cut_power(herd.drives.size + rng.below(120), Cut.all[rng.below(3)])
      _ = attempt(edit herd, volume, station, call)
      herd.restore_power()
      next = copy herd
      expect attempt(edit herd, volume, station, call) == ending
      expect herd.drives == alone.drives
    }

    start = next
  }
}
