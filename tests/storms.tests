// Judges a repair by what's really on the drives, whatever its journal remembers.

import mooring { Station }
import random
import ./helpers/trial { Call, attempt }
import ./helpers/truth { Truth }
import ./helpers/weather { any_herd, batter, cut_soon }

test "whatever earlier runs left in the journal, a repair only refuses data that's gone" (
  seed: Int,
  call: Call,
) {
  var rng = random.new(seed)
  (whole, volume) = any_herd(edit rng)
  truth = Truth.new(whole, volume)
  var herd = copy whole
  for _ in 0..20 {
    // Another station mends all the drives, or else the new losses add to the old.
    if rng.chance(0.8) { herd.drives = whole.drives }
    batter(edit herd, volume, edit rng)
    if rng.chance(0.6) { cut_soon(edit herd, 60, edit rng) }

    outcome = attempt(edit herd, volume, Station { mooring: rng.below(herd.drives.size) }, call)
    if not herd.restore_power() { truth.expect_fair_ending(herd, outcome) }
  }
}

test "whatever earlier runs left in the journal, a restarted repair ends like one left alone" (
  seed: Int,
  call: Call,
) {
  set_time_limit(120s)
  var rng = random.new(seed)
  (whole, volume) = any_herd(edit rng)
  var start = copy whole
  for _ in 0..4 {
    start.drives = whole.drives
    batter(edit start, volume, edit rng)
    station = Station { mooring: rng.below(start.drives.size), effort: 0 }
    var alone = copy start
    ending = attempt(edit alone, volume, station, call)

    // The journal of one of these cuts is the next round's.
    var next = copy start
    for _ in 0..8 {
      var herd = copy start
      cut_soon(edit herd, 120, edit rng)
      _ = attempt(edit herd, volume, station, call)
      herd.restore_power()
      next = copy herd
      expect attempt(edit herd, volume, station, call) == ending
      expect herd.drives == alone.drives
    }

    start = next
  }
}
