// Judges a range's bytes, failure and reads by what's really on the drives, and plain algebra.

import mooring { Error, Station, Traffic }
import random
import mooring/devices { Drives }
import mooring/herd { Herd }
import ../model { positions }
import ./helpers/links { Fault, Spoiler, Tap }
import ./helpers/setup { readings }
import ./helpers/truth { Truth }
import ./helpers/weather { any_effort, any_herd, batter }

// A herd that has come to some harm, and the station that loads from it.
type Scene { truth: Truth, herd: Herd, station: Station }

fn any_scene(edit rng: random.Rng) -> Scene {
  block_size: Size = [1, 3, 70][rng.below(3)]
  (whole, volume) = any_herd(edit rng, block_size)
  var herd = copy whole, station = Station { mooring: rng.below(whole.drives.size + 1) }
  station.effort = any_effort(edit rng)
  for _ in 0..rng.below(3) { batter(edit herd, volume, edit rng) }
  trouble = [0.0, 0.05, 0.2][rng.below(3)]
  for at, edit drive in herd.drives {
    drive.is_reachable = not rng.chance(trouble)
    if rng.chance(trouble) { station.offline.add(at) }
    station.link_costs[at] = u32(rng.below(4))
  }

  Scene { truth: Truth.new(whole, volume), herd, station }
}

fn Scene.expect_fair_range(self, start: Size, count: Size) {
  var herd = copy @herd, station = copy @station, tap = Tap {}, error: Error? = none
  loaded = with Drives = edit herd {
    with Drives = edit tap {
      mooring.load_range(@truth.volume, edit station, start, count) catch e {
        error = e
        []
      }
    }
  }

  end = min(start + count, @truth.volume.size)
  if error is none {
    expect loaded == readings(@truth.volume.size)[min(start, end)..end]
  }

  expect herd.puts.is_empty() and not herd.fetches.any(from => station.offline.has(from))
  expect tap.most_for_a_block() <= 2
  remote = herd.fetches.filter(from => from != station.mooring)
  battery = remote.sum(from => Int(station.link_costs[from]))
  expect station.traffic == Traffic { remote_reads: remote.size, battery }

  for stripe in 0..@truth.volume.stripes() {
    if @stops_at(stripe, start, end, tap, error) {
      expect tap.asked.all(read => read.0 <= stripe)
      return
    }
  }

  expect error is none
}

// Checks a stripe's reads. If its part of the range can't be had, this checks the call's error too.
fn Scene.stops_at(self, stripe: Size, start: Size, end: Size, tap: Tap, error: Error?) -> Bool {
  (code, padding) = (@truth.volume.layout.code, @truth.padding(stripe))
  needed = @truth.holding(stripe, start, end)
  asked = @truth.homed(stripe, home => tap.asked.has((stripe, home)))
  (sound, silent) = (@truth.sound(@herd, stripe, @station), @truth.silent(@herd, stripe))

  known = (sound & ~silent) | padding
  lost = positions(needed & ~known)
  expect (asked & padding) == 0
  if lost.is_empty() { expect asked == needed }
  if lost is [only] {
    rest = code.members(code.group_of(only)).sum(position => 1 << position) - (1 << only)
    if (rest & ~known) == 0 { expect (asked & ~needed) == (rest & ~needed & ~padding) }
  }

  if @truth.determines(stripe, known, needed) {
    expect tap.asked.count(read => read.0 == stripe) == positions(asked).size
    return false
  }

  if error is some(:unreachable(home)) {
    expect not @herd.drives[home].is_reachable and tap.asked.has((stripe, home))
    in_reach = @truth.in_reach(stripe, @station)
    expect @truth.determines(stripe, known | (in_reach & (silent | ~asked)), needed)
  } else {
    expect error == :undetermined([stripe])
    expect not @truth.determines(stripe, sound, needed)
  }

  true
}

test "any range is loaded if the survivors determine it, with no needless read" (seed: Int) {
  var rng = random.new(seed)
  scene = any_scene(edit rng)
  (size, layout) = (scene.truth.volume.size, scene.truth.volume.layout)
  for most in [2 * layout.block_size, 2 * layout.stripe_size(), size + 2] {
    for _ in 0..3 {
      scene.expect_fair_range(rng.below(size + 2), rng.below(most + 1))
    }
  }
}

// Returns a range's bytes, unless it fails, and the reads that it made.
fn Scene.load_through(self, take spoiler: Spoiler, start: Size, count: Size) -> (List<u8>?, Tap) {
  var herd = copy @herd, station = copy @station, tap = Tap {}
  loaded = with Drives = edit herd {
    with Drives = edit spoiler {
      with Drives = edit tap {
        some(mooring.load_range(@truth.volume, edit station, start, count)) catch _ { none }
      }
    }
  }

  (loaded, tap)
}

test "whichever one read is garbled or dropped, a range gives the same bytes" (
  seed: Int,
  fault: Fault,
) {
  set_time_limit(120s)
  var rng = random.new(seed)
  scene = any_scene(edit rng)
  volume = scene.truth.volume
  (start, count) = (rng.below(volume.size), rng.below(3 * volume.layout.stripe_size()))
  (expected, perfect) = scene.load_through(Spoiler { target: none, fault }, start, count)
  for target in perfect.asked {
    (loaded, tap) = scene.load_through(Spoiler { target, fault }, start, count)
    expect loaded == expected and tap.most_for_a_block() <= 2
  }
}
