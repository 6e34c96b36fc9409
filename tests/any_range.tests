// Judges a range's bytes, failure and reads by what's really on the drives, and plain algebra.

import mooring { Error, Station, Traffic, Volume }
import random
import mooring/devices { Drives, Slot }
import mooring/herd { Herd }
import ../model { Model, positions }
import ./helpers/links { Fault, Spoiler, Tap }
import ./helpers/setup { readings }
import ./helpers/weather { any_herd, batter }

type Scene { whole: Herd, herd: Herd, volume: Volume, station: Station, model: Model }

fn any_scene(edit rng: random.Rng) -> Scene {
  block_size: Size = [1, 3, 70][rng.below(3)]
  (whole, volume) = any_herd(edit rng, block_size)
  var herd = copy whole, station = Station { mooring: rng.below(whole.drives.size + 1) }
  station.effort = rng.below(3) * 500
  for _ in 0..rng.below(3) { batter(edit herd, volume, edit rng) }
  trouble = [0.0, 0.05, 0.2][rng.below(3)]
  for at, edit drive in herd.drives {
    drive.is_reachable = not rng.chance(trouble)
    if rng.chance(trouble) { station.offline.add(at) }
    station.link_costs[at] = u32(rng.below(4))
  }

  Scene { whole, herd, volume, station, model: Model.new(volume.layout.code) }
}

// The positions of a stripe whose homes pass a test, with a bit for each.
fn Scene.homed(self, stripe: Size, test: fn(Size) -> Bool) -> Int {
  var set = 0
  for position in 0..@volume.layout.code.width() {
    if test(@volume.layout.home(stripe, position)) { set |= 1 << position }
  }

  set
}

// The positions of a stripe that hold any byte from `start` up to `end`, and those of its padding.
fn Scene.needed_and_padding(self, stripe: Size, start: Size, end: Size) -> (Int, Int) {
  (code, block_size) = (@volume.layout.code, @volume.layout.block_size)
  var needed = 0, padding = 0
  for index in 0..code.data_blocks() {
    at = (stripe * code.data_blocks() + index) * block_size
    if max(at, start) < min(at + block_size, end) { needed |= 1 << code.data_position(index) }
    if at >= @volume.size { padding |= 1 << code.data_position(index) }
  }

  (needed, padding)
}

fn Scene.expect_fair_range(self, start: Size, count: Size) {
  var herd = copy @herd, station = copy @station, tap = Tap {}, error: Error? = none
  loaded = with Drives = edit herd {
    with Drives = edit tap {
      mooring.load_range(@volume, edit station, start, count) catch e {
        error = e
        []
      }
    }
  }

  end = min(start + count, @volume.size)
  if error is none {
    expect loaded == readings(@volume.size)[min(start, end)..end]
  }

  expect herd.puts.is_empty() and not herd.fetches.any(from => station.offline.has(from))
  expect tap.most_for_a_block() <= 2
  remote = herd.fetches.filter(from => from != station.mooring)
  battery = remote.sum(from => Int(station.link_costs[from]))
  expect station.traffic == Traffic { remote_reads: remote.size, battery }

  for stripe in 0..@volume.stripes() {
    if @stops_at(stripe, start, end, tap, error) {
      expect tap.asked.all(read => read.0 <= stripe)
      return
    }
  }

  expect error is none
}

// Checks a stripe's reads. If its part of the range can't be had, this checks the call's error too.
fn Scene.stops_at(self, stripe: Size, start: Size, end: Size, tap: Tap, error: Error?) -> Bool {
  (code, slot) = (@volume.layout.code, Slot { volume: @volume.id, stripe })
  (needed, padding) = @needed_and_padding(stripe, start, end)
  asked = @homed(stripe, home => tap.asked.has((stripe, home)))
  silent = @homed(stripe, home => not @herd.drives[home].is_reachable)
  survivors = @homed(stripe, home => {
    not @station.offline.has(home)
      and @herd.drives[home].blocks.get(slot) == @whole.drives[home].blocks.get(slot)
  })

  known = (survivors & ~silent) | padding
  lost = positions(needed & ~known)
  expect (asked & padding) == 0
  if lost.is_empty() { expect asked == needed }
  if lost is [only] {
    rest = code.members(code.group_of(only)).sum(position => 1 << position) - (1 << only)
    if (rest & ~known) == 0 { expect (asked & ~needed) == (rest & ~needed & ~padding) }
  }

  if @model.determines(known, needed) {
    expect tap.asked.count(read => read.0 == stripe) == positions(asked).size
    return false
  }

  if error is some(:unreachable(home)) {
    expect not @herd.drives[home].is_reachable and tap.asked.has((stripe, home))
    online = @homed(stripe, at => not @station.offline.has(at))
    expect @model.determines(known | (online & (silent | ~asked)), needed)
  } else {
    expect error == :undetermined([stripe])
    expect not @model.determines(survivors | padding, needed)
  }

  true
}

test "any range is loaded if the survivors determine it, with no needless read" (seed: Int) {
  var rng = random.new(seed)
  scene = any_scene(edit rng)
  (size, layout) = (scene.volume.size, scene.volume.layout)
  for most in [2 * layout.block_size, 2 * layout.stripe_size(), size + 2] {
    for _ in 0..3 {
      scene.expect_fair_range(rng.below(size + 2), rng.below(most + 1))
    }
  }
}

// Returns a range's bytes, unless it fails, and the reads that it made.
fn Scene.load_through(self, take spoiler: Spoiler, start: Size, count: Size) -> (List<u8>?, Tap) {
  var herd = copy @herd, station = copy @station, tap = Tap {}
  loaded = with Drives = edit herd {
    with Drives = edit spoiler {
      with Drives = edit tap {
        some(mooring.load_range(@volume, edit station, start, count)) catch _ { none }
      }
    }
  }

  (loaded, tap)
}

test "whichever one read is garbled or dropped, a range gives the same bytes" (
  seed: Int,
  fault: Fault,
) {
  set_time_limit(120s)
  var rng = random.new(seed)
  scene = any_scene(edit rng)
  (start, count) = (rng.below(scene.volume.size), rng.below(3 * scene.volume.layout.stripe_size()))
  (expected, perfect) = scene.load_through(Spoiler { target: none, fault }, start, count)
  for target in perfect.asked {
    (loaded, tap) = scene.load_through(Spoiler { target, fault }, start, count)
    expect loaded == expected and tap.most_for_a_block() <= 2
  }
}
