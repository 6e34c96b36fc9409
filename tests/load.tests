import mooring { Station, Traffic, Volume }
import random
import mooring/devices { Drives, Slot }
import mooring/herd { Herd }
import ./helpers/setup { herd_with, layout, readings }
import ./helpers/truth { Truth }

fn load(edit herd: Herd, volume: Volume) -> List<u8> {
  var station = Station { mooring: 17 }
  with Drives = edit herd { mooring.load(volume, edit station) }
}

test "data of any size reads back" {
  data = readings(each(0, 1, 7, 8, 9, 95, 96, 97, 2000))
  var (herd, volume) = herd_with(data)
  expect load(edit herd, volume) == data
  expect herd.fetches.size == data.size.ceil_div(8)
}

test "volumes share a herd without disturbing each other" {
  var (herd, first) = herd_with("swell")
  second = with Drives = edit herd { mooring.store(layout, "storm") }
  expect load(edit herd, first) == "swell".bytes and load(edit herd, second) == "storm".bytes
}

test "a lost drive, a silent mooring and a damaged block are worked around" (a: u8, b: u8, c: u8) {
  data = readings(1000)
  var (herd, volume) = herd_with(data)
  expect herd.damage(c % 18, Slot { volume: volume.id, stripe: 2 })
  herd.lose_drive(a % 18)
  herd.drives[b % 18].is_reachable = false
  expect load(edit herd, volume) == data
  expect herd.fetches.count(from => from == b % 18) <= 1
  expect herd.puts.is_empty()
}

test "data that's gone is told apart from data that's out of reach" {
  var (herd, volume) = herd_with(readings(96))
  for lost in 0..3 { herd.lose_drive(lost) }
  herd.drives[3].is_reachable = false
  expect load(edit herd, volume) fails :unreachable(3)

  herd.drives[3].is_reachable = true
  herd.lose_drive(3)
  expect load(edit herd, volume) fails :undetermined([0])
}

test "the zeros after the end of the data count as survivors" {
  var (herd, volume) = herd_with("tide")
  for lost in 0..17 {
    if lost != 15 { herd.lose_drive(lost) }
  }

  expect load(edit herd, volume) == "tide".bytes
}

test "remote reads are counted and priced, and the station's own drive is free" {
  var (herd, volume) = herd_with(readings(96))
  var station = Station { mooring: 0, link_costs: Map.of_pairs([(1, 10)]), offline: Set.of([2]) }
  with Drives = edit herd { _ = mooring.load(volume, edit station) }
  expect not herd.fetches.has(2)
  expect station.traffic == Traffic { remote_reads: 11, battery: 20 }
}

test "a cancel stops a load, and isn't taken for a lost block" {
  var (herd, volume) = herd_with(readings(96))
  var station = Station { mooring: 17 }
  Drives.fetch.answer_next(:canceled)
  with Drives = edit herd { expect mooring.load(volume, edit station) fails :canceled }
}

test "moorings that each miss one call don't add up to a stripe that's out of reach" {
  data = readings(2 * 96)
  var (herd, volume) = herd_with(data)
  for _ in 0..4 { Drives.fetch.answer_next(:unreachable) }
  expect load(edit herd, volume) == data
}

test "a block that the link garbles once doesn't cost its stripe" {
  data = readings(96)
  var (herd, volume) = herd_with(data)
  for lost in 1..4 { herd.lose_drive(lost) }
  Drives.fetch.answer_next(:block(readings(16)))
  expect load(edit herd, volume) == data
}

test "a block that came garbled, and then didn't come, is only out of reach" {
  var (herd, volume) = herd_with(readings(96))
  for lost in 1..4 { herd.lose_drive(lost) }
  herd.drives[0].is_reachable = false
  Drives.fetch.answer_next(:block(readings(16)))
  expect load(edit herd, volume) fails :unreachable(0)
}

test "data that's gone is reported, even if a mooring that couldn't help is silent" {
  var (herd, volume) = herd_with(readings(96))
  for lost in 0..4 { herd.lose_drive(lost) }
  herd.drives[7].is_reachable = false
  expect load(edit herd, volume) fails :undetermined([0])
}

test "a load only says to try later while the silent moorings could still help" (seed: Int) {
  data = readings(96)
  var (herd, volume) = herd_with(data), rng = random.new(seed)
  truth = Truth.new(herd, volume)
  for edit drive in herd.drives {
    if rng.chance(0.2) { drive.blocks.clear() }
    drive.is_reachable = rng.chance(0.85)
  }

  loaded = load(edit herd, volume) catch e {
    (sound, silent) = (truth.sound(herd, 0), truth.silent(herd, 0))
    asked = truth.homed(0, home => herd.fetches.has(home))
    possible = sound | silent | (truth.all_blocks() & ~asked)
    expect not truth.determines(0, sound & ~silent, truth.all_blocks())
    if truth.determines(0, possible, truth.all_blocks()) {
      expect e is :unreachable(at) and not herd.drives[at].is_reachable
    } else {
      expect e == :undetermined([0])
    }

    return
  }

  expect loaded == data
}
