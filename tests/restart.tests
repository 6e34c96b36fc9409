// A repair that's cut off and restarted is compared with one that's left alone.

import mooring { Station, Volume }
import random
import mooring/devices { Drives, Journal, Slot }
import mooring/herd { Cut, Herd }
import ./helpers/setup { has_only_tallies, herd_with, journaled_traffic, readings, small }
import ./helpers/trial { Call, Trial, attempt }
import ./helpers/weather { rot_journal }

// Up to four lost drives and five damaged blocks, which is sometimes too many.
fn after_a_storm(edit rng: random.Rng) -> (Herd, Volume, Station) {
  var (herd, volume) = herd_with(readings(rng.between(17, 48)), small)
  for _ in 0..rng.below(6) {
    _ = herd.damage(rng.below(10), Slot { volume: volume.id, stripe: rng.below(2) })
  }

  for _ in 0..=rng.below(4) { herd.lose_drive(rng.below(10)) }
  var station = Station { mooring: rng.below(10), effort: rng.below(2) * 100_000 }
  for mooring in 0..10 { station.link_costs[mooring] = u32(rng.below(3)) }
  if rng.chance(0.2) { station.offline.add(rng.below(10)) }
  (herd, volume, station)
}

test "a repair of two drives and a damaged block can be cut off at every step" {
  var (herd, volume) = herd_with(readings(100))
  for lost in [1, 2] { herd.lose_drive(lost) }
  expect herd.damage(3, Slot { volume: volume.id, stripe: 0 })
  Trial.new(herd, volume, Station { mooring: 4 }, each(Call.all)).cut_at_every_step(each(Cut.all))
}

test "any repair can be cut off at every step" (seed: Int, call: Call) {
  set_time_limit(120s)
  var rng = random.new(seed)
  (herd, volume, station) = after_a_storm(edit rng)
  for cut in Cut.all {
    Trial.new(herd, volume, station, call).cut_at_every_step(cut)
  }
}

test "a repair can be cut off again and again" (seed: Int, call: Call) {
  var rng = random.new(seed)
  (herd, volume, station) = after_a_storm(edit rng)
  Trial.new(herd, volume, station, call).cut_again_and_again(40, edit rng)
}

test "while the power is off, the journal has the meter's count, or one read more" (
  seed: Int,
  call: Call,
) {
  var rng = random.new(seed)
  (start, volume, station) = after_a_storm(edit rng)
  for steps in 10..60 {
    var herd = copy start, at = copy station
    herd.cut_power(steps, Cut.all[rng.below(3)])
    with Drives, Journal = edit herd {
      if call is :repair {
        _ = mooring.repair(volume, edit at) catch _ { 0 }
      } else {
        _ = (mooring.salvage(volume, edit at).blocks_written) catch _ { 0 }
      }
    }

    herd.restore_power()
    counted = journaled_traffic(edit herd, volume)
    extra = (counted.remote_reads - at.traffic.remote_reads, counted.battery - at.traffic.battery)
    expect extra is (0, 0) | (1, 0..=2)
  }
}

test "a sheet or a held block that can't be right is thrown away" {
  (whole, volume) = herd_with(readings(40), small)
  var herd = copy whole
  herd.lose_drive(1)
  for ending in ["sheet-0", "sheet-1", "held-0", "held-8"] {
    herd.journal["{volume.id.hex(16)}-{ending}"] = readings(each(0, 12, 40))
  }

  expect attempt(edit herd, volume, Station { mooring: 1 }) is none
  expect herd.drives == whole.drives and has_only_tallies(herd)
}

test "another drive can be lost before the restart" (steps: u8, second: u8) {
  (whole, volume) = herd_with(readings(40), small)
  var herd = copy whole
  for lost in [1, 2] { herd.lose_drive(lost) }
  herd.cut_power(steps % 90)
  _ = attempt(edit herd, volume, Station { mooring: 1 })
  herd.restore_power()

  herd.lose_drive(second % 10)
  expect attempt(edit herd, volume, Station { mooring: 1 }) is none
  expect herd.drives == whole.drives
}

test "a journal that rots while the power is off costs reads, and not data" (steps: u8, seed: Int) {
  (whole, volume) = herd_with(readings(40), small)
  var herd = copy whole, rng = random.new(seed)
  for lost in [1, 2] { herd.lose_drive(lost) }
  herd.cut_power(steps % 90)
  _ = attempt(edit herd, volume, Station { mooring: 1 })
  herd.restore_power()

  rot_journal(edit herd, 0.5, edit rng)

  expect attempt(edit herd, volume, Station { mooring: 1 }) is none
  expect herd.drives == whole.drives
}

test "blocks for a mooring that goes offline wait in the journal until it's back" {
  (whole, volume) = herd_with(readings(40), small)
  var herd = copy whole
  for lost in [1, 2] { herd.lose_drive(lost) }
  Drives.put.answer_next(:unreachable)
  expect attempt(edit herd, volume, Station { mooring: 1 }) is some(:unreachable(_))
  herd.fetches.clear()

  expect attempt(edit herd, volume, Station { mooring: 1, offline: Set.of([2]) }) is none
  expect herd.drives[1] == whole.drives[1] and herd.drives[2].blocks.is_empty()

  expect attempt(edit herd, volume, Station { mooring: 1 }) is none
  expect herd.drives == whole.drives and herd.fetches.is_empty()
}

test "a rebuilt block that comes back from the journal damaged isn't written" {
  (whole, volume) = herd_with(readings(40), small)
  var herd = copy whole
  herd.lose_drive(1)

  // The first two loads are of the tallies. The third gets a sound block, but of another stripe.
  for _ in 0..2 { Journal.load.answer_next(:missing) }
  Journal.load.answer_next(:entry(whole.drives[1].blocks[Slot { volume: volume.id, stripe: 1 }]))
  call = each(Call.all)
  expect attempt(edit herd, volume, Station { mooring: 1 }, call) is some(:journal_failed)
  expect herd.puts.is_empty()

  expect attempt(edit herd, volume, Station { mooring: 1 }, call) is none
  expect herd.drives == whole.drives
}
