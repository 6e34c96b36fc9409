// Restarts of repairs that are long enough to write over the desk's entries many times.

import mooring { Code, Layout, Station }
import random
import mooring/devices { Slot }
import mooring/herd { Cut }
import ./helpers/setup { has_only_tallies, herd_with, readings }
import ./helpers/trial { Call, Trial, attempt }
import ./helpers/weather { rot_journal }

// No two links cost the same, so a read that's counted in place of another shows in the battery.
fn station_at(here: Size, layout: Layout) -> Station {
  var station = Station { mooring: here, effort: 0 }
  for there in 0..layout.moorings { station.link_costs[there] = u32(1 + there) }
  station
}

// A volume of 5 to 24 stripes in any code, whose losses are sometimes too many.
fn any_trial(call: Call, edit rng: random.Rng) -> Trial {
  code = Code {
    groups: 1 + rng.below(4),
    group_size: 1 + rng.below(5),
    global_parities: 1 + rng.below(4),
  }

  moorings = code.width() + rng.below(2) * rng.below(12)
  layout = Layout { code, moorings, block_size: [1, 3, 65][rng.below(3)] }
  size = (5 + rng.below(20)) * layout.stripe_size() - rng.below(2) * rng.below(layout.stripe_size())

  // In a flat calm every stripe is the same, and only its seal shows that a held block is stale.
  var (herd, volume) =
    herd_with(if rng.chance(0.2) { List.filled(size, u8(0)) } else { readings(size) }, layout)
  for _ in 0..rng.below(volume.stripes()) {
    slot = Slot { volume: volume.id, stripe: rng.below(volume.stripes()) }
    _ = herd.damage(rng.below(moorings), slot)
  }

  for _ in 0..=rng.below(code.global_parities + 1) { herd.lose_drive(rng.below(moorings)) }
  var station = station_at(rng.below(moorings + 1), layout)
  if rng.chance(0.2) { station.offline.add(rng.below(moorings)) }
  Trial.new(herd, volume, station, call)
}

// Its plans have from 4 to 12 reads, so a short one follows a long one, and some reads are local.
// A damaged block interrupts the use of the desk, and the last stripe is padded.
test "nine stripes of the default code can be cut off at every step" {
  set_time_limit(120s)
  layout = Layout { moorings: 20, block_size: 2 }
  (whole, volume) = herd_with(readings(9 * layout.stripe_size() - 5), layout)
  var herd = copy whole
  for lost in [5, 6] { herd.lose_drive(lost) }
  expect herd.damage(4, Slot { volume: volume.id, stripe: 4 })

  nine = Trial.new(herd, volume, station_at(7, layout), each(Call.all))
  expect nine.alone.drives == whole.drives
  nine.cut_at_every_step(each(Cut.all))
}

test "a repair that holds more than 64 blocks of a stripe can be cut off" {
  set_time_limit(120s)
  code = Code { groups: 2, group_size: 35, global_parities: 2 }
  layout = Layout { code, moorings: 76, block_size: 1 }
  (whole, volume) = herd_with(readings(5 * layout.stripe_size()), layout)
  var herd = copy whole
  for lost in [37, 38] { herd.lose_drive(lost) }

  wide = Trial.new(herd, volume, station_at(70, layout), each(Call.all))
  expect wide.alone.drives == whole.drives and wide.alone.fetches.size > 5 * 64
  var steps: Size = 76
  while wide.cut_at(steps, Cut.all[steps % 3]) { steps += 7 }
}

test "a long repair in any code can be cut off" (seed: Int, call: Call) {
  set_time_limit(120s)
  var rng = random.new(seed)
  long = any_trial(call, edit rng)
  var steps = long.start.drives.size
  while long.cut_at(steps, Cut.all[rng.below(3)]) { steps += 1 + rng.below(80) }
}

test "a long repair in any code can be cut off again and again" (seed: Int, call: Call) {
  set_time_limit(120s)
  var rng = random.new(seed)
  long = any_trial(call, edit rng)
  long.cut_again_and_again(150, edit rng)
}

test "a long repair can meet new losses, new links and a rotten journal when it's restarted" (
  seed: Int,
  call: Call,
) {
  set_time_limit(120s)
  layout = Layout { moorings: 20, block_size: 2 }
  (whole, volume) = herd_with(readings(23 * layout.stripe_size() - 5), layout)
  var herd = copy whole, rng = random.new(seed)
  for _ in 0..3 {
    herd.lose_drive(rng.below(20))
    herd.cut_power(20 + rng.below(300), Cut.all[rng.below(3)])
    _ = attempt(edit herd, volume, station_at(rng.below(20), layout), call)
    herd.restore_power()

    rot_journal(edit herd, 0.2, edit rng)
  }

  expect attempt(edit herd, volume, station_at(0, layout), call) is none
  expect herd.drives == whole.drives and has_only_tallies(herd)
}
