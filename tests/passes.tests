// Compares a pass, however it's split or cut off, with what a look at the drives says it should do.

import mooring { Station, Volume }
import random
import mooring/devices { Drives, Journal, Slot }
import mooring/herd { Cut, Herd }
import ./helpers/expected { Expected }
import ./helpers/setup {
  has_only_records, herd_with, journaled_traffic, readings, scrub, scrub_until_cut,
}
import ./helpers/truth { Truth }
import ./helpers/weather { any_herd, any_station, batter, cut_soon }

fn cost(station: Station, from: Size) -> Size {
  if from == station.mooring { 0 } else { station.link_costs.get(from) else 1 }
}

fn any_pass(edit rng: random.Rng) -> (Herd, Volume, Station, Expected) {
  (whole, volume) = any_herd(edit rng)
  var herd = copy whole
  batter(edit herd, volume, edit rng)
  station = any_station(herd.drives.size, edit rng)
  (herd, volume, station, Expected.new(Truth.new(whole, volume), herd, station))
}

test "a pass reads, writes and reports what it should" (seed: Int) {
  var rng = random.new(seed)
  var (herd, volume, station, expected) = any_pass(edit rng)
  with Drives, Journal = edit herd {
    expect mooring.scrub(volume, edit station, 1) == expected.report()
  }

  expect herd.fetches == expected.herd.fetches and herd.puts == expected.herd.puts
  expect herd.drives == expected.herd.drives and has_only_records(herd)
  expect station.traffic.remote_reads == herd.fetches.count(from => from != station.mooring)
  expect station.traffic.battery == herd.fetches.sum(from => cost(station, from))
  expect journaled_traffic(edit herd, volume) == station.traffic
}

test "each call makes all the reads that it can pay for, and no other" (seed: Int) {
  var rng = random.new(seed)
  var (herd, volume, station, expected) = any_pass(edit rng)
  var made: Size = 0
  reads = expected.herd.fetches
  loop {
    allowance = rng.below(1 << rng.below(6))
    var left: Int = allowance
    while made < reads.size and cost(station, reads[made]) <= left {
      left -= cost(station, reads[made])
      made += 1
    }

    report = scrub(edit herd, volume, station, 1, allowance)
    expect herd.fetches == reads[..made] and report == expected.report_after(made)
    if report.is_finished { break }
  }

  expect herd.drives == expected.herd.drives and herd.puts == expected.herd.puts
}

// Each cut may repeat one read and one write, and may count one read that wasn't made.
fn Expected.expect_same_end(self, edit herd: Herd, volume: Volume, station: Station, cuts: Size) {
  expect herd.drives == @herd.drives and has_only_records(herd)
  expect @herd.fetches.size <= herd.fetches.size <= @herd.fetches.size + cuts
  expect herd.puts.size <= @herd.puts.size + cuts
  made = herd.fetches.count(from => from != station.mooring)
  expect made <= journaled_traffic(edit herd, volume).remote_reads <= made + cuts
}

test "any pass can be cut off again and again, with or without allowances" (seed: Int) {
  set_time_limit(120s)
  var rng = random.new(seed)
  var (herd, volume, station, expected) = any_pass(edit rng)
  var cuts: Size = 0
  loop {
    cut_soon(edit herd, 40 + cuts, edit rng)
    allowance = if rng.chance(0.5) { rng.below(9) } else { none }
    report = scrub_until_cut(edit herd, volume, station, 1, allowance) else {
      cuts += 1
      continue
    }

    expect report == expected.reports[report.stripes].1
    if report.is_finished { break }
  }

  expected.expect_same_end(edit herd, volume, station, cuts)
}

// The stripes are hopeless, mended, and padded. The pass before it found the second one hopeless.
test "a pass with every kind of stripe can be cut off at every step" {
  set_time_limit(120s)
  (whole, volume) = herd_with(readings(2 * 96 + 20))
  station = Station { mooring: 5, offline: Set.of([12]) }
  var start = copy whole
  for lost in 1..5 { start.lose_drive(lost) }
  expect scrub(edit start, volume, station, 0).hopeless == [0, 1]

  start.drives = whole.drives
  for lost in [0, 17] { start.lose_drive(lost) }
  for (stripe, at) in [(0, 1), (0, 2), (0, 3), (1, 4), (2, 2), (2, 9)] {
    expect start.damage(at, Slot { volume: volume.id, stripe })
  }

  expected = Expected.new(Truth.new(whole, volume), start, station)
  expect expected.report().hopeless == [0]
  cut = each(Cut.all)
  for steps in 0..1000 {
    var herd = copy start
    herd.cut_power(steps, cut)
    if scrub_until_cut(edit herd, volume, station) is not none { return }
    expect scrub(edit herd, volume, station) == expected.report()
    expected.expect_same_end(edit herd, volume, station, 1)
  }

  panic("the pass never finished")
}
