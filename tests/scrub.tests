// The cases that the owner gave for a scrub, and others that are worth spelling out.

import mooring { Layout, ScrubReport, Station, Traffic, Volume }
import mooring/devices { Drives, Journal, Slot }
import mooring/herd { Cut, Herd }
import ./setup { has_only_records, herd_with, journaled_traffic, readings, scrub, ship }

const layout = Layout { moorings: 18, block_size: 16 }

fn three_stripes() -> (Herd, Volume) { herd_with(readings(576), layout) }

fn damage(edit herd: Herd, volume: Volume, stripe: Size, moorings: [Size]) {
  for mooring in moorings {
    expect herd.damage(mooring, Slot { volume: volume.id, stripe })
  }
}

fn counts(pairs: [(Size, Size)]) -> Map<Size, Size> { Map.of(pairs, pair => pair) }

fn all_sound() -> ScrubReport { ScrubReport { is_finished: true, stripes: 3 } }

// Drive 7 is lost, and stripe 1's block on mooring 4 is damaged.
fn worn() -> (Herd, Volume) {
  var (herd, volume) = three_stripes()
  herd.lose_drive(7)
  damage(edit herd, volume, 1, [4])
  (herd, volume)
}

fn worn_report() -> ScrubReport {
  ScrubReport { ..all_sound(), mended: 4, damaged: counts([(4, 1)]), missing: counts([(7, 3)]) }
}

fn is_as_stored(herd: Herd) -> Bool { herd.drives == three_stripes().0.drives }

test "a sound herd is read once, in order, and not written to" {
  var (herd, volume) = three_stripes()
  expect scrub(edit herd, volume) == all_sound()
  expect herd.fetches == List<Size>.filled_by(54, read => (read / 18 + read % 18) % 18)
  expect herd.puts.is_empty()
}

test "a scrub's reads from its own drive aren't counted" {
  var (herd, volume) = three_stripes(), station = Station { mooring: 5 }
  with Drives, Journal = edit herd { expect mooring.scrub(volume, edit station, 1) == all_sound() }
  expect herd.fetches.size == 54 and station.traffic == Traffic { remote_reads: 51, battery: 51 }
  expect journaled_traffic(edit herd, volume) == station.traffic
}

test "a lost drive and a damaged block are mended and reported" {
  var (herd, volume) = worn()
  expect scrub(edit herd, volume) == worn_report()
  expect herd.fetches.size == 52 and herd.puts == [7, 4, 7, 7] and is_as_stored(herd)
}

test "a hopeless stripe isn't written to, and the pass goes on" {
  var (herd, volume) = three_stripes()
  damage(edit herd, volume, 0, [0, 1, 2, 3])
  damage(edit herd, volume, 2, [9])
  damaged = counts([(0, 1), (1, 1), (2, 1), (3, 1), (9, 1)])
  expect scrub(edit herd, volume)
    == ScrubReport { ..all_sound(), mended: 1, hopeless: [0], damaged }
  expect herd.fetches.size == 59 and herd.puts == [9]
}

test "a mooring that doesn't answer stops a scrub, unless it's offline" {
  var (herd, volume) = three_stripes()
  herd.drives[6].is_reachable = false
  damage(edit herd, volume, 0, [5])
  expect scrub(edit herd, volume) fails :unreachable(6)

  expect scrub(edit herd, volume, Station { ..ship(), offline: Set.of([6]) })
    == ScrubReport { ..all_sound(), mended: 1, passed_over: 3, damaged: counts([(5, 1)]) }
  expect herd.fetches.size == 52 and herd.puts == [5]
}

test "a block that the link garbles once isn't damaged" {
  var (herd, volume) = three_stripes()
  Drives.fetch.answer_next(each(:block(readings(24)), :missing))
  expect scrub(edit herd, volume) == all_sound()
  expect Drives.fetch.calls.size == 55 and herd.puts.is_empty()
}

test "padding is never fetched, but is written again if it's missing" {
  // Positions 0 and 1 have data, and ten others have only zeros.
  (whole, volume) = herd_with(readings(17), layout)
  var herd = copy whole
  herd.lose_drive(2)
  expect scrub(edit herd, volume)
    == ScrubReport { is_finished: true, stripes: 1, mended: 1, missing: counts([(2, 1)]) }
  expect herd.fetches == [0, 1, 4, 9, 14, 15, 16, 17] and herd.drives == whole.drives
}

test "a pass over an empty volume is finished at once" {
  var (herd, volume) = herd_with([], layout)
  expect scrub(edit herd, volume) == ScrubReport { is_finished: true }
}

test "a finished pass only gives its report again, and any other number starts a new one" {
  var (herd, volume) = three_stripes()
  for _ in 0..2 {
    expect scrub(edit herd, volume) == all_sound() and herd.fetches.size == 54
  }

  expect scrub(edit herd, volume, pass: 2) == all_sound() and herd.fetches.size == 108
  expect journaled_traffic(edit herd, volume).remote_reads == 108
  expect scrub(edit herd, volume, pass: 1) == all_sound() and herd.fetches.size == 162

  herd.drives[0].is_reachable = false
  expect scrub(edit herd, volume) == all_sound()
}

test "a new pass doesn't report what the last one found" {
  var (herd, volume) = three_stripes()
  damage(edit herd, volume, 0, [0, 1, 2, 3])
  damage(edit herd, volume, 2, [2, 3, 4, 5])
  expect scrub(edit herd, volume).hopeless == [0, 2]

  herd.drives = three_stripes().0.drives
  for _ in 0..2 { expect scrub(edit herd, volume, pass: 2) == all_sound() }
}

// Returns the herd as a scrub left it, or none if the scrub was over before the cut.
fn cut_off(start: Herd, volume: Volume, steps: Size, cut: Cut) -> Herd? {
  var herd = copy start
  herd.cut_power(steps, cut)
  _ = scrub(edit herd, volume) catch _ {
    expect herd.restore_power()
    return herd
  }

  expect not herd.restore_power()
  none
}

test "a scrub can be cut off at every step" {
  (start, volume) = worn()
  (whole, cut) = (three_stripes().0, each(Cut.all))
  var steps: Size = 0
  while cut_off(start, volume, steps, cut) is some(stopped) {
    var herd = copy stopped
    expect scrub(edit herd, volume) == worn_report()
    expect herd.drives == whole.drives and herd.fetches.size <= 53 and has_only_records(herd)
    steps += 1
  }

  expect steps > 52
}

test "each call stops at its allowance, and reports the stripes that are finished" {
  var (herd, volume) = worn()
  expect scrub(edit herd, volume, allowance: 20)
    == ScrubReport { stripes: 1, mended: 1, missing: counts([(7, 1)]) }
  expect herd.fetches.size == 20
  expect scrub(edit herd, volume, allowance: 20)
    == ScrubReport { stripes: 2, mended: 3, damaged: counts([(4, 1)]), missing: counts([(7, 2)]) }
  expect herd.fetches.size == 40
  expect scrub(edit herd, volume, allowance: 20) == worn_report()
  expect herd.fetches.size == 52 and is_as_stored(herd)
}

test "a pass can be made one read at a time" {
  var (herd, volume) = worn()
  for call in 1..52 {
    expect not scrub(edit herd, volume, allowance: 1).is_finished and herd.fetches.size == call
  }

  expect scrub(edit herd, volume, allowance: 1) == worn_report()
  expect herd.fetches.size == 52 and is_as_stored(herd)
}

test "a read that the allowance can't pay for holds the pass up" {
  var (herd, volume) = three_stripes()
  var station = Station { ..ship(), link_costs: Map.of_pairs([(2, 5)]) }
  for _ in 0..2 {
    expect scrub(edit herd, volume, station, allowance: 4) == ScrubReport {}
    expect herd.fetches == [0, 1]
  }

  with Drives, Journal = edit herd { expect mooring.scrub(volume, edit station, 1) == all_sound() }
  expect station.traffic == Traffic { remote_reads: 52, battery: 64 }
}

test "an allowance is for one call, whatever the meter says, and free reads need none" {
  var (herd, volume) = three_stripes()
  traffic = Traffic { remote_reads: 70, battery: 70 }
  station = Station { mooring: 0, link_costs: Map.of_pairs([(1, 0)]), traffic }
  expect scrub(edit herd, volume, station, allowance: 0) == ScrubReport {}
  expect herd.fetches == [0, 1]
  expect scrub(edit herd, volume, station, allowance: 2) == ScrubReport {}
  expect herd.fetches == [0, 1, 2, 3]
}
