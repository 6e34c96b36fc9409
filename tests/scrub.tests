// Cases of a scrub, with their reads, writes and reports spelled out.

import mooring { ScrubReport, Station, Traffic, Volume }
import mooring/devices { Drives, Journal }
import mooring/herd { Cut, Herd }
import ./helpers/setup {
  case_layout, counting_herd, damage, has_only_records, herd_with, journaled_traffic, readings,
  repair, scrub, scrub_until_cut, ship, ship_without,
}
import ./helpers/trial { Call, attempt }

fn three_stripes() -> (Herd, Volume) { herd_with(readings(576), case_layout) }

fn counts(pairs: [(Size, Size)]) -> Map<Size, Size> { Map.of(pairs, pair => pair) }

fn all_sound() -> ScrubReport { ScrubReport { is_finished: true, stripes: 3 } }

// Drive 7 is lost, and stripe 1's block on mooring 4 is damaged.
fn worn() -> (Herd, Volume) {
  var (herd, volume) = three_stripes()
  herd.lose_drive(7)
  damage(edit herd, volume, 1, [4])
  (herd, volume)
}

fn worn_report() -> ScrubReport {
  ScrubReport { ..all_sound(), mended: 4, damaged: counts([(4, 1)]), missing: counts([(7, 3)]) }
}

fn is_as_stored(herd: Herd) -> Bool { herd.drives == three_stripes().0.drives }

test "a sound herd is read once, in order, and not written to" {
  var (herd, volume) = three_stripes()
  expect scrub(edit herd, volume) == all_sound()
  expect herd.fetches == List<Size>.filled_by(54, read => (read / 18 + read % 18) % 18)
  expect herd.puts.is_empty()
}

test "a scrub's reads from its own drive aren't counted" {
  var (herd, volume) = three_stripes(), station = Station { mooring: 5 }
  with Drives, Journal = edit herd { expect mooring.scrub(volume, edit station, 1) == all_sound() }
  expect herd.fetches.size == 54 and station.traffic == Traffic { remote_reads: 51, battery: 51 }
  expect journaled_traffic(edit herd, volume) == station.traffic
}

test "a lost drive and a damaged block are mended and reported" {
  var (herd, volume) = worn()
  expect scrub(edit herd, volume) == worn_report()
  expect herd.fetches.size == 52 and herd.puts == [7, 4, 7, 7] and is_as_stored(herd)
}

test "a hopeless stripe isn't written to, and the pass goes on" {
  var (herd, volume) = three_stripes()
  damage(edit herd, volume, 0, [0, 1, 2, 3])
  damage(edit herd, volume, 2, [9])
  damaged = counts([(0, 1), (1, 1), (2, 1), (3, 1), (9, 1)])
  expect scrub(edit herd, volume)
    == ScrubReport { ..all_sound(), mended: 1, hopeless: [0], damaged }
  expect herd.fetches.size == 59 and herd.puts == [9]
}

test "a mooring that doesn't answer stops a scrub, unless it's offline" {
  var (herd, volume) = three_stripes()
  herd.drives[6].is_reachable = false
  damage(edit herd, volume, 0, [5])
  expect scrub(edit herd, volume) fails :unreachable(6)

  expect scrub(edit herd, volume, Station { ..ship(), offline: Set.of([6]) })
    == ScrubReport { ..all_sound(), mended: 1, passed_over: 3, damaged: counts([(5, 1)]) }
  expect herd.fetches.size == 52 and herd.puts == [5]
}

test "a block that the link garbles once isn't damaged" {
  var (herd, volume) = three_stripes()
  Drives.fetch.answer_next(each(:block(readings(24)), :missing))
  expect scrub(edit herd, volume) == all_sound()
  expect Drives.fetch.calls.size == 55 and herd.puts.is_empty()
}

test "padding is never fetched, but is written again if it's missing" {
  // Positions 0 and 1 have data, and ten others have only zeros.
  (whole, volume) = herd_with(readings(17), case_layout)
  var herd = copy whole
  herd.lose_drive(2)
  expect scrub(edit herd, volume)
    == ScrubReport { is_finished: true, stripes: 1, mended: 1, missing: counts([(2, 1)]) }
  expect herd.fetches == [0, 1, 4, 9, 14, 15, 16, 17] and herd.drives == whole.drives
}

test "a pass over an empty volume is finished at once" {
  var (herd, volume) = herd_with([], case_layout)
  expect scrub(edit herd, volume) == ScrubReport { is_finished: true }
}

test "a finished pass only gives its report again, and any other number starts a new one" {
  var (herd, volume) = three_stripes()
  for _ in 0..2 {
    expect scrub(edit herd, volume) == all_sound() and herd.fetches.size == 54
  }

  expect scrub(edit herd, volume, pass: 2) == all_sound() and herd.fetches.size == 108
  expect journaled_traffic(edit herd, volume).remote_reads == 108
  expect scrub(edit herd, volume, pass: 1) == all_sound() and herd.fetches.size == 162

  herd.drives[0].is_reachable = false
  expect scrub(edit herd, volume) == all_sound()
}

test "a new pass doesn't report what the last one found" {
  var (herd, volume) = three_stripes()
  damage(edit herd, volume, 0, [0, 1, 2, 3])
  damage(edit herd, volume, 2, [2, 3, 4, 5])
  expect scrub(edit herd, volume).hopeless == [0, 2]

  herd.drives = three_stripes().0.drives
  for _ in 0..2 { expect scrub(edit herd, volume, pass: 2) == all_sound() }
}

// Returns the herd as a scrub left it, or none if the scrub was over before the cut.
fn cut_off(start: Herd, volume: Volume, steps: Size, cut: Cut) -> Herd? {
  var herd = copy start
  herd.cut_power(steps, cut)
  if scrub_until_cut(edit herd, volume, ship()) is none { herd } else { none }
}

test "a scrub can be cut off at every step" {
  (start, volume) = worn()
  (whole, cut) = (three_stripes().0, each(Cut.all))
  var steps: Size = 0
  while cut_off(start, volume, steps, cut) is some(stopped) {
    var herd = copy stopped
    expect scrub(edit herd, volume) == worn_report()
    expect herd.drives == whole.drives and herd.fetches.size <= 53 and has_only_records(herd)
    steps += 1
  }

  expect steps > 52
}

test "each call stops at its allowance, and reports the stripes that are finished" {
  var (herd, volume) = worn()
  expect scrub(edit herd, volume, allowance: 20)
    == ScrubReport { stripes: 1, mended: 1, missing: counts([(7, 1)]) }
  expect herd.fetches.size == 20
  expect scrub(edit herd, volume, allowance: 20)
    == ScrubReport { stripes: 2, mended: 3, damaged: counts([(4, 1)]), missing: counts([(7, 2)]) }
  expect herd.fetches.size == 40
  expect scrub(edit herd, volume, allowance: 20) == worn_report()
  expect herd.fetches.size == 52 and is_as_stored(herd)
}

test "a pass can be made one read at a time" {
  var (herd, volume) = worn()
  for call in 1..52 {
    expect not scrub(edit herd, volume, allowance: 1).is_finished and herd.fetches.size == call
  }

  expect scrub(edit herd, volume, allowance: 1) == worn_report()
  expect herd.fetches.size == 52 and is_as_stored(herd)
}

test "a read that the allowance can't pay for holds the pass up" {
  var (herd, volume) = three_stripes()
  var station = Station { ..ship(), link_costs: Map.of_pairs([(2, 5)]) }
  for _ in 0..2 {
    expect scrub(edit herd, volume, station, allowance: 4) == ScrubReport {}
    expect herd.fetches == [0, 1]
  }

  with Drives, Journal = edit herd { expect mooring.scrub(volume, edit station, 1) == all_sound() }
  expect station.traffic == Traffic { remote_reads: 52, battery: 64 }
}

test "an allowance is for one call, whatever the meter says, and free reads need none" {
  var (herd, volume) = three_stripes()
  traffic = Traffic { remote_reads: 70, battery: 70 }
  station = Station { mooring: 0, link_costs: Map.of_pairs([(1, 0)]), traffic }
  expect scrub(edit herd, volume, station, allowance: 0) == ScrubReport {}
  expect herd.fetches == [0, 1]
  expect scrub(edit herd, volume, station, allowance: 2) == ScrubReport {}
  expect herd.fetches == [0, 1, 2, 3]
}

test "a repair can follow a scrub that was cut off at any step, and the pass keeps its place" {
  (start, volume) = worn()
  (whole, cut, call) = (three_stripes().0, each(Cut.all), each(Call.all))
  var steps: Size = 0
  while cut_off(start, volume, steps, cut) is some(stopped) {
    var herd = copy stopped
    expect attempt(edit herd, volume, ship(), call) is none and herd.drives[7] == whole.drives[7]

    herd.fetches.clear()
    report = scrub(edit herd, volume)
    expect report.is_finished and report.damaged == counts([(4, 1)])
    expect herd.drives == whole.drives and has_only_records(herd)

    // The scrub now reads the blocks of drive 7 that it hadn't come to.
    expect stopped.fetches.size + herd.fetches.count(from => from != 7) <= 53
    steps += 1
  }
}

test "a repair doesn't fetch what a scrub holds, and a scrub doesn't write what a repair has" {
  var (herd, volume) = herd_with(readings(192), case_layout)
  herd.lose_drive(0)
  expect scrub(edit herd, volume, allowance: 3) == ScrubReport {}
  expect repair(edit herd, volume) == 1 and herd.fetches == [1, 2, 3, 4]

  expect scrub(edit herd, volume)
    == ScrubReport { is_finished: true, stripes: 1, mended: 1, missing: counts([(0, 1)]) }
  expect herd.fetches[4..] == List<Size>.filled_by(14, read => 4 + read) and herd.puts == [0]
}

test "damage that a scrub has found doesn't stop a repair that can do without those blocks" {
  var (herd, volume) = three_stripes()
  damage(edit herd, volume, 0, [0, 1, 2, 3])
  _ = scrub(edit herd, volume, allowance: each(10, 30))
  herd.lose_drive(9)
  expect repair(edit herd, volume) == 3 and herd.drives[9] == three_stripes().0.drives[9]
}

// Drives 0, 1 and 2 are lost, and their repair is cut off just before its first write.
fn staged_repair() -> (Herd, Volume) {
  var (start, volume) = three_stripes()
  for lost in 0..3 { start.lose_drive(lost) }
  var latest = copy start, steps: Size = 0
  loop {
    var herd = copy start
    herd.cut_power(steps, :before)
    expect attempt(edit herd, volume, ship()) is not none and herd.restore_power()
    if not herd.puts.is_empty() { return (latest, volume) }
    latest = herd
    steps += 1
  }
}

test "the blocks that a repair has rebuilt in the journal count as survivors" {
  var (herd, volume) = staged_repair()
  herd.lose_drive(3)
  missing = counts([(0, 3), (1, 3), (2, 3), (3, 3)])
  expect scrub(edit herd, volume) == ScrubReport { ..all_sound(), mended: 12, missing }
  expect is_as_stored(herd) and has_only_records(herd)
}

test "a scrub keeps the only copy of a block, even of a stripe that it can't mend" {
  (whole, volume) = herd_with(readings(192), case_layout)
  var herd = copy whole
  herd.lose_drive(0)

  // Block 1 is read into the journal, and then its drive loses it.
  if each(true, false) {
    herd.cut_power(24, :before)
    expect attempt(edit herd, volume, ship()) is not none and herd.restore_power()
  } else {
    _ = scrub(edit herd, volume, allowance: 1)
  }

  expect herd.fetches == [1]
  if each(true, false) { herd.lose_drive(1) } else { damage(edit herd, volume, 0, [1]) }
  for lost in 2..4 { herd.lose_drive(lost) }

  // The stripe needs both that block and the global parities.
  offline = Set<Size>.of([15, 16, each(1, 17)])
  expect scrub(edit herd, volume, Station { ..ship(), offline }, pass: 2).hopeless == [0]
  expect herd.puts.is_empty()
  expect scrub(edit herd, volume, pass: 3).hopeless.is_empty()
  expect herd.drives == whole.drives and has_only_records(herd)
}

test "a new pass frees the stripe that the last one was in, apart from a block that's been lost" {
  var (herd, volume) = three_stripes()
  expect scrub(edit herd, volume, allowance: 22).stripes == 1
  for lost in [0, 1, 16, 17] { herd.lose_drive(lost) }
  _ = scrub(edit herd, volume, pass: 2, allowance: 0)
  expect herd.journal.count((_, entry) => entry.size == 24) == 1

  // Stripe 1 can't do without its block from drive 1.
  damage(edit herd, volume, 1, [2])
  expect scrub(edit herd, volume, pass: 2).hopeless.is_empty() and is_as_stored(herd)
}

test "a stripe isn't hopeless for want of blocks that a repair has since written" {
  var (herd, volume) = staged_repair()
  herd.lose_drive(3)
  expect scrub(edit herd, volume, allowance: 0) == ScrubReport {}
  _ = repair(edit herd, volume)
  damage(edit herd, volume, 0, [4])

  report = scrub(edit herd, volume)
  expect report.is_finished and report.hopeless.is_empty() and is_as_stored(herd)
  expect report.missing == counts([(0, 1), (1, 1), (2, 1), (3, 1)]) and report.mended == 5
}

test "a block that's lost after it was checked is mended with its stripe" {
  var (herd, volume) = three_stripes()
  _ = scrub(edit herd, volume, allowance: 10)
  for lost in [0, 1, 2, 3] { herd.lose_drive(lost) }

  report = scrub(edit herd, volume)
  expect report.hopeless.is_empty() and report.mended == 12 and is_as_stored(herd)
  expect herd.fetches.size == 18 + 2 * 14
}

test "a mooring can go offline after its block was found missing" {
  var (herd, volume) = worn()
  _ = scrub(edit herd, volume, allowance: 10)
  expect scrub(edit herd, volume, Station { ..ship(), offline: Set.of([7]) })
    == ScrubReport { ..worn_report(), mended: 1, missing: counts([(7, 1)]), passed_over: 2 }
  expect herd.puts == [4]

  // Stripe 0's block has waited in the journal.
  herd.fetches.clear()
  expect repair(edit herd, volume) == 3 and herd.fetches.size == 8 and is_as_stored(herd)
}

test "a stripe isn't hopeless for want of a mooring that's back, or of a copy that has rotted" {
  var (herd, volume) = three_stripes()
  damage(edit herd, volume, 0, [1, 2, 3])
  if each(true, false) {
    _ = scrub(edit herd, volume, Station { ..ship(), offline: Set.of([0]) }, allowance: 9)
  } else {
    _ = scrub(edit herd, volume, allowance: 9)
    herd.journal["{volume.id.hex(16)}-0-sound-0"][0] ^= 1
  }

  expect scrub(edit herd, volume)
    == ScrubReport { ..all_sound(), mended: 3, damaged: counts([(1, 1), (2, 1), (3, 1)]) }
  expect is_as_stored(herd)
}

test "a scrub can follow a repair that was cut off at any step, even in a write of padding" {
  (whole, volume) = herd_with(readings(17), case_layout)
  var start = copy whole, steps: Size = 0
  for lost in [1, 2] { start.lose_drive(lost) }
  cut = each(Cut.all)
  loop {
    var herd = copy start
    herd.cut_power(steps, cut)
    if attempt(edit herd, volume, ship()) is none { break }
    herd.restore_power()
    expect scrub(edit herd, volume).hopeless.is_empty()
    expect herd.drives == whole.drives and has_only_records(herd)
    steps += 1
  }
}

test "a mended block that comes back from the journal damaged isn't written" {
  var (herd, volume) = worn()

  // The first four loads are of the tallies and the pass's progress.
  for _ in 0..4 { Journal.load.answer_next(:missing) }
  Journal.load.answer_next(:entry(readings(24)))
  expect scrub(edit herd, volume) fails :journal_failed
  expect herd.fetches.size == 17 and herd.puts.is_empty()

  expect scrub(edit herd, volume) == worn_report()
  expect herd.fetches.size == 52 and is_as_stored(herd)
}

test "a block that was waiting for its mooring is only reported as mended if it's written" {
  (whole, volume) = herd_with(readings(192), case_layout)
  var start = copy whole, steps: Size = 0
  damage(edit start, volume, 0, [0])
  _ = scrub(edit start, volume, allowance: 2)
  loop {
    var herd = copy start
    herd.cut_power(steps, :before)
    if scrub_until_cut(edit herd, volume, ship_without([0])) is not none { break }
    expect scrub(edit herd, volume).mended == 1
    expect herd.drives == whole.drives and has_only_records(herd)
    steps += 1
  }
}

test "a stripe isn't hopeless for want of blocks that another station has since rebuilt" {
  var (herd, volume) = three_stripes()
  for lost in [0, 1] { herd.lose_drive(lost) }
  _ = scrub(edit herd, volume, allowance: 1)
  ours = replace(edit herd.journal, Map())
  expect repair(edit herd, volume) == 6
  herd.journal = ours

  for lost in [3, 4] { herd.lose_drive(lost) }
  herd.puts.clear()
  missing = counts([(0, 1), (1, 1), (3, 3), (4, 3)])
  expect scrub(edit herd, volume) == ScrubReport { ..all_sound(), mended: 8, missing }
  expect herd.puts.size == 6 and is_as_stored(herd) and has_only_records(herd)
}

// A scrub has found the first few drives empty, and then they've been put back.
fn put_back(count: Size) -> (Herd, Volume) {
  var (herd, volume) = three_stripes()
  for lost in 0..count { herd.lose_drive(lost) }
  _ = scrub(edit herd, volume, allowance: 1)
  herd.drives = three_stripes().0.drives
  (herd, volume)
}

fn put_back_report() -> ScrubReport {
  ScrubReport { ..all_sound(), mended: 4, missing: counts([(0, 1), (1, 1), (2, 1), (3, 1)]) }
}

test "a stripe isn't hopeless for want of drives that have been put back" {
  var (herd, volume) = put_back(4)
  expect scrub(edit herd, volume) == put_back_report()
  expect herd.puts.is_empty() and herd.fetches.size == 54 and has_only_records(herd)
}

test "a scrub goes back for blocks within its allowance" {
  var (herd, volume) = put_back(4)
  for reads in 2..54 {
    expect not scrub(edit herd, volume, allowance: 1).is_finished and herd.fetches.size == reads
  }

  expect scrub(edit herd, volume, allowance: 1) == put_back_report() and herd.puts.is_empty()
}

test "a scrub that goes back for blocks can be cut off at every step" {
  (start, volume) = put_back(4)
  cut = each(Cut.all)
  var steps: Size = 0
  while cut_off(start, volume, steps, cut) is some(stopped) {
    var herd = copy stopped
    expect scrub(edit herd, volume) == put_back_report()
    expect herd.puts.is_empty() and herd.fetches.size <= 55 and has_only_records(herd)
    steps += 1
  }
}

test "drives can be put back after a cut at any step before their stripe is reported hopeless" {
  (whole, volume) = herd_with(readings(192), case_layout)
  var start = copy whole, steps: Size = 0
  for lost in 0..3 { start.lose_drive(lost) }
  damage(edit start, volume, 0, [3])
  while cut_off(start, volume, steps, :before) is some(stopped) {
    var herd = copy stopped
    for at in 0..3 { herd.drives[at] = whole.drives[at] }
    expect scrub(edit herd, volume).hopeless.is_empty()
    expect herd.drives == whole.drives and has_only_records(herd)
    steps += 1
  }
}

test "a scrub doesn't go back for blocks that it can rebuild" {
  var (herd, volume) = put_back(3)
  expect scrub(edit herd, volume).mended == 3
  expect herd.puts == [0, 1, 2] and herd.fetches.size == 51
}

test "a block that comes back damaged is asked for twice, and only a sound one counts as mended" {
  var (herd, volume) = put_back(5)
  damage(edit herd, volume, 0, [0, 1, 2, 3])
  report = scrub(edit herd, volume)
  expect report.hopeless == [0] and report.mended == 1
  expect report.missing.size == 5 and report.damaged.size == 4
  expect herd.puts.is_empty() and herd.fetches.size == 58
}

test "padding that comes back is neither fetched nor written" {
  // Positions 0 to 3 have data, and position 5 only has zeros.
  (whole, volume) = herd_with(readings(64), case_layout)
  var herd = copy whole
  for lost in 0..=5 { herd.lose_drive(lost) }
  _ = scrub(edit herd, volume, allowance: 1)
  herd.drives = whole.drives
  report = scrub(edit herd, volume)
  expect report.hopeless.is_empty() and report.mended == 6
  expect herd.puts.is_empty() and not herd.fetches.has(5)
}

test "one garbled read doesn't stop a scrub from going back for a block that comes and goes" {
  var (herd, volume) = put_back(4)
  damage(edit herd, volume, 0, [1, 2, 3])
  _ = scrub(edit herd, volume, allowance: 13)
  Drives.fetch.answer_next(:block(readings(24)))
  _ = scrub(edit herd, volume, allowance: 1)
  herd.lose_drive(0)
  _ = scrub(edit herd, volume, allowance: 1)

  herd.drives[0] = three_stripes().0.drives[0]
  expect scrub(edit herd, volume).hopeless.is_empty() and is_as_stored(herd)
}

test "a new pass that can't get its inventories leaves the old one its place" {
  var (herd, volume) = counting_herd(576)
  _ = scrub(edit herd, volume, allowance: 20)
  herd.drives[6].is_reachable = false
  expect scrub(edit herd, volume, pass: 2) fails :unreachable(6)

  herd.drives[6].is_reachable = true
  herd.fetches.clear()
  expect scrub(edit herd, volume) == all_sound() and herd.fetches.size == 34
  expect journaled_traffic(edit herd, volume).remote_reads == 54
}

test "a scrub doesn't go back for blocks that it found damaged" {
  var (herd, volume) = counting_herd(576)
  damage(edit herd, volume, 0, [0, 1, 2, 3])
  _ = scrub(edit herd, volume, allowance: 8)
  herd.drives = counting_herd(576).0.drives

  damaged = counts([(0, 1), (1, 1), (2, 1), (3, 1)])
  expect scrub(edit herd, volume) == ScrubReport { ..all_sound(), hopeless: [0], damaged }
  expect scrub(edit herd, volume, pass: 2) == all_sound() and herd.puts.is_empty()
}

test "a missing block that can't be rebuilt makes its stripe hopeless, even once it's offline" {
  var (herd, volume) = counting_herd(192)
  herd.lose_drive(0)
  _ = scrub(edit herd, volume, allowance: 1)

  // Every block that's still in reach is sound.
  away = ship_without([0, 2, 3, 4])
  finished = ScrubReport { is_finished: true, stripes: 1 }
  expect scrub(edit herd, volume, away)
    == ScrubReport { ..finished, missing: counts([(0, 1)]), passed_over: 3, hopeless: [0] }
  expect scrub(edit herd, volume, away, pass: 2) == ScrubReport { ..finished, passed_over: 4 }
  expect herd.puts.is_empty()
}

test "a hopeless stripe is read again if a block comes back after a cut as its room was freed" {
  var (start, volume) = counting_herd(192)
  damage(edit start, volume, 0, [0, 1, 2, 3])
  start.lose_drive(5)
  var herd = cut_off(start, volume, 123, :before) else panic("the pass has more steps")
  expect herd.fetches.size == 21 and not herd.journal.any((name, _) => name.contains("sound"))

  is_repaired = each(true, false)
  if is_repaired { expect repair(edit herd, volume, ship()) == 1 }
  herd.fetches.clear()
  expect scrub(edit herd, volume).hopeless == [0]
  expect herd.fetches.size == if is_repaired { 22 } else { 0 }
}
