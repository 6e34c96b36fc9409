// Cases of blocks whose only copy is in the journal.

import mooring { Station, Volume }
import mooring/devices { Drives }
import mooring/herd { Cut, Herd }
import ./helpers/setup {
  counting, counting_herd, damage, has_only_records, repair, salvage, scrub, ship, ship_without,
}
import ./helpers/trial { Call, attempt }

// Drive 1 is lost, and its repair is cut off.
fn cut_repair(size: Size, steps: Size, cut: Cut = :before) -> (Herd, Volume) {
  var (herd, volume) = counting_herd(size)
  herd.lose_drive(1)
  herd.cut_power(steps, cut)
  expect attempt(edit herd, volume, ship()) is not none and herd.restore_power()
  (herd, volume)
}

// Returns how many blocks a call wrote, which mustn't give up on any stripe.
fn rebuild(edit herd: Herd, volume: Volume, call: Call, station: Station = ship()) -> Size {
  if call is :repair { return repair(edit herd, volume, station) }
  salvaged = salvage(edit herd, volume, station)
  expect salvaged.abandoned.is_empty()
  salvaged.blocks_written
}

fn expect_whole(edit herd: Herd, volume: Volume) {
  expect herd.drives == counting_herd(volume.size).0.drives and has_only_records(herd)
  var station = ship()
  with Drives = edit herd {
    expect mooring.load(volume, edit station) == counting(volume.size)
  }
}

test "the survivors that a cut-off repair had finished with can save their stripe" {
  var (herd, volume) = cut_repair(384, 34)
  for lost in [0, 2, 3, 4] { herd.lose_drive(lost) }
  expect rebuild(edit herd, volume, each(Call.all)) == 10
  expect_whole(edit herd, volume)
}

test "damage to an entry that holds no block doesn't cost the blocks in others" {
  var (herd, volume) = cut_repair(384, each(37, 40))
  herd.journal["{volume.id.hex(16)}-sheet-1"][5] ^= 1
  for lost in 2..=5 { herd.lose_drive(lost) }
  if each(true, false) {
    report = scrub(edit herd, volume)
    expect report.mended == 10 and report.hopeless.is_empty()
  } else {
    expect rebuild(edit herd, volume, each(Call.all)) == 10
  }

  expect_whole(edit herd, volume)
}

test "the copies of offline moorings' blocks outlast a call that has nothing to write" {
  var (herd, volume) = counting_herd(576)
  away = ship_without([0, 1, 2, 3])
  _ = scrub(edit herd, volume, allowance: 4)
  expect scrub(edit herd, volume, away).is_finished
  expect rebuild(edit herd, volume, each(Call.all), away) == 0

  // The copies go once they're written to their drives, or found there.
  are_empty = each(true, false)
  if are_empty {
    for lost in away.offline { herd.lose_drive(lost) }
  }

  expect rebuild(edit herd, volume, each(Call.all)) == if are_empty { 12 } else { 0 }
  expect_whole(edit herd, volume)
}

test "the survivors of offline moorings outlast the repair that they were fetched for" {
  // The second cut comes after the rebuilt block is staged.
  var (herd, volume) = cut_repair(192, each(30, 31))
  away = ship_without([0, 2, 3, 4])
  expect rebuild(edit herd, volume, each(Call.all), away) == 1
  for lost in away.offline { herd.lose_drive(lost) }
  expect repair(edit herd, volume, ship()) == 4
  expect_whole(edit herd, volume)
}

test "a salvage keeps the copy of a block that a scrub has found damaged on its drive" {
  var (herd, volume) = cut_repair(192, 24)
  expect herd.fetches == [0]
  damage(edit herd, volume, 0, [0])
  for lost in [2, 3] { herd.lose_drive(lost) }

  // The stripe needs both that block and the global parities.
  away = ship_without([15, 16, 17])
  _ = scrub(edit herd, volume, away, allowance: each(2, 99))
  expect salvage(edit herd, volume, away).abandoned == [0]
  expect scrub(edit herd, volume, pass: 2).mended == 4
  expect_whole(edit herd, volume)
}

test "a block that came garbled and then sound isn't kept for a stripe that's abandoned" {
  var (herd, volume) = counting_herd(192)
  for lost in [0, 1] { herd.lose_drive(lost) }
  damage(edit herd, volume, 0, [3, 4])
  Drives.fetch.answer_next(:block(counting(24)))
  expect salvage(edit herd, volume, ship()).abandoned == [0]
  expect Drives.fetch.calls.count(call => call.args.mooring == 2) == 2
  expect not herd.journal.any((name, _) => name.contains("fetched"))
}

test "a resumed repair uses the survivors of a finished stripe, and doesn't see damage to them" {
  var (herd, volume) = cut_repair(384, 34)
  expect herd.fetches.size == 5
  herd.fetches.clear()
  herd.lose_drive(0)
  damage(edit herd, volume, 0, [2])
  expect repair(edit herd, volume, ship()) == 4 and herd.fetches == [3, 4, 5, 16, 17]

  report = scrub(edit herd, volume)
  expect report.damaged.size == 1 and report.damaged[2] == 1 and report.mended == 1
  expect_whole(edit herd, volume)
}

test "if the journal is emptied after a torn write, only a scrub mends that block" {
  var (herd, volume) = cut_repair(192, 38, :during)
  expect herd.puts == [1]
  herd.journal.clear()
  expect repair(edit herd, volume, ship()) == 0

  report = scrub(edit herd, volume)
  expect report.damaged.size == 1 and report.damaged[1] == 1 and report.mended == 1
  expect_whole(edit herd, volume)
}

test "a load fails until the journal's only copies have been written" {
  var (herd, volume) = counting_herd(576), station = ship()
  away = ship_without([0, 1, 2, 3])
  _ = scrub(edit herd, volume, allowance: 4)
  expect scrub(edit herd, volume, away).is_finished
  expect scrub(edit herd, volume, away, pass: 2).passed_over == 12

  for lost in away.offline { herd.lose_drive(lost) }
  with Drives = edit herd {
    expect mooring.load(volume, edit station) fails :undetermined([0])
  }

  report = scrub(edit herd, volume, pass: 3)
  expect report.mended == 12 and report.hopeless.is_empty()
  expect_whole(edit herd, volume)
}
