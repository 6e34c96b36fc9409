// Scrubs, repairs and salvages take turns with one journal, and any of them may be cut off.

import mooring { Volume }
import random
import mooring/devices { Drives, Slot }
import mooring/herd { Cut, Herd }
import ./helpers/expected { Expected }
import ./helpers/setup { has_only_records, scrub, scrub_until_cut, ship }
import ./helpers/trial { Call, attempt }
import ./helpers/truth { expect_fair_ending, survives }
import ./helpers/weather { any_herd, any_station, batter }

fn maybe_cut(edit herd: Herd, edit rng: random.Rng) {
  if rng.chance(0.6) {
    herd.cut_power(herd.drives.size + rng.below(90), Cut.all[rng.below(3)])
  }
}

// Each block is sealed with its place, so its bytes are enough to tell it from the others.
fn blocks_on(herd: Herd) -> Set<List<u8>> {
  Set.of(herd.drives.flat_map(drive => drive.blocks.values()))
}

// The stored blocks that there's a copy of, on a drive or in the journal.
fn surviving_blocks(whole: Herd, herd: Herd) -> Set<List<u8>> {
  blocks_on(herd).union(Set.of(herd.journal.values())).intersection(blocks_on(whole))
}

fn missing_blocks(whole: Herd, herd: Herd) -> Set<List<u8>> {
  var found = Set<List<u8>>()
  for at, drive in whole.drives {
    for slot, block in drive.blocks {
      if not herd.drives[at].blocks.has(slot) { found.add(block) }
    }
  }

  found
}

test "repairs between its calls do their job, and the pass still does its own" (seed: Int) {
  set_time_limit(120s)
  var rng = random.new(seed)
  (whole, volume) = any_herd(edit rng)
  var start = copy whole
  batter(edit start, volume, edit rng)
  expected = Expected.new(whole, start, volume, ship())

  var herd = copy start, cuts: Size = 0, reads = List<(Size, Size)>()
  loop {
    maybe_cut(edit herd, edit rng)
    if rng.chance(0.3) {
      outcome = attempt(edit herd, volume, ship(), Call.all[rng.below(2)])
      if herd.restore_power() { continue }
      expect_fair_ending(whole, herd, volume, outcome)
      if outcome is none { expect blocks_on(herd).has_all(missing_blocks(whole, start)) }
      continue
    }

    (first, made) = (Drives.fetch.calls.size, herd.fetches.size)
    outcome = scrub_until_cut(edit herd, volume, ship(), 1, rng.below(30))
    calls = Drives.fetch.calls[first..][..herd.fetches.size - made]
    reads.extend(calls.map(call => (call.args.slot.stripe, call.args.mooring)))
    report = outcome else {
      cuts += 1
      continue
    }

    if report.is_finished {
      expect report.hopeless == expected.report().hopeless
      break
    }
  }

  // The pass never went back to a stripe, and read no block that was sound twice, but for the cuts.
  expect reads.map(read => read.0).is_sorted()
  sound = reads.filter(((stripe, at)) => {
    slot = Slot { volume: volume.id, stripe }
    start.drives[at].blocks.get(slot) == whole.drives[at].blocks.get(slot)
  })

  expect sound.size <= Set.of(sound).size + cuts
  expect blocks_on(herd).has_all(blocks_on(expected.herd).intersection(blocks_on(whole)))
}

test "whatever happens between calls, a scrub loses no block and only gives up on data that's gone" (
  seed: Int,
) {
  set_time_limit(120s)
  expect_no_block_is_lost(seed)
}

// Here a repair's desk still has a block of the stripe before, whose drive is then lost.
test "a scrub keeps a block that's left on a repair's desk" { expect_no_block_is_lost(20544506) }

fn expect_no_block_is_lost(seed: Int) {
  var rng = random.new(seed)
  (whole, volume) = any_herd(edit rng)
  var herd = copy whole, pass = 1
  batter(edit herd, volume, edit rng)
  for _ in 0..25 {
    if rng.chance(0.15) { herd.lose_drive(rng.below(herd.drives.size)) }
    if rng.chance(0.15) { pass += 1 }
    station = any_station(herd.drives.size, edit rng)
    before = surviving_blocks(whole, herd)
    maybe_cut(edit herd, edit rng)
    if rng.chance(0.3) {
      _ = attempt(edit herd, volume, station, Call.all[rng.below(2)])
      herd.restore_power()
    } else {
      _ = scrub_until_cut(edit herd, volume, station, pass, rng.below(30))
      expect surviving_blocks(whole, herd).has_all(before)
    }
  }

  expect_last_pass_is_thorough(whole, edit herd, volume, pass + 1)
}

// Only a stripe that's gone is left with anything for another pass to find.
fn expect_last_pass_is_thorough(whole: Herd, edit herd: Herd, volume: Volume, pass: Int) {
  before = copy herd
  hopeless = scrub(edit herd, volume, ship(), pass).hopeless
  for stripe in hopeless { expect not survives(whole, before, volume, stripe) }
  next = Expected.new(whole, herd, volume, ship())
  expect next.report().hopeless == hopeless and next.report().mended == 0
}

test "a journal that rots between calls costs reads, and not data" (seed: Int) {
  var rng = random.new(seed)
  (whole, volume) = any_herd(edit rng)
  var herd = copy whole
  batter(edit herd, volume, edit rng)
  expected = Expected.new(whole, herd, volume, ship())
  for _ in 0..6 {
    _ = scrub(edit herd, volume, allowance: rng.below(20))
    for name in herd.journal.keys() {
      edit entry = herd.journal.get(name) else continue
      if not entry.is_empty() and rng.chance(0.3) { entry[rng.below(entry.size)] ^= 4 }
    }
  }

  expect scrub(edit herd, volume).hopeless == expected.report().hopeless
  expect herd.drives == expected.herd.drives and has_only_records(herd)
}

test "whatever earlier calls left in the journal, a pass that's cut off ends like one left alone" (
  seed: Int,
) {
  set_time_limit(120s)
  var rng = random.new(seed)
  var (herd, volume) = any_herd(edit rng)
  station = any_station(herd.drives.size, edit rng)
  batter(edit herd, volume, edit rng)
  for _ in 0..3 {
    maybe_cut(edit herd, edit rng)
    if rng.chance(0.6) {
      _ = attempt(edit herd, volume, station, Call.all[rng.below(2)])
      herd.restore_power()
    } else {
      _ = scrub_until_cut(edit herd, volume, station, 0, rng.below(30))
    }

    herd.lose_drive(rng.below(herd.drives.size))
  }

  var alone = copy herd, cuts: Size = 0
  ending = scrub(edit alone, volume, station)
  loop {
    herd.cut_power(herd.drives.size + rng.below(40 + cuts), Cut.all[rng.below(3)])
    report = scrub_until_cut(edit herd, volume, station, 1, rng.below(30))
    if report == ending { break }
    if report is some(unfinished) { expect not unfinished.is_finished } else { cuts += 1 }
  }

  expect herd.drives == alone.drives
  expect alone.fetches.size <= herd.fetches.size <= alone.fetches.size + cuts
}
