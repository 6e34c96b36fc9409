// Scrubs, repairs and salvages take turns with one journal, and any of them may be cut off.

import random
import mooring/devices { Drives }
import mooring/herd { Herd }
import ../model { positions }
import ./helpers/expected { Expected }
import ./helpers/setup { has_only_records, scrub, scrub_until_cut, ship }
import ./helpers/trial { Call, attempt }
import ./helpers/truth { Truth }
import ./helpers/weather { any_herd, any_station, batter, cut_soon, rot_journal }

fn maybe_cut(edit herd: Herd, edit rng: random.Rng) {
  if rng.chance(0.6) { cut_soon(edit herd, 90, edit rng) }
}

test "repairs between its calls do their job, and the pass still does its own" (seed: Int) {
  set_time_limit(120s)
  expect_each_job_is_done(seed)
}

test "a salvage can write to a hopeless stripe whose room a scrub has begun to free" {
  expect_each_job_is_done(-252590521850616)
}

// A scrub that was cut off as it freed a hopeless stripe's room has to read those blocks again, if
// a repair then writes one that was missing. This counts them, given the scrub's `reads` so far.
fn Truth.reads_undone(self, reads: [(Size, Size)], before: Herd, after: Herd) -> Size {
  (stripe, _) = reads.last() else return 0
  has_written = @listed(after, stripe) != @listed(before, stripe)
  if not has_written or @drives_determine(after, stripe) { return 0 }
  asked = @homed(stripe, home => reads.has((stripe, home)))
  positions(asked & @sound(before, stripe) & ~@journaled(before, stripe)).size
}

fn expect_each_job_is_done(seed: Int) {
  var rng = random.new(seed)
  (whole, volume) = any_herd(edit rng)
  truth = Truth.new(whole, volume)
  var start = copy whole
  batter(edit start, volume, edit rng)
  expected = Expected.new(truth, start, ship())

  var herd = copy start, cuts: Size = 0, reads = List<(Size, Size)>()
  var scrub_was_cut = false, undone: Size = 0
  loop {
    maybe_cut(edit herd, edit rng)
    if rng.chance(0.3) {
      before = copy herd
      outcome = attempt(edit herd, volume, ship(), Call.all[rng.below(2)])
      if scrub_was_cut { undone += truth.reads_undone(reads, before, herd) }
      if herd.restore_power() { continue }
      truth.expect_fair_ending(herd, outcome)
      if outcome is none {
        for stripe in 0..volume.stripes() {
          was_missing = truth.all_blocks() & ~truth.listed(start, stripe)
          expect (was_missing & ~truth.sound(herd, stripe)) == 0
        }
      }

      continue
    }

    (first, made) = (Drives.fetch.calls.size, herd.fetches.size)
    outcome = scrub_until_cut(edit herd, volume, ship(), 1, rng.below(30))
    calls = Drives.fetch.calls[first..][..herd.fetches.size - made]
    reads.extend(calls.map(call => (call.args.slot.stripe, call.args.mooring)))
    scrub_was_cut = outcome is none
    report = outcome else {
      cuts += 1
      continue
    }

    if report.is_finished {
      expect report.hopeless == expected.report().hopeless
      break
    }
  }

  // The pass never went back to a stripe, and read no block that was sound twice, but for the cuts.
  expect reads.map(read => read.0).is_sorted()
  sound = reads.filter(((stripe, home)) => truth.is_sound(start, stripe, home))
  expect sound.size <= Set.of(sound).size + cuts + undone
  for stripe in 0..volume.stripes() {
    expect (truth.sound(expected.herd, stripe) & ~truth.sound(herd, stripe)) == 0
  }
}

test "whatever happens between calls, a scrub loses no block and only gives up on data that's gone" (
  seed: Int,
) {
  set_time_limit(120s)
  expect_no_block_is_lost(seed)
}

// Here a repair's desk still has a block of the stripe before, whose drive is then lost.
test "a scrub keeps a block that's left on a repair's desk" { expect_no_block_is_lost(20544506) }

fn expect_no_block_is_lost(seed: Int) {
  var rng = random.new(seed)
  (whole, volume) = any_herd(edit rng)
  truth = Truth.new(whole, volume)
  var herd = copy whole, pass = 1
  batter(edit herd, volume, edit rng)
  for _ in 0..25 {
    if rng.chance(0.15) { herd.lose_drive(rng.below(herd.drives.size)) }
    if rng.chance(0.15) { pass += 1 }
    station = any_station(herd.drives.size, edit rng)
    before = copy herd
    maybe_cut(edit herd, edit rng)
    if rng.chance(0.3) {
      _ = attempt(edit herd, volume, station, Call.all[rng.below(2)])
      herd.restore_power()
    } else {
      _ = scrub_until_cut(edit herd, volume, station, pass, rng.below(30))
      for stripe in 0..volume.stripes() {
        expect (truth.survivors(before, stripe) & ~truth.survivors(herd, stripe)) == 0
      }
    }
  }

  truth.expect_last_pass_is_thorough(edit herd, pass + 1)
}

// Only a stripe that's gone is left with anything for another pass to find.
fn Truth.expect_last_pass_is_thorough(self, edit herd: Herd, pass: Int) {
  before = copy herd
  hopeless = scrub(edit herd, @volume, ship(), pass).hopeless
  for stripe in hopeless { expect not @drives_determine(before, stripe) }
  next = Expected.new(self, herd, ship())
  expect next.report().hopeless == hopeless and next.report().mended == 0
}

test "a journal that rots between calls costs reads, and not data" (seed: Int) {
  var rng = random.new(seed)
  (whole, volume) = any_herd(edit rng)
  var herd = copy whole
  batter(edit herd, volume, edit rng)
  expected = Expected.new(Truth.new(whole, volume), herd, ship())
  for _ in 0..6 {
    _ = scrub(edit herd, volume, allowance: rng.below(20))
    rot_journal(edit herd, 0.3, edit rng)
  }

  expect scrub(edit herd, volume).hopeless == expected.report().hopeless
  expect herd.drives == expected.herd.drives and has_only_records(herd)
}

test "whatever earlier calls left in the journal, a pass that's cut off ends like one left alone" (
  seed: Int,
) {
  set_time_limit(120s)
  var rng = random.new(seed)
  var (herd, volume) = any_herd(edit rng)
  station = any_station(herd.drives.size, edit rng)
  batter(edit herd, volume, edit rng)
  for _ in 0..3 {
    maybe_cut(edit herd, edit rng)
    if rng.chance(0.6) {
      _ = attempt(edit herd, volume, station, Call.all[rng.below(2)])
      herd.restore_power()
    } else {
      _ = scrub_until_cut(edit herd, volume, station, 0, rng.below(30))
    }

    herd.lose_drive(rng.below(herd.drives.size))
  }

  var alone = copy herd, cuts: Size = 0
  ending = scrub(edit alone, volume, station)
  loop {
    cut_soon(edit herd, 40 + cuts, edit rng)
    report = scrub_until_cut(edit herd, volume, station, 1, rng.below(30))
    if report == ending { break }
    if report is some(unfinished) { expect not unfinished.is_finished } else { cuts += 1 }
  }

  expect herd.drives == alone.drives
  expect alone.fetches.size <= herd.fetches.size <= alone.fetches.size + cuts
}
