// Judges each call in a random history by the blocks that really exist, wherever they are. It knows
// nothing of the journal's names, so it doesn't matter which entry has a block.

import mooring { Code, Layout, ScrubReport, Station }
import random
import mooring/devices { Drives }
import mooring/herd { Herd }
import ./helpers/setup { herd_with, readings, scrub, scrub_until_cut }
import ./helpers/trial { Call, attempt }
import ./helpers/truth { Truth }
import ./helpers/weather { any_station, cut_soon, rot_journal }

// A block only leaves the journal if a drive in reach lists it.
fn Truth.expect_copies_kept(self, before: Herd, after: Herd, station: Station) {
  for stripe in 0..@volume.stripes() {
    expect (@dropped(before, after, stripe) & ~@listed(after, stripe, station)) == 0
  }
}

// A few stripes in a code that's narrow enough for a history to come near to losing them.
fn any_truth(edit rng: random.Rng) -> Truth {
  code = Code {
    groups: 1 + rng.below(2),
    group_size: 2 + rng.below(3),
    global_parities: 1 + rng.below(2),
  }

  layout = Layout { code, moorings: code.width() + rng.below(3), block_size: 3 }
  (whole, volume) = herd_with(readings(1 + rng.below(5 * layout.stripe_size())), layout)
  Truth.new(whole, volume)
}

fn Truth.weather(self, edit herd: Herd, edit rng: random.Rng) {
  moorings = herd.drives.size
  if rng.chance(0.4) { herd.drives = @whole.drives }
  while rng.chance(0.6) { herd.lose_drive(rng.below(moorings)) }
  while rng.chance(0.4) {
    slot = @slot(rng.below(@volume.stripes()))
    _ = herd.damage(rng.below(moorings), slot)
  }

  chance = [0.0, 0.0, 0.2][rng.below(3)]
  rot_journal(edit herd, chance, edit rng)
}

// Makes a repair, a salvage or a scrub, and restores the power.
fn Truth.expect_fair_call(self, edit herd: Herd, pass: Int, edit rng: random.Rng) {
  station = any_station(herd.drives.size, edit rng)
  before = copy herd
  if rng.chance(0.3) {
    _ = scrub_until_cut(edit herd, @volume, station, pass, rng.below(20))
  } else {
    outcome = attempt(edit herd, @volume, station, Call.all[rng.below(2)])
    was_cut = herd.restore_power()
    if outcome is some(:undetermined(stripes)) {
      for stripe in stripes { @expect_hopeless(before, stripe, station) }
    } else {
      expect was_cut or outcome is none
    }
  }

  @expect_copies_kept(before, herd, station)
}

test "no call discards an only copy, and no repair gives up on what can be had" (seed: Int) {
  set_time_limit(120s)
  var rng = random.new(seed)
  truth = any_truth(edit rng)
  var herd = copy truth.whole, pass = 1
  for _ in 0..30 {
    truth.weather(edit herd, edit rng)
    if rng.chance(0.6) { cut_soon(edit herd, 60, edit rng) }
    if rng.chance(0.1) { pass += 1 }
    truth.expect_fair_call(edit herd, pass, edit rng)
  }
}

// A drive is lost, and a call is cut off.
fn Truth.after_a_cut(self, edit rng: random.Rng) -> Herd {
  var herd = copy @whole
  herd.lose_drive(rng.below(herd.drives.size))
  cut_soon(edit herd, 60, edit rng)
  @expect_fair_call(edit herd, 1, edit rng)
  herd
}

test "whichever entry is damaged, the blocks in the others are kept and used" (seed: Int) {
  set_time_limit(120s)
  var rng = random.new(seed)
  truth = any_truth(edit rng)
  start = truth.after_a_cut(edit rng)
  for name, entry in start.journal {
    if entry.is_empty() { continue }
    var herd = copy start
    herd.journal[name][rng.below(entry.size)] ^= 1
    for _ in 0..5 { herd.lose_drive(rng.below(herd.drives.size)) }
    truth.expect_fair_call(edit herd, 1, edit rng)
  }
}

test "once a scrub has found a block damaged, its copy stays until the drive's is sound" (
  seed: Int,
) {
  set_time_limit(120s)
  var rng = random.new(seed)
  truth = any_truth(edit rng)
  var herd = truth.after_a_cut(edit rng)
  for at, drive in truth.whole.drives {
    for slot, _ in drive.blocks {
      if rng.chance(0.4) { _ = herd.damage(at, slot) }
    }
  }

  // It takes two reads to find a block damaged.
  first = Drives.fetch.calls.size
  _ = scrub(edit herd, truth.volume, pass: 2, allowance: rng.below(80))
  reads = Drives.fetch.calls[first..].map(call => (call.args.mooring, call.args.slot))
  for _ in 0..4 {
    before = copy herd
    if rng.chance(0.5) { cut_soon(edit herd, 60, edit rng) }
    truth.expect_fair_call(edit herd, 2 + rng.below(2), edit rng)
    for stripe in 0..truth.volume.stripes() {
      found = truth.homed(stripe, home => reads.count(it => it == (home, truth.slot(stripe))) > 1)
      expect (truth.dropped(before, herd, stripe) & found & ~truth.sound(herd, stripe)) == 0
    }
  }
}

test "however drives come and go, a scrub only gives up on a stripe that can't be had just then" (
  seed: Int,
) {
  set_time_limit(120s)
  expect_fair_verdicts(seed)
}

test "a scrub may give up on a stripe for a missing block whose mooring has gone offline" {
  expect_fair_verdicts(268501248)
}

fn faults_on(report: ScrubReport, home: Size) -> Int {
  (report.missing.get(home) else 0) + (report.damaged.get(home) else 0)
}

fn expect_fair_verdicts(seed: Int) {
  var rng = random.new(seed)
  truth = any_truth(edit rng)

  // Damage is never mended behind the scrub's back, since it needn't notice that.
  var worn = copy truth.whole
  truth.weather(edit worn, edit rng)
  var herd = copy worn, last = ScrubReport {}
  var bad_earlier = 0  // The unfinished stripe's blocks that an earlier call could have found bad.
  loop {
    for at, edit drive in herd.drives {
      if rng.chance(0.25) {
        drive.blocks.clear()
      } else if drive.blocks.is_empty() and rng.chance(0.5) {
        drive = copy worn.drives[at]
      }
    }

    before = copy herd
    station = any_station(herd.drives.size, edit rng)
    report = scrub(edit herd, truth.volume, station, 1, rng.below(8))
    for stripe in report.hopeless {
      if stripe < last.stripes { continue }

      // A block that was found bad still has to be rebuilt if its mooring then goes offline.
      reported = truth.homed(stripe, home => faults_on(report, home) > faults_on(last, home))
      found_earlier = if stripe == last.stripes { bad_earlier & reported } else { 0 }
      truth.expect_hopeless(before, stripe, station, also_wanted: found_earlier)
    }

    truth.expect_copies_kept(before, herd, station)
    if report.is_finished { break }
    if report.stripes > last.stripes { bad_earlier = 0 }
    bad_earlier |= truth.in_reach(report.stripes, station) & ~truth.sound(herd, report.stripes)
    last = report
  }
}
