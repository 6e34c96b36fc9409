// How far a pass of the scrub has got, and what it has found.

import bytes { Bytes }
import ../volume { Mooring, Volume }
import ./positions { Positions }
import ./site { Site }

// What a pass has found in the stripes that it has finished, in any call.
pub data ScrubReport {
  is_finished: Bool = false,
  stripes: Size = 0,
  // These count blocks whether or not they were mended. A mooring with none isn't listed.
  damaged: Map<Mooring, Size> = Map(),
  missing: Map<Mooring, Size> = Map(),
  mended: Size = 0,
  passed_over: Size = 0,      // The blocks of offline moorings.
  hopeless: List<Size> = [],  // The stripes that couldn't be mended, in order.
}

// What a pass has found so far in the stripe that it's on.
//
// A block may be checked more than once, so the sets are of two kinds. `damaged` and `missing` are
// for the report. They only grow, and a block can be in both. The rest are about its latest check:
//
//     unchecked     The check isn't over.
//     passed_over   It ended because the block's mooring was offline.
//     restored      It found the block sound, after an earlier one had found it `missing`.
//     doubted       Its first read came bad. The block stays in here however the check ends.
//
// A block is in at most one of the first three, and is only `restored` if it's `missing`. Every
// other combination can occur, as progress.tests shows.
//
// These don't say whether a block still has to be written, since a repair may write it between two
// calls. The journal's `faulty` marks say that, and `unmended` puts the two together.
//
// This is saved as it is. Only its own methods should change it.
pub data Findings {
  unchecked: Positions,
  doubted: Positions = Positions.empty(),
  damaged: Positions = Positions.empty(),
  missing: Positions = Positions.empty(),
  passed_over: Positions = Positions.empty(),
  is_hopeless: Bool = false,
  restored: Positions = Positions.empty(),
}

// How the check of a block ends.
pub type Outcome = sound | missing | damaged | passed_over

pub fn Findings.new(width: Size) -> Findings { Findings { unchecked: Positions.below(width) } }

// Notes that a block didn't come sound, and gets one more read.
pub fn Findings.doubt(edit self, position: Size) { @doubted.add(position) }

// Ends the check of an unchecked block. Only a doubted one can be damaged.
pub fn Findings.record(edit self, position: Size, outcome: Outcome) {
  @unchecked.remove(position)
  match outcome {
    :sound => if @missing.has(position) { @restored.add(position) }
    :missing => @missing.add(position)
    :damaged => @damaged.add(position)
    :passed_over => @passed_over.add(position)
  }
}

pub fn Findings.give_up(edit self) { @is_hopeless = true }

// Starts a new check of some blocks, and withdraws any verdict on the stripe.
pub fn Findings.check_again(edit self, positions: Positions) {
  @unchecked = @unchecked.union(positions)
  @doubted = @doubted.without(positions)
  @passed_over = @passed_over.without(positions)
  @restored = @restored.without(positions)
  @is_hopeless = false
}

// The blocks that any check has found missing or damaged.
pub fn Findings.found_bad(self) -> Positions { @damaged.union(@missing) }

// Those of them that haven't come back sound.
pub fn Findings.unrestored(self) -> Positions { @found_bad().without(@restored) }

// Those of them that still have to be written, given the blocks that are `marked` in the journal.
pub fn Findings.unmended(self, marked: Positions) -> Positions { @found_bad().intersection(marked) }

// The missing blocks that are worth going back for if their drives list them again. One that has
// already come back damaged isn't, or the scrub would go back for it forever. `damaged` alone may
// be from before the block went missing, so its latest check has to have `doubted` it too.
pub fn Findings.awaited(self) -> Positions {
  came_back_damaged = @damaged.intersection(@doubted)
  @missing.without(@restored).without(came_back_damaged)
}

// The blocks that count as mended once the stripe is finished.
pub fn Findings.mended(self, offline: Positions) -> Positions {
  if @is_hopeless { @restored } else { @restored.union(@found_bad().without(offline)) }
}

// A pass, as the journal keeps it. The counts are those of a report.
pub data Progress {
  pass: Int,
  saves: Size,  // This goes on from one pass to the next, and shows which of two copies is newer.
  stripes: Size = 0,
  damaged: Map<Mooring, Size> = Map(),
  missing: Map<Mooring, Size> = Map(),
  mended: Size = 0,
  passed_over: Size = 0,
  findings: Findings,
}

pub Progress is Bytes

// Says whether progress that was read back is in range.
pub fn Progress.fits(self, volume: Volume) -> Bool {
  positions = @findings.found_bad()
    .union(@findings.unchecked)
    .union(@findings.passed_over)
    .union(@findings.restored)
  @stripes <= volume.stripes()
    and positions.without(Positions.below(volume.layout.code.width())).is_empty()
}

// Adds a stripe's findings to the counts, and moves on to the next.
pub fn Progress.finish_stripe(edit self, site: Site, mended: Positions) {
  for at in @findings.damaged.ascending() { @damaged.get_or_insert(site.home(at), 0) += 1 }
  for at in @findings.missing.ascending() { @missing.get_or_insert(site.home(at), 0) += 1 }
  @mended += mended.size()
  @passed_over += @findings.passed_over.size()
  @stripes += 1
  @findings = Findings.new(site.layout.code.width())
}

pub fn Progress.report(self, all_stripes: Size, take hopeless: List<Size>) -> ScrubReport {
  ScrubReport {
    is_finished: @stripes == all_stripes,
    stripes: @stripes,
    damaged: @damaged,
    missing: @missing,
    mended: @mended,
    passed_over: @passed_over,
    hopeless,
  }
}
