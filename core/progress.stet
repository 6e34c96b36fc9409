// How far a pass of the scrub has got, and what it has found.

import bytes { Bytes }
import ../volume { Mooring, Volume }
import ./positions { Positions }
import ./site { Site }

// What a pass has found in the stripes that it has finished, in any call.
pub data ScrubReport {
  is_finished: Bool = false,
  stripes: Size = 0,
  // These count blocks whether or not they were mended. A mooring with none isn't listed.
  damaged: Map<Mooring, Size> = Map(),
  missing: Map<Mooring, Size> = Map(),
  mended: Size = 0,
  passed_over: Size = 0,      // The blocks of offline moorings.
  hopeless: List<Size> = [],  // The stripes that couldn't be mended, in order.
}

// What a pass has found so far in the stripe that it's on.
pub data Findings {
  unchecked: Positions,
  doubted: Positions = Positions.empty(),  // These didn't come sound, and get one more read.
  damaged: Positions = Positions.empty(),
  missing: Positions = Positions.empty(),
  passed_over: Positions = Positions.empty(),
  is_hopeless: Bool = false,
  restored: Positions = Positions.empty(),  // These were missing, and have since been found sound.
}

pub fn Findings.new(width: Size) -> Findings { Findings { unchecked: Positions.below(width) } }

pub fn Findings.faulty(self) -> Positions { @damaged.union(@missing) }

// A block that was found missing or damaged is still counted, whatever state it's now in.
pub fn Findings.check_again(edit self, positions: Positions) {
  @unchecked = @unchecked.union(positions)
  @doubted = @doubted.without(positions)
  @passed_over = @passed_over.without(positions)
  @restored = @restored.without(positions)
}

// A pass, as the journal keeps it. The counts are those of a report.
pub data Progress {
  pass: Int,
  saves: Size,  // This goes on from one pass to the next, and shows which of two copies is newer.
  stripes: Size = 0,
  damaged: Map<Mooring, Size> = Map(),
  missing: Map<Mooring, Size> = Map(),
  mended: Size = 0,
  passed_over: Size = 0,
  findings: Findings,
}

pub Progress is Bytes

// Says whether progress that was read back is in range.
pub fn Progress.fits(self, volume: Volume) -> Bool {
  positions = @findings.faulty()
    .union(@findings.unchecked)
    .union(@findings.passed_over)
    .union(@findings.restored)
  @stripes <= volume.stripes()
    and positions.without(Positions.below(volume.layout.code.width())).is_empty()
}

// Adds a stripe's findings to the counts, and moves on to the next.
pub fn Progress.finish_stripe(edit self, site: Site, mended: Positions) {
  for at in @findings.damaged.ascending() { @damaged.get_or_insert(site.home(at), 0) += 1 }
  for at in @findings.missing.ascending() { @missing.get_or_insert(site.home(at), 0) += 1 }
  @mended += mended.size()
  @passed_over += @findings.passed_over.size()
  @stripes += 1
  @findings = Findings.new(site.layout.code.width())
}

pub fn Progress.report(self, all_stripes: Size, take hopeless: List<Size>) -> ScrubReport {
  ScrubReport {
    is_finished: @stripes == all_stripes,
    stripes: @stripes,
    damaged: @damaged,
    missing: @missing,
    mended: @mended,
    passed_over: @passed_over,
    hopeless,
  }
}
