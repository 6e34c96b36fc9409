// Reads every block of a volume, and mends those that are missing or damaged. For each stripe:
//
// 1. Check its blocks, by position. The journal gets each sound one, and what each read showed.
// 2. Rebuild the faulty ones from all that's in hand, stage them in the journal as a repair does,
//    and deliver them. So a write that's torn is made again, even if a repair comes next.
// 3. Free its room in the journal, and add its findings to the report.
//
// A repair may run between any two calls. Each takes the other's blocks in the journal as
// survivors, but a repair leaves the scrub's where they are.

import ../station as stations { Error, Price, Station }
import ../volume { Seals, Volume }
import ./logbook { Logbook }
import ./positions { Positions }
import ./progress { Findings, Progress, ScrubReport }
import ./routes { Pattern, Routes }
import ./site { Site, padding }
import ./stripe { Stripe }
import ./survey { Survey }

type Scrub {
  volume: Volume,
  seals: Seals,
  survey: Survey,
  logbook: Logbook,
  routes: Routes,
  progress: Progress,
  allowance: Size?,  // The battery that this call has left.
}

pub fn scrub(volume: Volume, edit station: Station, pass: Int, allowance: Size?) -> ScrubReport
    fails Error {
  logbook = Logbook.open(volume)
  latest = logbook.latest_progress()
  progress = if latest is some(saved) and saved.pass == pass {
    if saved.stripes == volume.stripes() { return report(volume, saved, logbook) }
    saved
  } else {
    Progress {
      pass,
      saves: latest?.saves else 0,
      findings: Findings.new(volume.layout.code.width()),
    }
  }

  var job = Scrub {
    volume,
    seals: volume.seals(),
    survey: Survey.make(volume, station),
    logbook,
    routes: Routes.new(volume.layout, station.effort),
    progress,
    allowance,
  }

  if latest?.pass != pass { job.save_progress() }
  job.release_other_stripes(station)
  job.logbook.file_whole_desk()
  for number in job.progress.stripes..volume.stripes() {
    if not job.scrub_stripe(number, edit station) {
      job.save_progress()
      break
    }
  }

  report(volume, job.progress, job.logbook)
}

fn report(volume: Volume, progress: Progress, logbook: Logbook) -> ScrubReport {
  progress.report(volume.stripes(), logbook.hopeless_before(progress.stripes))
}

fn Scrub.save_progress(edit self) fails Error { @logbook.save_progress(edit @progress) }

// Frees the room of a stripe that an earlier pass was left in the middle of.
fn Scrub.release_other_stripes(edit self, station: Station) fails Error {
  for number in @logbook.scrubbed_stripes() {
    if number == @progress.stripes { continue }
    site = Site.new(@volume, @seals, number)
    @logbook.release(site, @survey.missing(number).union(site.offline(station)))
  }
}

// Returns false if the allowance runs out first.
fn Scrub.scrub_stripe(edit self, number: Size, edit station: Station) -> Bool fails Error {
  site = Site.new(@volume, @seals, number)
  var stripe =
    Stripe.recall(site, padding(@volume, number), @survey.missing(number), edit @logbook, station)
  if not @progress.findings.is_hopeless and not @settle(edit stripe, edit station) { return false }
  @finish(site, station)
  true
}

// Checks a stripe, and then mends it or finds it hopeless. Returns false if the allowance runs out.
fn Scrub.settle(edit self, edit stripe: Stripe, edit station: Station) -> Bool fails Error {
  number = stripe.site.slot.stripe

  // A drive may have been lost since an earlier call checked its block.
  @progress.findings.check_again(@survey.missing(number).without(@unmended(number)))
  loop {
    for position in @progress.findings.unchecked.ascending() {
      if not @check(edit stripe, position, edit station) { return false }
    }

    stripe.lost = @unmended(number)
    if stripe.lost.is_empty() { return true }
    if @rebuild(edit stripe, station) { break }

    // There are only such blocks if something has changed since an earlier call: a repair has
    // written them, their mooring is back, or the journal's copy has rotted.
    unread = Positions.below(stripe.blocks.size)
      .without(stripe.in_hand.union(stripe.lost).union(stripe.site.offline(station)))
    if unread.is_empty() {
      @progress.findings.is_hopeless = true
      break
    }

    @progress.findings.check_again(unread)
  }

  // Once blocks are written or released, the stripe can't be judged again as it was.
  @save_progress()
  if not @progress.findings.is_hopeless { @mend(edit stripe, station) }
  true
}

// The blocks that were found missing or damaged, and that haven't been written since.
fn Scrub.unmended(self, number: Size) -> Positions {
  @progress.findings.faulty().intersection(@logbook.contents_of(number).faulty)
}

// Finds out what state a block is in. Returns false if the allowance runs out first.
fn Scrub.check(edit self, edit stripe: Stripe, position: Size, edit station: Station) -> Bool
    fails Error {
  number = stripe.site.slot.stripe
  is_padding = padding(@volume, number).has(position)

  // Padding that's still owed may have been torn, and no read would show that.
  is_missing = @survey.missing(number).has(position)
    or (is_padding and @logbook.contents_of(number).owed.has(position))
  if station.is_offline(stripe.site.home(position)) {
    @progress.findings.passed_over.add(position)
  } else if is_missing {
    @logbook.mark_faulty(number, position)
    @progress.findings.missing.add(position)
  } else if not is_padding {
    while @progress.findings.unchecked.has(position) {
      if not @spend(station.price(stripe.site.home(position))) { return false }
      @read(edit stripe, position, edit station)
    }
  }

  @progress.findings.unchecked.remove(position)
  true
}

// Takes a read's price out of the allowance, or returns false if there isn't enough left.
fn Scrub.spend(edit self, price: Price) -> Bool {
  left = @allowance else return true
  rest = Size.of(left - (price else 0)) else return false
  @allowance = rest
  true
}

// Makes one read. A block stays unchecked if it's to be asked for once more.
fn Scrub.read(edit self, edit stripe: Stripe, position: Size, edit station: Station) fails Error {
  price = station.price(stripe.site.home(position))
  if price is not none { @logbook.count(:tally, price) }

  number = stripe.site.slot.stripe
  edit findings = @progress.findings
  if stripe.site.fetch(position, edit station) is some(sealed) {
    @logbook.save_sound(number, position, sealed)
    if @logbook.contents_of(number).owed.has(position) { @logbook.remove_owed(number, position) }
    stripe.hold(position, sealed)
    findings.unchecked.remove(position)
  } else if findings.doubted.has(position) {
    @logbook.mark_faulty(number, position)
    findings.damaged.add(position)
    findings.unchecked.remove(position)
  } else {
    findings.doubted.add(position)
  }

  @save_progress()
}

// Puts the lost blocks in hand, with no read. Returns false if they can't all be determined.
fn Scrub.rebuild(edit self, edit stripe: Stripe, station: Station) -> Bool {
  // The planner is told that nothing can be read.
  pattern = Pattern { ..stripe.pattern(), lost: Positions.below(stripe.blocks.size) }
  found = @routes.find(stripe.site.first_home, pattern, station)
  stripe.rebuild(@routes.answer(found) else return false)
  true
}

// Writes the lost blocks, which have to be in hand. One whose mooring has gone offline stays
// staged.
fn Scrub.mend(edit self, edit stripe: Stripe, station: Station) fails Error {
  stripe.stage(edit @logbook)
  site = stripe.site
  for position in stripe.lost.ascending() {
    if station.is_offline(site.home(position)) { continue }
    sealed = @logbook.block(site, :owed(position)) else fail :journal_failed
    stations.put(site.home(position), site.slot, sealed)
    @logbook.remove_owed(site.slot.stripe, position)
  }
}

// The progress is saved last, so that a finished stripe has left nothing of the scrub's behind.
fn Scrub.finish(edit self, site: Site, station: Station) fails Error {
  (number, findings, offline) = (site.slot.stripe, @progress.findings, site.offline(station))

  // The journal's copy of a block may be the only one, unless its drive is known to have it sound.
  var kept = offline.union(findings.passed_over), mended = Positions.empty()
  if findings.is_hopeless {
    kept = kept.union(findings.faulty()).union(@survey.missing(number))
  } else {
    mended = findings.faulty().without(offline)
  }

  @logbook.tidy(number, kept)
  @logbook.release(site, kept)
  @logbook.set_hopeless(number, findings.is_hopeless)
  @progress.finish_stripe(site, mended)
  @save_progress()
}
