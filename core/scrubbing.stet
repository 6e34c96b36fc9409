// Reads every block of a volume, and mends those that are missing or damaged. For each stripe:
//
// 1. Check its blocks, by position.
// 2. Rebuild the faulty ones from all that's in hand, stage them in the journal as a repair does,
//    and deliver them. So a write that's torn is made again, even if a repair comes next.
// 3. Add its findings to the report.

import ../station as stations { Error, Station }
import ../volume { Seals, Volume }
import ./logbook { Logbook }
import ./positions { Positions }
import ./progress { Findings, Progress, ScrubReport }
import ./routes { Pattern, Routes }
import ./site { Site, padding }
import ./stripe { Stripe }
import ./survey { Survey }

type Scrub {
  volume: Volume,
  seals: Seals,
  survey: Survey,
  logbook: Logbook,
  routes: Routes,
  progress: Progress,
  hopeless: List<Size> = [],
}

pub fn scrub(volume: Volume, edit station: Station) -> ScrubReport fails Error {
  var job = Scrub {
    volume,
    seals: volume.seals(),
    logbook: Logbook.open(volume),
    survey: Survey.make(volume, station),
    routes: Routes.new(volume.layout, station.effort),
    progress: Progress { findings: Findings.new(volume.layout.code.width()) },
  }

  job.logbook.file_desk()
  for number in 0..volume.stripes() { job.scrub_stripe(number, edit station) }
  job.progress.report(volume.stripes(), job.hopeless)
}

fn Scrub.scrub_stripe(edit self, number: Size, edit station: Station) fails Error {
  site = Site.new(@volume, @seals, number)
  var stripe =
    Stripe.recall(site, padding(@volume, number), @survey.missing(number), edit @logbook, station)
  for position in @progress.findings.unchecked.ascending() {
    @check(edit stripe, position, edit station)
  }

  stripe.lost = @progress.findings.faulty()
  if @rebuild(edit stripe, station) {
    @mend(edit stripe)
    @progress.finish_stripe(site, stripe.lost)
  } else {
    @hopeless.push(number)
    @progress.finish_stripe(site, Positions.empty())
  }
}

// Finds out what state a block is in.
fn Scrub.check(edit self, edit stripe: Stripe, position: Size, edit station: Station) fails Error {
  number = stripe.site.slot.stripe
  if station.is_offline(stripe.site.home(position)) {
    @progress.findings.passed_over.add(position)
  } else if @survey.missing(number).has(position) {
    @progress.findings.missing.add(position)
  } else if not padding(@volume, number).has(position) {
    while @progress.findings.unchecked.has(position) { @read(edit stripe, position, edit station) }
  }

  @progress.findings.unchecked.remove(position)
}

// Makes one read. A block stays unchecked if it's to be asked for once more.
fn Scrub.read(edit self, edit stripe: Stripe, position: Size, edit station: Station) fails Error {
  price = station.price(stripe.site.home(position))
  if price is not none { @logbook.count(:tally, price) }

  edit findings = @progress.findings
  if stripe.site.fetch(position, edit station) is some(sealed) {
    stripe.hold(position, sealed)
    findings.unchecked.remove(position)
  } else if findings.doubted.has(position) {
    findings.damaged.add(position)
    findings.unchecked.remove(position)
  } else {
    findings.doubted.add(position)
  }
}

// Puts the lost blocks in hand, with no read. Returns false if they can't all be determined.
fn Scrub.rebuild(edit self, edit stripe: Stripe, station: Station) -> Bool {
  if stripe.wanted().is_empty() { return true }

  // The planner is told that nothing can be read.
  pattern = Pattern { ..stripe.pattern(), lost: Positions.below(stripe.blocks.size) }
  found = @routes.find(stripe.site.first_home, pattern, station)
  stripe.rebuild(@routes.answer(found) else return false)
  true
}

// Writes the lost blocks, which have to be in hand.
fn Scrub.mend(edit self, edit stripe: Stripe) fails Error {
  stripe.stage(edit @logbook)
  site = stripe.site
  for position in stripe.lost.ascending() {
    sealed = @logbook.block(site, :owed(position)) else fail :journal_failed
    stations.put(site.home(position), site.slot, sealed)
    @logbook.remove_owed(site.slot.stripe, position)
  }
}
