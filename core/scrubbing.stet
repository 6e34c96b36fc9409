// Reads every block of a volume, and mends those that are missing or damaged. For each stripe:
//
// 1. Check its blocks, by position. The journal gets each sound one, and what each read showed.
// 2. Rebuild the faulty ones from all that's in hand, stage them in the journal as a repair does,
//    and deliver them. So a write that's torn is made again, even if a repair comes next.
// 3. Free its room in the journal, and add its findings to the report.
//
// A repair may run between any two calls. Each takes the other's blocks in the journal as
// survivors, but a repair leaves the scrub's where they are, as does a salvage that has room.

part rechecking

import ../devices { Drives, Journal }
import ../station { Error, Station }
import ../volume { Mooring, Seals, Volume }
import ./delivery
import ./logbook { Logbook }
import ./positions { Positions }
import ./progress { Findings, Outcome, Progress, ScrubReport }
import ./routes { Pattern, Routes }
import ./site { Site, padding }
import ./stripe { Stripe }
import ./survey { Survey }

type Scrub {
  volume: Volume,
  seals: Seals,
  survey: Survey,
  logbook: Logbook,
  routes: Routes,
  progress: Progress,
  hopeless: List<Size>,
  limit: Int?,  // The most battery that the station's meter may show after this call.
}
  claim @seals == @volume.seals()

pub fn scrub(volume: Volume, edit station: Station, pass: Int, allowance: Size?) -> ScrubReport
    fails Error {
  claim station.has_metered(old station, Drives.fetch.calls)
  claim if allowance is some(most) {
    station.traffic.battery <= old station.traffic.battery + most
  }

  claim never uses Drives.fetch except [Scrub.read]
  claim before Drives.put(to, slot, block) {
    volume.is_at_home(to, slot, block) and not (old station).offline.has(to)
  }

  claim if succeeds {
    every Drives.put(_, slot, _) returned _ { not result.hopeless.has(slot.stripe) }
  }

  logbook = Logbook.open(volume)
  latest = logbook.latest_progress()
  is_new = latest?.pass != pass
  progress = if latest is some(saved) and not is_new {
    saved
  } else {
    Progress {
      pass,
      saves: latest?.saves else 0,
      findings: Findings.new(volume.layout.code.width()),
    }
  }

  hopeless = logbook.hopeless_before(progress.stripes)
  if not is_new and progress.stripes == volume.stripes() {
    return progress.report(volume.stripes(), hopeless)
  }

  var job = Scrub {
    volume,
    seals: volume.seals(),
    survey: Survey.make(volume, station),
    logbook,
    routes: Routes.new(volume.layout, station.effort),
    progress,
    hopeless,
    limit: allowance.map(battery => station.traffic.battery + battery),
  }

  if is_new { job.save_progress() }
  job.release_other_stripes(station)
  job.logbook.take_over()
  for number in job.progress.stripes..volume.stripes() {
    invariant has_paid(old station, station, job.limit)
    invariant job.hopeless.all(stripe => stripe < number)
    invariant every Drives.put(_, slot, _) returned _ {
      slot.stripe < number and not job.hopeless.has(slot.stripe)
    }

    if not job.scrub_stripe(number, edit station) {
      job.save_progress()
      break
    }
  }

  job.progress.report(volume.stripes(), job.hopeless)
}

fn Scrub.save_progress(edit self) fails Error { @logbook.save_progress(edit @progress) }

// Frees the room of a stripe that an earlier pass was left in the middle of.
fn Scrub.release_other_stripes(edit self, station: Station) fails Error {
  for number in @logbook.scrubbed_stripes() {
    if number == @progress.stripes { continue }
    site = Site.new(@volume, @seals, number)
    kept = @logbook.at_risk(site, @survey, station)
    @logbook.release(site, kept, @survey.missing(number))
  }
}

// Returns false if the allowance runs out first.
fn Scrub.scrub_stripe(edit self, number: Size, edit station: Station) -> Bool fails Error {
  proved require number < @volume.stripes()
  claim has_paid(old station, station, @limit)
  claim before Drives.put(to, slot, block) {
    (old @volume).is_at_home(to, slot, block) and not (old station).offline.has(to)
  }

  // Either this stripe is listed as hopeless, or it's written to, and never both.
  claim @hopeless == old @hopeless or @hopeless == old @hopeless + [number]
  claim every Drives.put(_, slot, _) returned _ {
    slot.stripe == number and @hopeless == old @hopeless
  }

  site = Site.new(@volume, @seals, number)
  var stripe =
    Stripe.recall(site, padding(@volume, number), @survey.missing(number), edit @logbook, station)
  @catch_up(site, station)
  if not @settle(edit stripe, edit station) { return false }
  if @progress.findings.is_hopeless {
    @hopeless.push(number)
  } else {
    @mend(number, edit stripe, station)
  }

  @finish(site, station)
  true
}

// Goes on until a stripe is whole in memory, or hopeless. Returns false if the allowance runs out.
fn Scrub.settle(edit self, edit stripe: Stripe, edit station: Station) -> Bool fails Error {
  claim has_paid(old station, station, @limit)

  while not @progress.findings.is_hopeless {
    invariant has_paid(old station, station, @limit)

    if not @check_all(edit stripe, edit station) { return false }
    if @rebuild(edit stripe, station) { break }
    if not @go_back(stripe, station) { @give_up() }
  }

  true
}

// The blocks that were found missing or damaged, and that haven't been written since.
fn Scrub.unmended(self, number: Size) -> Positions {
  @progress.findings.unmended(@logbook.contents_of(number).faulty)
}

// Padding that's still owed may have been torn, and no read would show that.
fn Scrub.missing_or_torn(self, number: Size) -> Positions {
  (missing, zeros) = (@survey.missing(number), padding(@volume, number))
  if zeros.is_empty() { return missing }
  missing.union(zeros.intersection(@logbook.contents_of(number).owed))
}

// Checks each block that's unchecked. Returns false if the allowance runs out first.
fn Scrub.check_all(edit self, edit stripe: Stripe, edit station: Station) -> Bool fails Error {
  claim has_paid(old station, station, @limit)

  for position in @progress.findings.unchecked.ascending() {
    invariant has_paid(old station, station, @limit)

    if not @check(edit stripe, position, edit station) { return false }
  }

  true
}

// Finds out what state a block is in. Returns false if the allowance runs out first.
fn Scrub.check(edit self, edit stripe: Stripe, position: Size, edit station: Station) -> Bool
    fails Error {
  claim has_paid(old station, station, @limit)

  number = stripe.site.slot.stripe
  if station.is_offline(stripe.site.home(position)) {
    @record(number, position, :passed_over)
  } else if @missing_or_torn(number).has(position) {
    @record(number, position, :missing)
  } else if padding(@volume, number).has(position) {
    @record(number, position, :sound)
  } else {
    while @progress.findings.unchecked.has(position) {
      invariant has_paid(old station, station, @limit)

      if not @can_afford(stripe.site.home(position), station) { return false }
      @read(edit stripe, position, edit station)
    }
  }

  true
}

// Ends the check of a block, and keeps its marks in the journal in step with its findings.
fn Scrub.record(edit self, number: Size, position: Size, outcome: Outcome) fails Error {
  match outcome {
    :missing | :damaged => @logbook.mark_faulty(number, position)
    :passed_over => {}
    :sound => {
      // It needn't be written, whatever was found before.
      contents = @logbook.contents_of(number)
      if contents.owed.has(position) { @logbook.remove_owed(number, position) }
      if contents.faulty.has(position) { @logbook.unmark_faulty(number, position) }
    }
  }

  @progress.findings.record(position, outcome)
}

fn Scrub.can_afford(self, from: Mooring, station: Station) -> Bool {
  limit = @limit else return true
  station.traffic.plus(station.price(from)).battery <= limit
}

// The meter has counted every fetch so far, and they haven't taken it past the limit.
spec fn has_paid(before: Station, now: Station, limit: Int?) -> Bool {
  now.has_metered(before, Drives.fetch.calls)
    and if limit is some(most) { now.traffic.battery <= max(most, before.traffic.battery) }
}

// Makes one read. A block stays unchecked if it's to be asked for once more.
fn Scrub.read(edit self, edit stripe: Stripe, position: Size, edit station: Station) fails Error {
  // The count is saved first, so that a loss of power can't hide a read.
  claim before Drives.fetch(from, _) { from == old station.mooring or Journal.save returned :saved }
  claim Drives.fetch.calls.size <= 1
  claim station.traffic.battery
    <= old station.traffic.battery + ((old station).price((old stripe).site.home(position)) else 0)
  claim station.has_metered(old station, Drives.fetch.calls)
  claim never uses Drives.fetch except [Site.fetch]

  price = station.price(stripe.site.home(position))
  if price is not none { @logbook.count(:tally, price) }

  number = stripe.site.slot.stripe
  if stripe.site.fetch(position, edit station) is some(sealed) {
    @logbook.save_sound(number, position, sealed)
    stripe.hold(position, sealed)
    @record(number, position, :sound)
  } else if @progress.findings.doubted.has(position) {
    @record(number, position, :damaged)
  } else {
    @progress.findings.doubt(position)
  }

  @save_progress()
}

// Puts the unmended blocks in hand, with no read. Returns false if they can't all be determined.
fn Scrub.rebuild(edit self, edit stripe: Stripe, station: Station) -> Bool fails Error {
  stripe.lost = @unmended(stripe.site.slot.stripe)
  if stripe.lost.is_empty() { return true }

  // The planner is told that nothing can be read.
  pattern = Pattern { ..stripe.pattern(), lost: Positions.below(stripe.blocks.size) }
  found = @routes.find(stripe.site.first_home, pattern, station)
  stripe.rebuild(@routes.answer(found) else return false)

  // Once blocks are written, the stripe can't be judged again as it was.
  @save_progress()
  true
}

// The verdict is saved at once, since it couldn't be reached again after the blocks are released.
fn Scrub.give_up(edit self) fails Error {
  @progress.findings.give_up()
  @save_progress()
}

// Writes the lost blocks, which have to be in hand. One whose mooring has gone offline stays
// staged.
fn Scrub.mend(edit self, number: Size, edit stripe: Stripe, station: Station) fails Error {
  proved require number < @volume.stripes()
  claim every Drives.put(_, slot, _) returned _ { slot.stripe == number }
  claim before Drives.put(to, slot, block) {
    (old @volume).is_at_home(to, slot, block) and not station.offline.has(to)
  }

  stripe.stage(edit @logbook)
  delivery.deliver(@volume, @seals, number, stripe.lost, edit @logbook, station)
}

// The progress is saved last, so that a finished stripe has left nothing of the scrub's behind.
fn Scrub.finish(edit self, site: Site, station: Station) fails Error {
  (number, findings) = (site.slot.stripe, @progress.findings)

  // The journal's copy of a block may be the only one, unless its drive is known to have it sound.
  var kept = @logbook.at_risk(site, @survey, station).union(findings.passed_over)
  if findings.is_hopeless { kept = kept.union(findings.unrestored()) }

  @logbook.drop_reads(number, kept)
  @logbook.release(site, kept, findings.missing.without(findings.damaged))
  @logbook.set_hopeless(number, findings.is_hopeless)
  @progress.finish_stripe(site, findings.mended(site.offline(station)))
  @save_progress()
}
