// Rebuilds the blocks that a volume's drives have lost, in four passes:
//
// 1. Ask each drive what it has.
// 2. Check that every stripe has a plan, before any battery is spent on one.
// 3. For each stripe, fetch what the plan needs, and stage the rebuilt blocks in the journal.
// 4. Deliver the staged blocks to their drives.
//
// Damage only shows when a block is fetched, so `repair` delivers nothing until every stripe is
// staged. `salvage` skips the second pass, and delivers or abandons each stripe as it goes, so that
// the journal needs little room. If that's still too much, it makes more (room.stet).
//
// Each run starts from the first pass, and finds in the journal what earlier runs did. A stripe
// with nothing there is staged by `stage_fresh`, which is built for speed. `stage_from_journal`
// handles any other, and takes over from it if a block turns out to be damaged.

import ../devices { Drives, Journal }
import ../station { Error, Station, Traffic }
import ../volume { Seals, Volume }
import ./delivery
import ./logbook { Logbook, Plan, Voucher }
import ./positions { Positions }
import ./routes { Pattern, Route, Routes, Step }
import ./site { Site, padding }
import ./stripe { Stripe, new_sums }
import ./survey { Survey }

type Repair {
  volume: Volume,
  seals: Seals,
  survey: Survey,
  logbook: Logbook,
  staged: Set<Size> = Set(),  // The stripes whose lost blocks an earlier run staged.
}
  claim @seals == @volume.seals()

pub data Salvaged { blocks_written: Size, abandoned: List<Size> }

pub fn repair(volume: Volume, edit station: Station) -> Size fails Error {
  claim station.has_metered(old station, Drives.fetch.calls)
  claim if succeeds { has_tallied(old station, station) }
  claim never uses Drives.fetch except [Repair.fetch]
  claim before Drives.put(to, slot, block) {
    volume.is_at_home(to, slot, block) and not (old station).offline.has(to)
  }

  var job = Repair.start(volume, station), routes = Routes.new(volume.layout, station.effort)
  spec at_start = lead(job.logbook.traffic, station)
  job.logbook.take_over()
  hopeless = job.hopeless_stripes(edit routes, edit station)
  if not hopeless.is_empty() { fail :undetermined(hopeless) }

  for number in 0..volume.stripes() {
    invariant station.has_metered(old station, Drives.fetch.calls)
    invariant lead(job.logbook.traffic, station) == at_start

    if not job.stage(number, edit routes, edit station) { fail :undetermined([number]) }
  }

  job.logbook.clear_desk()
  var written: Size = 0
  for number in 0..volume.stripes() { written += job.deliver(number, station) }
  written
}

pub fn salvage(volume: Volume, edit station: Station) -> Salvaged fails Error {
  claim station.has_metered(old station, Drives.fetch.calls)
  claim if succeeds { has_tallied(old station, station) }
  claim never uses Drives.fetch except [Repair.fetch]
  claim before Drives.put(to, slot, block) {
    volume.is_at_home(to, slot, block) and not (old station).offline.has(to)
  }

  claim if succeeds {
    every Drives.put(_, slot, _) returned _ { not result.abandoned.has(slot.stripe) }
  }

  // Even a run that goes on to fail only writes to a stripe that it has just found to be rebuilt.
  claim before Drives.put(_, slot, _) {
    last Repair.stage(number: slot.stripe) returned true
      or last Repair.is_staged(number: slot.stripe) returned true
  }

  var job = Repair.start(volume, station), routes = Routes.new(volume.layout, station.effort)
  spec at_start = lead(job.logbook.traffic, station)

  // A repair may have filled the journal, so what it staged is delivered before anything is saved.
  var delivered = Set<Size>(), blocks_written: Size = 0
  for number in 0..volume.stripes() {
    invariant every Drives.put(_, slot, _) returned _ { delivered.has(slot.stripe) }

    if not job.is_staged(number, station) { continue }
    blocks_written += job.deliver(number, station)
    delivered.add(number)
  }

  job.logbook.take_over_making_room(job.survey, station)
  for number in delivered { job.tidy(number, station) }

  job.ask_for_fresh_routes(edit routes, station)
  var abandoned = List<Size>()
  for number in 0..volume.stripes() {
    invariant station.has_metered(old station, Drives.fetch.calls)
    invariant lead(job.logbook.traffic, station) == at_start
    invariant abandoned.all(stripe => stripe < number)
    invariant every Drives.put(_, slot, _) returned _ {
      (slot.stripe < number or delivered.has(slot.stripe)) and not abandoned.has(slot.stripe)
    }

    if delivered.has(number) { continue }
    job.logbook.turn_to(number)
    if job.stage(number, edit routes, edit station) {
      blocks_written += job.deliver(number, station)
    } else {
      job.tidy(number, station)
      abandoned.push(number)
    }
  }

  job.logbook.clear_desk()
  Salvaged { blocks_written, abandoned }
}

// How far the journal's count is ahead of the meter, in reads and in battery. A run keeps it so.
spec fn lead(counted: Traffic, station: Station) -> (Int, Int) {
  (counted.remote_reads - station.traffic.remote_reads, counted.battery - station.traffic.battery)
}

// The run has left a tally that's the journal's count at its start, plus all that it metered.
spec fn has_tallied(before: Station, now: Station) -> Bool {
  any Logbook.open(_) returned opened {
    any Logbook.clear_desk(closed) returned _ {
      lead(closed.tallied, now) == lead(opened.traffic, before)
    }
  }
}

fn Repair.start(volume: Volume, station: Station) -> Repair fails Error {
  claim if succeeds { identical(result.volume, volume) }
  claim if succeeds {
    any Logbook.open(_) returned opened { result.logbook.traffic == opened.traffic }
  }

  logbook = Logbook.open(volume)
  Repair { volume, seals: volume.seals(), logbook, survey: Survey.make(volume, station) }
}

fn Repair.is_healthy(self, number: Size) -> Bool {
  @survey.missing(number).is_empty() and not @logbook.has_entries(number)
}

// Nearly every stripe is fresh: it has nothing in the journal and no padding, so nothing in hand.
fn Repair.is_fresh(self, number: Size) -> Bool {
  not @logbook.has_entries(number) and padding(@volume, number).is_empty()
}

fn Repair.fresh_pattern(self, number: Size) -> Pattern {
  missing = @survey.missing(number)
  Pattern { in_hand: Positions.empty(), lost: missing, wanted: missing }
}

// Questions that are asked together can be answered on every core.
fn Repair.ask_for_fresh_routes(self, edit routes: Routes, station: Station) {
  for number in 0..@volume.stripes() {
    if @is_healthy(number) or not @is_fresh(number) { continue }
    _ = routes.ask(@volume.layout.home(number, 0), @fresh_pattern(number), station)
  }
}

fn Repair.hopeless_stripes(edit self, edit routes: Routes, edit station: Station) -> List<Size>
    fails Error {
  claim station.has_metered(old station, Drives.fetch.calls)
  claim lead(@logbook.traffic, station) == lead(old @logbook.traffic, old station)

  @ask_for_fresh_routes(edit routes, station)
  var hopeless = List<Size>()
  for number in 0..@volume.stripes() {
    if @is_healthy(number) { continue }
    has_plan = if @is_fresh(number) {
      routes.has_plan(@volume.layout.home(number, 0), @fresh_pattern(number), station)
    } else {
      @has_plan(number, edit routes, edit station)
    }

    if not has_plan { hopeless.push(number) }
  }

  hopeless
}

fn Repair.has_plan(edit self, number: Size, edit routes: Routes, edit station: Station) -> Bool
    fails Error {
  claim station.has_metered(old station, Drives.fetch.calls)
  claim lead(@logbook.traffic, station) == lead(old @logbook.traffic, old station)

  var stripe = @recall(number, station)
  if stripe.unstaged().is_empty() {
    @staged.add(number)
    return true
  }

  stripe.has_plan(edit routes, station) or @try_again(edit stripe, edit routes, edit station)
}

// Before a stripe is given up, this asks again for the blocks that came damaged. The link may have
// garbled them, or they may have been written again since. Returns true as soon as there's a plan.
fn Repair.try_again(
  edit self,
  edit stripe: Stripe,
  edit routes: Routes,
  edit station: Station,
) -> Bool fails Error {
  claim station.has_metered(old station, Drives.fetch.calls)
  claim lead(@logbook.traffic, station) == lead(old @logbook.traffic, old station)

  for position in stripe.wanted().without(@survey.missing(stripe.site.slot.stripe)).ascending() {
    if @fetch_into(edit stripe, position, edit station) and stripe.has_plan(edit routes, station) {
      return true
    }
  }

  false
}

// Says whether an earlier run left all of a stripe's lost blocks in the journal.
fn Repair.is_staged(edit self, number: Size, station: Station) -> Bool fails Error {
  @logbook.has_entries(number) and @recall(number, station).unstaged().is_empty()
}

// Puts together what the survey and the journal say about a stripe.
fn Repair.recall(edit self, number: Size, station: Station) -> Stripe fails Error {
  site = Site.new(@volume, @seals, number)
  Stripe.recall(site, padding(@volume, number), @survey.missing(number), edit @logbook, station)
}

// Returns what's left of an earlier run's plan, if it still applies. A new plan could be as cheap,
// but it might read other blocks, and so find other damage, and leave the drives different.
fn Repair.unfinished_reads(edit self, stripe: Stripe, station: Station) -> List<Size> fails Error {
  plan = @logbook.plan(stripe.site.slot.stripe) else return []
  applies = plan.wanted == stripe.wanted().list() and plan.reads.all(position => {
    position < stripe.blocks.size and not station.is_offline(stripe.site.home(position))
  })

  if applies {
    plan.reads.filter(position => not stripe.in_hand.has(position))
  } else {
    []
  }
}

// Rebuilds a stripe's lost blocks into the journal. Returns false if they can't be determined.
fn Repair.stage(edit self, number: Size, edit routes: Routes, edit station: Station) -> Bool
    fails Error {
  claim station.has_metered(old station, Drives.fetch.calls)
  claim lead(@logbook.traffic, station) == lead(old @logbook.traffic, old station)

  if @is_healthy(number) { return true }
  if @is_fresh(number) {
    site = Site.new(@volume, @seals, number)
    found = routes.find(site.first_home, @fresh_pattern(number), station)
    route = routes.answer(found) else return false
    if @stage_fresh(site, route, edit station) { return true }
    @logbook.file_desk()
  } else {
    @logbook.clear_desk()
  }

  if not @staged.has(number) and not @stage_from_journal(number, edit routes, edit station) {
    return false
  }

  @tidy(number, station)
  true
}

// Adds each block to the sums as it arrives, so that the journal can have the only copy. Returns
// false if one turns out to be lost.
fn Repair.stage_fresh(edit self, site: Site, route: Route, edit station: Station) -> Bool
    fails Error {
  claim station.has_metered(old station, Drives.fetch.calls)
  claim lead(@logbook.traffic, station) == lead(old @logbook.traffic, old station)

  number = site.slot.stripe
  var sums = new_sums(site, route)
  var voucher = Voucher.sheet(@logbook.sheet(number, route))
  for index, step in route.steps {
    sealed = @fetch(site, step, voucher, edit station) else return false
    route.add(edit sums, step.position, sealed[..@volume.layout.block_size])
    voucher = :held(index, sealed)
  }

  if take voucher is :held(index, sealed) { @logbook.hold(index, sealed) }
  route.finish(edit sums)
  for index, position in route.wanted {
    site.seals.seal(position, edit sums[index])
    @logbook.stage_uncataloged(number, position, sums[index].take())
  }

  true
}

fn Repair.stage_from_journal(
  edit self,
  number: Size,
  edit routes: Routes,
  edit station: Station,
) -> Bool fails Error {
  claim station.has_metered(old station, Drives.fetch.calls)
  claim lead(@logbook.traffic, station) == lead(old @logbook.traffic, old station)

  var stripe = @recall(number, station)
  var reads = @unfinished_reads(stripe, station)
  loop {
    invariant station.has_metered(old station, Drives.fetch.calls)

    for position in reads {
      if not @fetch_into(edit stripe, position, edit station) { break }
    }

    found = routes.find(stripe.site.first_home, stripe.pattern(), station)
    route = routes.answer(found) else {
      if not @try_again(edit stripe, edit routes, edit station) { return false }
      reads = []
      continue
    }

    if route.reads.is_empty() {
      stripe.rebuild(route)
      break
    }

    @logbook.save_plan(number, Plan { wanted: route.wanted, reads: route.reads })
    reads = route.reads
  }

  stripe.stage(edit @logbook)
  true
}

// Puts a block in hand, or else marks it as lost and returns false. The journal gets either result.
fn Repair.fetch_into(edit self, edit stripe: Stripe, position: Size, edit station: Station) -> Bool
    fails Error {
  claim station.has_metered(old station, Drives.fetch.calls)
  claim lead(@logbook.traffic, station) == lead(old @logbook.traffic, old station)

  step = Step { position, battery: station.price(stripe.site.home(position)) }
  sealed = @fetch(stripe.site, step, :tally, edit station) else {
    stripe.lost.add(position)
    return false
  }

  @logbook.save_fetched(stripe.site.slot.stripe, position, sealed)
  @logbook.confirm(stripe.site.slot.stripe, position)
  stripe.hold(position, sealed)
  true
}

// Returns a sealed block, or else tells the journal that it's lost.
fn Repair.fetch(
  edit self,
  site: Site,
  step: Step,
  take voucher: Voucher,
  edit station: Station,
) -> List<u8>? fails Error {
  // After a restart, the count comes from the prices on the sheet, so they have to be the meter's.
  require step.battery == station.price(site.home(step.position))

  // The count is saved first, so that a loss of power can't hide a read.
  claim before Drives.fetch(from, _) { from == old station.mooring or Journal.save returned :saved }
  claim Drives.fetch.calls.size <= 1
  claim station.has_metered(old station, Drives.fetch.calls)
  claim lead(@logbook.traffic, station) == lead(old @logbook.traffic, old station)
  claim never uses Drives.fetch except [Station.fetch]
  claim never uses Drives.fetch except [Site.fetch]

  if step.battery is not none or voucher is not :tally { @logbook.count(voucher, step.battery) }
  found = site.fetch(step.position, edit station)
  if found is none { @logbook.mark_owed(site.slot.stripe, step.position) }
  found
}

// Frees the room of a stripe that's staged or abandoned, apart from what may be an only copy.
fn Repair.tidy(edit self, number: Size, station: Station) fails Error {
  site = Site.new(@volume, @seals, number)
  @logbook.drop_reads(number, kept: @logbook.at_risk(site, @survey, station))
}

// Writes a stripe's staged blocks to their drives, and returns how many it wrote.
fn Repair.deliver(edit self, number: Size, station: Station) -> Size fails Error {
  proved require number < @volume.stripes()
  claim every Drives.put(_, slot, _) returned _ { slot.stripe == number }
  claim before Drives.put(to, slot, block) {
    slot.stripe == number
      and (old @volume).is_at_home(to, slot, block)
      and not station.offline.has(to)
  }

  owed = @survey.missing(number).union(@logbook.contents_of(number).owed)
  if owed.is_empty() { return 0 }
  delivery.deliver(@volume, @seals, number, owed, edit @logbook, station)
}
