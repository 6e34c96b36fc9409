// Rebuilds the blocks that a volume's drives have lost.

import mooring { Error, Salvaged, Station, Volume }
import mooring/volume { Mooring }
import ./links { charge }
import ./logbook { Logbook, Plan }
import ./planner { Plans }
import ./stripe { Stripe }

type Repair {
  volume: Volume,
  missing: List<List<Size>>,  // For each stripe, the positions that their drives don't list.
  logbook: Logbook,
  plans: Plans,
}

pub fn repair(volume: Volume, edit station: Station) -> Size fails Error {
  var job = Repair.start(volume, station)
  hopeless = job.hopeless_stripes(edit station)
  if not hopeless.is_empty() { fail :undetermined(hopeless) }

  for number in 0..volume.stripes() {
    if not job.stage(number, edit station) { fail :undetermined([number]) }
  }

  var written: Size = 0
  for number in 0..volume.stripes() { written += job.deliver(number, station) }
  written
}

pub fn salvage(volume: Volume, edit station: Station) -> Salvaged fails Error {
  var job = Repair.start(volume, station)
  var abandoned = List<Size>()
  var blocks_written: Size = 0
  for number in 0..volume.stripes() {
    if job.stage(number, edit station) {
      blocks_written += job.deliver(number, station)
    } else {
      job.abandon(number, station)
      abandoned.push(number)
    }
  }

  Salvaged { blocks_written, abandoned }
}

fn Repair.start(volume: Volume, station: Station) -> Repair fails Error {
  Repair {
    volume,
    logbook: Logbook.open(volume),
    missing: survey(volume, station),
    plans: Plans.new(volume.layout.code, station.effort),
  }
}

fn survey(volume: Volume, station: Station) -> List<List<Size>> fails Error {
  var inventories = Map<Mooring, Set<Size>>()
  var missing = List.filled(volume.stripes(), List<Size>())
  for stripe in 0..volume.stripes() {
    for position in 0..volume.layout.code.width() {
      home = volume.layout.home(stripe, position)
      if station.offline.has(home) { continue }
      held = inventories.get_or_insert_by(home, () => links.inventory(volume, home))
      if not held.has(stripe) { missing[stripe].push(position) }
    }
  }

  missing
}

fn Repair.hopeless_stripes(edit self, edit station: Station) -> List<Size> fails Error {
  var hopeless = List<Size>()
  for number in 0..@volume.stripes() {
    if not @is_healthy(number) and not @has_plan(number, edit station) { hopeless.push(number) }
  }

  hopeless
}

fn Repair.has_plan(edit self, number: Size, edit station: Station) -> Bool fails Error {
  var stripe = @recall(number, station)
  @plan_or_try_again(edit stripe, edit station) is not none
}

// Before giving up, this tries again the blocks that came damaged. The link may have garbled them,
// or they may have been written again since.
fn Repair.plan_or_try_again(edit self, edit stripe: Stripe, edit station: Station) -> Plan?
    fails Error {
  for position in wanted(stripe) {
    if @new_plan(stripe, station) is not none { break }
    if not @missing[stripe.number].has(position) { _ = @fetch(edit stripe, position, edit station) }
  }

  @new_plan(stripe, station)
}

fn Repair.is_healthy(self, number: Size) -> Bool {
  @missing[number].is_empty() and @logbook.entries_of(number).is_empty()
}

fn Repair.is_offline(self, number: Size, position: Size, station: Station) -> Bool {
  station.offline.has(@volume.layout.home(number, position))
}

// Puts together what the survey and the journal say about a stripe.
fn Repair.recall(self, number: Size, station: Station) -> Stripe fails Error {
  var stripe = Stripe.new(@volume, number)
  stripe.lost.extend(@missing[number])
  for entry in @logbook.entries_of(number) {
    (:fetched(position) | :owed(position)) = entry else continue
    if entry is :owed(_) and not @is_offline(number, position, station) {
      stripe.lost.add(position)
    }

    if @logbook.block(number, entry) is some(block) { stripe.blocks[position] = block }
  }

  stripe
}

// Sorted, since the order of the journal's names mustn't affect a plan.
fn wanted(stripe: Stripe) -> List<Size> { stripe.lacking(stripe.lost.keys().sorted()) }

fn Repair.new_plan(edit self, stripe: Stripe, station: Station) -> Plan? {
  reads = try @plans.get(stripe.sources(@volume, station, wanted(stripe)))
  Plan { wanted: wanted(stripe), reads }
}

// Returns what's left of an earlier run's plan, if it still applies. A new plan could be as cheap,
// but it might read other blocks, and so find other damage, and leave the drives different.
fn Repair.unfinished_reads(self, stripe: Stripe, station: Station) -> List<Size> fails Error {
  plan = @logbook.plan(stripe.number) else return []
  applies = plan.wanted == wanted(stripe) and plan.reads.all(position => {
    position < stripe.blocks.size and not @is_offline(stripe.number, position, station)
  })

  if applies { stripe.lacking(plan.reads) } else { [] }
}

// Rebuilds a stripe's lost blocks into the journal. Returns false if they can't be determined.
fn Repair.stage(edit self, number: Size, edit station: Station) -> Bool fails Error {
  if @is_healthy(number) { return true }

  var stripe = @recall(number, station)
  var reads = @unfinished_reads(stripe, station)
  loop {
    for position in reads {
      if not @fetch(edit stripe, position, edit station) { break }
    }

    plan = @plan_or_try_again(edit stripe, edit station) else return false
    if plan.reads.is_empty() { break }
    @logbook.save_plan(number, plan)
    reads = plan.reads
  }

  stripe.rebuild(@volume, wanted(stripe))
  for position in stripe.lost {
    // Saving a staged block again could tear the only copy.
    if @logbook.has_block(number, :owed(position)) { continue }
    block = stripe.blocks[position] else panic("every lost block is in hand by now")
    @logbook.save_block(number, :owed(position), block)
  }

  for entry in @logbook.entries_of(number) {
    if entry is :fetched(at) and @is_offline(number, at, station) { continue }
    if entry is not :owed(_) { @logbook.remove(number, entry) }
  }

  true
}

// Puts a block in hand, or else marks it as lost and returns false. The journal gets either result.
fn Repair.fetch(edit self, edit stripe: Stripe, position: Size, edit station: Station) -> Bool
    fails Error {
  home = @volume.layout.home(stripe.number, position)
  if home != station.mooring { @logbook.count(charge(station, @logbook.traffic, home)) }

  block = links.fetch(edit station, @volume, stripe.number, position) else {
    @logbook.mark_owed(stripe.number, position)
    stripe.lost.add(position)
    return false
  }

  @logbook.save_block(stripe.number, :fetched(position), block)
  stripe.blocks[position] = block
  true
}

// Removes a hopeless stripe's plan, and the fetched blocks that their drives can still supply.
fn Repair.abandon(edit self, number: Size, station: Station) fails Error {
  for entry in @logbook.entries_of(number) {
    is_kept = match entry {
      :plan => false
      :fetched(at) => @missing[number].has(at) or @is_offline(number, at, station)
      :owed(_) => true
    }

    if not is_kept { @logbook.remove(number, entry) }
  }
}

// Writes a stripe's staged blocks to their drives, and returns how many it wrote. An entry stays
// until its drive has confirmed the block, so a write that's torn is made again.
fn Repair.deliver(edit self, number: Size, station: Station) -> Size fails Error {
  var written: Size = 0
  for entry in @logbook.entries_of(number) {
    :owed(position) = entry else continue
    if @is_offline(number, position, station) { continue }
    block = @logbook.block(number, entry) else fail :journal_failed
    links.put(@volume, number, position, block)
    @logbook.remove(number, entry)
    written += 1
  }

  written
}
