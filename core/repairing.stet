// Rebuilds the blocks that a volume's drives have lost, in four passes:
//
// 1. Ask each drive what it has.
// 2. Check that every stripe has a plan, before any battery is spent on one.
// 3. For each stripe, fetch what the plan needs, and stage the rebuilt blocks in the journal.
// 4. Deliver the staged blocks to their drives.
//
// Damage only shows when a block is fetched, so `repair` delivers nothing until every stripe is
// staged. `salvage` delivers each stripe as it goes.
//
// There's no separate code for resuming: each run makes all four passes, and finds in the journal
// what earlier runs did.

import ../devices { Drives, Journal, Slot }
import ../planner { Plans }
import ../station as stations { Error, Station }
import ../volume { Mooring, Volume }
import ./logbook { Logbook, Plan }
import ./stripe { Stripe }

type Repair {
  volume: Volume,
  missing: List<List<Size>>,  // For each stripe, the positions that their drives don't list.
  logbook: Logbook,
  plans: Plans,
}

pub data Salvaged { blocks_written: Size, abandoned: List<Size> }

pub fn repair(volume: Volume, edit station: Station) -> Size fails Error {
  claim never uses Drives.fetch except [Repair.fetch]

  var job = Repair.start(volume, station)
  hopeless = job.hopeless_stripes(edit station)
  if not hopeless.is_empty() { fail :undetermined(hopeless) }

  for number in 0..volume.stripes() {
    if not job.stage(number, edit station) { fail :undetermined([number]) }
  }

  var written: Size = 0
  for number in 0..volume.stripes() { written += job.deliver(number, station) }
  written
}

pub fn salvage(volume: Volume, edit station: Station) -> Salvaged fails Error {
  claim never uses Drives.fetch except [Repair.fetch]

  var job = Repair.start(volume, station)
  var abandoned = Set.of(job.hopeless_stripes(edit station))
  var blocks_written: Size = 0
  for number in 0..volume.stripes() {
    if abandoned.has(number) { continue }
    if job.stage(number, edit station) {
      blocks_written += job.deliver(number, station)
    } else {
      abandoned.add(number)
    }
  }

  Salvaged { blocks_written, abandoned: abandoned.keys().sorted() }
}

fn Repair.start(volume: Volume, station: Station) -> Repair fails Error {
  Repair {
    volume,
    logbook: Logbook.open(volume),
    missing: survey(volume, station),
    plans: Plans.new(volume.layout.code, station.effort),
  }
}

fn survey(volume: Volume, station: Station) -> List<List<Size>> fails Error {
  var inventories = Map<Mooring, Set<Size>>()
  var missing = List.filled(volume.stripes(), List<Size>())
  for stripe in 0..volume.stripes() {
    for position in 0..volume.layout.code.width() {
      home = volume.layout.home(stripe, position)
      if station.offline.has(home) { continue }
      held = inventories.get_or_insert_by(home, () => stations.inventory(volume, home))
      if not held.has(stripe) { missing[stripe].push(position) }
    }
  }

  missing
}

fn Repair.hopeless_stripes(edit self, edit station: Station) -> List<Size> fails Error {
  var hopeless = List<Size>()
  for number in 0..@volume.stripes() {
    if not @is_healthy(number) and not @has_plan(number, edit station) { hopeless.push(number) }
  }

  hopeless
}

// Before giving up, this tries again the blocks that an earlier run found damaged. The link may
// have garbled them, or they may have been written again since.
fn Repair.has_plan(edit self, number: Size, edit station: Station) -> Bool fails Error {
  var stripe = @recall(number, station)
  for position in wanted(stripe) {
    if @new_plan(stripe, station) is not none { return true }
    if not @missing[number].has(position) { _ = @fetch(edit stripe, position, edit station) }
  }

  @new_plan(stripe, station) is not none
}

fn Repair.is_healthy(self, number: Size) -> Bool {
  @missing[number].is_empty() and @logbook.entries_of(number).is_empty()
}

fn Repair.is_offline(self, number: Size, position: Size, station: Station) -> Bool {
  station.offline.has(@volume.layout.home(number, position))
}

// Puts together what the survey and the journal say about a stripe.
fn Repair.recall(self, number: Size, station: Station) -> Stripe fails Error {
  var stripe = Stripe.new(@volume, number)
  stripe.lost.extend(@missing[number])
  for entry in @logbook.entries_of(number) {
    (:fetched(position) | :owed(position)) = entry else continue
    if entry is :owed(_) and not @is_offline(number, position, station) {
      stripe.lost.add(position)
    }

    if @logbook.block(number, entry) is some(block) { stripe.blocks[position] = block }
  }

  stripe
}

// Sorted, since the order of the journal's names mustn't affect a plan.
fn wanted(stripe: Stripe) -> List<Size> { stripe.lacking(stripe.lost.keys().sorted()) }

fn Repair.new_plan(edit self, stripe: Stripe, station: Station) -> Plan? {
  reads = try @plans.get(stripe.sources(@volume, station, wanted(stripe)))
  Plan { wanted: wanted(stripe), reads }
}

// Returns what's left of an earlier run's plan, if it still applies. A new plan could be as cheap,
// but it might read other blocks, and so find other damage, and leave the drives different.
fn Repair.unfinished_reads(self, stripe: Stripe, station: Station) -> List<Size> fails Error {
  plan = @logbook.plan(stripe.number) else return []
  applies = plan.wanted == wanted(stripe) and plan.reads.all(position => {
    position < stripe.blocks.size and not @is_offline(stripe.number, position, station)
  })

  if applies { stripe.lacking(plan.reads) } else { [] }
}

// Rebuilds a stripe's lost blocks into the journal. Returns false if they can't be determined.
fn Repair.stage(edit self, number: Size, edit station: Station) -> Bool fails Error {
  if @is_healthy(number) { return true }

  var stripe = @recall(number, station)
  var reads = @unfinished_reads(stripe, station)
  loop {
    for position in reads {
      if not @fetch(edit stripe, position, edit station) { break }
    }

    plan = @new_plan(stripe, station) else return false
    if plan.reads.is_empty() { break }
    @logbook.save_plan(number, plan)
    reads = plan.reads
  }

  stripe.rebuild(@volume, wanted(stripe))
  for position in stripe.lost {
    // Saving a staged block again could tear the only copy.
    if @logbook.has_block(number, :owed(position)) { continue }
    block = stripe.blocks[position] else panic("every lost block is in hand by now")
    @logbook.save_block(number, :owed(position), block)
  }

  for entry in @logbook.entries_of(number) {
    if entry is not :owed(_) { @logbook.remove(number, entry) }
  }

  true
}

// Puts a block in hand, or else marks it as lost and returns false. The journal gets either result.
fn Repair.fetch(edit self, edit stripe: Stripe, position: Size, edit station: Station) -> Bool
    fails Error {
  // The count is saved first, so that a loss of power can't hide a read.
  claim before Drives.fetch(from, _) { from == old station.mooring or Journal.save returned :saved }
  claim Drives.fetch.calls.size <= 1
  claim never uses Drives.fetch except [Station.fetch]

  home = @volume.layout.home(stripe.number, position)
  if home != station.mooring { @logbook.count(station.charge(@logbook.traffic, home)) }

  sealed = station.fetch(home, Slot { volume: @volume.id, stripe: stripe.number })
  block = @volume.unseal(stripe.number, position, sealed else []) else {
    @logbook.mark_owed(stripe.number, position)
    stripe.lost.add(position)
    return false
  }

  @logbook.save_block(stripe.number, :fetched(position), block)
  stripe.blocks[position] = block
  true
}

// Writes a stripe's staged blocks to their drives, and returns how many it wrote. An entry stays
// until its drive has confirmed the block, so a write that's torn is made again.
fn Repair.deliver(edit self, number: Size, station: Station) -> Size fails Error {
  var written: Size = 0
  for entry in @logbook.entries_of(number) {
    :owed(position) = entry else continue
    if @is_offline(number, position, station) { continue }
    block = @logbook.block(number, entry) else fail :journal_failed
    stations.put(@volume, number, position, @volume.seal(number, position, block))
    @logbook.remove(number, entry)
    written += 1
  }

  written
}
