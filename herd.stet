// A herd of simulated moorings, whose drives are in memory and can be made to fail.

pub module

import ./core/vectors
import ./devices { Drives, Journal, Slot }
import ./volume { Mooring }

pub data Drive { blocks: Map<Slot, List<u8>> = Map(), is_reachable: Bool = true }

// When the power fails, relative to a step. A write that it fails `during` is left half done.
pub type Cut = before | during | after

type Power = on | failing(Size, Cut) | off

pub type Herd {
  pub drives: List<Drive>,
  pub journal: Map<Text, List<u8>> = Map(),  // That of the mooring that runs the repairs.
  power: Power = :on,
  // The mooring that each fetch was sent to, and each put. This is the simulation's own record,
  // which the package's counts can be checked against.
  pub fetches: List<Mooring> = [],
  pub puts: List<Mooring> = [],
  heads: List<Size> = [],  // For each drive, the entry after the last one that was fetched.
  // The last entry that was loaded, and which way it was from the one before.
  journal_head: Size = 0,
  journal_step: Int = 1,
}

pub fn Herd.new(moorings: Size) -> Herd { Herd { drives: List.filled(moorings, Drive {}) } }

// Swaps a mooring's drive for an empty one.
pub fn Herd.lose_drive(edit self, mooring: Mooring) {
  require mooring < @drives.size

  @drives[mooring].blocks.clear()
}

// Flips a bit in a block, as a failing drive might. Returns false if there's nothing there to
// damage. It's always the same bit, so a second call undoes the first.
pub fn Herd.damage(edit self, mooring: Mooring, slot: Slot) -> Bool {
  require mooring < @drives.size

  edit block = @drives[mooring].blocks.get(slot) else return false
  if block.is_empty() { return false }
  block[block.size / 2] ^= 1
  true
}

// Lets the repairing mooring make this many more calls to Drives and Journal, and cuts its power at
// the next. That one reports a failure, and later ones fail and do nothing.
pub fn Herd.cut_power(edit self, steps: Size, cut: Cut = :during) { @power = :failing(steps, cut) }

// Turns the power back on, or calls off a cut. Returns whether it had failed.
pub fn Herd.restore_power(edit self) -> ignorable Bool { replace(edit @power, :on) is :off }

// Takes a step, and returns how it's cut off, if it is.
fn Herd.step(edit self) -> Cut? {
  match @power {
    :on => none
    :off => :before
    :failing(0, cut) => {
      @power = :off
      cut
    }
    :failing(steps, cut) => {
      @power = :failing(steps - 1, cut)
      none
    }
  }
}

fn Herd.answers(self, mooring: Mooring) -> Bool {
  mooring < @drives.size and @drives[mooring].is_reachable
}

// Blocks and entries are mostly read in about the order they were written, or its reverse. So a
// read looks near the last one before it hashes, and then starts to bring the next into the cache.
const most_skipped = 48

inline fn Herd.read_block(edit self, mooring: Mooring, slot: Slot) -> List<u8>? {
  @heads.grow_to(mooring + 1, 0)
  blocks = @drives[mooring].blocks
  at = try find_from(blocks, @heads[mooring], slot)
  @heads[mooring] = at + 1
  copy_and_read_ahead(blocks, at, at + 1)
}

inline fn find_from(blocks: Map<Slot, List<u8>>, head: Size, slot: Slot) -> Size? {
  for at in head..min(head + most_skipped, blocks.size) {
    found = blocks.key_at(at)
    if found == slot { return at }
    if not 0 < slot.stripe - found.stripe < most_skipped { break }
  }

  blocks.position(slot)
}

inline fn Herd.read_entry(edit self, name: Str) -> List<u8>? {
  (last, step) = (@journal_head, @journal_step)
  guess = last + step
  at = if 0 <= guess < @journal.size and @journal.key_at(guess) == name {
    guess
  } else {
    try @journal.position(name)
  }

  (@journal_head, @journal_step) = (at, if at < last { -1 } else { 1 })
  copy_and_read_ahead(@journal, at, at + @journal_step)
}

inline fn copy_and_read_ahead<K: Key>(map: Map<K, List<u8>>, at: Size, next: Int) -> List<u8> {
  if 0 <= next < map.size {
    vectors.copy_from_cold(map.value_at(at), map.value_at(next))
  } else {
    copy map.value_at(at)
  }
}

pub Herd is Drives {
  fn inventory(edit self, mooring: Mooring, volume: u64) -> Drives.inventory {
    if @step() is not none or not @answers(mooring) { return :unreachable }
    var stripes = List<Size>()
    stripes.reserve_exact(@drives[mooring].blocks.size)
    for slot, _ in @drives[mooring].blocks {
      if slot.volume == volume { stripes.push(slot.stripe) }
    }

    :stripes(stripes)
  }

  fn fetch(edit self, mooring: Mooring, slot: Slot) -> Drives.fetch {
    cut = @step()
    if cut != :before { @fetches.push(mooring) }
    if cut is not none or not @answers(mooring) { return :unreachable }
    if @read_block(mooring, slot) is some(block) { :block(block) } else { :missing }
  }

  fn put(edit self, mooring: Mooring, slot: Slot, take block: List<u8>) -> Drives.put {
    cut = @step()
    if cut == :before { return :unreachable }
    @puts.push(mooring)
    if not @answers(mooring) { return :unreachable }
    if cut == :during { block.truncate(block.size / 2) }
    @drives[mooring].blocks[slot] = block
    if cut is none { :stored } else { :unreachable }
  }
}

pub Herd is Journal {
  fn names(edit self) -> Journal.names {
    if @step() is none { :names(@journal.keys()) } else { :failed }
  }

  fn load(edit self, name: Str) -> Journal.load {
    if @step() is not none { return :failed }
    if @read_entry(name) is some(entry) { :entry(entry) } else { :missing }
  }

  fn save(edit self, name: Str, take entry: List<u8>) -> Journal.save {
    cut = @step()
    if cut == :during { entry.truncate(entry.size / 2) }
    if cut != :before { @journal[name] = entry }
    if cut is none { :saved } else { :failed }
  }

  fn remove(edit self, name: Str) -> Journal.remove {
    cut = @step()
    if cut != :before { _ = @journal.swap_remove(name) }
    if cut is none { :removed } else { :failed }
  }
}
