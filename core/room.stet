// Chooses the blocks that a salvage gives up, to make room in a full journal.
//
// A journal doesn't say how much room it has, so nothing is given up until it refuses a save, and
// then only one block for each refusal. Whether the drives could replace that block is judged just
// then, since the salvage may have found more damage by that time.

import ../station { Station }
import ../volume { Volume }
import ./catalog { Catalog, Entry }
import ./positions { Positions }
import ./site { Site, padding }
import ./survey { Survey }

pub type Room {
  spares: Deque<Spare> = Deque(),  // In the order that they're to be tried.
  current: Size? = none,           // The stripe that the salvage is on.
}

// A block that an earlier call left in the journal. One that's on the desk is `held` there under a
// number, and only gets its `entry` when the desk is filed.
pub data Block { stripe: Size, entry: Entry, held: Size? = none }

type Spare {
  block: Block,
  is_offline: Bool,
  unlisted: Positions,  // The blocks of its stripe that no drive in reach lists.
  was_entry_chosen: Bool = false,
}

// What the logbook is to do.
pub type Choice = drop_held(Size) | drop_entry(Size, Entry) | empty_entry(Size, Entry)

pub fn Room.with_no_spares() -> Room { Room {} }

// Offers the blocks that are `on_desk`, and all those in the catalog.
pub fn Room.new(
  volume: Volume,
  on_desk: [Block],
  catalog: Catalog,
  survey: Survey,
  station: Station,
) -> Room {
  var blocks = copy on_desk
  for stripe, contents in catalog.stripes {
    for at in contents.fetched.ascending() { blocks.push(Block { stripe, entry: :fetched(at) }) }
    for at in contents.owed.ascending() { blocks.push(Block { stripe, entry: :owed(at) }) }
    for at in contents.sound.ascending() { blocks.push(Block { stripe, entry: :sound(at) }) }
  }

  seals = volume.seals()
  var room = Room {}
  var spares = blocks.map(block => {
    site = Site.new(volume, seals, block.stripe)
    is_offline = station.is_offline(site.home(block.entry.position()))
    Spare { block, is_offline, unlisted: survey.unlisted(site, station) }
  })

  // The salvage comes to the earlier stripes first, which frees their room anyway.
  spares.sort_by(spare => (spare.worth(), -spare.block.stripe, spare.position()))
  for spare in spares { room.spares.push_back(spare) }
  room
}

pub inline fn Room.has_spares(self) -> Bool { not @spares.is_empty() }

// Keeps safe the blocks that the salvage is about to stage in this stripe.
pub fn Room.turn_to(edit self, stripe: Size, catalog: Catalog) {
  @current = stripe

  // Once there are no spares, a save needn't keep a copy of its entry for another try.
  while @spares.last() is some(spare) and not spare.has_entry(catalog) { _ = @spares.pop_back() }
}

// Returns none if no block may be given up. Of the held blocks, only the `droppable` ones may.
pub fn Room.choose(edit self, volume: Volume, catalog: Catalog, droppable: Positions) -> Choice? {
  for _ in 0..@spares.size {
    spare = @spares.pop_front() else break
    held = spare.block.held
    if held is some(index) and droppable.has(index) and spare.is_replaceable(volume, catalog) {
      // Its entry is next in line, since the save that was refused may be the one that files it.
      @spares.push_front(spare)
      return :drop_held(index)
    }

    if spare.has_entry(catalog)
        and not @is_in_use(spare)
        and spare.is_replaceable(volume, catalog) {
      // A power cut while it was being filed may have left it on the desk too.
      if held is not none { @spares.push_back(Spare { ..spare, was_entry_chosen: true }) }
      return spare.choice_for_entry()
    }

    @spares.push_back(spare)
  }

  none
}

// Says whether the salvage is about to deliver this block.
fn Room.is_in_use(self, spare: Spare) -> Bool {
  spare.block.entry is :owed(_) and @current == spare.block.stripe and not spare.is_offline
}

fn Spare.position(self) -> Size { @block.entry.position() }

// A block that its drive lists is the cheapest to get again. A scrub's are the last resort.
fn Spare.worth(self) -> Int {
  match @block.entry {
    :sound(_) => 2
    :owed(_) => 1
    else => Int(@unlisted.has(@position()))
  }
}

fn Spare.has_entry(self, catalog: Catalog) -> Bool {
  not @was_entry_chosen and catalog.has(@block.stripe, @block.entry)
}

// Says whether the drives in reach list enough to rebuild this block, leaving out known damage.
fn Spare.is_replaceable(self, volume: Volume, catalog: Catalog) -> Bool {
  code = volume.layout.code
  known = Positions.below(code.width())
    .without(catalog.at_risk(@block.stripe, @unlisted))
    .union(padding(volume, @block.stripe))
  known.has(@position()) or code.solve([@position()], at => known.has(at)) is not none
}

// An owed block's drive may have it damaged or torn, which no inventory would show. So its entry
// stays as a mark, unless the drive is known to lack the block.
fn Spare.choice_for_entry(self) -> Choice {
  is_missing = @unlisted.has(@position()) and not @is_offline
  if @block.entry is :owed(_) and not is_missing {
    :empty_entry(@block.stripe, @block.entry)
  } else {
    :drop_entry(@block.stripe, @block.entry)
  }
}
