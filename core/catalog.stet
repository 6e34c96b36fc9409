// What a run knows of each stripe's entries in the journal, without having to load them.

import ./positions { Positions }

// The head of logbook.stet says what each of these holds.
pub type Entry = plan | fetched(Size) | owed(Size) | sound(Size) | faulty(Size) | hopeless

pub fn Entry.position(self) -> Size {
  match self {
    :fetched(position) | :owed(position) | :sound(position) => position
    :plan | :faulty(_) | :hopeless => panic("this entry isn't a block")
  }
}

// The entries that a stripe has.
pub data Contents {
  has_plan: Bool = false,
  fetched: Positions = Positions.empty(),
  owed: Positions = Positions.empty(),
  sound: Positions = Positions.empty(),
  faulty: Positions = Positions.empty(),
}

pub type Catalog {
  // This leaves out a fresh stripe that this run has staged (`Logbook.stage_uncataloged`).
  pub readonly stripes: Map<Size, Contents> = Map(),
  // These entries are part of a scrub's report, and don't mean that a stripe has work under way.
  pub readonly hopeless: Set<Size> = Set(),
  // By stripe, the blocks that this run has seen sound on their drives, or put there.
  confirmed: Map<Size, Positions> = Map(),
}

pub fn Catalog.empty() -> Catalog { Catalog {} }

pub fn Catalog.has_entries(self, stripe: Size) -> Bool {
  not @stripes.is_empty() and @stripes.has(stripe)
}

pub fn Catalog.contents_of(self, stripe: Size) -> Contents {
  if @stripes.is_empty() { Contents {} } else { @stripes.get(stripe) else Contents {} }
}

pub fn Catalog.has(self, stripe: Size, entry: Entry) -> Bool {
  match entry {
    :plan => @contents_of(stripe).has_plan
    :fetched(position) => @contents_of(stripe).fetched.has(position)
    :owed(position) => @contents_of(stripe).owed.has(position)
    :sound(position) => @contents_of(stripe).sound.has(position)
    :faulty(position) => @contents_of(stripe).faulty.has(position)
    :hopeless => @hopeless.has(stripe)
  }
}

pub fn Catalog.add(edit self, stripe: Size, entry: Entry) {
  match entry {
    :plan => @place_for(stripe).has_plan = true
    :fetched(position) => @place_for(stripe).fetched.add(position)
    :owed(position) => @place_for(stripe).owed.add(position)
    :sound(position) => @place_for(stripe).sound.add(position)
    :faulty(position) => @place_for(stripe).faulty.add(position)
    :hopeless => @hopeless.add(stripe)
  }
}

pub fn Catalog.remove(edit self, stripe: Size, entry: Entry) {
  match entry {
    :plan => @place_for(stripe).has_plan = false
    :fetched(position) => @place_for(stripe).fetched.remove(position)
    :owed(position) => @place_for(stripe).owed.remove(position)
    :sound(position) => @place_for(stripe).sound.remove(position)
    :faulty(position) => @place_for(stripe).faulty.remove(position)
    :hopeless => @hopeless.swap_remove(stripe)
  }
}

fn Catalog.place_for(edit self, stripe: Size) -> edit Contents {
  @stripes.get_or_insert(stripe, Contents {})
}

// Until this is called, a stripe whose entries have all gone still counts as having some.
pub fn Catalog.forget_if_empty(edit self, stripe: Size) {
  if @contents_of(stripe) == Contents {} { _ = @stripes.swap_remove(stripe) }
}

pub fn Catalog.confirm(edit self, stripe: Size, position: Size) {
  @confirmed.get_or_insert(stripe, Positions.empty()).add(position)
}

// The blocks that their drives can't be trusted for, so that the journal's copy may be the only
// one. These are the `unlisted` ones, which no drive in reach lists, and any known damage.
pub fn Catalog.at_risk(self, stripe: Size, unlisted: Positions) -> Positions {
  contents = @contents_of(stripe)
  confirmed = @confirmed.get(stripe) else Positions.empty()
  unlisted.union(contents.owed).union(contents.faulty).without(confirmed)
}
