// Makes room in a full journal for a salvage, by giving up blocks that earlier calls left there.
//
// A journal doesn't say how much room it has, so nothing is given up until it refuses a save, and
// then only one block for each refusal. Whether the drives could replace that block is judged just
// then, since the salvage may have found more damage by that time.

part of logbook

type Room {
  spares: Deque<Spare> = Deque(),  // In the order that they're to be tried.
  current: Size? = none,           // The stripe that the salvage is on.
}

// A block that an earlier call left in the journal.
type Spare {
  stripe: Size,
  position: Size,
  kind: Kind,
  is_offline: Bool,
  unlisted: Positions,  // The blocks of its stripe that no drive in reach lists.
}

type Kind = held(Size) | fetched | owed | sound

// A block that its drive lists is the cheapest to get again. A scrub's are the last resort.
fn Spare.worth(self) -> Int {
  match @kind {
    :sound => 2
    :owed => 1
    :held(_) | :fetched => Int(@unlisted.has(@position))
  }
}

// Lets later saves take the room of any block that's now in the journal.
fn Logbook.offer_room(edit self, on_desk: [Held], survey: Survey, station: Station) {
  var blocks = List<(Size, Size, Kind)>()
  for held in on_desk {
    // It becomes a fetched block when the desk is filed.
    for kind in [Kind.held(held.index), :fetched] {
      blocks.push((held.stripe, held.position, kind))
    }
  }

  for stripe, contents in @catalog.stripes {
    for position in contents.fetched.ascending() { blocks.push((stripe, position, :fetched)) }
    for position in contents.owed.ascending() { blocks.push((stripe, position, :owed)) }
    for position in contents.sound.ascending() { blocks.push((stripe, position, :sound)) }
  }

  seals = @volume.seals()
  spares = blocks.map(((stripe, position, kind)) => {
    site = Site.new(@volume, seals, stripe)
    is_offline = station.is_offline(site.home(position))
    Spare { stripe, position, kind, is_offline, unlisted: survey.unlisted(site, station) }
  })

  // The salvage comes to the earlier stripes first, which frees their room anyway.
  for spare in spares.sorted_by(spare => (spare.worth(), -spare.stripe, spare.position)) {
    @room.spares.push_back(spare)
  }
}

// Call this before a salvage starts on each stripe, so that the blocks it stages there are safe.
pub fn Logbook.turn_to(edit self, stripe: Size) {
  @room.current = stripe

  // Once there are no spares, a save needn't keep a copy of its entry for another try.
  while @room.spares.last() is some(spare) and not @holds(spare) { _ = @room.spares.pop_back() }
}

fn Logbook.save_making_room(edit self, take name: Text, entry: List<u8>) fails Error {
  while not try_save(name, copy entry) {
    if not @give_up_a_block() { fail :journal_failed }
  }
}

// Returns false if there's none that may be given up.
fn Logbook.give_up_a_block(edit self) -> Bool fails Error {
  for _ in 0..@room.spares.size {
    spare = @room.spares.pop_front() else break
    if @can_give_up(spare) {
      @give_up(spare)
      return true
    }

    @room.spares.push_back(spare)
  }

  false
}

fn Logbook.holds(self, spare: Spare) -> Bool {
  contents = @contents_of(spare.stripe)
  match spare.kind {
    :held(index) => @room.current is none and @desk.held.has(index)  // Then the desk is used anew.
    :fetched => contents.fetched.has(spare.position)
    :owed => contents.owed.has(spare.position)
    :sound => contents.sound.has(spare.position)
  }
}

fn Logbook.can_give_up(self, spare: Spare) -> Bool {
  is_in_use = match spare.kind {
    :held(index) => @desk.last_voucher == index and @tallied != @traffic
    :owed => @room.current == spare.stripe and not spare.is_offline
    :fetched | :sound => false
  }

  if is_in_use or not @holds(spare) { return false }

  code = @volume.layout.code
  known = Positions.below(code.width())
    .without(@at_risk(spare.stripe, spare.unlisted))
    .union(padding(@volume, spare.stripe))
  known.has(spare.position) or code.solve([spare.position], at => known.has(at)) is not none
}

fn Logbook.give_up(edit self, spare: Spare) fails Error {
  (stripe, position) = (spare.stripe, spare.position)
  match spare.kind {
    :held(index) => @drop_held(index)
    :fetched => @drop_fetched(stripe, position)
    :sound => @drop_entry(stripe, :sound(position))
    :owed if spare.unlisted.has(position) and not spare.is_offline =>
      @drop_entry(stripe, :owed(position))
    // Its drive may have it damaged or torn, which no inventory would show.
    :owed => save(@name(stripe, :owed(position)), [])
  }
}
