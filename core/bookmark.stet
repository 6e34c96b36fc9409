// The entries that keep a scrub's place.
//
// Its progress is saved after every read, so the list of hopeless stripes isn't in there, which
// could be as long as the volume. Each of those has an empty entry instead. One that the pass
// hasn't reached yet is from an earlier pass.

part of logbook

// Returns the progress of the latest pass. If its last save was torn, this is the one before that.
pub fn Logbook.latest_progress(self) -> Progress? fails Error {
  var copies = List<Progress>()
  for name in @progress_names {
    entry = load_checked(name) else continue
    saved = bytes.try_decode<Progress>(entry) else continue
    if saved.fits(@volume) { copies.push(saved) }
  }

  copy copies.max_by(saved => saved.saves)
}

pub fn Logbook.save_progress(self, edit progress: Progress) fails Error {
  progress.saves += 1
  save_or_fail(@progress_names[progress.saves % 2], checked(progress))
}

// Saves a block that the scrub has found sound on its drive.
pub fn Logbook.save_sound(edit self, stripe: Size, position: Size, take sealed: List<u8>)
    fails Error {
  save_or_fail(@name(stripe, :sound(position)), sealed)
  @catalog.add(stripe, :sound(position))
}

// Whoever delivers the block removes this mark, which tells the scrub that it needn't. An owed
// entry wouldn't do, since a repair would take that up, and could be stopped by damage that it
// can't mend.
pub fn Logbook.mark_faulty(edit self, stripe: Size, position: Size) fails Error {
  save_or_fail(@name(stripe, :faulty(position)), [])
  @catalog.add(stripe, :faulty(position))
}

pub fn Logbook.unmark_faulty(edit self, stripe: Size, position: Size) fails Error {
  if @contents_of(stripe).faulty.has(position) { @drop_entry(stripe, :faulty(position)) }
}

// The stripes that have blocks or marks of a scrub's.
pub fn Logbook.scrubbed_stripes(self) -> List<Size> {
  @catalog.stripes.filter_map((stripe, contents) => {
    if contents.sound.union(contents.faulty).is_empty() { none } else { stripe }
  })
}

// Removes the scrub's blocks and marks of a stripe. The blocks to be `kept` become a repair's
// survivors. While a repair has any of the stripe, only the marks of `missing` blocks go, since no
// inventory would tell it of the damage.
pub fn Logbook.release(edit self, site: Site, kept: Positions, missing: Positions) fails Error {
  stripe = site.slot.stripe
  contents = @contents_of(stripe)
  for position in contents.sound.ascending() {
    if kept.has(position) and @block(site, :sound(position)) is some(sealed) {
      @save_fetched(stripe, position, sealed)
    }

    @drop_entry(stripe, :sound(position))
  }

  is_clear = @contents_of(stripe).fetched.union(contents.owed).is_empty()
  for position in contents.faulty.ascending() {
    if is_clear or missing.has(position) { @unmark_faulty(stripe, position) }
  }

  @catalog.forget_if_empty(stripe)
}

// Records how a stripe has ended, in place of what an earlier pass said.
pub fn Logbook.set_hopeless(edit self, stripe: Size, is_hopeless: Bool) fails Error {
  if is_hopeless {
    save_or_fail(@name(stripe, :hopeless), [])
    @catalog.add(stripe, :hopeless)
  } else if @catalog.hopeless.has(stripe) {
    @drop_entry(stripe, :hopeless)
  }
}

pub fn Logbook.hopeless_before(self, end: Size) -> List<Size> {
  claim result.all(stripe => stripe < end)

  @catalog.hopeless.keys().filter(stripe => stripe < end).sorted()
}
