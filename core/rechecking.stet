// When a scrub checks a block again. The drives and the journal may change between two calls, so
// each call first catches up with what has been lost. It only goes back for what has been gained if
// the stripe would otherwise be hopeless, since that costs reads.

part of scrubbing

// Checks again the blocks that need a mark in the journal and have none.
fn Scrub.catch_up(edit self, site: Site, station: Station) {
  // A drive may have been lost since an earlier call checked its block.
  var bad = @survey.missing(site.slot.stripe)

  // That call may have given up, and been cut off as it removed its marks. Its verdict stands
  // unless a missing block has come back.
  if @progress.findings.is_hopeless {
    if @returned(site, station).is_empty() { return }
    bad = bad.union(@progress.findings.unrestored())
  }

  @progress.findings.check_again(bad.without(@unmended(site.slot.stripe)))
}

// Finds more blocks to check in a stripe that can't be rebuilt. Returns false if there are none.
fn Scrub.go_back(edit self, stripe: Stripe, station: Station) -> Bool fails Error {
  unread = unread_survivors(stripe, station)
  if not unread.is_empty() {
    @progress.findings.check_again(unread)
    return true
  }

  returned = @returned(stripe.site, station)
  if returned.is_empty() { return false }

  // The first of these may be enough. After a cut, the rest are still to be read, not written.
  @progress.findings.check_again(returned)
  @save_progress()
  true
}

// The blocks in reach that are neither lost nor in hand. Since an earlier call checked them, a
// repair has written them, their mooring has come back, or the journal's copy has rotted.
fn unread_survivors(stripe: Stripe, station: Station) -> Positions {
  Positions.below(stripe.blocks.size)
    .without(stripe.in_hand.union(stripe.lost).union(stripe.site.offline(station)))
}

// The blocks that were found missing, and that their drives now list.
fn Scrub.returned(self, site: Site, station: Station) -> Positions {
  @progress.findings.awaited()
    .without(@missing_or_torn(site.slot.stripe))
    .without(site.offline(station))
}
