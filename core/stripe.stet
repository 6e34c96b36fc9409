// One stripe's blocks in memory, on their way from the journal and the drives back to the journal.

import ../code { zeros }
import ../station { Error, Station }
import ../volume { seal_size }
import ./logbook { Logbook }
import ./positions { Positions }
import ./routes { Pattern, Route, Routes }
import ./site { Site }

pub data Stripe {
  site: Site,
  blocks: List<List<u8>?>,  // By position, and sealed. The zeros of the padding are left out.
  in_hand: Positions,
  lost: Positions,  // The positions that their drives can't supply.
  staged: Positions = Positions.empty(),
}

// Adds what the journal says about a stripe to its padding and its missing blocks.
pub fn Stripe.recall(
  site: Site,
  padding: Positions,
  missing: Positions,
  edit logbook: Logbook,
  station: Station,
) -> Stripe fails Error {
  blocks = List<List<u8>?>.filled(site.layout.code.width(), none)
  var stripe = Stripe { site, blocks, in_hand: padding, lost: missing }
  contents = logbook.contents_of(site.slot.stripe)
  for position in contents.fetched.ascending() {
    if logbook.block(site, :fetched(position)) is some(sealed) { stripe.hold(position, sealed) }
  }

  for position in contents.sound.ascending() {
    if logbook.block(site, :sound(position)) is some(sealed) { stripe.hold(position, sealed) }
  }

  for position in contents.owed.ascending() {
    if not station.is_offline(site.home(position)) { stripe.lost.add(position) }
    sealed = logbook.block(site, :owed(position)) else continue
    stripe.hold(position, sealed)
    stripe.staged.add(position)
  }

  stripe
}

pub fn Stripe.hold(edit self, position: Size, take sealed: List<u8>) {
  @blocks[position] = sealed
  @in_hand.add(position)
}

pub fn Stripe.wanted(self) -> Positions { @lost.without(@in_hand) }

pub fn Stripe.unstaged(self) -> Positions { @lost.without(@staged) }

pub fn Stripe.pattern(self) -> Pattern {
  Pattern { in_hand: @in_hand, lost: @lost, wanted: @wanted() }
}

pub fn Stripe.has_plan(self, edit routes: Routes, station: Station) -> Bool {
  routes.has_plan(@site.first_home, @pattern(), station)
}

// Puts the wanted blocks in hand. Call it once the planner has nothing more to read.
pub fn Stripe.rebuild(edit self, route: Route) {
  var sums = new_sums(@site, route)
  for position, block in @blocks {
    if block is some(sealed) {
      route.add(edit sums, position, sealed[..@site.layout.block_size])
    }
  }

  route.finish(edit sums)
  for index, position in route.wanted {
    @site.seals.seal(position, edit sums[index])
    @hold(position, sums[index].take())
  }
}

// Moves the lost blocks to the journal. Call it once they're all in hand.
pub fn Stripe.stage(edit self, edit logbook: Logbook) fails Error {
  // Saving a staged block again could tear the only copy.
  for position in @unstaged().ascending() {
    sealed = @blocks[position].take() else {
      var padding_block = zeros(@site.layout.block_size, seal_size)
      @site.seals.seal(position, edit padding_block)
      padding_block
    }

    logbook.stage(@site.slot.stripe, position, sealed)
  }
}

pub fn new_sums(site: Site, route: Route) -> List<List<u8>> {
  List.filled_by(route.wanted.size, _ => zeros(site.layout.block_size, seal_size))
}
