// Reads a volume or a range of it back, rebuilding in memory whatever its drives can't supply.

import ../devices { Drives }
import ../station { Error, Station }
import ../volume { Mooring, Volume }
import ./positions { Positions }
import ./routes { Pattern, Route, Routes }
import ./site { Site, padding }
import ./vectors

// The order in which a stripe's lost blocks are asked for, each time that it's left with no plan.
pub type RetryOrder =
  | by_position    // All of them, however often they've been asked for.
  | unasked_first  // Those that were passed over, and then those that were only asked for once.

// Loads the bytes of a volume from `start` up to `end`.
type Loader {
  volume: Volume,
  start: Size,
  end: Size,
  retry_order: RetryOrder,
  data_positions: List<Size>,
  data: List<u8> = [],           // Each block of the range goes straight to its place in here.
  silent: Set<Mooring> = Set(),  // These didn't answer, and are only asked as a last resort.
  stripe: Gathering = Gathering {},
  aside: List<(Size, List<u8>)> = [],  // Its fetched blocks that aren't whole in `data`.
  sums: List<List<u8>> = [],
}

// How far the current stripe has got.
type Gathering {
  needed: Positions = Positions.empty(),  // The blocks that hold some of the range.
  asked: Positions = Positions.empty(),
  asked_twice: Positions = Positions.empty(),
  lost: Positions = Positions.empty(),
  in_hand: Positions = Positions.empty(),
}

// A range that runs past the end of the volume is cut short there.
pub fn load(
  volume: Volume,
  edit station: Station,
  start: Int,
  count: Int,
  retry_order: RetryOrder,
) -> List<u8> fails Error {
  require start >= 0, count >= 0
  claim station.has_metered(old station, Drives.fetch.calls)
  claim never uses Drives.fetch except [Site.fetch]

  if count == 0 or start >= volume.size { return [] }
  end = start + min(count, volume.size - start)

  (code, seals, stripe_size) = (volume.layout.code, volume.seals(), volume.layout.stripe_size())
  data_positions = List.filled_by(code.data_blocks(), index => code.data_position(index))
  var loader = Loader { volume, start, end, retry_order, data_positions }
  var routes = Routes.new(volume.layout, station.effort)
  for stripe in start / stripe_size..end.ceil_div(stripe_size) {
    loader.gather(Site.new(volume, seals, stripe), edit routes, edit station)
  }

  loader.data
}

fn Loader.gather(edit self, site: Site, edit routes: Routes, edit station: Station) fails Error {
  claim station.has_metered(old station, Drives.fetch.calls)

  (first, block_size) = (offset(site, 0), @volume.layout.block_size)
  @stripe = Gathering {}
  @aside.clear()
  for index in 0..@data_positions.size {
    (position, at) = (@data_positions[index], first + index * block_size)
    if at + block_size <= @start { continue }
    if at >= @end { break }
    @stripe.needed.add(position)
    sealed = @fetch(site, position, edit station) else continue
    @keep(position, at, sealed)
  }

  if @stripe.lost.is_empty() { return }
  @stripe.in_hand = @stripe.needed.without(@stripe.lost).union(padding(@volume, site.slot.stripe))
  loop {
    invariant station.has_metered(old station, Drives.fetch.calls)

    number = routes.find(site.first_home, @pattern(@stripe.in_hand), station)
    route = routes.answer(number) else {
      if not @try_again(site, edit routes, edit station) {
        fail @explain(site, edit routes, station)
      }

      continue
    }

    if @fetch_all(site, route.reads, edit station) {
      @rebuild(site, route)
      return
    }
  }
}

fn Loader.pattern(self, in_hand: Positions) -> Pattern {
  Pattern { in_hand, lost: @stripe.lost, wanted: @stripe.needed.without(in_hand) }
}

// Before giving up on a stripe, this asks for the blocks that were passed over on silent moorings.
// It also asks again for those that didn't come, since the link may have dropped or garbled them.
// Returns true as soon as there's a plan.
fn Loader.try_again(edit self, site: Site, edit routes: Routes, edit station: Station) -> Bool
    fails Error {
  claim station.has_metered(old station, Drives.fetch.calls)

  match @retry_order {
    :by_position => @ask_for(@stripe.lost, site, edit routes, edit station)
    :unasked_first => {
      @ask_for(@stripe.lost.without(@stripe.asked), site, edit routes, edit station)
        or @ask_for(@stripe.lost.without(@stripe.asked_twice), site, edit routes, edit station)
    }
  }
}

// Asks for each of these blocks in turn, even on a silent mooring, until there's a plan.
fn Loader.ask_for(
  edit self,
  blocks: Positions,
  site: Site,
  edit routes: Routes,
  edit station: Station,
) -> Bool fails Error {
  claim station.has_metered(old station, Drives.fetch.calls)

  for position in blocks.ascending() {
    if @stripe.asked.has(position) { @stripe.asked_twice.add(position) }
    _ = @silent.swap_remove(site.home(position))
    if @fetch_all(site, [position], edit station)
        and routes.has_plan(site.first_home, @pattern(@stripe.in_hand), station) {
      return true
    }
  }

  false
}

// Puts blocks in hand. Returns false at the first one that's lost.
fn Loader.fetch_all(edit self, site: Site, reads: [Size], edit station: Station) -> Bool
    fails Error {
  claim station.has_metered(old station, Drives.fetch.calls)

  for position in reads {
    sealed = @fetch(site, position, edit station) else return false
    @stripe.lost.remove(position)
    @stripe.in_hand.add(position)
    if @stripe.needed.has(position) {
      @keep(position, offset(site, position), sealed)
    } else {
      @aside.push((position, sealed))
    }
  }

  true
}

// Returns a sealed block, or else marks it as lost.
inline fn Loader.fetch(edit self, site: Site, position: Size, edit station: Station) -> List<u8>?
    fails Error {
  claim station.has_metered(old station, Drives.fetch.calls)

  home = site.home(position)
  if not station.is_offline(home) and (@silent.is_empty() or not @silent.has(home)) {
    @stripe.asked.add(position)
    found = site.fetch(position, edit station) catch :unreachable(_) {
      @silent.add(home)
      none
    }

    if found is not none {
      // By now a block's seal has vouched for the size.
      if @data.is_empty() { @data = room_for(@end - @start) }
      return found
    }
  }

  @stripe.lost.add(position)
  none
}

// Keeps a block of the range. A rebuild may also need the part of it that's outside.
inline fn Loader.keep(edit self, position: Size, at: Size, take sealed: List<u8>) {
  place(edit @data, at - @start, sealed[..@volume.layout.block_size])
  if not @covers(at) { @aside.push((position, sealed)) }
}

// Says whether the range has all of the block that begins here in the volume.
inline fn Loader.covers(self, at: Int) -> Bool {
  @start <= at and at + @volume.layout.block_size <= @end
}

// Rebuilds the blocks of the range that a stripe has lost.
fn Loader.rebuild(edit self, site: Site, route: Route) {
  (first, block_size) = (offset(site, 0), @volume.layout.block_size)
  while @sums.size < route.wanted.size { @sums.push(List.filled(block_size, u8(0))) }
  for (position, sealed) in @aside { route.add(edit @sums, position, sealed[..block_size]) }
  for index, position in @data_positions {
    at = first + index * block_size
    if not route.used.has(position) or not @covers(at) { continue }
    route.add(edit @sums, position, @data[at - @start..][..block_size])
  }

  route.finish(edit @sums)
  for index, position in route.wanted {
    place(edit @data, offset(site, position) - @start, @sums[index])
    @sums[index].fill(0)
  }
}

// A stripe is only beyond reach for now if it would have a plan with the silent moorings' blocks.
fn Loader.explain(self, site: Site, edit routes: Routes, station: Station) -> Error {
  unheard = @stripe.lost.list().filter(position => @silent.has(site.home(position)))
  at_best = @pattern(@stripe.in_hand.union(Positions.of(unheard)))
  if unheard.first() is some(position) and routes.has_plan(site.first_home, at_best, station) {
    return :unreachable(site.home(position))
  }

  :undetermined([site.slot.stripe])
}

// Where a block of data begins in the volume.
fn offset(site: Site, position: Size) -> Size {
  index = position - site.layout.code.group_of(position)
  site.slot.stripe * site.layout.stripe_size() + index * site.layout.block_size
}

// Copies the part of a block that falls inside `data`. It begins before that if `at` is negative.
inline fn place(edit data: [u8], at: Int, block: [u8]) {
  (from, to) = (max(at, 0), min(at + block.size, data.size))
  vectors.copy_to_cold(edit data[from..], block[from - at..to - at])
}

const page_size = 4096
const huge_page_size = 2 << 20

// The system clears each page of memory when it's first written to. Every core can help with that.
fn room_for(size: Size) -> List<u8> {
  var room = List.filled(size, u8(0))
  if size >= 4 * huge_page_size {
    room.parallel_chunks(huge_page_size, (_, edit chunk) => {
      for at in 0..chunk.size by page_size { chunk[at] = 0 }
    })
  }

  room
}
