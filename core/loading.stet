// Reads a volume back, rebuilding in memory whatever its drives can't supply.

import ../devices { Drives }
import ../station { Error, Station }
import ../volume { Mooring, Volume }
import ./positions { Positions }
import ./routes { Pattern, Route, Routes }
import ./site { Site }
import ./vectors

type Loader {
  volume: Volume,
  data_positions: List<Size>,
  all_data: Positions,
  data: List<u8> = [],           // Each block of data goes straight to its place in here.
  silent: Set<Mooring> = Set(),  // These didn't answer, and are only asked as a last resort.

  // These are about the current stripe.
  lost: Positions = Positions.empty(),
  in_hand: Positions = Positions.empty(),
  parities: List<(Size, List<u8>)> = [],  // Sealed, with their positions.
  sums: List<List<u8>> = [],
}

pub fn load(volume: Volume, edit station: Station) -> List<u8> fails Error {
  claim station.has_metered(old station, Drives.fetch.calls)
  claim never uses Drives.fetch except [Site.fetch]

  (code, seals) = (volume.layout.code, volume.seals())
  data_positions = List.filled_by(code.data_blocks(), index => code.data_position(index))
  var loader = Loader { volume, all_data: Positions.of(data_positions), data_positions }
  var routes = Routes.new(volume.layout, station.effort)
  for stripe in 0..volume.stripes() {
    loader.gather(Site.new(volume, seals, stripe), edit routes, edit station)
  }

  loader.data
}

fn Loader.gather(edit self, site: Site, edit routes: Routes, edit station: Station) fails Error {
  claim station.has_metered(old station, Drives.fetch.calls)

  (start, block_size) = (offset(site, 0), @volume.layout.block_size)
  @lost = Positions.empty()
  for index in 0..@data_positions.size {
    at = start + index * block_size
    if at >= @volume.size { break }
    sealed = @fetch(site, @data_positions[index], edit station) else continue
    place(edit @data, at, sealed[..block_size])
  }

  if @lost.is_empty() { return }
  @in_hand = @all_data.without(@lost)
  @parities.clear()
  loop {
    invariant station.has_metered(old station, Drives.fetch.calls)

    number = routes.find(site.first_home, @pattern(@in_hand), station)
    route = routes.answer(number) else {
      if not @try_again(site, edit routes, edit station) {
        fail @explain(site, edit routes, station)
      }

      continue
    }

    if @fetch_all(site, route.reads, edit station) {
      @rebuild(site, route)
      return
    }
  }
}

fn Loader.pattern(self, in_hand: Positions) -> Pattern {
  Pattern { in_hand, lost: @lost, wanted: @all_data.without(in_hand) }
}

// Before giving up on a stripe, this asks again for the blocks that didn't come, since the link may
// have dropped or garbled them. Returns true as soon as there's a plan.
fn Loader.try_again(edit self, site: Site, edit routes: Routes, edit station: Station) -> Bool
    fails Error {
  claim station.has_metered(old station, Drives.fetch.calls)

  for position in @lost.list() {
    _ = @silent.swap_remove(site.home(position))
    if @fetch_all(site, [position], edit station)
        and routes.has_plan(site.first_home, @pattern(@in_hand), station) {
      return true
    }
  }

  false
}

// Puts blocks in hand. Returns false at the first one that's lost.
fn Loader.fetch_all(edit self, site: Site, reads: [Size], edit station: Station) -> Bool
    fails Error {
  claim station.has_metered(old station, Drives.fetch.calls)

  for position in reads {
    sealed = @fetch(site, position, edit station) else return false
    @lost.remove(position)
    @in_hand.add(position)
    if @all_data.has(position) {
      place(edit @data, offset(site, position), sealed[..@volume.layout.block_size])
    } else {
      @parities.push((position, sealed))
    }
  }

  true
}

// Returns a sealed block, or else marks it as lost.
inline fn Loader.fetch(edit self, site: Site, position: Size, edit station: Station) -> List<u8>?
    fails Error {
  claim station.has_metered(old station, Drives.fetch.calls)

  home = site.home(position)
  if not station.is_offline(home) and (@silent.is_empty() or not @silent.has(home)) {
    found = site.fetch(position, edit station) catch :unreachable(_) {
      @silent.add(home)
      none
    }

    if found is not none {
      // By now a block's seal has vouched for the size.
      if @data.is_empty() { @data = room_for(@volume.size) }
      return found
    }
  }

  @lost.add(position)
  none
}

// Rebuilds a stripe's lost data.
fn Loader.rebuild(edit self, site: Site, route: Route) {
  (start, block_size) = (offset(site, 0), @volume.layout.block_size)
  while @sums.size < route.wanted.size { @sums.push(List.filled(block_size, u8(0))) }
  edit sums = @sums[..route.wanted.size]
  for (position, sealed) in @parities { route.add(edit sums, position, sealed[..block_size]) }
  for index, position in @data_positions {
    if not route.used.has(position) { continue }
    at = min(start + index * block_size, @data.size)
    route.add(edit sums, position, @data[at..].first_items(block_size))
  }

  route.finish(edit sums)
  for index, position in route.wanted {
    place(edit @data, offset(site, position), sums[index])
    sums[index].fill(0)
  }
}

// A stripe is only beyond reach for now if it would have a plan with the silent moorings' blocks.
fn Loader.explain(self, site: Site, edit routes: Routes, station: Station) -> Error {
  unheard = @lost.list().filter(position => @silent.has(site.home(position)))
  at_best = @pattern(@in_hand.union(Positions.of(unheard)))
  if unheard.first() is some(position) and routes.has_plan(site.first_home, at_best, station) {
    return :unreachable(site.home(position))
  }

  :undetermined([site.slot.stripe])
}

// Where a block of data begins in the volume.
fn offset(site: Site, position: Size) -> Size {
  index = position - site.layout.code.group_of(position)
  site.slot.stripe * site.layout.stripe_size() + index * site.layout.block_size
}

// Copies a block, or as much of the last one as is data.
inline fn place(edit data: [u8], at: Size, block: [u8]) {
  size = min(block.size, data.size - at)
  vectors.copy_to_cold(edit data[at..], block[..size])
}

const page_size = 4096
const huge_page_size = 2 << 20

// The system clears each page of memory when it's first written to. Every core can help with that.
fn room_for(size: Size) -> List<u8> {
  var room = List.filled(size, u8(0))
  if size >= 4 * huge_page_size {
    room.parallel_chunks(huge_page_size, (_, edit chunk) => {
      for at in 0..chunk.size by page_size { chunk[at] = 0 }
    })
  }

  room
}
