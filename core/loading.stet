// Reads a volume back, rebuilding in memory whatever its drives can't supply.

import ../devices { Drives }
import ../station { Error, Station }
import ../volume { Mooring, Volume }
import ./positions { Positions }
import ./routes { Pattern, Route, Routes }
import ./site { Site }
import ./vectors

type Loader {
  volume: Volume,
  data_positions: List<Size>,
  all_data: Positions,
  data: List<u8> = [],           // Each block of data goes straight to its place in here.
  silent: Set<Mooring> = Set(),  // A mooring that doesn't answer isn't asked again.

  // These are about the current stripe.
  lost: Positions = Positions.empty(),
  first_silent: Mooring? = none,
  parities: List<(Size, List<u8>)> = [],  // Sealed, with their positions.
  sums: List<List<u8>> = [],
}

pub fn load(volume: Volume, edit station: Station) -> List<u8> fails Error {
  claim station.has_metered(old station, Drives.fetch.calls)
  claim never uses Drives.fetch except [Site.fetch]

  (code, seals) = (volume.layout.code, volume.seals())
  data_positions = List.filled_by(code.data_blocks(), index => code.data_position(index))
  var loader = Loader { volume, all_data: Positions.of(data_positions), data_positions }
  var routes = Routes.new(volume.layout, station.effort)
  for stripe in 0..volume.stripes() {
    loader.gather(Site.new(volume, seals, stripe), edit routes, edit station)
  }

  loader.data
}

fn Loader.gather(edit self, site: Site, edit routes: Routes, edit station: Station) fails Error {
  claim station.has_metered(old station, Drives.fetch.calls)

  (stripe, block_size) = (site.slot.stripe, @volume.layout.block_size)
  (@lost, @first_silent) = (Positions.empty(), none)
  start = stripe * @volume.layout.stripe_size()
  for index in 0..@data_positions.size {
    at = start + index * block_size
    if at >= @volume.size { break }
    sealed = @fetch(site, @data_positions[index], edit station) else continue
    place(edit @data, at, sealed[..block_size])
  }

  if @lost.is_empty() { return }
  wanted = @lost
  var in_hand = @all_data.without(wanted)
  @parities.clear()
  loop {
    number = routes.find(site.first_home, Pattern { in_hand, lost: @lost, wanted }, station)
    route = routes.answer(number) else fail @explain(stripe)
    if @fetch_parities(site, route.reads, edit in_hand, edit station) {
      @rebuild(route, start)
      return
    }
  }
}

// Returns false at the first one that's lost.
fn Loader.fetch_parities(
  edit self,
  site: Site,
  reads: [Size],
  edit in_hand: Positions,
  edit station: Station,
) -> Bool fails Error {
  claim station.has_metered(old station, Drives.fetch.calls)

  for position in reads {
    sealed = @fetch(site, position, edit station) else return false
    @parities.push((position, sealed))
    in_hand.add(position)
  }

  true
}

// Returns a sealed block, or else marks it as lost.
inline fn Loader.fetch(edit self, site: Site, position: Size, edit station: Station) -> List<u8>?
    fails Error {
  claim station.has_metered(old station, Drives.fetch.calls)

  home = site.home(position)
  if not station.is_offline(home) and (@silent.is_empty() or not @silent.has(home)) {
    found = site.fetch(position, edit station) catch :unreachable(_) {
      @silent.add(home)
      none
    }

    if found is not none {
      // By now a block's seal has vouched for the size.
      if @data.is_empty() { @data = room_for(@volume.size) }
      return found
    }
  }

  @lost.add(position)
  if @first_silent is none and @silent.has(home) { @first_silent = home }
  none
}

// Rebuilds the lost data of the stripe whose data begins at `start`.
fn Loader.rebuild(edit self, route: Route, start: Size) {
  (code, block_size) = (@volume.layout.code, @volume.layout.block_size)
  while @sums.size < route.wanted.size { @sums.push(List.filled(block_size, u8(0))) }
  edit sums = @sums[..route.wanted.size]
  for (position, sealed) in @parities { route.add(edit sums, position, sealed[..block_size]) }
  for index, position in @data_positions {
    if not route.used.has(position) { continue }
    at = min(start + index * block_size, @data.size)
    route.add(edit sums, position, @data[at..].first_items(block_size))
  }

  route.finish(edit sums)
  for index, position in route.wanted {
    place(edit @data, start + (position - code.group_of(position)) * block_size, sums[index])
    sums[index].fill(0)
  }
}

// A stripe may only be beyond reach for now, if it has a block on a mooring that didn't answer.
fn Loader.explain(self, stripe: Size) -> Error {
  if @first_silent is some(mooring) { :unreachable(mooring) } else { :undetermined([stripe]) }
}

// Copies a block, or as much of the last one as is data.
inline fn place(edit data: [u8], at: Size, block: [u8]) {
  size = min(block.size, data.size - at)
  vectors.copy_to_cold(edit data[at..], block[..size])
}

const page_size = 4096
const huge_page_size = 2 << 20

// The system clears each page of memory when it's first written to. Every core can help with that.
fn room_for(size: Size) -> List<u8> {
  var room = List.filled(size, u8(0))
  if size >= 4 * huge_page_size {
    room.parallel_chunks(huge_page_size, (_, edit chunk) => {
      for at in 0..chunk.size by page_size { chunk[at] = 0 }
    })
  }

  room
}
