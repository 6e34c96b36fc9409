// Reads a volume back, rebuilding in memory whatever its drives can't supply.

import mooring { Error, Station, Volume }
import mooring/volume { Mooring }
import ./links
import ./planner { Plans }
import ./stripe { Stripe }

type Loader {
  volume: Volume,
  plans: Plans,
  data_positions: List<Size>,
  silent: Set<Mooring> = Set(),  // These didn't answer, and are only asked as a last resort.
}

pub fn load(volume: Volume, edit station: Station) -> List<u8> fails Error {
  code = volume.layout.code
  var loader = Loader {
    volume,
    plans: Plans.new(code, station.effort),
    data_positions: List.filled_by(code.data_blocks(), index => code.data_position(index)),
  }

  var data = List<u8>()
  for number in 0..volume.stripes() {
    stripe = loader.gather(number, edit station)

    // By now a block's seal has vouched for the size.
    if number == 0 { data.reserve(volume.size) }
    for position in loader.data_positions {
      block = stripe.blocks[position] else panic("a gathered stripe has all its data")
      data.extend(block.first_items(volume.size - data.size))
    }
  }

  data
}

// Returns a stripe that has all its data in hand.
fn Loader.gather(edit self, number: Size, edit station: Station) -> Stripe fails Error {
  var stripe = Stripe.new(@volume, number)
  for position in stripe.lacking(@data_positions) {
    _ = @fetch(edit stripe, position, edit station)
  }

  loop {
    reads = @plan(stripe, station) else {
      if not @try_again(edit stripe, edit station) { fail @explain(stripe, station) }
      continue
    }

    if reads.is_empty() { break }
    for position in reads {
      if not @fetch(edit stripe, position, edit station) { break }
    }
  }

  stripe.rebuild(@volume, @data_positions)
  stripe
}

fn Loader.plan(edit self, stripe: Stripe, station: Station) -> List<Size>? {
  @plans.get(stripe.sources(@volume, station, stripe.lacking(@data_positions)))
}

// Asks again for the blocks that didn't come, until there's a plan.
fn Loader.try_again(edit self, edit stripe: Stripe, edit station: Station) -> Bool fails Error {
  for position in stripe.lacking(stripe.lost.keys().sorted()) {
    _ = @silent.swap_remove(@volume.layout.home(stripe.number, position))
    _ = @fetch(edit stripe, position, edit station)
    if @plan(stripe, station) is not none { return true }
  }

  false
}

// Puts a block in hand, or else marks it as lost and returns false.
fn Loader.fetch(edit self, edit stripe: Stripe, position: Size, edit station: Station) -> Bool
    fails Error {
  mooring = @volume.layout.home(stripe.number, position)
  if not @silent.has(mooring) and not station.offline.has(mooring) {
    stripe.blocks[position] = links.fetch(
      edit station,
      @volume,
      stripe.number,
      position,
    ) catch :unreachable(_) {
      @silent.add(mooring)
      none
    }
  }

  if stripe.blocks[position] is none { stripe.lost.add(position) }
  stripe.blocks[position] is not none
}

// A stripe is only beyond reach for now if it would have a plan with the silent moorings' blocks.
fn Loader.explain(edit self, take stripe: Stripe, station: Station) -> Error {
  var first: Mooring? = none
  for position in stripe.lost.keys().sorted() {
    home = @volume.layout.home(stripe.number, position)
    if not @silent.has(home) { continue }
    first = first else home
    stripe.blocks[position] = List<u8>()
  }

  if first is some(mooring) and @plan(stripe, station) is not none { return :unreachable(mooring) }
  :undetermined([stripe.number])
}
