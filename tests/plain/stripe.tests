// What's known about one stripe while it's being read or repaired.

import mooring { Station, Volume }
import mooring/planner { Source }
import ./coding
import ./links { source }

pub data Stripe {
  number: Size,
  blocks: List<List<u8>?>,  // The blocks in hand, by position.
  lost: Set<Size> = Set(),  // The positions that their drives can't supply.
}

// Blocks past the end of the data are known to be zeros, so they start in hand.
pub fn Stripe.new(volume: Volume, number: Size) -> Stripe {
  (code, block_size) = (volume.layout.code, volume.layout.block_size)
  var blocks = List<List<u8>?>.filled(code.width(), none)
  for index in volume.size_of(number).ceil_div(block_size)..code.data_blocks() {
    blocks[code.data_position(index)] = List.filled(block_size, u8(0))
  }

  Stripe { number, blocks }
}

// Those of some positions whose blocks aren't in hand.
pub fn Stripe.lacking(self, positions: [Size]) -> List<Size> {
  positions.filter(position => @blocks[position] is none)
}

// Describes the stripe to the planner.
pub fn Stripe.sources(self, volume: Volume, station: Station, wanted: [Size]) -> List<Source> {
  List.filled_by(@blocks.size, position => {
    if @blocks[position] is not none {
      Source.in_hand
    } else if wanted.has(position) {
      :wanted
    } else if @lost.has(position) {
      :absent
    } else {
      source(station, volume.layout.home(@number, position))
    }
  })
}

// Puts the wanted blocks in hand. Call it once the planner has nothing more to read.
pub fn Stripe.rebuild(edit self, volume: Volume, wanted: [Size]) {
  lacking = @lacking(wanted)
  if lacking.is_empty() { return }
  rebuilt =
    coding.rebuild(volume.layout.code, @blocks, lacking) else panic("a finished plan is enough")
  for index, block in take rebuilt { @blocks[lacking[index]] = block }
}
