// Encodes a volume on every core, a batch of stripes at a time, and writes it to the drives.

import parallel
import ../devices { Slot }
import ../station { Error }
import ../volume as volumes { Layout, Volume }

type Stripe = List<List<u8>>  // Sealed blocks, by position.

// Less data than this isn't worth waking other cores for.
const least_shared = 1 << 20

// A batch takes at most this much memory, or as much as the data if that's less, or else one
// stripe.
const most_held = 256 << 20
const block_overhead = 64

pub fn store(layout: Layout, data: [u8]) -> Volume fails Error {
  if data.size < least_shared {
    volume = Volume.of(layout, data)
    seals = volume.seals()
    for number in 0..volume.stripes() { put(volume, number, [encode(layout, seals, data, number)]) }
    return volume
  }

  stripe_memory = layout.code.width() * (layout.block_size + block_overhead)
  store_in_batches(layout, data, max(1, min(most_held, data.size) / stripe_memory))
}

// No block can be written until one core has hashed all the data for the volume's id. Meanwhile the
// others have time to encode about half of it.
fn store_in_batches(layout: Layout, data: [u8], batch: Size) -> Volume fails Error {
  unnamed = Volume.unnamed(layout, data.size)
  count = min(unnamed.stripes() / 2, batch)
  var (volume, early) =
    parallel.both_complete(() => Volume.of(layout, data), () => encode_all(unnamed, data, 0, count))

  reseal(volume, edit early)
  put(volume, 0, early)
  for first in count..volume.stripes() by batch {
    put(volume, first, encode_all(volume, data, first, min(batch, volume.stripes() - first)))
  }

  volume
}

fn encode_all(volume: Volume, data: [u8], first: Size, count: Size) -> List<Stripe> {
  seals = volume.seals()
  parallel.filled_by(count, index => encode(volume.layout, seals, data, first + index))
}

fn encode(layout: Layout, seals: volumes.Seals, data: [u8], number: Size) -> Stripe {
  (piece, stripe_seals) = (data.chunk_up_to(number, layout.stripe_size()), seals.of(number))
  layout.code.encode_with(piece, layout.block_size, volumes.seal_size, (position, edit block) => {
    stripe_seals.seal(position, edit block)
  })
}

// Puts the volume's id in the seals of its first stripes, which were made without it. A CRC is
// linear, so the id changes the same bits of every one.
fn reseal(volume: Volume, edit stripes: [Stripe]) {
  if stripes.is_empty() { return }
  size = volume.layout.block_size
  change = volume.seals().of(0).checksum(0, stripes[0][0][..size]) ^ stripes[0][0].load_le64(size)
  stripes.parallel_each((_, edit stripe) => {
    for edit block in stripe { block.store_le64(size, block.load_le64(size) ^ change) }
  })
}

// Writes to one drive after another, which keeps each one's index in the cache.
fn put(volume: Volume, first: Size, take stripes: List<Stripe>) fails Error {
  if stripes.is_empty() { return }
  (moorings, width) = (volume.layout.moorings, volume.layout.code.width())

  // The blocks on a diagonal, where `index + position` is the same, have the same home.
  diagonals = stripes.size + width - 1
  for offset in 0..min(moorings, diagonals) {
    for diagonal in offset..diagonals by moorings {
      for index in max(0, diagonal + 1 - width)..min(diagonal + 1, stripes.size) {
        (slot, position) = (Slot { volume: volume.id, stripe: first + index }, diagonal - index)
        mooring = volume.layout.home(slot.stripe, position)
        station.put(mooring, slot, stripes[index][position].take())
      }
    }
  }
}
