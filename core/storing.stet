// Encodes a volume on every core, a batch of stripes at a time, and writes it to the drives.

import parallel
import ../code { max_width }
import ../devices { Drives, Slot }
import ../station { Error }
import ../volume as volumes { Layout, Volume }

type Stripe = List<List<u8>>  // Sealed blocks, by position.

// Less data than this isn't worth waking other cores for.
const least_shared = 1 << 20

// A batch takes at most this much memory, or as much as the data if that's less, or else one
// stripe.
const most_held = 256 << 20
const block_overhead = 64

pub fn store(layout: Layout, data: [u8]) -> Volume fails Error {
  claim if succeeds { result.layout == layout and result.size == data.size }
  claim if succeeds {
    has_written(Drives.put.calls, result, (stripe, _) => stripe < result.stripes())
  }

  if data.size < least_shared {
    volume = Volume.of(layout, data)
    seals = volume.seals()
    for number in 0..volume.stripes() {
      invariant has_written(Drives.put.calls, volume, (stripe, _) => stripe < number)

      put(volume, number, [encode(layout, seals, data, number)])
    }

    return volume
  }

  stripe_memory = layout.code.width() * (layout.block_size + block_overhead)
  store_in_batches(layout, data, max(1, min(most_held, data.size) / stripe_memory))
}

// No block can be written until one core has hashed all the data for the volume's id. Meanwhile the
// others have time to encode about half of it.
fn store_in_batches(layout: Layout, data: [u8], batch: Size) -> Volume fails Error {
  claim if succeeds { result.layout == layout and result.size == data.size }
  claim if succeeds {
    has_written(Drives.put.calls, result, (stripe, _) => stripe < result.stripes())
  }

  unnamed = Volume.unnamed(layout, data.size)
  count = min(unnamed.stripes() / 2, batch)
  var (volume, early) =
    parallel.both_complete(() => Volume.of(layout, data), () => encode_all(unnamed, data, 0, count))

  reseal(volume, edit early)
  put(volume, 0, early)
  for first in count..volume.stripes() by batch {
    invariant has_written(Drives.put.calls, volume, (stripe, _) => stripe < first)

    put(volume, first, encode_all(volume, data, first, min(batch, volume.stripes() - first)))
  }

  volume
}

fn encode_all(volume: Volume, data: [u8], first: Size, count: Size) -> List<Stripe> {
  seals = volume.seals()
  parallel.filled_by(count, index => encode(volume.layout, seals, data, first + index))
}

fn encode(layout: Layout, seals: volumes.Seals, data: [u8], number: Size) -> Stripe {
  (piece, stripe_seals) = (data.chunk_up_to(number, layout.stripe_size()), seals.of(number))
  layout.code.encode_with(piece, layout.block_size, volumes.seal_size, (position, edit block) => {
    stripe_seals.seal(position, edit block)
  })
}

// Puts the volume's id in the seals of its first stripes, which were made without it. A CRC is
// linear, so the id changes the same bits of every one.
fn reseal(volume: Volume, edit stripes: [Stripe]) {
  if stripes.is_empty() { return }
  size = volume.layout.block_size
  change = volume.seals().of(0).checksum(0, stripes[0][0][..size]) ^ stripes[0][0].load_le64(size)
  stripes.parallel_each((_, edit stripe) => {
    for edit block in stripe { block.store_le64(size, block.load_le64(size) ^ change) }
  })
}

// Each block that `is_done` has been put in its slot on its home once, and no other block has.
pub spec fn has_written(
  puts: [CallOf<Drives.put>],
  volume: Volume,
  is_done: fn(Size, Size) -> Bool,
) -> Bool {
  every stripe: Size {
    every at in 0..volume.layout.code.width() {
      home = volume.layout.home(stripe, at)
      puts.count(
        call => call.args.mooring == home and call.args.slot == Slot { volume: volume.id, stripe }
      ) == Int(is_done(stripe, at))
    }
  }
}

// Says whether a write takes one of a batch's blocks to that block's own home and slot.
spec fn is_from_batch(
  volume: Volume,
  first: Size,
  stripes: [Stripe],
  to: Size,
  slot: Slot,
  block: [u8],
) -> Bool {
  slot.volume == volume.id
    and first <= slot.stripe < first + stripes.size
    and any at in 0..volume.layout.code.width() {
      to == volume.layout.home(slot.stripe, at) and stripes[slot.stripe - first].get(at) == block
    }
}

// The blocks on the diagonals that `is_left` are still in the batch.
spec fn has_kept(stripes: [Stripe], before: [Stripe], is_left: fn(Int) -> Bool) -> Bool {
  stripes.size == before.size and every index in 0..stripes.size {
    every at in 0..max_width {
      if is_left(index + at) { stripes[index].get(at) == before[index].get(at) }
    }
  }
}

// Writes to one drive after another, which keeps each one's index in the cache. The blocks on a
// diagonal, where `index + position` is the same, have the same home.
fn put(volume: Volume, first: Size, take stripes: List<Stripe>) fails Error {
  spec count = (old stripes).size

  claim before Drives.put(to, slot, block) {
    is_from_batch(volume, first, old stripes, to, slot, block)
  }

  claim if succeeds {
    has_written(Drives.put.calls, volume, (stripe, _) => first <= stripe < first + count)
  }

  if stripes.is_empty() { return }
  (moorings, width) = (volume.layout.moorings, volume.layout.code.width())
  for offset in 0..min(moorings, stripes.size + width - 1) {
    invariant has_kept(stripes, old stripes, diagonal => diagonal % moorings >= offset)
    invariant has_written(Drives.put.calls, volume, (stripe, at) => {
      first <= stripe < first + count and (stripe - first + at) % moorings < offset
    })

    put_on_drive(volume, first, edit stripes, offset)
  }
}

fn put_on_drive(volume: Volume, first: Size, edit stripes: [Stripe], offset: Size) fails Error {
  spec count = (old stripes).size
  spec moorings = volume.layout.moorings

  proved require offset < volume.layout.moorings
  claim before Drives.put(to, slot, block) {
    is_from_batch(volume, first, old stripes, to, slot, block)
  }

  claim has_kept(stripes, old stripes, other => other % moorings != offset)
  claim if succeeds {
    has_written(Drives.put.calls, volume, (stripe, at) => {
      first <= stripe < first + count and (stripe - first + at) % moorings == offset
    })
  }

  var diagonal: Int = offset  // Its last step may take it past the largest Size.
  while diagonal < stripes.size + volume.layout.code.width() - 1 {
    invariant diagonal % moorings == offset
    invariant has_kept(
      stripes,
      old stripes,
      other => other % moorings != offset or other >= diagonal,
    )
    invariant has_written(Drives.put.calls, volume, (stripe, at) => {
      first <= stripe < first + count
        and (stripe - first + at) % moorings == offset
        and stripe - first + at < diagonal
    })

    proof volumes.stride_skips_none(diagonal, moorings)
    put_diagonal(volume, first, edit stripes, diagonal)
    diagonal += volume.layout.moorings
  }
}

fn put_diagonal(volume: Volume, first: Size, edit stripes: [Stripe], diagonal: Size) fails Error {
  spec count = (old stripes).size

  claim before Drives.put(to, slot, block) {
    is_from_batch(volume, first, old stripes, to, slot, block)
  }

  claim has_kept(stripes, old stripes, other => other != diagonal)
  claim if succeeds {
    has_written(
      Drives.put.calls,
      volume,
      (stripe, at) => first <= stripe < first + count and stripe - first + at == diagonal,
    )
  }

  width = volume.layout.code.width()
  for index in max(0, diagonal + 1 - width)..min(diagonal + 1, stripes.size) {
    invariant has_kept(stripes, old stripes, other => other != diagonal)
    invariant every later in index..count { stripes[later] == (old stripes)[later] }
    invariant has_written(
      Drives.put.calls,
      volume,
      (stripe, at) => first <= stripe < first + index and stripe - first + at == diagonal,
    )

    (slot, position) = (Slot { volume: volume.id, stripe: first + index }, diagonal - index)
    mooring = volume.layout.home(slot.stripe, position)
    station.put(mooring, slot, stripes[index][position].take())
  }
}
