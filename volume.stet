// How a volume of readings is cut into stripes, and where their blocks go.

pub module

import bytes { Bytes }
import crc
import xxh
import ./code { Code }
import ./devices { Slot }

// Moorings are numbered from 0.
pub type Mooring = Size

// A stripe is held in memory while it's coded, and this keeps its size far inside an Int.
pub type BlockSize = Int where 1 <= it <= 1 << 32

// There's a mooring for each block of a stripe, so that a lost drive costs each stripe at most one.
pub data Layout { code: Code = Code {}, moorings: Size, block_size: BlockSize = 64 * 1024 }
  where moorings >= code.width()

// Returns none if there are too few moorings for the code, or the block size is out of range.
pub fn Layout.of(code: Code, moorings: Int, block_size: Int) -> Layout? {
  if moorings < code.width() { return none }
  Layout { code, moorings: try Size.of(moorings), block_size: try BlockSize.of(block_size) }
}

// The bytes of data in a full stripe.
pub fn Layout.stripe_size(self) -> Size { @code.data_blocks() * @block_size }

// The mooring that holds a block. Each stripe starts one mooring further on, which spreads both the
// parities and the cost of repairs over the whole herd.
pub fn Layout.home(self, stripe: Size, position: Size) -> Mooring {
  require position < @code.width()
  claim result < @moorings
  claim result == (stripe + position) % @moorings

  @home_after(stripe % @moorings, position)
}

// The same, for a stripe whose position 0 is on the mooring `first`.
internal inline fn Layout.home_after(self, first: Mooring, position: Size) -> Mooring {
  unwrapped = first + position
  if unwrapped < @moorings { unwrapped } else { unwrapped - @moorings }
}

// The position of a stripe's block on a mooring. It's past the stripe's end if there's none.
internal inline fn Layout.position_on(self, mooring: Mooring, stripe: Size) -> Size {
  proved require mooring < @moorings
  claim every position in 0..@code.width() {
    (@home(stripe, position) == mooring) == (position == result)
  }

  ahead = mooring - stripe % @moorings
  if ahead < 0 { ahead + @moorings } else { ahead }
}

// The first stripe that has this position on a mooring. So does every `moorings`th one after it.
internal fn Layout.first_stripe_on(self, mooring: Mooring, position: Size) -> Size {
  proved require mooring < @moorings, position < @code.width()
  claim result < @moorings
  claim every stripe: Size {
    (@home(stripe, position) == mooring) == (stripe % @moorings == result)
  }

  (mooring - position).floor_mod(@moorings)
}

// A loop that steps by the number of moorings skips nothing that has the same remainder.
internal proof fn stride_skips_none(at: Int, moorings: Int) {
  require at >= 0, moorings > 0

  claim (at + moorings) % moorings == at % moorings
  claim every other in at + 1..at + moorings { other % moorings != at % moorings }
}

pub proof fn the_first_home_gives_the_others(layout: Layout, stripe: Size, position: Size) {
  require position < layout.code.width()

  claim layout.home_after(layout.home(stripe, 0), position) == layout.home(stripe, position)
}

pub proof fn no_drive_holds_two_blocks_of_a_stripe(layout: Layout, stripe: Size, a: Size, b: Size) {
  require a < layout.code.width(), b < layout.code.width(), a != b

  claim layout.home(stripe, a) != layout.home(stripe, b)
}

// All that's needed to find a volume's blocks again. It isn't kept on the drives, so save it, as
// with `bytes.encode`. The id is a hash of the layout and the data, so storing the same data again
// writes the same blocks, and other data leaves those alone, unless it was crafted to have that id.
pub type Volume { pub readonly id: u64, pub readonly layout: Layout, pub readonly size: Size }
pub Volume is Bytes, Equal

pub fn Volume.of(layout: Layout, data: [u8]) -> Volume {
  Volume { id: xxh.xxh64(data, xxh.xxh64(layout.fingerprint())), layout, size: data.size }
}

fn Layout.fingerprint(self) -> List<u8> {
  var out = List<u8>()
  for number in [@code.groups, @code.group_size, @code.global_parities, @moorings, @block_size] {
    out.put_le64(u64(number))
  }

  out
}

pub fn Volume.stripes(self) -> Size { @size.ceil_div(@layout.stripe_size()) }

// The bytes of data in a stripe. Only the last one can be short, and the rest of it is zeros.
pub fn Volume.size_of(self, stripe: Size) -> Size {
  require stripe < @stripes()

  min(@size - stripe * @layout.stripe_size(), @layout.stripe_size())
}

// A volume whose id isn't known yet.
internal fn Volume.unnamed(layout: Layout, size: Size) -> Volume { Volume { id: 0, layout, size } }

internal const seal_size = 8

// A sealed block has a checksum after it. That covers the volume and the block's place in it too,
// so a sound block can't pass for another one, or be decoded by a Volume that was itself damaged.
// It's the CRC of the layout, the id, the size, the stripe and the position, and then the block.
internal type Seals { block_size: BlockSize, volume_crc: u64 }

// That of position 0's address.
internal type StripeSeals { block_size: BlockSize, first_crc: u64 }

internal fn Volume.seals(self) -> Seals {
  var address = @layout.fingerprint()
  address.put_le64(@id)
  address.put_le64(u64(@size))
  Seals { block_size: @layout.block_size, volume_crc: crc.crc64(0, address) }
}

internal fn Seals.of(self, stripe: Size) -> StripeSeals {
  var address = [u8(0); 16]
  address.store_le64(0, u64(stripe))
  StripeSeals { block_size: @block_size, first_crc: crc.crc64(@volume_crc, address) }
}

// A CRC is linear, so a position changes that of any address by the same bits.
const position_crcs: List<u64> = List.filled_by(code.max_width, position => {
  crc.crc64(0, u64(position).le_bytes()) ^ crc.crc64(0, u64(0).le_bytes())
})

internal fn StripeSeals.checksum(self, position: Size, block: [u8]) -> u64 {
  crc.crc64(@first_crc ^ position_crcs[position], block)
}

internal fn StripeSeals.seal(self, position: Size, edit block: List<u8>) {
  block.put_le64(@checksum(position, block))
}

// Says whether this is the block that was sealed at a position.
internal fn StripeSeals.is_sound(self, position: Size, sealed: [u8]) -> Bool {
  require position < code.max_width
  claim never panics

  sealed.size == @block_size + seal_size
    and sealed.load_le64(@block_size) == @checksum(position, sealed[..@block_size])
}

// Says whether these bytes pass the checksum of the block whose home is this slot of this drive.
internal spec fn Volume.is_at_home(self, mooring: Mooring, slot: Slot, sealed: [u8]) -> Bool {
  slot.volume == @id and slot.stripe < @stripes() and any position in 0..@layout.code.width() {
    mooring == @layout.home(slot.stripe, position)
      and @seals().of(slot.stripe).is_sound(position, sealed)
  }
}
