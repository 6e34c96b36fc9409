// Writes a volume's blocks to the drives.

import mooring { Error, Layout, Volume }
import xxh
import ./coding
import ./links

pub fn store(layout: Layout, data: [u8]) -> Volume fails Error {
  // Only the package can make a Volume, so check all that's in it.
  volume = Volume.of(layout, data)
  expect volume.id == id_of(layout, data) and volume.layout == layout and volume.size == data.size

  for stripe, piece in data.chunks(layout.stripe_size()).list() {
    for position, block in coding.encode(layout.code, piece, layout.block_size) {
      links.put(volume, stripe, position, block)
    }
  }

  volume
}

fn id_of(layout: Layout, data: [u8]) -> u64 {
  code = layout.code
  shape = [code.groups, code.group_size, code.global_parities, layout.moorings, layout.block_size]
  var fingerprint = List<u8>()
  for number in shape { fingerprint.put_le64(u64(number)) }
  xxh.xxh64(data, xxh.xxh64(fingerprint))
}
