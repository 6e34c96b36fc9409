// Writes a volume's blocks to the drives.

import mooring { Error, Layout, Volume }
import ./coding
import ./links

pub fn store(layout: Layout, data: [u8]) -> Volume fails Error {
  volume = Volume.of(layout, data)
  for stripe, piece in data.chunks(layout.stripe_size()).list() {
    for position, block in coding.encode(layout.code, piece, layout.block_size) {
      links.put(volume, stripe, position, block)
    }
  }

  volume
}
