// Spreads readings over a herd of moorings' drives, and rebuilds the drives that are lost.

pub module

import ./code
import ./core/loading
import ./devices
import ./station
import ./volume as volumes

pub type Code = code.Code
pub type Error = station.Error
pub type Layout = volumes.Layout
pub type Station = station.Station
pub type Traffic = station.Traffic
pub type Volume = volumes.Volume

// Encodes data, and writes its blocks to the drives. Keep the Volume, since it's the only way to
// find them again. If this fails part of the way through, it's safe to call it again.
pub fn store(layout: Layout, data: [u8]) -> Volume fails Error uses devices.Drives {
  volume = Volume.of(layout, data)
  for stripe, piece in data.chunks(layout.stripe_size()).list() {
    for position, block in take layout.code.encode(piece, layout.block_size) {
      station.put(volume, stripe, position, block)
    }
  }

  volume
}

// Returns a volume's data, and writes nothing. It works around blocks that are lost or damaged, and
// moorings that don't answer.
pub fn load(volume: Volume, edit at: Station) -> List<u8> fails Error uses devices.Drives {
  loading.load(volume, edit at)
}
