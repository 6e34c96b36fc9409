// Seals blocks, and moves them to and from the drives.

import crc
import mooring { Error, Station, Traffic, Volume }
import mooring/devices { Drives, Slot }
import mooring/planner { Source }
import mooring/volume { Mooring }

fn link_cost(station: Station, mooring: Mooring) -> u32 { station.link_costs.get(mooring) else 1 }

// What it takes to read a block that's on a mooring's drive.
pub fn source(station: Station, mooring: Mooring) -> Source {
  if station.offline.has(mooring) {
    :absent
  } else if mooring == station.mooring {
    :local
  } else {
    :remote(link_cost(station, mooring))
  }
}

// Returns `traffic` with one more read from a mooring.
pub fn charge(station: Station, traffic: Traffic, mooring: Mooring) -> Traffic {
  if mooring == station.mooring { return traffic }
  Traffic {
    remote_reads: traffic.remote_reads + 1,
    battery: traffic.battery + link_cost(station, mooring),
  }
}

// Reads a block from its drive. Returns none if it's missing or damaged.
pub fn fetch(edit station: Station, volume: Volume, stripe: Size, position: Size) -> List<u8>?
    fails Error {
  mooring = volume.layout.home(stripe, position)
  station.traffic = charge(station, station.traffic, mooring)
  match take Drives.fetch(mooring, Slot { volume: volume.id, stripe }) {
    :block(sealed) => unseal(volume, stripe, position, sealed)
    :missing => none
    :unreachable | :timed_out | :malformed => fail :unreachable(mooring)
    :canceled => fail :canceled
  }
}

// The stripes that a mooring's drive has a block of.
pub fn inventory(volume: Volume, mooring: Mooring) -> Set<Size> fails Error {
  match Drives.inventory(mooring, volume.id) {
    :stripes(stripes) => Set.of(stripes)
    :unreachable | :timed_out | :malformed => fail :unreachable(mooring)
    :canceled => fail :canceled
  }
}

// Seals a block, and writes it to its drive.
pub fn put(volume: Volume, stripe: Size, position: Size, block: [u8]) fails Error {
  mooring = volume.layout.home(stripe, position)
  sealed = seal(volume, stripe, position, block)
  match Drives.put(mooring, Slot { volume: volume.id, stripe }, sealed) {
    :stored => {}
    :unreachable | :timed_out | :malformed => fail :unreachable(mooring)
    :canceled => fail :canceled
  }
}

const seal_size = 8

// Returns a block with a checksum after it. It covers the volume and the block's place in it too,
// so a sound block can't pass for another one, or be decoded by a Volume that was itself damaged.
pub fn seal(volume: Volume, stripe: Size, position: Size, block: [u8]) -> List<u8> {
  var sealed = List<u8>()
  sealed.reserve(block.size + seal_size)  // A list that grew would take twice the room on a Herd.
  sealed.extend(block)
  sealed.put_le64(checksum(volume, stripe, position, block))
  sealed
}

// Removes a block's checksum, or returns none if it isn't the block that was sealed at this
// address.
pub fn unseal(volume: Volume, stripe: Size, position: Size, take sealed: List<u8>) -> List<u8>? {
  size = volume.layout.block_size
  if sealed.size != size + seal_size { return none }
  if sealed.load_le64(size) != checksum(volume, stripe, position, sealed[..size]) { return none }
  sealed.truncate(size)
  sealed
}

fn checksum(volume: Volume, stripe: Size, position: Size, block: [u8]) -> u64 {
  (layout, code) = (volume.layout, volume.layout.code)
  shape = [code.groups, code.group_size, code.global_parities, layout.moorings, layout.block_size]
  var address = List<u8>()
  for number in shape { address.put_le64(u64(number)) }
  for number in [volume.id, u64(volume.size), u64(stripe), u64(position)] {
    address.put_le64(number)
  }

  crc.crc64(crc.crc64(0, address), block)
}
