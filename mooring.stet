// Spreads readings over a herd of moorings' drives, and rebuilds the drives that are lost.

pub module

import ./code
import ./core/loading
import ./core/logbook { Logbook }
import ./core/progress
import ./core/repairing
import ./core/scrubbing
import ./core/storing
import ./devices { Drives, Journal }
import ./station
import ./volume as volumes

pub type Code = code.Code
pub type Error = station.Error
pub type Layout = volumes.Layout
pub type Salvaged = repairing.Salvaged
pub type ScrubReport = progress.ScrubReport
pub type Station = station.Station
pub type Traffic = station.Traffic
pub type Volume = volumes.Volume

// Encodes data, and writes its blocks to the drives. Keep the Volume, since it's the only way to
// find them again. If this fails part of the way through, it's safe to call it again. It works on
// every core, and may hold up to 256 MB of blocks, or one stripe, before it writes them.
pub fn store(layout: Layout, data: [u8]) -> Volume fails Error uses Drives {
  // Every block's slot on its home is written exactly once.
  claim if succeeds { result.layout == layout and result.size == data.size }
  claim if succeeds {
    storing.has_written(Drives.put.calls, result, (stripe, _) => stripe < result.stripes())
  }

  storing.store(layout, data)
}

// Returns a volume's data, and writes nothing. It works around blocks that are lost or damaged, and
// moorings that don't answer.
pub fn load(volume: Volume, edit at: Station) -> List<u8> fails Error uses Drives {
  claim at.has_metered(old at, Drives.fetch.calls)
  claim Drives.put never called
  claim never uses Drives.fetch except [Station.fetch]
  claim before Drives.fetch(from, _) { not (old at).offline.has(from) }

  loading.load(volume, edit at, 0, volume.size, retry_order: :by_position)
}

// Returns `count` bytes of a volume's data from `start`, or as many as there are before its end. It
// fetches the blocks that hold them, and others only to rebuild one of those in memory. It fails as
// `load` does. It only asks for a block a second time if it would otherwise give up on the stripe.
pub fn load_range(volume: Volume, edit at: Station, start: Int, count: Int) -> List<u8> fails Error
    uses Drives {
  require start >= 0, count >= 0
  claim at.has_metered(old at, Drives.fetch.calls)
  claim Drives.put never called
  claim never uses Drives.fetch except [Station.fetch]
  claim before Drives.fetch(from, _) { not (old at).offline.has(from) }

  // A stripe is only read if one of its bytes is in both the range and the volume.
  claim before Drives.fetch(_, slot) {
    size = volume.layout.stripe_size()
    slot.volume == volume.id
      and max(start, slot.stripe * size)
        < min(min(start + count, volume.size), (slot.stripe + 1) * size)
  }

  loading.load(volume, edit at, start, count, retry_order: :unasked_first)
}

// Rebuilds every block that a drive lacks, and any that turn out to be damaged on the way. Returns
// how many blocks this call wrote.
//
// If it fails with `:undetermined`, it has written to no drive. After any other failure, or a loss
// of power, call it again with the same journal, and it carries on from where it stopped. To go on
// without a mooring that doesn't answer, add that to the station's `offline`.
pub fn repair(volume: Volume, edit at: Station) -> ignorable Size fails Error uses Drives, Journal {
  claim at.has_metered(old at, Drives.fetch.calls)
  claim if fails Error.undetermined(_) { Drives.put never called }

  // A block is only written to its home, with a checksum that passes, and never to an offline one.
  claim before Drives.put(to, slot, block) { volume.is_at_home(to, slot, block) }
  claim before Drives.put(to, _, _) { not (old at).offline.has(to) }

  repairing.repair(volume, edit at)
}

// Repairs the stripes that can be repaired, and lists the others, which it doesn't write to. It can
// be restarted like `repair`, and its journal only has to hold about one stripe at a time. So it
// can also take over from a `repair` that has filled the journal. To make room, it may give up
// blocks that the drives in reach list enough to rebuild.
pub fn salvage(volume: Volume, edit at: Station) -> Salvaged fails Error uses Drives, Journal {
  claim at.has_metered(old at, Drives.fetch.calls)
  claim before Drives.put(to, slot, block) { volume.is_at_home(to, slot, block) }
  claim before Drives.put(to, _, _) { not (old at).offline.has(to) }
  claim if succeeds {
    every Drives.put(_, slot, _) returned _ { not result.abandoned.has(slot.stripe) }
  }

  repairing.salvage(volume, edit at)
}

// Reads every block, mends those that are missing or damaged, and reports whose they were. A stripe
// that can't be mended is listed as hopeless, and isn't written to.
//
// If `pass` is the number of the journal's latest pass, this carries that on, as after a failure or
// a loss of power, or just returns its report if it's finished. Any other number starts a new pass.
//
// `allowance` is the most battery that this call may spend. It returns just before the first read
// that would take more, and the next call goes on from that read.
pub fn scrub(volume: Volume, edit at: Station, pass: Int, allowance: Size? = none) -> ScrubReport
    fails Error uses Drives, Journal {
  claim at.has_metered(old at, Drives.fetch.calls)
  claim if allowance is some(most) { at.traffic.battery <= old at.traffic.battery + most }
  claim before Drives.fetch(from, _) { not (old at).offline.has(from) }
  claim before Drives.put(to, slot, block) { volume.is_at_home(to, slot, block) }
  claim before Drives.put(to, _, _) { not (old at).offline.has(to) }
  claim if succeeds {
    every Drives.put(_, slot, _) returned _ { not result.hopeless.has(slot.stripe) }
  }

  scrubbing.scrub(volume, edit at, pass, allowance)
}

// The remote reads of all the repairs and scrubs of a volume that have used this journal. Each is
// recorded just before it's made, so a run that was cut off may have added one that it didn't make.
pub fn repair_traffic(volume: Volume) -> Traffic fails Error uses Journal {
  Logbook.open(volume).traffic
}
