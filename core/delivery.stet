// The last step of a repair, a salvage or a scrub, and the only one that writes to a drive.

import ../devices { Drives }
import ../station as stations { Error, Station }
import ../volume { Seals, Volume }
import ./logbook { Logbook }
import ./positions { Positions }
import ./site { Site }

// Writes a stripe's `staged` blocks from the journal to their drives, and returns how many it
// wrote. An entry stays until its drive has confirmed the block, so a write that's torn is made
// again, and a block whose mooring is offline waits for it.
pub fn deliver(
  volume: Volume,
  seals: Seals,
  stripe: Size,
  staged: Positions,
  edit logbook: Logbook,
  station: Station,
) -> ignorable Size fails Error {
  proved require stripe < volume.stripes(), seals == volume.seals()
  claim every Drives.put(_, slot, _) returned _ { slot.stripe == stripe }
  claim before Drives.put(to, slot, block) {
    slot.stripe == stripe and volume.is_at_home(to, slot, block) and not station.offline.has(to)
  }

  site = Site.new(volume, seals, stripe)
  var written: Size = 0
  for position in staged.ascending() {
    if station.is_offline(site.home(position)) { continue }
    sealed = logbook.block(site, :owed(position)) else fail :journal_failed
    stations.put(site.home(position), site.slot, sealed)
    logbook.remove_owed(stripe, position)
    written += 1
  }

  written
}
