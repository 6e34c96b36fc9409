// Sets up herds and stations, and makes the package's calls on them.

import mooring { Layout, Salvaged, ScrubReport, Station, Traffic, Volume }
import random
import mooring/devices { Drives, Journal }
import mooring/herd { Herd }

// The default code, with blocks that are small enough to test quickly.
pub const layout = Layout { moorings: 18, block_size: 8 }

pub fn readings(size: Size) -> List<u8> {
  var rng = random.new(size)
  rng.bytes(size)
}

// Returns a new herd that holds some data.
pub fn herd_with(data: [u8], shape: Layout = layout) -> (Herd, Volume) {
  var herd = Herd.new(shape.moorings)
  volume = with Drives = edit herd { mooring.store(shape, data) }
  herd.puts.clear()
  (herd, volume)
}

pub fn repair(
  edit herd: Herd,
  volume: Volume,
  take station: Station = Station { mooring: 0 },
) -> Size {
  with Drives, Journal = edit herd { mooring.repair(volume, edit station) }
}

pub fn salvage(
  edit herd: Herd,
  volume: Volume,
  take station: Station = Station { mooring: 0 },
) -> Salvaged {
  with Drives, Journal = edit herd { mooring.salvage(volume, edit station) }
}

// Its number is outside any herd that the tests use.
pub fn ship() -> Station { Station { mooring: 999 } }

pub fn ship_without(offline: [Size]) -> Station { Station { ..ship(), offline: Set.of(offline) } }

pub fn scrub(
  edit herd: Herd,
  volume: Volume,
  take station: Station = ship(),
  pass: Int = 1,
  allowance: Size? = none,
) -> ScrubReport {
  with Drives, Journal = edit herd { mooring.scrub(volume, edit station, pass, allowance) }
}

// Returns none if the power failed.
pub fn scrub_until_cut(
  edit herd: Herd,
  volume: Volume,
  station: Station,
  pass: Int = 1,
  allowance: Size? = none,
) -> ScrubReport? {
  report = scrub(edit herd, volume, station, pass, allowance) catch e {
    expect herd.restore_power() and e is :unreachable(_) | :journal_failed
    return none
  }

  expect not herd.restore_power()
  report
}

pub fn journaled_traffic(edit herd: Herd, volume: Volume) -> Traffic {
  with Journal = edit herd { mooring.repair_traffic(volume) }
}

pub fn has_only_tallies(herd: Herd) -> Bool {
  herd.journal.all((name, _) => name.contains("tally"))
}

// Says whether the journal has no more than the counts and a scrub's report.
pub fn has_only_records(herd: Herd) -> Bool {
  herd.journal.all((name, _) => ["tally", "pass", "hopeless"].any(word => name.contains(word)))
}
