// Sets up herds and stations, and makes the package's calls on them.

import mooring { Code, Layout, Salvaged, ScrubReport, Station, Traffic, Volume }
import random
import mooring/devices { Drives, Journal, Slot }
import mooring/herd { Herd }

// The default code, with blocks that are small enough to test quickly.
pub const layout = Layout { moorings: 18, block_size: 8 }

// The same, for the cases that spell out their bytes and reads. A stripe has 192 bytes.
pub const case_layout = Layout { ..layout, block_size: 16 }

// A code of nine blocks, for tests that try every step.
pub const small = Layout { code: Code { groups: 2, group_size: 2 }, moorings: 10, block_size: 4 }

pub fn readings(size: Size) -> List<u8> {
  var rng = random.new(size)
  rng.bytes(size)
}

// Byte i is the remainder of i by 251.
pub fn counting(size: Size) -> List<u8> { List.filled_by(size, i => u8(i % 251)) }

// Returns a new herd that holds some data.
pub fn herd_with(data: [u8], shape: Layout = layout) -> (Herd, Volume) {
  var herd = Herd.new(shape.moorings)
  volume = with Drives = edit herd { mooring.store(shape, data) }
  herd.puts.clear()
  (herd, volume)
}

pub fn counting_herd(size: Size) -> (Herd, Volume) { herd_with(counting(size), case_layout) }

// Damages a stripe's block on each of these moorings.
pub fn damage(edit herd: Herd, volume: Volume, stripe: Size, moorings: [Size]) {
  for mooring in moorings {
    expect herd.damage(mooring, Slot { volume: volume.id, stripe })
  }
}

pub fn repair(
  edit herd: Herd,
  volume: Volume,
  take station: Station = Station { mooring: 0 },
) -> Size {
  with Drives, Journal = edit herd { mooring.repair(volume, edit station) }
}

pub fn salvage(
  edit herd: Herd,
  volume: Volume,
  take station: Station = Station { mooring: 0 },
) -> Salvaged {
  with Drives, Journal = edit herd { mooring.salvage(volume, edit station) }
}

// Its number is outside any herd that the tests use.
pub fn ship() -> Station { Station { mooring: 999 } }

pub fn ship_without(offline: [Size]) -> Station { Station { ..ship(), offline: Set.of(offline) } }

pub fn scrub(
  edit herd: Herd,
  volume: Volume,
  take station: Station = ship(),
  pass: Int = 1,
  allowance: Size? = none,
) -> ScrubReport {
  with Drives, Journal = edit herd { mooring.scrub(volume, edit station, pass, allowance) }
}

// Returns none if the power failed.
pub fn scrub_until_cut(
  edit herd: Herd,
  volume: Volume,
  station: Station,
  pass: Int = 1,
  allowance: Size? = none,
) -> ScrubReport? {
  report = scrub(edit herd, volume, station, pass, allowance) catch e {
    expect herd.restore_power() and e is :unreachable(_) | :journal_failed
    return none
  }

  expect not herd.restore_power()
  report
}

pub fn journaled_traffic(edit herd: Herd, volume: Volume) -> Traffic {
  with Journal = edit herd { mooring.repair_traffic(volume) }
}

pub fn has_only_tallies(herd: Herd) -> Bool {
  herd.journal.all((name, _) => name.contains("tally"))
}

// Says whether the journal has no more than the counts and a scrub's report.
pub fn has_only_records(herd: Herd) -> Bool {
  herd.journal.all((name, _) => ["tally", "pass", "hopeless"].any(word => name.contains(word)))
}
