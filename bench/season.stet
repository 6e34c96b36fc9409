// Times a herd's season, as a caller would run it. It panics if any byte or count is wrong.
// The arguments are the bytes of readings, and which one of the four layouts to run.

import mooring { Code, Layout, Station, Volume }
import random
import mooring/devices { Drives, Journal }
import mooring/herd { Herd }

const wide = Code { groups: 6, group_size: 6, global_parities: 4 }

const layouts = [
  Layout { moorings: 24, block_size: 64 * 1024 },
  Layout { moorings: 24, block_size: 4 * 1024 },
  Layout { moorings: 24, block_size: 1024 },
  Layout { code: wide, moorings: 60, block_size: 4 * 1024 },
]

fn main() {
  numbers = Env.args().map(arg => arg.to_int() else panic("arguments are numbers"))
  var rng = random.new(1)
  readings = rng.bytes(numbers.get(0) else 300_000_000)

  var total = 0s
  for index, layout in layouts {
    if (numbers.get(1) else index) == index { total += season(layout, readings) }
  }

  Log.line("in all: {total.micros()} us")
}

// Returns the time that was spent in the package's calls.
fn season(layout: Layout, readings: [u8]) -> Duration {
  Console.print("{layout.code.width()} blocks of {layout.block_size} on {layout.moorings} moorings")
  var herd = Herd.new(layout.moorings)
  var start = Clock.monotonic()
  volume = with Drives = edit herd { mooring.store(layout, readings) }
  var times: List<Duration> = [Clock.monotonic() - start]

  for lost in [[5].list(), [9, 10], [15, 16, 17]] {
    for drive in lost { herd.lose_drive(drive) }
    reads_before = herd.fetches.size
    herd.fetches.clear()
    start = Clock.monotonic()
    if lost.size == 3 {
      // This is about half the calls that it takes to repair three drives.
      herd.cut_power(reads_before * 3 / 2)
      repair(edit herd, volume, lost[0])
      herd.restore_power()
    }

    repair(edit herd, volume, lost[0])
    times.push(Clock.monotonic() - start)
  }

  herd.lose_drive(20)
  var ship = station_at(0, layout)
  start = Clock.monotonic()
  loaded = with Drives = edit herd { mooring.load(volume, edit ship) }
  times.push(Clock.monotonic() - start)
  if loaded != readings { panic("the readings differ") }
  Console.print("  loaded: {ship.traffic}")

  start = Clock.monotonic()
  scrubbed = with Drives, Journal = edit herd { mooring.scrub(volume, edit ship, 1) }
  times.push(Clock.monotonic() - start)
  if scrubbed.mended != herd.drives[20].blocks.size { panic("a block wasn't counted") }
  Console.print("  scrubbed: {scrubbed.mended} mended")

  Log.line("  store, 1, 2, 3, load, scrub: {times.map(time => time.ms())} ms")
  times.sum()
}

fn repair(edit herd: Herd, volume: Volume, here: Size) {
  var station = station_at(here, volume.layout)
  outcome = with Drives, Journal = edit herd {
    ("rebuilt {mooring.repair(volume, edit station)}") catch e { "stopped, since {e}" }
  }

  Console.print("  {outcome}: {station.traffic}")
}

// The moorings lie in a line, and a link costs more the further it reaches.
fn station_at(here: Size, layout: Layout) -> Station {
  var station = Station { mooring: here }
  for there in 0..layout.moorings { station.link_costs[there] = u32((there - here).abs()) }
  station
}
