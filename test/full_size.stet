// Stores 300 MB, loses drives, and times each repair, a scrub and some loads. It panics if any byte
// or count is wrong. With any argument, it gives the widest code the whole 300 MB too.

import mooring { Code, Layout, Station, Volume }
import random
import mooring/devices { Drives, Journal, Slot }
import mooring/herd { Herd }

fn main() {
  var rng = random.new(1)
  data = rng.bytes(300_000_000)
  exercise(Layout { moorings: 20 }, data)

  // Scripts are run unoptimized, so the widest code only gets all the data when it's asked for.
  size = if Env.args().is_empty() { data.size / 10 } else { data.size }
  wide = Code { groups: 20, group_size: 11, global_parities: 15 }
  exercise(Layout { code: wide, moorings: 256, block_size: 4096 }, data[..size])
}

fn exercise(layout: Layout, data: [u8]) {
  Console.print(
    "{layout.code.data_blocks()} of {layout.code.width()} blocks, on {layout.moorings} moorings"
  )
  var herd = Herd.new(layout.moorings)
  var start = Clock.monotonic()
  volume = with Drives = edit herd { mooring.store(layout, data) }
  report("store {data.size / 1_000_000} MB", start, Station { mooring: 0 })

  for count in 1..=3 {
    originals = copy herd.drives[..count]
    for lost in 0..count { herd.lose_drive(lost) }
    herd.fetches.clear()

    var station = Station { mooring: 0 }
    start = Clock.monotonic()
    with Drives, Journal = edit herd { mooring.repair(volume, edit station) }
    report("rebuild {count.with_noun("drive", "drives")}", start, station)
    if herd.drives[..count] != originals { panic("a rebuilt drive differs") }
    if station.traffic.remote_reads != herd.fetches.size { panic("a read wasn't counted") }
  }

  scrub(edit herd, volume)
  for lost in 3..6 { herd.lose_drive(lost) }
  var station = Station { mooring: 0 }
  start = Clock.monotonic()
  loaded = with Drives = edit herd { mooring.load(volume, edit station) }
  report("load without 3 drives", start, station)
  if loaded != data { panic("the data differs") }

  load_ranges(edit herd, volume, data, 1000, 100)
  load_ranges(edit herd, volume, data, 1, Int.max_value())
}

// Loads ranges of `count` bytes, whose starts are spread evenly over the data.
fn load_ranges(edit herd: Herd, volume: Volume, data: [u8], ranges: Size, count: Int) {
  var station = Station { mooring: 0 }
  start = Clock.monotonic()
  for index in 0..ranges {
    at = 1 + index * (data.size / ranges)
    loaded = with Drives = edit herd { mooring.load_range(volume, edit station, at, count) }
    if loaded != data[at..].first_items(count) { panic("a range differs") }
  }

  report("load {ranges.with_noun("range", "ranges")}", start, station)
}

// Mends a lost drive and a block in every tenth stripe, over five nights.
fn scrub(edit herd: Herd, volume: Volume) {
  originals = copy herd.drives[..2]
  herd.lose_drive(0)
  var faults = originals[0].blocks.size
  for stripe in 0..volume.stripes() by 10 {
    if herd.damage(1, Slot { volume: volume.id, stripe }) { faults += 1 }
  }

  var station = Station { mooring: 0 }, mended: Size = 0
  allowance = (volume.stripes() * volume.layout.code.width()).ceil_div(5)
  start = Clock.monotonic()
  with Drives, Journal = edit herd {
    for _ in 0..5 {
      mended = mooring.scrub(volume, edit station, 1, allowance).mended
    }
  }

  report("scrub in 5 nights", start, station)
  if mended != faults or herd.drives[..2] != originals { panic("a block wasn't mended") }
}

fn report(job: Str, start: MonotonicTime, station: Station) {
  time = "{(Clock.monotonic() - start).ms()} ms".pad_start(8)
  Console.print("  {job.pad_end(22)}{time}  {station.traffic.remote_reads} remote reads")
}
