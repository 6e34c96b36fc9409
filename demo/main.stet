// A season at sea: a drive fails, a storm takes two more, a scrub finds a failing one, and then the
// herd's luck runs out.

import mooring { Layout, Station, Volume }
import mooring/devices { Drives, Journal, Slot }
import mooring/herd { Herd }

const moorings = 20

fn main() {
  readings = a_month_of_readings()
  var herd = Herd.new(moorings)
  layout = Layout { moorings, block_size: 1024 }
  volume = with Drives = edit herd { mooring.store(layout, readings) }
  Console.print(
    "Stored {readings.size} bytes in {volume.stripes()} stripes on {moorings} moorings."
  )

  Console.print("\nMooring 4 loses its drive.")
  herd.lose_drive(4)
  repair(edit herd, volume, 4)

  Console.print("\nA storm takes drives 7 and 8, and the power fails during their repair.")
  for lost in [7, 8] { herd.lose_drive(lost) }
  herd.cut_power(500)
  repair(edit herd, volume, 7)
  herd.restore_power()
  Console.print("The power is back, and the repair carries on.")
  repair(edit herd, volume, 7)

  Console.print("\nDrive 15 starts to fail quietly. Mooring 9 scrubs, with 1500 units a night.")
  for stripe in 0..volume.stripes() by 7 { _ = herd.damage(15, Slot { volume: volume.id, stripe }) }
  scrub(edit herd, volume, 9, 1500)

  var ship = Station { mooring: moorings }
  loaded = with Drives = edit herd { mooring.load(volume, edit ship) }
  Console.print("\nA ship collects the readings. They match what was stored: {loaded == readings}.")

  Console.print("\nA trawler takes drives 10 to 13.")
  for lost in 10..=13 { herd.lose_drive(lost) }
  herd.puts.clear()
  repair(edit herd, volume, 10)
  Console.print("  {herd.puts.size} blocks were written.")

  var station = station_at(10)
  salvaged = with Drives, Journal = edit herd { mooring.salvage(volume, edit station) }
  saved = volume.stripes() - salvaged.abandoned.size
  Console.print(
    "  Salvage rebuilds {salvaged.blocks_written} blocks, which makes {saved} stripes whole."
  )
}

fn repair(edit herd: Herd, volume: Volume, at: Size) {
  var station = station_at(at)
  outcome = with Drives, Journal = edit herd {
    ("Rebuilt {mooring.repair(volume, edit station)} blocks") catch e { "Stopped, since {e}" }
  }

  traffic = station.traffic
  Console.print(
    "  {outcome}: {traffic.remote_reads} remote reads, {traffic.battery} units of battery."
  )
}

fn scrub(edit herd: Herd, volume: Volume, at: Size, allowance: Size) {
  var night = 1
  loop {
    var station = station_at(at)
    report = with Drives, Journal = edit herd { mooring.scrub(volume, edit station, 1, allowance) }
    Console.print(
      "  Night {night}: {station.traffic.battery} units of battery. So far, {report.stripes} stripes"
        + " are done, and {report.mended.with_noun("block is", "blocks are")} mended."
    )

    if report.is_finished {
      for drive, count in report.damaged {
        Console.print("  Drive {drive} had {count} damaged blocks.")
      }

      return
    }

    night += 1
  }
}

// The moorings lie in a line, and a link costs more the further it reaches.
fn station_at(here: Size) -> Station {
  var station = Station { mooring: here }
  for there in 0..moorings { station.link_costs[there] = u32((there - here).abs()) }
  station
}

fn a_month_of_readings() -> List<u8> {
  var log = ""
  for minute in 0..30 * 24 * 60 {
    log.add("{minute},{(11.0 + (F64(minute) / 118.6).sin()).to_fixed(2)}\n")
  }

  log.into_bytes()
}
