import mooring { Layout, Station }
import mooring/devices { Drives, Journal }
import mooring/herd { Herd }

fn main() {
  readings = "11.4 C, 35.1 PSU\n".repeat(100_000)
  var herd = Herd.new(18)
  volume = with Drives = edit herd { mooring.store(Layout { moorings: 18 }, readings) }
  Console.print("Stored {volume.size} bytes in {volume.stripes()} stripes.")

  herd.lose_drive(3)

  var station = Station { mooring: 3 }
  with Drives, Journal = edit herd {
    rebuilt = mooring.repair(volume, edit station)
    Console.print("Rebuilt {rebuilt} blocks with {station.traffic.remote_reads} remote reads.")
    is_intact = mooring.load(volume, edit station) == readings.bytes
    Console.print("The readings are intact: {is_intact}.")
  }
}
