// Several stations use one herd at once, and their calls are interleaved.

import mooring { Layout, Station }
import tasks
import mooring/devices { Drives, Journal, Slot }
import mooring/herd { Herd }
import ./helpers/setup { herd_with, readings, small }

// Every mooring has a block of every stripe.
const layout = Layout { ..small, moorings: 9 }

// A Herd itself can't be used by several tasks.
shared type Sea { herd: Herd }

Sea is Drives {
  fn inventory(edit self, mooring: Size, volume: u64) -> Drives.inventory {
    slots = @herd.drives[mooring].blocks.keys().filter(slot => slot.volume == volume)
    :stripes(slots.map(slot => slot.stripe))
  }

  fn fetch(edit self, mooring: Size, slot: Slot) -> Drives.fetch {
    @herd.fetches.push(mooring)
    if @herd.drives[mooring].blocks.get(slot) is some(block) { :block(block) } else { :missing }
  }

  fn put(edit self, mooring: Size, slot: Slot, take block: List<u8>) -> Drives.put {
    @herd.drives[mooring].blocks[slot] = block
    :stored
  }
}

fn stormy_sea() -> Sea {
  var (herd, _) = herd_with(readings(32), layout)
  for lost in [1, 2] { herd.lose_drive(lost) }
  Sea { herd }
}

test "two stations repair the same drives while a third reads" with Drives = stormy_sea() {
  (whole, volume) = herd_with(readings(32), layout)
  simulate(only: [], () => {
    _ = tasks.map_index(3, index => {
      var station = Station { mooring: index }
      if index == 0 {
        expect mooring.load(volume, edit station) == readings(32)
        expect mooring.load_range(volume, edit station, 5, 14) == readings(32)[5..19]
      } else {
        with Journal = Herd.new(0) { _ = mooring.repair(volume, edit station) }
      }
    })
  })

  expect Drives.herd.drives == whole.drives
}

test "two stations scrub the same drives while a third repairs them" with Drives = stormy_sea() {
  (whole, volume) = herd_with(readings(32), layout)
  simulate(only: [], () => {
    _ = tasks.map_index(3, index => {
      var station = Station { mooring: index }
      with Journal = Herd.new(0) {
        if index == 0 {
          _ = mooring.repair(volume, edit station)
        } else {
          report = mooring.scrub(volume, edit station, 1)
          expect report.is_finished and report.damaged.is_empty() and report.hopeless.is_empty()
        }
      }
    })
  })

  expect Drives.herd.drives == whole.drives
}

test "lost calls and replies stop a repair, and the next one finishes it"
    with Drives = stormy_sea() {
  (whole, volume) = herd_with(readings(32), layout)
  var station = Station { mooring: 1 }
  with Journal = Herd.new(0) {
    simulate(() => {
      _ = mooring.repair(volume, edit station) catch e {
        expect e is :unreachable(_) | :journal_failed
      }
    })

    mooring.repair(volume, edit station)

    // If the reply to saving the count is lost, the read that it counted isn't made.
    expect 0 <= mooring.repair_traffic(volume).remote_reads - station.traffic.remote_reads <= 1
  }

  expect Drives.herd.drives == whole.drives
  expect station.traffic.remote_reads >= Drives.herd.fetches.count(from => from != 1)
}
