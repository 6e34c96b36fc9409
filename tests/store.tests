import mooring { Code, Layout }
import mooring/devices { Drives }
import mooring/herd { Herd }
import ./helpers/setup { herd_with, layout, readings }

test "each drive gets one block of each stripe" {
  (herd, volume) = herd_with(readings(200))
  expect volume.stripes() == 3
  expect herd.drives.all(drive => drive.blocks.size == 3)
}

test "no data takes no blocks" {
  (herd, _) = herd_with([])
  expect herd.drives.all(drive => drive.blocks.is_empty())
}

test "a store that fails can be run again" {
  var herd = Herd.new(18)
  herd.drives[7].is_reachable = false
  with Drives = edit herd {
    expect mooring.store(layout, readings(200)) fails :unreachable(7)
  }

  herd.drives[7].is_reachable = true
  with Drives = edit herd { _ = mooring.store(layout, readings(200)) }
  expect herd.drives == herd_with(readings(200)).0.drives
}

test "a layout with as many moorings as it accepts can be stored" {
  vast = Layout.of(Code {}, 1 << 56, 8) else panic("this is accepted")
  with Drives = Herd.new(20) { expect mooring.store(vast, readings(200)).size == 200 }
}
