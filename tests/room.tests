// A mooring's journal may have far less room than a drive.

import mooring { Error, Layout, Station, Volume }
import mooring/devices { Drives, Journal, Slot }
import mooring/herd { Herd }
import ./setup { herd_with, readings }
import ./trial { Call }

// Refuses a save that would take the enclosing journal past `room` bytes.
type Quota { room: Size, sizes: Map<Text, Size> }

Quota is Journal {
  forward names, load

  fn save(edit self, name: Str, take entry: List<u8>) -> Journal.save {
    others = @sizes.values().sum() - (@sizes.get(name) else 0)
    if others + entry.size > @room { return :failed }
    @sizes[name] = entry.size
    Journal.save(name, entry)
  }

  fn remove(edit self, name: Str) -> Journal.remove {
    _ = @sizes.swap_remove(name)
    Journal.remove(name)
  }
}

fn attempt_within(room: Size, edit herd: Herd, volume: Volume, call: Call) -> Error? {
  quota = Quota { room, sizes: Map.of(herd.journal.entry_list(), it => (it.key, it.value.size)) }
  var station = Station { mooring: 0 }
  with Drives, Journal = edit herd {
    with Journal = take quota { call.run(volume, edit station) }
  }
}

// Its blocks are large enough that the plans and the counts fit in one more.
const roomy = Layout { moorings: 18, block_size: 512 }

// The bytes of one stripe, and of two blocks to spare.
fn one_stripe(layout: Layout) -> Size { (layout.code.width() + 2) * (layout.block_size + 8) }

test "stripes that a salvage abandons don't fill its journal" {
  var (herd, volume) = herd_with(readings(40 * roomy.stripe_size()), roomy)
  for lost in 0..3 { herd.lose_drive(lost) }
  for stripe in 0..40 { expect herd.damage(3, Slot { volume: volume.id, stripe }) }

  var unlimited = copy herd
  expected = attempt_within(1 << 30, edit unlimited, volume, :salvage)
  expect expected is some(:undetermined(_))
  expect attempt_within(one_stripe(roomy), edit herd, volume, :salvage) == expected
  expect herd.drives == unlimited.drives
}
