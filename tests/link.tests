// A poor link may cost reads, but it has no say in which data survives.

import mooring { Code, Layout, Station, Volume }
import random
import mooring/devices { Drives, Slot }
import mooring/herd { Herd }
import ./setup { herd_with, readings }

type Fault = drop | garble

// Spoils fetches at random, but never two in a row from the same mooring.
type PoorLink { faults: List<Fault>, rng: random.Rng, just_spoiled: Set<Size> = Set() }

PoorLink is Drives {
  forward inventory, put

  fn fetch(edit self, mooring: Size, slot: Slot) -> Drives.fetch {
    if @just_spoiled.swap_remove(mooring) or @rng.chance(0.7) { return Drives.fetch(mooring, slot) }
    @just_spoiled.add(mooring)
    match @faults[@rng.below(@faults.size)] {
      :drop => :unreachable
      :garble => :block(@rng.bytes(11))
    }
  }
}

// Up to 12 stripes in any small code, whose losses are sometimes too many.
fn after_a_storm(edit rng: random.Rng) -> (Herd, Volume) {
  (groups, group_size) = (1 + rng.below(3), 1 + rng.below(4))
  code = Code { groups, group_size, global_parities: 1 + rng.below(2) }
  layout = Layout { code, moorings: code.width() + rng.below(3), block_size: 3 }
  var (herd, volume) = herd_with(readings(1 + rng.below(12 * layout.stripe_size())), layout)
  for _ in 0..rng.below(5) { herd.lose_drive(rng.below(layout.moorings)) }
  for _ in 0..rng.below(volume.stripes()) {
    slot = Slot { volume: volume.id, stripe: rng.below(volume.stripes()) }
    _ = herd.damage(rng.below(layout.moorings), slot)
  }

  (herd, volume)
}

type Loaded = data(List<u8>) | failed(mooring.Error)

fn try_to_load(volume: Volume) -> Loaded {
  var ship = Station { mooring: 99 }
  (Loaded.data(mooring.load(volume, edit ship))) catch e { :failed(e) }
}

test "a load over a poor link ends as it does over a perfect one" (seed: Int, can_drop: Bool) {
  var rng = random.new(seed)
  var (herd, volume) = after_a_storm(edit rng)
  faults: List<Fault> = if can_drop { [:drop, :garble] } else { [:garble] }
  with Drives = edit herd {
    perfect = try_to_load(volume)
    poor = with Drives = PoorLink { faults, rng } { try_to_load(volume) }

    // If a block comes bad and the second request for it is dropped, the load can't know it's gone.
    is_in_doubt = can_drop and perfect is :failed(_) and poor is :failed(:unreachable(_))
    expect poor == perfect or is_in_doubt
  }
}
