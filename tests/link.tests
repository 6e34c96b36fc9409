// A poor link may cost reads, but it has no say in which data survives.

import mooring { Error, Station, Volume }
import random
import mooring/devices { Drives, Journal, Slot }
import ./helpers/links { Fault, Tap }
import ./helpers/setup { readings }
import ./helpers/trial { Call }
import ./helpers/truth { Truth }
import ./helpers/weather { any_herd, batter }

// Spoils fetches at random, but never two in a row from the same mooring.
type PoorLink { faults: List<Fault>, rng: random.Rng, just_spoiled: Set<Size> = Set() }

PoorLink is Drives {
  forward inventory, put

  fn fetch(edit self, mooring: Size, slot: Slot) -> Drives.fetch {
    if @just_spoiled.swap_remove(mooring) or @rng.chance(0.7) { return Drives.fetch(mooring, slot) }
    @just_spoiled.add(mooring)
    match @faults[@rng.below(@faults.size)] {
      :drop => :unreachable
      :garble => :block(@rng.bytes(11))
    }
  }
}

type Loaded = data(List<u8>) | failed(Error)

fn try_to_load(volume: Volume) -> Loaded {
  var ship = Station { mooring: 99 }
  (Loaded.data(mooring.load(volume, edit ship))) catch e { :failed(e) }
}

test "a load over a poor link ends as it does over a perfect one" (seed: Int, can_drop: Bool) {
  var rng = random.new(seed)
  var (herd, volume) = any_herd(edit rng)
  batter(edit herd, volume, edit rng)
  faults: List<Fault> = if can_drop { [:drop, :garble] } else { [:garble] }
  with Drives = edit herd {
    perfect = try_to_load(volume)
    poor = with Drives = PoorLink { faults, rng } { try_to_load(volume) }

    // If a block comes bad and the second request for it is dropped, the load can't know it's gone.
    is_in_doubt = can_drop and perfect is :failed(_) and poor is :failed(:unreachable(_))
    expect poor == perfect or is_in_doubt
  }
}

test "a poor link doesn't stop a range, or get a block asked for more than twice" (seed: Int) {
  var rng = random.new(seed)
  var (herd, volume) = any_herd(edit rng), ship = Station { mooring: 99 }, tap = Tap {}
  start = rng.below(volume.size)
  count = 1 + rng.below(volume.size - start)
  loaded = with Drives = edit herd {
    with Drives = PoorLink { faults: [:drop, :garble], rng } {
      with Drives = edit tap { mooring.load_range(volume, edit ship, start, count) }
    }
  }

  expect loaded == readings(volume.size)[start..start + count] and tap.most_for_a_block() <= 2
}

test "a repair over a link that garbles only refuses data that's gone" (seed: Int, call: Call) {
  var rng = random.new(seed)
  (whole, volume) = any_herd(edit rng)
  var herd = copy whole, station = Station { mooring: rng.below(whole.drives.size) }
  batter(edit herd, volume, edit rng)
  outcome = with Drives, Journal = edit herd {
    with Drives = PoorLink { faults: [:garble], rng } { call.run(volume, edit station) }
  }

  Truth.new(whole, volume).expect_fair_ending(herd, outcome)
}
