import random
import ../devices { Drives }
import ../herd { Herd }
import ../model { SmallCode }
import ../tests/plain/storing as plain

test "batches of any size write what the plain version does" (small: SmallCode, seed: Int) {
  var rng = random.new(seed)
  layout = Layout { code: small.code(), moorings: 17, block_size: [1, 5, 130][rng.below(3)] }
  data = rng.bytes(rng.below(9 * layout.stripe_size()))
  var herd = Herd.new(17), expected = Herd.new(17)
  volume = with Drives = edit herd { store_in_batches(layout, data, 1 + rng.below(4)) }
  with Drives = edit expected { expect plain.store(layout, data) == volume }
  expect herd.drives == expected.drives
}
