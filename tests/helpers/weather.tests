// Draws random herds and stations, and the harm that comes to them.

import mooring { Code, Layout, Station, Volume }
import random
import mooring/devices { Slot }
import mooring/herd { Cut, Herd }
import ./setup { herd_with, readings }

// Up to 12 stripes in any small code.
pub fn any_herd(edit rng: random.Rng, block_size: Size = 3) -> (Herd, Volume) {
  (groups, group_size) = (1 + rng.below(3), 1 + rng.below(4))
  code = Code { groups, group_size, global_parities: 1 + rng.below(2) }
  layout = Layout { code, moorings: code.width() + rng.below(3), block_size }
  herd_with(readings(1 + rng.below(12 * layout.stripe_size())), layout)
}

// Loses drives and damages blocks, and sometimes too many.
pub fn batter(edit herd: Herd, volume: Volume, edit rng: random.Rng) {
  for _ in 0..rng.below(5) { herd.lose_drive(rng.below(herd.drives.size)) }
  if volume.stripes() == 0 { return }
  for _ in 0..rng.below(3 * volume.stripes()) {
    slot = Slot { volume: volume.id, stripe: rng.below(volume.stripes()) }
    _ = herd.damage(rng.below(herd.drives.size), slot)
  }
}

// Flips a bit in each of the journal's entries, with this chance.
pub fn rot_journal(edit herd: Herd, chance: F64, edit rng: random.Rng) {
  for name in herd.journal.keys() {
    edit entry = herd.journal[name]
    if entry.is_empty() or not rng.chance(chance) { continue }
    entry[rng.below(entry.size)] ^= u8(1) << rng.below(8)
  }
}

// Lets the next call get through about its inventories, and then fewer than `span` more steps.
pub fn cut_soon(edit herd: Herd, span: Size, edit rng: random.Rng) {
  herd.cut_power(herd.drives.size + rng.below(span), Cut.all[rng.below(3)])
}

// Little enough that the planner's search may be cut short.
pub fn any_effort(edit rng: random.Rng) -> Size { rng.below(3) * 500 }

pub fn any_station(moorings: Size, edit rng: random.Rng) -> Station {
  var station = Station { mooring: rng.below(moorings + 1) }
  for _ in 0..moorings { station.link_costs[rng.below(moorings)] = u32(rng.below(4)) }
  while rng.chance(0.3) { station.offline.add(rng.below(moorings)) }
  station
}
