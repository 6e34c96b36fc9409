import mooring { Layout, Salvaged, Station, Traffic }
import mooring/devices { Drives, Journal, Slot }
import mooring/herd { Herd }
import ./helpers/setup {
  damage, has_only_tallies, herd_with, journaled_traffic, layout, readings, repair, salvage,
}

test "a lost drive is rebuilt byte for byte, each block from its own group" {
  lost = each(0..18)
  (whole, volume) = herd_with(readings(18 * 96))
  var herd = copy whole
  herd.lose_drive(lost)
  expect repair(edit herd, volume, Station { mooring: lost }) == 18
  expect herd.drives == whole.drives and has_only_tallies(herd)

  var groups = List<Size>()
  for stripe in 0..18 {
    position = (lost - stripe).floor_mod(18)
    others = layout.code.members(layout.code.group_of(position)).filter(other => other != position)
    groups.extend(others.map(other => layout.home(stripe, other)))
  }

  expect herd.fetches == groups
  expect journaled_traffic(edit herd, volume) == Traffic { remote_reads: 66, battery: 66 }
}

test "a healthy herd costs no reads and no writes" {
  var (herd, volume) = herd_with(readings(each(0, 500)))
  expect repair(edit herd, volume) == 0
  expect herd.fetches.is_empty() and herd.puts.is_empty() and herd.journal.is_empty()
}

test "any three drives are rebuilt" (a: u8, b: u8, c: u8, size: u8) {
  (whole, volume) = herd_with(readings(Int(size) * 3), Layout { ..layout, moorings: 20 })
  var herd = copy whole
  for lost in [a, b, c] { herd.lose_drive(lost % 20) }
  _ = repair(edit herd, volume)
  expect herd.drives == whole.drives
  expect herd.fetches.size <= 12 * volume.stripes()
}

test "a damaged survivor is mended too, and nothing is fetched twice" {
  (whole, volume) = herd_with(readings(96))
  var herd = copy whole
  herd.lose_drive(0)
  expect herd.damage(3, Slot { volume: volume.id, stripe: 0 })
  expect repair(edit herd, volume) == 2
  expect herd.drives == whole.drives
  expect herd.fetches[..3] == [1, 2, 3] and Set.of(herd.fetches).size == herd.fetches.size
}

test "too many losses are refused before a block is read or written" {
  var (herd, volume) = herd_with(readings(7 * 96))
  for lost in 5..9 { herd.lose_drive(lost) }
  before = copy herd.drives

  // In the other stripes, the four losses are split between two groups.
  expect repair(edit herd, volume) fails :undetermined([0, 4, 5])
  expect herd.drives == before and herd.fetches.is_empty() and herd.puts.is_empty()
}

test "damage that's found in the last stripe leaves even the first unwritten" {
  var (herd, volume) = herd_with(readings(2 * 96))
  herd.lose_drive(1)
  damage(edit herd, volume, 1, [2, 3, 4])

  before = copy herd.drives
  expect repair(edit herd, volume) fails :undetermined([1])
  expect herd.drives == before and herd.puts.is_empty()
}

test "a mooring that doesn't answer stops the repair, unless it's declared offline" {
  (whole, volume) = herd_with(readings(500))
  var herd = copy whole
  herd.lose_drive(0)
  herd.drives[1].is_reachable = false
  expect repair(edit herd, volume) fails :unreachable(1)

  _ = repair(edit herd, volume, Station { mooring: 0, offline: Set.of([1]) })
  expect herd.drives[0] == whole.drives[0]
  expect not herd.fetches.has(1) and not herd.puts.has(1)
}

test "a costly link is avoided where that takes no more reads" {
  var (herd, volume) = herd_with(readings(96))
  for lost in 0..2 { herd.lose_drive(lost) }
  var station = Station { mooring: 0, link_costs: Map.of_pairs([(7, 100), (8, 30)]) }
  with Drives, Journal = edit herd { mooring.repair(volume, edit station) }
  expect not herd.fetches.has(7)
  expect station.traffic.remote_reads == herd.fetches.size
  expect station.traffic.battery == herd.fetches.sum(from => if from == 8 { 30 } else { 1 })
  expect journaled_traffic(edit herd, volume) == station.traffic
}

test "a stripe isn't given up for good because its blocks once arrived damaged" {
  (whole, volume) = herd_with(readings(96))
  var herd = copy whole
  herd.lose_drive(0)
  damage(edit herd, volume, 0, [1, 2, 3])

  expect repair(edit herd, volume) fails :undetermined([0])

  herd.drives[3] = whole.drives[3]
  _ = repair(edit herd, volume)
  expect herd.drives == whole.drives and has_only_tallies(herd)
}

test "damage that another station has since mended isn't counted against a stripe" {
  (whole, volume) = herd_with(readings(96))
  slot = Slot { volume: volume.id, stripe: 0 }
  var herd = copy whole
  herd.lose_drive(0)
  expect herd.damage(1, slot)
  herd.cut_power(24)
  expect repair(edit herd, volume) fails :journal_failed
  herd.restore_power()
  expect herd.journal.any((name, _) => name.ends_with("0-owed-1"))

  // Three losses can always be rebuilt.
  herd.drives = whole.drives
  for lost in [0, 2] { herd.lose_drive(lost) }
  expect herd.damage(3, slot)
  _ = repair(edit herd, volume)
  expect herd.drives == whole.drives and has_only_tallies(herd)
}

test "a block that the link garbles once doesn't make a stripe hopeless" {
  (whole, volume) = herd_with(readings(96))
  var herd = copy whole
  for lost in 0..3 { herd.lose_drive(lost) }
  Drives.fetch.answer_next(:block(readings(16)))
  expect salvage(edit herd, volume).abandoned.is_empty()
  expect herd.drives == whole.drives
}

test "salvage mends the stripes that it can, and leaves the others as they were" {
  (whole, volume) = herd_with(readings(7 * 96))
  var herd = copy whole
  for lost in 5..9 { herd.lose_drive(lost) }

  // This is only found once stripe 1 is under way, and is its fourth loss in a group.
  expect herd.damage(9, Slot { volume: volume.id, stripe: 1 })
  before = copy herd.drives

  expect salvage(edit herd, volume) == Salvaged { blocks_written: 12, abandoned: [0, 1, 4, 5] }
  for stripe in 0..7 {
    slot = Slot { volume: volume.id, stripe }
    expected = if [2, 3, 6].has(stripe) { whole.drives } else { before }
    for mooring, drive in herd.drives {
      expect drive.blocks.get(slot) == expected[mooring].blocks.get(slot)
    }
  }
}

// No stripe of so short a volume reaches past mooring 20.
test "moorings that a volume never reaches change nothing, however many there are" (
  bits: u8,
  fewer: u8,
  lost: u8,
  offline: u8,
) {
  data = readings(300)
  vast: Int = (1 << (56 - 15 * Int(bits % 4))) - Int(fewer % 16)
  fetches = [21, vast].map(moorings => {
    var herd = Herd.new(21)
    var station = Station { mooring: 0, offline: Set<Size>.of([offline % 21]) }
    volume = with Drives = edit herd { mooring.store(Layout { ..layout, moorings }, data) }
    herd.lose_drive(lost % 21)
    _ = repair(edit herd, volume, station)
    with Drives = edit herd { expect mooring.load(volume, edit station) == data }
    herd.fetches
  })

  expect fetches[0] == fetches[1]
}
