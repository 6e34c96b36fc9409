// Opens bytes that earlier versions really wrote. Never write these again from today's code: if one
// of these tests fails, so will a user's herd. For a new format, add new files.
//
// The first version (commit 600ca9b) and the tuned one (111055d) saved the same Volume and drives.
// Each then began the repair that's below, and lost its power during the 27th fetch. The expected
// reads and counts are those that both went on to give.

import bytes
import codec
import mooring { Layout, Station, Traffic, Volume }
import mooring/devices { Drives, Slot }
import mooring/herd { Herd }
import ./helpers/setup {
  has_only_records, has_only_tallies, herd_with, journaled_traffic, repair, scrub,
}

const saved_volume = "83d85d3eb6fcfa1f1ae1fc8a0c831e54837a05c59592ab03837c230664ae96040302141888"
const drives: [u8] = embed "golden/drives.txt"  // Each line is a mooring, a stripe and a block.
const first_journal: [u8] = embed "golden/first-journal.txt"  // Each is a name and an entry.
const tuned_journal: [u8] = embed "golden/tuned-journal.txt"

// The first version with a scrub (1929e90) left this after one read, with drives 0 and 1 lost.
const scrub_journal: [u8] = embed "golden/scrub-journal.txt"

const readings: Text = "11.4 C, 35.1 PSU\n".repeat(8)

fn unhex(text: [u8]) -> List<u8> { codec.from_hex(text) else panic("this is hex") }

fn number(text: [u8]) -> Size { text.parse_digits(10) else panic("this is a number") }

fn old_volume() -> Volume {
  bytes.try_decode<Volume>(unhex(saved_volume)) else panic("a saved Volume still opens")
}

fn old_herd(journal: [u8] = []) -> Herd {
  var herd = Herd.new(20)
  for line in drives.words().list().chunks(3) {
    slot = Slot { volume: 0x541e_830c_8afc_e11a, stripe: number(line[1]) }
    herd.drives[number(line[0])].blocks[slot] = unhex(line[2])
  }

  for line in journal.utf8_lossy().lines() {
    (name, entry) = line.cut(' ')
    herd.journal[name] = unhex(entry else "")
  }

  herd
}

test "the same data is still stored as the same Volume, in the same blocks" {
  (herd, volume) = herd_with(readings, Layout { moorings: 20, block_size: 3 })
  expect volume == old_volume() and bytes.encode(volume) == unhex(saved_volume)
  expect herd.drives == old_herd().drives
}

test "old drives are loaded and repaired, after any three neighbors are lost" {
  first = each(0..20)
  var herd = old_herd(), ship = Station { mooring: 99 }
  for lost in first..first + 3 { herd.lose_drive(lost % 20) }
  with Drives = edit herd {
    expect mooring.load(old_volume(), edit ship) == readings.bytes
  }

  _ = repair(edit herd, old_volume())
  expect herd.drives == old_herd().drives
}

test "a repair is carried on from an old journal, with its count and all that it had fetched" {
  volume = old_volume()
  var herd = old_herd(each(first_journal, tuned_journal)), station = Station { mooring: 7 }
  for there in 0..20 { station.link_costs[there] = u32(1 + there) }
  for lost in [5, 6] { herd.lose_drive(lost) }
  expect herd.damage(8, Slot { volume: volume.id, stripe: 0 })

  expect journaled_traffic(edit herd, volume) == Traffic { remote_reads: 24, battery: 189 }
  expect repair(edit herd, volume, station) == 9
  expect herd.fetches == [11, 12, 13, 16, 19, 3, 4, 7, 8, 9, 10, 11, 13, 18, 0]
  expect journaled_traffic(edit herd, volume) == Traffic { remote_reads: 38, battery: 350 }
  expect herd.drives == old_herd().drives and has_only_tallies(herd)
}

test "a scrub follows a repair from an old journal, and adds to its count" {
  volume = old_volume()
  var herd = old_herd(each(first_journal, tuned_journal))
  for lost in [5, 6] { herd.lose_drive(lost) }
  expect herd.damage(8, Slot { volume: volume.id, stripe: 0 })

  expect scrub(edit herd, volume).mended == 9
  expect journaled_traffic(edit herd, volume).remote_reads == 24 + herd.fetches.size
  expect herd.drives == old_herd().drives and has_only_records(herd)
}

test "a pass is carried on from an old journal, with its findings and its block" {
  var herd = old_herd(scrub_journal)
  for lost in 2..=4 { herd.lose_drive(lost) }
  report = scrub(edit herd, old_volume())
  expect report.hopeless.is_empty() and report.missing[0] == 1 and report.missing[1] == 1
  expect not herd.fetches.has(2) and herd.puts.all(to => 2 <= to <= 4)
  expect herd.drives == old_herd().drives and has_only_records(herd)
}
