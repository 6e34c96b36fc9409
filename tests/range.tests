// Cases of loading a range, with their bytes and reads spelled out.

import mooring { Station, Traffic, Volume }
import mooring/devices { Drives }
import mooring/herd { Herd }
import ./helpers/links { Spoiler }
import ./helpers/setup { counting, counting_herd, damage, journaled_traffic, ship, ship_without }

// Three stripes, which most of these cases store.
const data: List<u8> = counting(576)

// Leaves just this call's reads in `herd.fetches`.
fn load_range(
  edit herd: Herd,
  volume: Volume,
  start: Int,
  count: Int,
  take station: Station = ship(),
) -> List<u8> {
  herd.fetches.clear()
  with Drives = edit herd { mooring.load_range(volume, edit station, start, count) }
}

test "only the blocks that hold a range are fetched" {
  var (herd, volume) = counting_herd(data.size)
  expect load_range(edit herd, volume, 20, 8) == data[20..=27] and herd.fetches == [1]
  expect load_range(edit herd, volume, 16, 16) == data[16..=31] and herd.fetches == [1]
  expect load_range(edit herd, volume, 15, 2) == data[15..=16] and herd.fetches == [0, 1]
  expect load_range(edit herd, volume, 0, 576) == data and herd.fetches.size == 36
}

test "a range on the station's own drive takes no remote read" {
  var (herd, volume) = counting_herd(data.size), station = Station { mooring: 1 }
  with Drives = edit herd {
    expect mooring.load_range(volume, edit station, 20, 8) == data[20..=27]
    expect mooring.load_range(volume, edit station, 16, 16) == data[16..=31]
  }

  expect station.traffic == Traffic {}
}

test "a range's reads are on the station's meter, and not in the journal" {
  var (herd, volume) = counting_herd(data.size)
  var station = Station { ..ship(), link_costs: Map.of_pairs([(2, 5)]) }
  loaded = with Drives = edit herd { mooring.load_range(volume, edit station, 180, 30) }
  expect loaded == data[180..=209] and herd.fetches == [13, 1, 2]
  expect station.traffic == Traffic { remote_reads: 3, battery: 7 }
  expect herd.journal.is_empty() and journaled_traffic(edit herd, volume) == Traffic {}
}

test "a range is cut short at the end, however large its count" {
  var (herd, volume) = counting_herd(data.size)
  expect load_range(edit herd, volume, 570, each(6, 7, 100, Int.max_value())) == data[570..=575]
  expect herd.fetches == [15]
}

test "a range with no bytes makes no read" {
  var (herd, volume) = counting_herd(data.size)
  (start, count) = each((20, 0), (576, 5), (1000, 5), (Int.max_value(), Int.max_value()))
  expect load_range(edit herd, volume, start, count).is_empty() and herd.fetches.is_empty()
}

test "a range on an offline mooring is rebuilt from its group" {
  var (herd, volume) = counting_herd(data.size)
  expect load_range(edit herd, volume, 20, 8, ship_without([1])) == data[20..=27]
  expect herd.fetches == [0, 2, 3, 4] and herd.puts.is_empty()
}

test "a range on a lost drive or a silent mooring takes one read more" {
  var (herd, volume) = counting_herd(data.size)
  if each(true, false) { herd.lose_drive(1) } else { herd.drives[1].is_reachable = false }
  expect load_range(edit herd, volume, 20, 8) == data[20..=27]
  expect herd.fetches == [1, 0, 2, 3, 4] and herd.puts.is_empty()
}

test "a rebuild uses the blocks that are already fetched, even those that the range cuts" {
  var (herd, volume) = counting_herd(data.size)
  damage(edit herd, volume, 0, [1])
  (first, last) = each((0, 63), (15, 48))
  expect load_range(edit herd, volume, first, last - first + 1) == data[first..=last]
  expect herd.fetches == [0, 1, 2, 3, 4]
}

test "a hopeless stripe only stops a range that needs what it has lost" {
  var (herd, volume) = counting_herd(data.size), station = ship()
  damage(edit herd, volume, 0, [0, 1, 2, 3])
  with Drives = edit herd {
    expect mooring.load(volume, edit station) fails :undetermined([0])
  }

  expect load_range(edit herd, volume, 192, 384) == data[192..=575] and herd.fetches.size == 24
  expect load_range(edit herd, volume, 0, 200) fails :undetermined([0])

  // Its second group can still be read, and can still rebuild a block.
  expect load_range(edit herd, volume, 64, 16) == data[64..=79] and herd.fetches == [5]
  herd.lose_drive(5)
  expect load_range(edit herd, volume, 64, 16) == data[64..=79] and herd.fetches == [5, 6, 7, 8, 9]
}

test "a range fails for the first stripe that stops it, and says if that's only out of reach" {
  var (herd, volume) = counting_herd(data.size)
  damage(edit herd, volume, 1, [1, 2, 3])
  damage(edit herd, volume, 2, [7, 8, 9, 10])
  expect load_range(edit herd, volume, 100, 400) fails :undetermined([2])
  expect load_range(edit herd, volume, 100, 400, ship_without([4])) fails :undetermined([1])
  herd.drives[4].is_reachable = false
  expect load_range(edit herd, volume, 100, 400) fails :unreachable(4)
}

test "a range's rebuild doesn't fetch padding" {
  var (herd, volume) = counting_herd(200)
  expect load_range(edit herd, volume, 192, 8, ship_without([1])) == data[192..=199]
  expect herd.fetches == [5]
}

test "a range gives up on a stripe after asking once more for each block that didn't come" {
  var (herd, volume) = counting_herd(data.size)
  damage(edit herd, volume, 0, [0, 1, 2, 3])
  expect load_range(edit herd, volume, 0, 200) fails :undetermined([0])
  expect herd.fetches == [0, 1, 2, 3, 5, 6, 7, 8, 10, 11, 12, 13, 0, 1, 2, 3]
}

test "if the link spoils a read that a range can't do without, it's made again" {
  var (herd, volume) = counting_herd(data.size)
  damage(edit herd, volume, 0, [1, 2, 3])
  Drives.fetch.answer_next(each(:unreachable, :block(counting(24))))
  expect load_range(edit herd, volume, 0, 64) == data[0..=63]
}

test "a silent mooring is only asked for a later block if the range can't do without it" {
  // The range begins on mooring 13 in stripe 0, and ends on it in stripe 1.
  var (herd, volume) = counting_herd(data.size)
  Drives.fetch.answer_next(:unreachable)
  expect load_range(edit herd, volume, 180, 180) == data[180..=359] and not herd.fetches.has(13)

  damage(edit herd, volume, 1, [15, 16, 17, 0])
  Drives.fetch.answer_next(:unreachable)
  expect load_range(edit herd, volume, 180, 180) == data[180..=359] and herd.fetches.last() == 13
}

test "a range tries a silent mooring before it asks for any block again" {
  var (herd, volume) = counting_herd(data.size)
  damage(edit herd, volume, 1, [11, 12, 14])
  Drives.fetch.answer_next(:unreachable)
  expect load_range(edit herd, volume, 180, 180) == data[180..=359]
  reads = Drives.fetch.calls.map(call => (call.args.slot.stripe, call.args.mooring))
  expect reads.has((1, 13)) and Set.of(reads).size == reads.size
}

test "a cancel stops a range, and isn't taken for a lost block" {
  var (herd, volume) = counting_herd(data.size)
  Drives.fetch.answer_next(:canceled)
  expect load_range(edit herd, volume, 20, 8) fails :canceled
  expect Drives.fetch.calls.size == 1
}

// Garbles the first read of stripe 0 from a mooring.
fn load_garbled(
  edit herd: Herd,
  volume: Volume,
  from: Size,
  start: Int,
  count: Int,
  take station: Station = ship(),
) -> List<u8> {
  with Drives = edit herd {
    with Drives = Spoiler { target: (0, from), fault: :garble } {
      mooring.load_range(volume, edit station, start, count)
    }
  }
}

test "one garbled read doesn't cost a range that has nothing to spare" {
  var (herd, volume) = counting_herd(data.size)
  expect load_garbled(edit herd, volume, 3, 48, 8, ship_without([0, 1, 2])) == data[48..=55]
  expect herd.fetches == [3, 3]

  for lost in 0..3 { herd.lose_drive(lost) }
  expect load_garbled(edit herd, volume, 3, 0, 64) == data[0..=63]
}

test "a garbled block isn't asked for again if it can be rebuilt" {
  var (herd, volume) = counting_herd(data.size)
  expect load_garbled(edit herd, volume, 1, 20, 8) == data[20..=27]
  expect herd.fetches == [1, 0, 2, 3, 4]
}

test "a load asks again in the stripe's order, and a range tries the silent mooring first" {
  var (herd, volume) = counting_herd(data.size), station = ship()
  damage(edit herd, volume, 1, [11, 12, 14])
  herd.drives[13].is_reachable = false
  with Drives = edit herd {
    expect mooring.load(volume, edit station) fails :unreachable(13)
  }

  expect herd.fetches.size == 28 and herd.fetches[24..] == [11, 12, 13, 14]

  expect load_range(edit herd, volume, 0, 576) fails :unreachable(13)
  expect herd.fetches.size == 29 and herd.fetches[24..] == [13, 11, 12, 13, 14]
}
