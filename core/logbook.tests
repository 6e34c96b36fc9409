import ../herd { Herd }
import ../volume { Layout }
import ./progress { Findings }
import ./routes { Step }

fn volume_of(data: [u8]) -> Volume { Volume.of(Layout { moorings: 18, block_size: 2 }, data) }

fn sealed(site: Site, position: Size, contents: [u8]) -> List<u8> {
  var block = copy contents
  site.seals.seal(position, edit block)
  block
}

test "entries are there when the journal is opened again, for their own volume only" {
  volume = volume_of("tide")
  plan = Plan { wanted: [0], reads: [1, 4] }
  site = Site.new(volume, volume.seals(), 0)
  with Journal = Herd.new(0) {
    var first = Logbook.open(volume)
    first.save_fetched(0, 4, sealed(site, 4, "xx"))
    first.drop_reads(0, Positions.empty())
    first.save_plan(0, plan)
    first.save_fetched(0, 1, sealed(site, 1, "de"))
    first.mark_owed(0, 0)

    var second = Logbook.open(volume)
    expect second.contents_of(0)
      == Contents { has_plan: true, fetched: Positions.of([1]), owed: Positions.of([0]) }
    expect second.plan(0) == plan
    expect second.block(site, :fetched(1)) == sealed(site, 1, "de")
    expect second.block(site, :owed(0)) is none
    expect not Logbook.open(volume_of("time")).has_entries(0)
  }
}

test "a torn count falls back on the one before it" {
  volume = volume_of("tide")
  saved = each(0..4)
  var herd = Herd.new(0)
  var logbook = with Journal = edit herd { Logbook.open(volume) }
  herd.cut_power(saved)
  with Journal = edit herd {
    for _ in 0..saved { logbook.count(:tally, 5) }
    expect logbook.count(:tally, 99) fails :journal_failed
  }

  herd.restore_power()
  reopened = with Journal = edit herd { Logbook.open(volume) }
  expect reopened.traffic == Traffic { remote_reads: saved, battery: 5 * saved }
}

test "names that are out of range or aren't ours are ignored" {
  volume = volume_of("tide")
  var herd = Herd.new(0)
  for ending in ["", "0", "1-plan", "0-owed-18", "0-owed--1", "0-owed", "0-plan-1", "x-plan"] {
    herd.journal["{volume.id.hex(16)}-{ending}"] = []
  }

  logbook = with Journal = edit herd { Logbook.open(volume) }
  expect logbook.catalog.stripes.is_empty()
}

test "a sheet whose checksum passes is still ignored if it's out of range" {
  volume = volume_of("tide")
  (stripe, position, reads, counted) =
    each((0, 17, 1, 8), (1, 17, 1, 0), (0, 18, 1, 0), (0, 17, 19, 0))
  var entry =
    checked(Itinerary { wanted: [0], reads: List.filled(reads, Step { position, battery: 1 }) })
  for number in [stripe, 7, 7] { entry.put_le64(u64(number)) }
  entry.store_le32(0, crc.crc32c(0, entry[4..]))

  var herd = Herd.new(0)
  herd.journal["{volume.id.hex(16)}-sheet-0"] = entry
  logbook = with Journal = edit herd { Logbook.open(volume) }
  expect logbook.traffic == Traffic { remote_reads: counted, battery: counted }
}

test "a pass's progress whose checksum passes is still ignored if it's out of range" {
  volume = volume_of("tide")
  (stripes, width, is_in_range) = each((1, 18, true), (2, 18, false), (0, 19, false))
  var progress = Progress { pass: 1, saves: 0, stripes, findings: Findings.new(width) }
  with Journal = Herd.new(0) {
    logbook = Logbook.open(volume)
    logbook.save_progress(edit progress)
    expect logbook.latest_progress() == if is_in_range { progress } else { none }
  }
}
