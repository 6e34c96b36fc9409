// A mooring's journal may have far less room than a drive.

import mooring { Error, Layout, ScrubReport, Station, Volume }
import random
import mooring/devices { Drives, Journal, Slot }
import mooring/herd { Cut, Herd }
import ../model { positions }
import ./helpers/setup {
  counting, counting_herd, has_only_tallies, herd_with, journaled_traffic, readings, salvage, scrub,
  ship, ship_without,
}
import ./helpers/trial { Call, attempt }
import ./helpers/truth { Truth }
import ./helpers/weather { any_herd, any_station, batter, cut_soon }

// Refuses a save that would take the enclosing journal past `room` bytes.
type Quota { room: Size, sizes: Map<Text, Size> }

Quota is Journal {
  forward names, load

  fn save(edit self, name: Str, take entry: List<u8>) -> Journal.save {
    others = @sizes.values().sum() - (@sizes.get(name) else 0)
    if others + entry.size > @room { return :failed }
    @sizes[name] = entry.size
    Journal.save(name, entry)
  }

  fn remove(edit self, name: Str) -> Journal.remove {
    _ = @sizes.swap_remove(name)
    Journal.remove(name)
  }
}

fn Quota.new(room: Size, herd: Herd) -> Quota {
  Quota { room, sizes: Map.of(herd.journal.entry_list(), it => (it.key, it.value.size)) }
}

fn attempt_within(
  room: Size,
  edit herd: Herd,
  volume: Volume,
  call: Call,
  take station: Station = Station { mooring: 0 },
) -> Error? {
  quota = Quota.new(room, herd)
  with Drives, Journal = edit herd {
    with Journal = take quota { call.run(volume, edit station) }
  }
}

// Its blocks are large enough that the plans and the counts fit in one more.
const roomy = Layout { moorings: 18, block_size: 512 }

// The bytes of one stripe, and of two blocks to spare.
fn one_stripe(layout: Layout) -> Size { (layout.code.width() + 2) * (layout.block_size + 8) }

test "stripes that a salvage abandons don't fill its journal" {
  var (herd, volume) = herd_with(readings(40 * roomy.stripe_size()), roomy)
  for lost in 0..3 { herd.lose_drive(lost) }
  for stripe in 0..40 { expect herd.damage(3, Slot { volume: volume.id, stripe }) }

  var unlimited = copy herd
  expected = attempt_within(1 << 30, edit unlimited, volume, :salvage)
  expect expected is some(:undetermined(_))
  expect attempt_within(one_stripe(roomy), edit herd, volume, :salvage) == expected
  expect herd.drives == unlimited.drives
}

// Salvages within one stripe's room, through a few power cuts, and expects that no more would help.
fn expect_room_to_salvage(edit herd: Herd, volume: Volume, edit rng: random.Rng) {
  var unlimited = copy herd
  expected = attempt_within(1 << 30, edit unlimited, volume, :salvage)
  for _ in 0..rng.below(8) {
    herd.cut_power(rng.below(300), Cut.all[rng.below(3)])
    _ = attempt_within(one_stripe(volume.layout), edit herd, volume, :salvage)
    herd.restore_power()
  }

  expect attempt_within(one_stripe(volume.layout), edit herd, volume, :salvage) == expected
  expect herd.drives == unlimited.drives
}

test "room for one stripe is enough for any salvage" (seed: Int) {
  var rng = random.new(seed)
  (whole, volume) = any_herd(edit rng, roomy.block_size)
  var herd = copy whole
  batter(edit herd, volume, edit rng)
  expect_room_to_salvage(edit herd, volume, edit rng)

  // The damage is mended, which gives the abandoned stripes another chance.
  for at, edit drive in herd.drives {
    for slot in drive.blocks.keys() { drive.blocks[slot] = whole.drives[at].blocks[slot] }
  }

  expect_room_to_salvage(edit herd, volume, edit rng)
}

test "a salvage keeps the only copy of a block, even of a stripe that it abandons" {
  (whole, volume) = herd_with(readings(roomy.stripe_size()), roomy)
  var herd = copy whole
  herd.lose_drive(0)
  Drives.fetch.answer_next(:block(whole.drives[1].blocks[Slot { volume: volume.id, stripe: 0 }]))
  Drives.fetch.answer_next(:unreachable)
  expect attempt(edit herd, volume, Station { mooring: 0 }) is some(:unreachable(2))

  // Block 1 is now in the journal alone, and the stripe needs both it and the global parities.
  for lost in 1..4 { herd.lose_drive(lost) }
  offline = Set<Size>.of([15, 16, each(1, 17)])
  expect salvage(edit herd, volume, Station { mooring: 0, offline }).abandoned == [0]
  expect salvage(edit herd, volume).abandoned.is_empty()
  expect herd.drives == whole.drives
}

test "a salvage finishes a repair that ran out of room" {
  (whole, volume) = herd_with(readings(40 * roomy.stripe_size()), roomy)
  var herd = copy whole
  herd.lose_drive(0)
  expect attempt_within(one_stripe(roomy), edit herd, volume, :repair) is some(:journal_failed)
  expect attempt_within(one_stripe(roomy), edit herd, volume, :salvage) is none
  expect herd.drives == whole.drives
}

// Drive 0 is lost, and its repair has run out of room. The first herd is as it was stored.
fn full_journal() -> (Herd, Herd, Volume) {
  (whole, volume) = herd_with(counting(245_760), roomy)
  var herd = copy whole
  herd.lose_drive(0)
  expect attempt_within(10_400, edit herd, volume, :repair, ship()) is some(:journal_failed)
  (whole, herd, volume)
}

test "a salvage takes over a full journal after a second drive is lost" {
  var (whole, herd, volume) = full_journal()
  herd.lose_drive(each(1..18))
  expect attempt_within(10_400, edit herd, volume, :salvage, ship()) is none
  expect herd.puts.size == 80 and herd.drives == whole.drives and has_only_tallies(herd)
}

test "a salvage takes over a journal that's full of an offline mooring's blocks" {
  var (whole, herd, volume) = full_journal()
  expect attempt_within(10_400, edit herd, volume, :salvage, ship_without([0])) is none
  expect herd.puts.is_empty()
  expect attempt_within(10_400, edit herd, volume, :salvage, ship()) is none
  expect herd.puts.size == 40 and herd.drives == whole.drives and has_only_tallies(herd)
}

test "a salvage fails if what it must keep leaves it no room, and keeps that" {
  var (whole, herd, volume) = full_journal()
  before = copy herd.journal
  away = ship_without(List<Size>.filled_by(18, at => at))
  for _ in 0..2 {
    expect attempt_within(10_400, edit herd, volume, :salvage, away) is some(:journal_failed)
  }

  expect before.all((name, entry) => herd.journal.get(name) == entry) and herd.puts.is_empty()
  expect attempt_within(10_400, edit herd, volume, :salvage, ship()) is none
  expect herd.drives == whole.drives
}

test "a salvage doesn't count on blocks that are known to be damaged to replace one" {
  (whole, volume) = herd_with(readings(40 * roomy.stripe_size()), roomy)
  var herd = copy whole
  herd.lose_drive(0)
  slot = Slot { volume: volume.id, stripe: 8 }
  expect herd.damage(1, slot)
  room = 30 * (roomy.block_size + 8)
  expect attempt_within(room, edit herd, volume, :repair, ship()) is some(:journal_failed)

  // Stripe 8 now needs the journal, though its drives list enough. Every spare block is given up.
  for lost in [2, 3] { herd.lose_drive(lost) }
  for _ in 0..40 { Journal.save.answer_next(:failed) }
  while attempt(edit herd, volume, ship(), :salvage) is some(error) {
    expect error is :journal_failed
  }

  expect herd.drives == whole.drives
}

test "a torn block is still written again after its copy was given up" {
  (whole, volume) = herd_with(readings(roomy.stripe_size()), roomy)
  var herd = copy whole
  herd.lose_drive(0)
  Drives.put.answer_next(:unreachable)
  expect attempt(edit herd, volume, ship()) is some(:unreachable(0))
  herd.drives[0].blocks[Slot { volume: volume.id, stripe: 0 }] = readings(260)

  herd.lose_drive(9)
  Journal.save.answer_next(:failed)
  expect salvage(edit herd, volume, ship_without([0])).blocks_written == 1
  expect Truth.new(whole, volume).journaled(herd, 0) == 0
  expect salvage(edit herd, volume, ship()).blocks_written == 1 and herd.drives == whole.drives
}

test "a salvage that's making room can be cut off at any step, and loses no count" {
  set_time_limit(120s)
  (whole, volume) = herd_with(readings(6 * roomy.stripe_size()), roomy)
  var start = copy whole
  start.lose_drive(0)
  start.cut_power(each(52, 54, 56), :before)
  expect attempt(edit start, volume, ship()) is not none and start.restore_power()
  start.lose_drive(9)

  // There's no room even for a count.
  room = start.journal.values().sum(entry => entry.size)
  cut = each(Cut.all)
  for steps in 20..80 {
    var herd = copy start
    herd.cut_power(steps, cut)
    _ = attempt_within(room, edit herd, volume, :salvage, ship_without([0]))
    herd.restore_power()
    expect journaled_traffic(edit herd, volume).remote_reads >= herd.fetches.size + 1
    expect attempt_within(room, edit herd, volume, :salvage, ship_without([0])) is none
    expect herd.drives[9] == whole.drives[9]
  }
}

test "wherever a repair runs out of room, a salvage finishes the job" (seed: Int) {
  var rng = random.new(seed)
  var (herd, volume) = any_herd(edit rng, roomy.block_size)
  batter(edit herd, volume, edit rng)
  var unlimited = copy herd
  expected = attempt_within(1 << 30, edit unlimited, volume, :salvage)

  room = one_stripe(volume.layout) + rng.below(4 * roomy.block_size)
  for call in [Call.repair, :repair, :salvage] {
    if call is :salvage { herd.cut_power(rng.below(100), Cut.all[rng.below(3)]) }
    _ = attempt_within(room, edit herd, volume, call)
  }

  herd.restore_power()
  expect attempt_within(room, edit herd, volume, :salvage) == expected
  expect herd.drives == unlimited.drives
  if expected is none { expect has_only_tallies(herd) }
}

// Those of a stripe's `blocks` that the drives in reach don't list enough to rebuild, leaving out
// the damage that the first `reads` came upon.
fn Truth.irreplaceable(
  self,
  herd: Herd,
  stripe: Size,
  blocks: Int,
  station: Station,
  reads: Size,
) -> List<Size> {
  asked = Drives.fetch.calls[..reads].filter_map(call => {
    if call.args.slot.stripe == stripe { call.args.mooring } else { none }
  })

  damage = @homed(stripe, home => asked.has(home)) & ~@sound(herd, stripe, station)
  known = @listed(herd, stripe, station) & ~damage
  positions(blocks).filter(position => not @determines(stripe, known, 1 << position))
}

// The damage that the first `reads` came upon has to be in the journal.
fn Truth.expect_fair_salvage(self, room: Size, edit herd: Herd, station: Station, reads: Size) {
  before = copy herd
  outcome = attempt_within(room, edit herd, @volume, :salvage, station)
  was_cut = herd.restore_power()
  var kept: Size = 0
  for stripe in 0..@volume.stripes() {
    expect @irreplaceable(herd, stripe, @dropped(before, herd, stripe), station, reads).is_empty()
    kept += @irreplaceable(
      herd,
      stripe,
      @journaled(herd, stripe),
      station,
      Drives.fetch.calls.size,
    ).size
    if outcome is some(:undetermined(abandoned)) and abandoned.has(stripe) {
      @expect_hopeless(herd, stripe, station)
      expect @sound(herd, stripe, station) == @sound(before, stripe, station)
    } else if outcome is none | some(:undetermined(_)) {
      expect @listed(herd, stripe, station) == @in_reach(stripe, station)
    }
  }

  made = herd.fetches.size
  expect made <= journaled_traffic(edit herd, @volume).remote_reads <= made + 1
  if outcome is some(:journal_failed) and not was_cut {
    expect kept * (roomy.block_size + 8) + one_stripe(@volume.layout) > room
  }
}

test "whatever follows a full journal, a salvage keeps what it must, and only that stops it" (
  seed: Int,
) {
  set_time_limit(120s)
  var rng = random.new(seed)
  (whole, volume) = any_herd(edit rng, roomy.block_size)
  truth = Truth.new(whole, volume)
  var herd = copy whole
  herd.lose_drive(rng.below(herd.drives.size))
  if rng.chance(0.5) { batter(edit herd, volume, edit rng) }
  room = one_stripe(volume.layout) + rng.below(4 * roomy.block_size)
  _ = attempt_within(room, edit herd, volume, :repair, ship())

  reads = Drives.fetch.calls.size
  for _ in 0..rng.below(3) { herd.lose_drive(rng.below(herd.drives.size)) }
  station = Station { ..any_station(herd.drives.size, edit rng), mooring: ship().mooring }
  cut_soon(edit herd, 100, edit rng)
  for _ in 0..2 { truth.expect_fair_salvage(room, edit herd, station, reads) }
}

test "room for the lost blocks and one stripe is enough for any repair" (seed: Int) {
  var rng = random.new(seed)
  var (herd, volume) = any_herd(edit rng, roomy.block_size)
  batter(edit herd, volume, edit rng)
  var unlimited = copy herd
  if attempt(edit unlimited, volume, Station { mooring: 0 }) is not none { return }

  room = one_stripe(volume.layout) + unlimited.puts.size * (roomy.block_size + 8)
  expect attempt_within(room, edit herd, volume, :repair) is none
}

fn scrub_within(
  room: Size,
  edit herd: Herd,
  volume: Volume,
  pass: Int,
  allowance: Size?,
  take station: Station = Station { mooring: 0 },
) -> ScrubReport {
  quota = Quota.new(room, herd)
  with Drives, Journal = edit herd {
    with Journal = take quota { mooring.scrub(volume, edit station, pass, allowance) }
  }
}

test "room for one stripe is enough for any pass, after others that were left unfinished" (
  seed: Int,
) {
  var rng = random.new(seed)
  var (herd, volume) = any_herd(edit rng, roomy.block_size)
  batter(edit herd, volume, edit rng)
  room = one_stripe(volume.layout)
  for pass in reverse 1..6 {
    _ = scrub_within(room, edit herd, volume, pass, rng.below(20 * pass))
  }

  for _ in 0..rng.below(8) {
    herd.cut_power(rng.below(300), Cut.all[rng.below(3)])
    _ = scrub_within(room, edit herd, volume, 0, none) catch _ { ScrubReport {} }
    herd.restore_power()
  }

  var unlimited = copy herd
  expect scrub_within(room, edit herd, volume, 0, none) == scrub(edit unlimited, volume, pass: 0)
  expect herd.drives == unlimited.drives
}

test "a scrub that finds the journal full can go on after a salvage" {
  (whole, volume) = herd_with(readings(40 * roomy.stripe_size()), roomy)
  var herd = copy whole
  room = 2 * one_stripe(roomy)
  herd.lose_drive(0)
  expect attempt_within(room, edit herd, volume, :repair) is some(:journal_failed)
  expect scrub_within(room, edit herd, volume, 1, none) fails :journal_failed
  expect attempt_within(room, edit herd, volume, :salvage) is none
  expect scrub_within(room, edit herd, volume, 1, none).is_finished
  expect herd.drives == whole.drives
}

test "a salvage can take a paused scrub's room, and the pass keeps its place" {
  (whole, volume) = herd_with(readings(3 * roomy.stripe_size()), roomy)
  var herd = copy whole
  room = one_stripe(roomy)
  expect scrub_within(room, edit herd, volume, 1, 16).stripes == 0
  herd.lose_drive(9)
  expect attempt_within(room, edit herd, volume, :repair) is some(:journal_failed)
  expect attempt_within(room, edit herd, volume, :salvage) is none and herd.drives == whole.drives

  herd.fetches.clear()
  expect scrub_within(room, edit herd, volume, 1, none)
    == ScrubReport { is_finished: true, stripes: 3 }
  expect herd.fetches.size == 1 + 2 * 18
}

test "a journal with no room at all stops every call before it reads or writes" {
  var (herd, volume) = counting_herd(576)
  herd.lose_drive(1)
  for call in [Call.salvage, :repair] {
    expect attempt_within(0, edit herd, volume, call, ship()) is some(:journal_failed)
  }

  expect scrub_within(0, edit herd, volume, 1, none, ship()) fails :journal_failed
  expect herd.fetches.is_empty() and herd.puts.is_empty()
  expect salvage(edit herd, volume, ship()).blocks_written == 3
}
