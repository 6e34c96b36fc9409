// Compares the package with the plain version of it in plain/, which also wrote its oldest data.

import mooring { Code, Error, Layout, Salvaged, Station, Volume }
import random
import mooring/devices { Drives, Journal }
import mooring/herd { Cut, Herd }
import mooring/planner { Source }
import ./helpers/setup { has_only_tallies, herd_with, journaled_traffic, readings }
import ./helpers/weather { any_effort, any_station, batter }
import ./plain/coding
import ./plain/loading
import ./plain/logbook { Logbook }
import ./plain/planner as plain_planner
import ./plain/repairing
import ./plain/storing

type Version = fast | plain
type Call = repair | salvage | load
type Outcome = repaired(Size) | salvaged(Salvaged) | loaded(List<u8>) | failed(Error)

fn run(version: Version, call: Call, edit herd: Herd, volume: Volume, edit at: Station) -> Outcome {
  with Drives, Journal = edit herd {
    match (version, call) {
      (:fast, :repair) => Outcome.repaired(mooring.repair(volume, edit at))
      (:plain, :repair) => :repaired(repairing.repair(volume, edit at))
      (:fast, :salvage) => :salvaged(mooring.salvage(volume, edit at))
      (:plain, :salvage) => :salvaged(repairing.salvage(volume, edit at))
      (:fast, :load) => :loaded(mooring.load(volume, edit at))
      (:plain, :load) => :loaded(loading.load(volume, edit at))
    } catch e {
      :failed(e)
    }
  }
}

fn any_layout(edit rng: random.Rng) -> Layout {
  (groups, group_size) = (1 + rng.below(3), 1 + rng.below(3))
  code = Code { groups, group_size, global_parities: 1 + rng.below(3) }
  moorings = code.width() + rng.below(2) * rng.below(20)
  Layout { code, moorings, block_size: [1, 3, 8, 65][rng.below(4)] }
}

fn expect_same_store(layout: Layout, data: [u8]) -> (Herd, Volume) {
  var fast = Herd.new(layout.moorings), plain = Herd.new(layout.moorings)
  volume = with Drives = edit fast { mooring.store(layout, data) }
  with Drives = edit plain { expect storing.store(layout, data) == volume }
  expect fast.drives == plain.drives and fast.puts.sorted() == plain.puts.sorted()
  (fast, volume)
}

fn expect_same_call(call: Call, edit fast: Herd, edit plain: Herd, volume: Volume, at: Station) {
  var fast_at = copy at, plain_at = copy at
  outcome = run(:fast, call, edit fast, volume, edit fast_at)
  expect outcome == run(:plain, call, edit plain, volume, edit plain_at)
  expect fast_at == plain_at and fast.fetches == plain.fetches
  expect fast.drives == plain.drives and fast.puts.sorted() == plain.puts.sorted()
  counted = with Journal = edit plain { Logbook.open(volume).traffic }
  expect journaled_traffic(edit fast, volume) == counted
  if has_only_tallies(plain) { expect has_only_tallies(fast) }
}

test "a run of storms and calls goes as it does in the plain version" (seed: Int) {
  var rng = random.new(seed)
  layout = any_layout(edit rng)
  var (fast, volume) = expect_same_store(layout, readings(rng.below(7 * layout.stripe_size())))
  var plain = copy fast
  for _ in 0..4 {
    if rng.chance(0.6) { batter(edit fast, volume, edit rng) }
    for edit drive in fast.drives { drive.is_reachable = rng.chance(0.98) }
    plain.drives = fast.drives
    station = Station { ..any_station(layout.moorings, edit rng), effort: any_effort(edit rng) }
    expect_same_call(Call.all[rng.below(3)], edit fast, edit plain, volume, station)
  }
}

test "a season goes as it does in the plain version" {
  set_time_limit(120s)
  layout = each(
    Layout { moorings: 24, block_size: 70 },
    Layout {
      code: Code { groups: 6, group_size: 6, global_parities: 4 },
      moorings: 60,
      block_size: 2,
    },
    Layout {
      code: Code { groups: 9, group_size: 14, global_parities: 5 },
      moorings: 141,
      block_size: 1,
    },
  )
  stripes = if layout.moorings > 60 { 5 } else { layout.moorings + 7 }
  var (fast, volume) = expect_same_store(layout, readings(stripes * layout.stripe_size() - 71))
  var plain = copy fast
  for (call, first, count) in [
    (Call.repair, 5, 1),
    (:repair, 9, 2),
    (:repair, 15, 3),
    (:load, 20, 1),
  ] {
    for lost in first..first + count { fast.lose_drive(lost) }
    plain.drives = fast.drives
    var station = Station { mooring: first, effort: 10_000 }
    for there in 0..layout.moorings { station.link_costs[there] = u32((there - first).abs()) }
    expect_same_call(call, edit fast, edit plain, volume, station)
  }
}

test "a repair that the plain version began is carried on" (seed: Int, steps: u8, cut: Cut) {
  var rng = random.new(seed)
  layout = any_layout(edit rng)
  var (fast, volume) = herd_with(readings(1 + rng.below(4 * layout.stripe_size())), layout)
  batter(edit fast, volume, edit rng)
  station = Station { ..any_station(layout.moorings, edit rng), effort: any_effort(edit rng) }
  var first = copy station
  fast.cut_power(steps, cut)
  _ = run(:plain, Call.all[rng.below(2)], edit fast, volume, edit first)
  fast.restore_power()

  var plain = copy fast
  expect_same_call(Call.all[rng.below(2)], edit fast, edit plain, volume, station)
}

test "a plan is the plain one, even where the search is cut short" (seed: Int) {
  var rng = random.new(seed)
  code = Code {
    groups: 1 + rng.below(9),
    group_size: 1 + rng.below(9),
    global_parities: 1 + rng.below(5),
  }

  var sources = List.filled_by(code.width(), _ => Source.remote(u32(rng.below(9))))
  for source in [Source.local, :in_hand, :absent, :wanted, :wanted] {
    for _ in 0..rng.below(3) { sources[rng.below(sources.size)] = source }
  }

  effort = rng.below(1 << rng.below(18))
  expect planner.plan(code, sources, effort) == plain_planner.plan(code, sources, effort)
}

test "a stripe is coded as in the plain version, even from blocks that disagree" (seed: Int) {
  var rng = random.new(seed)
  layout = any_layout(edit rng)
  (code, size) = (layout.code, layout.block_size)
  data = rng.bytes(rng.below(layout.stripe_size() + 1))
  expect code.encode(data, size) == coding.encode(code, data, size)

  var stripe = List.filled_by(code.width(), _ => some(rng.bytes(size)))
  lost = rng.sample(List<Size>.filled_by(code.width(), i => i), rng.below(5))
  for position in lost { stripe[position] = none }
  wanted = lost.first_items(1 + rng.below(4))
  expect code.rebuild(stripe, wanted) == coding.rebuild(code, stripe, wanted)
}
