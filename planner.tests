import random
import ./model { Model, SmallCode, positions }

// Every block is one unit of battery away, apart from the lost ones.
fn losing(code: Code, lost: [Size]) -> List<Source> {
  List.filled_by(code.width(), i => if lost.has(i) { Source.wanted } else { :remote(1) })
}

fn random_sources(code: Code, edit rng: random.Rng) -> List<Source> {
  var sources = List.filled_by(code.width(), _ => Source.remote(u32(rng.below(4))))
  for source in [Source.local, :in_hand, :absent, :wanted] {
    for _ in 0..rng.below(3) { sources[rng.below(sources.size)] = source }
  }

  sources[rng.below(sources.size)] = :wanted
  sources
}

fn set_of(members: [Size]) -> Int { members.sum(position => 1 << position) }

// Remote reads, battery and local reads, in the order that they matter.
fn price(sources: [Source], reads: [Size]) -> (Int, Int, Int) {
  var remote = 0, battery = 0, local = 0
  for position in reads {
    match sources[position] {
      :remote(cost) => (remote, battery) = (remote + 1, battery + cost)
      :local => local += 1
      else => panic("the plan reads a block that it can't or needn't")
    }
  }

  (remote, battery, local)
}

// Such a block is rebuilt from its own group, even where other blocks would be cheaper.
fn is_lone_loss(code: Code, sources: [Source]) -> Bool {
  [lost] = positions_where(sources, source => source is :wanted) else return false
  code.members(code.group_of(lost)).all(position => sources[position] is not :absent)
}

// Expects that a plan is made if one exists, that it works, and that no set of reads is cheaper.
fn check_against_every_plan(code: Code, sources: [Source]) {
  model = Model.new(code)
  wanted = set_of(positions_where(sources, source => source is :wanted))
  in_hand = set_of(positions_where(sources, source => source is :in_hand))
  readable = set_of(positions_where(sources, source => source is :local | :remote(_)))

  found = plan(code, sources)
  expect (found is not none) == model.determines(in_hand | readable, wanted)
  reads = found else return
  expect model.determines(in_hand | set_of(reads), wanted)
  if is_lone_loss(code, sources) { return }

  // Adding a read never spoils a plan, so it's enough to try the cheaper sets that are nearly as
  // large.
  best = price(sources, reads)
  var set = readable
  while set != 0 {
    set = (set - 1) & readable
    if set.count_ones() < best.0 - 1 or set.count_ones() > reads.size + 2 { continue }
    if price(sources, positions(set)) < best { expect not model.determines(in_hand | set, wanted) }
  }
}

test "one lost block is rebuilt from its group alone, however dear that is" (small: SmallCode) {
  code = small.code()
  for lost in 0..code.width() {
    others = code.members(code.group_of(lost)).filter(position => position != lost)
    var sources = List.filled(code.width(), Source.local)
    for position in others { sources[position] = :remote(u32.max_value()) }
    sources[lost] = :wanted
    expect plan(code, sources) == others
  }
}

test "losses in different groups are mended in those groups" {
  expect plan(Code {}, losing(Code {}, [0, 7])) == [1, 2, 3, 4, 5, 6, 8, 9]
}

test "a read is shared between the blocks that need it" {
  // Group by group, this would take 14 reads.
  expect plan(Code {}, losing(Code {}, [0, 5, 10, 15]))?.size == 12
}

test "what's in hand isn't read again" {
  var sources = losing(Code {}, [0])
  sources[1] = :in_hand
  expect plan(Code {}, sources) == [2, 3, 4]
  for position in 2..5 { sources[position] = :in_hand }
  expect plan(Code {}, sources) == []
}

test "there's no plan for four losses in one group" {
  expect plan(Code {}, losing(Code {}, [0, 1, 2, 3])) is none
}

test "no set of reads beats the plan" (small: SmallCode, seed: Int) {
  code = Code { ..small.code(), groups: min(small.groups, 2) }
  var rng = random.new(seed)
  for _ in 0..4 {
    check_against_every_plan(code, random_sources(code, edit rng))
  }
}

test "no set of reads beats the plan for the default code" {
  set_time_limit(120s)
  var sources = List.filled_by(18, i => Source.remote(u32(i * 7 % 5)))
  for position in each([0, 1, 12], [6, 15, 16]) { sources[position] = :wanted }
  check_against_every_plan(Code {}, sources)
}

test "the default effort is enough to finish the search for the default code" (seed: Int) {
  var rng = random.new(seed)
  sources = random_sources(Code {}, edit rng)
  expect plan(Code {}, sources) == plan(Code {}, sources, 1 << 50)
}

test "with no effort, a plan still works and reads no more than the data" (
  small: SmallCode,
  seed: Int,
) {
  code = small.code()
  var rng = random.new(seed)
  sources = random_sources(code, edit rng)
  reads = plan(code, sources, 0) else {
    expect plan(code, sources) is none
    return
  }

  known = set_of(reads + positions_where(sources, source => source is :in_hand))
  expect Model.new(code).determines(known, set_of(positions_where(sources, s => s is :wanted)))
  if not is_lone_loss(code, sources) { expect price(sources, reads).0 <= code.data_blocks() }
}

test "a search that's cut short still keeps to the damaged groups of a wide code" {
  code = Code { groups: 20, group_size: 11, global_parities: 15 }
  expect plan(code, losing(code, [0, 100, 200]), 0)?.size == 33
  expect plan(code, losing(code, [0, 1, 2]), 0) is some(reads) and reads.size <= 220
}
