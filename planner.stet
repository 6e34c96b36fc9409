// Chooses which of a stripe's surviving blocks to read, in order to rebuild its lost ones.

pub module

import ./code { Code }
import ./core/equations { Equations }
import ./core/positions { Positions }

// What a plan may do with one block of a stripe.
pub type Source =
  | wanted       // It's lost, and has to be rebuilt.
  | absent       // It can't be read, and isn't wanted.
  | in_hand      // It has already been fetched or rebuilt, so it's free.
  | local        // It can be read without using the link.
  | remote(u32)  // It can be read over the link, for this much battery.

// About how many coefficients a search may rewrite before it settles for its best plan so far. This
// takes milliseconds, and is enough to try every plan for the default code.
pub const default_effort = 4_000_000

// Returns the positions to read, or none if the survivors don't determine the wanted blocks.
//
// A single wanted block is rebuilt from its group, if the rest of that can be read. Otherwise the
// plan has the fewest remote reads that the search finds, then the least battery, and then the
// fewest local reads. Even with no effort, that's no more remote reads than a stripe has data
// blocks.
pub fn plan(code: Code, sources: [Source], effort: Size = default_effort) -> List<Size>? {
  require sources.size == code.width()

  wanted = positions_where(sources, source => source is :wanted)
  if code.solve(wanted, position => sources[position] is :in_hand) is not none { return [] }

  equations = try code.solve(wanted, position => sources[position].is_available())
  if wanted is [only] {
    others = code.members(code.group_of(only)).filter(position => position != only)
    if others.all(position => sources[position].is_available()) {
      return others.filter(position => sources[position] is not :in_hand)
    }
  }

  weights = sources.map(weight)
  dearest_first = positions_where(sources, source => source.is_available())
    .sorted_by(position => -weights[position])
  damaged_groups = wanted.map(position => code.group_of(position))
  outsiders_first = dearest_first.sorted_by(position => damaged_groups.has(code.group_of(position)))

  // Giving up the outsiders first finds the plan that stays in the damaged groups, if there's one.
  // The real search then has that to beat, and begins with the cheapest way to decode everything.
  var search = Search { weights }, scratch = List.filled(equations.spares(), equations)
  search.explore(equations, choices(outsiders_first, weights), 0, edit scratch)
  search.effort = effort
  search.explore(equations, choices(dearest_first, weights), 0, edit scratch)
  search.best.list().filter(position => sources[position] is :local | :remote(_))
}

fn Source.is_available(self) -> Bool { self is not (:wanted | :absent) }

fn positions_where(sources: [Source], test: fn(Source) -> Bool) -> List<Size> {
  var found = List<Size>()
  for position, source in sources {
    if test(source) { found.push(position) }
  }

  found
}

// Ranks plans by one sum. A stripe has at most 256 blocks, so no part carries into the one above.
fn weight(source: Source) -> Int {
  match source {
    :remote(battery) => (1 << 50) + (Int(battery) << 9)
    :local => 1
    :in_hand | :wanted | :absent => 0
  }
}

// A survivor that the search has to decide on, and a summary of those that it decides on afterward.
type Choice { position: u8, weight: Int, later: Positions, later_weight: Int }

fn choices(order: [Size], weights: [Int]) -> List<Choice> {
  var found = List<Choice>(), later = Positions.empty(), later_weight = 0
  for position in reverse order {
    found.push(Choice { position: u8(position), weight: weights[position], later, later_weight })
    later.add(position)
    later_weight += weights[position]
  }

  found.reverse()
  found
}

// A branch and bound over which survivors to do without.
type Search {
  weights: List<Int>,
  effort: Int = 0,
  best: Positions = Positions.empty(),
  best_weight: Int = Int.max_value(),
}

// Tries each undecided block both ways, without it first. `kept` is the weight of the blocks that
// this branch has decided to read. Effort is only tested on the way back, so a search always
// follows its first branch to the end.
// `scratch` has room for the equations of each level below this one.
// allow(deep-input): each level spends a spare equation, and a stripe has fewer than 256.
simd fn Search.explore(
  edit self,
  equations: Equations,
  undecided: [Choice],
  kept: Int,
  edit scratch: [Equations],
) {
  claim terminates

  var spent = kept
  for at, choice in undecided {
    if equations.spared.has(choice.position) {
      @effort -= equations.size()
      if equations.spares() == 1 {
        @finish(equations.used_without(choice.position), choice, spent)
      } else {
        equations.avoid_into(choice.position, edit scratch[0])
        @explore(scratch[0], undecided[at + 1..], spent, edit scratch[1..])
      }

      if @effort <= 0 { return }
    } else if not equations.used.has(choice.position) {
      continue
    }

    spent += choice.weight
    if spent >= @best_weight { return }
  }

  @consider(equations.used)
}

// Ends a branch that has spent its last spare on `choice`, and so has to read the later blocks that
// are `used`. That's nearly all of them, so it's quicker to go through the others.
inline fn Search.finish(edit self, used: Positions, choice: Choice, kept: Int) {
  spent = kept + choice.later_weight - choice.later.without(used).total(@weights)
  if spent < @best_weight { @consider(used) }
}

fn Search.consider(edit self, used: Positions) {
  total = used.total(@weights)
  if total < @best_weight { (@best, @best_weight) = (used, total) }
}
