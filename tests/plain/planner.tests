// Chooses the blocks to read.

import mooring { Code }
import mooring/planner { Source }
import ./coding { solve }
import ./equations { Equations }

pub fn plan(code: Code, sources: [Source], effort: Size) -> List<Size>? {
  require sources.size == code.width()

  wanted = positions_where(sources, source => source is :wanted)
  if solve(code, wanted, position => sources[position] is :in_hand) is not none { return [] }

  equations = try solve(code, wanted, position => is_available(sources[position]))
  if wanted is [only] {
    others = code.members(code.group_of(only)).filter(position => position != only)
    if others.all(position => is_available(sources[position])) {
      return others.filter(position => sources[position] is not :in_hand)
    }
  }

  weights = sources.map(weight)
  dearest_first = positions_where(sources, source => is_available(source))
    .sorted_by(position => -weights[position])
  damaged_groups = wanted.map(position => code.group_of(position))
  outsiders_first = dearest_first.sorted_by(position => damaged_groups.has(code.group_of(position)))

  // Giving up the outsiders first finds the plan that stays in the damaged groups, if there's one.
  // The real search then has that to beat, and begins with the cheapest way to decode everything.
  var search = Search { weights }
  search.explore(equations, outsiders_first, 0)
  search.effort = effort
  search.explore(equations, dearest_first, 0)
  search.best.filter(position => sources[position] is :local | :remote(_))
}

// Remembers plans, since a lost drive puts the same few questions to every stripe.
pub type Plans { code: Code, effort: Size, known: Map<List<Source>, List<Size>?> }

pub fn Plans.new(code: Code, effort: Size) -> Plans { Plans { code, effort, known: Map() } }

pub fn Plans.get(edit self, sources: [Source]) -> List<Size>? {
  copy @known.get_or_insert_by(copy sources, () => plan(@code, sources, @effort))
}

fn is_available(source: Source) -> Bool { source is not (:wanted | :absent) }

fn positions_where(sources: [Source], test: fn(Source) -> Bool) -> List<Size> {
  var found = List<Size>()
  for position, source in sources {
    if test(source) { found.push(position) }
  }

  found
}

// Ranks plans by one sum. A stripe has at most 256 blocks, so no part carries into the one above.
fn weight(source: Source) -> Int {
  match source {
    :remote(battery) => (1 << 50) + (Int(battery) << 9)
    :local => 1
    :in_hand | :wanted | :absent => 0
  }
}

// A branch and bound over which survivors to do without.
type Search {
  weights: List<Int>,
  effort: Int = 0,
  best: List<Size> = [],
  best_weight: Int = Int.max_value(),
}

// Tries each undecided block both ways, without it first. `kept` is the weight of the blocks that
// this branch has decided to read. Effort is only tested on the way back, so a search always
// follows its first branch to the end.
// allow(deep-input): each level spends a spare equation, and a stripe has fewer than 256.
fn Search.explore(edit self, equations: Equations, undecided: [Size], kept: Int) {
  var spent = kept
  for at, position in undecided {
    if equations.has_spare_for(position) {
      var without = copy equations
      if not without.avoid(position) { panic("a spare equation can always replace a block") }
      @effort -= equations.size()
      @explore(without, undecided[at + 1..], spent)
      if @effort <= 0 { return }
    } else if not equations.is_used(position) {
      continue
    }

    spent += @weights[position]
    if spent >= @best_weight { return }
  }

  @consider(equations)
}

fn Search.consider(edit self, equations: Equations) {
  used = equations.used_blocks()
  total = used.sum(position => @weights[position])
  if total < @best_weight { (@best, @best_weight) = (used, total) }
}
