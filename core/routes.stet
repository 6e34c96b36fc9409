// Works out how to rebuild each pattern of losses just once, since a lost drive puts the same few
// questions to every stripe.

import bytes { Bytes }
import crc
import parallel
import ../code { Code }
import ../planner { Source }
import ../station { Station }
import ../volume { Layout, Mooring }
import ./field
import ./positions { Positions }

// All that a plan depends on, apart from the station and where the stripe starts.
pub data Pattern { in_hand: Positions, lost: Positions, wanted: Positions }

// A plan as the journal keeps it. A read from the station's own drive has no `battery`.
pub data Itinerary { wanted: List<Size>, reads: List<Step> }
pub data Step { position: Size, battery: u32? }
pub Itinerary is Bytes

// A plan, and the arithmetic that goes with it. Each wanted block has a sum, which starts as zeros.
// Once every block that's read or in hand has been added, `finish` leaves them rebuilt.
pub type Route {
  pub readonly wanted: List<Size>,
  pub readonly reads: List<Size>,
  pub readonly steps: List<Step>,    // The same reads, with their prices.
  pub readonly itinerary: List<u8>,  // Encoded.
  pub readonly itinerary_crc: u32,
  pub readonly used: Positions,  // Adding any other block changes nothing.
  factors: List<u8>,             // For each position, one for each sum.
  carries: List<(Size, Size)>,   // A sum, and a finished one that it still needs.
}

fn Route.plan(code: Code, sources: [Source], effort: Size) -> Route? {
  reads = try planner.plan(code, sources, effort)
  var wanted = List<Size>(), known = Positions.of(reads)
  for position, source in sources {
    if source is :wanted { wanted.push(position) }
    if source is :in_hand { known.add(position) }
  }

  solved = code.solve(wanted, position => known.has(position)) else panic("a plan is enough")
  factors = List.filled(code.width() * wanted.size, u8(0))
  steps = reads.map(position => {
    Step { position, battery: if sources[position] is :remote(battery) { battery } else { none } }
  })

  itinerary = bytes.encode(Itinerary { wanted, reads: steps })
  var route = Route {
    wanted,
    reads,
    steps,
    itinerary_crc: crc.crc32c(0, itinerary),
    itinerary,
    used: Positions.empty(),
    factors,
    carries: [],
  }

  for index, lost in wanted {
    // The last loss in a group is the XOR of the rest of it, which takes no multiplying.
    group = code.members(code.group_of(lost))
    if group.all(member => known.has(member) or (member <= lost and sources[member] is :wanted)) {
      for member in group {
        if known.has(member) { route.use(member, index, 1) }
        if member < lost and wanted.find(member) is some(other) {
          route.carries.push((index, other))
        }
      }
    } else {
      for position in known.list() { route.use(position, index, solved.factor(index, position)) }
    }
  }

  route
}

fn Route.use(edit self, position: Size, index: Size, factor: u8) {
  @factors[position * @wanted.size + index] = factor
  if factor != 0 { @used.add(position) }
}

// A block may be shorter than the sums, if the rest of it is zeros.
pub fn Route.add(self, edit sums: [List<u8>], position: Size, block: [u8]) {
  for index, factor in @factors.chunk(position, @wanted.size) {
    if factor != 0 {
      field.add_multiple(edit sums[index][..block.size], factor, block)
    }
  }
}

pub fn Route.finish(self, edit sums: [List<u8>]) {
  for (index, other) in @carries {
    sums.edit_two(index, other, (sum, block) => field.add_multiple(edit sum, 1, block))
  }
}

// Use one with a single station, whose links don't change meanwhile.
pub type Routes {
  layout: Layout,
  effort: Size,
  questions: Map<List<Source>, Size> = Map(),  // Each has the number of its answer.
  answers: List<Route?> = [],  // The latest questions may not have theirs yet.
  recent: List<(Pattern, Size)?> = [],  // The last question of each mooring that starts a stripe.
}

pub fn Routes.new(layout: Layout, effort: Size) -> Routes { Routes { layout, effort } }

// Notes a question, so that it can be answered together with others, and returns its number.
pub fn Routes.ask(edit self, first_home: Mooring, pattern: Pattern, station: Station) -> Size {
  @recent.grow_to(first_home + 1, none)
  if @recent[first_home] is some((last, number)) and last == pattern { return number }

  sources = List.filled_by(@layout.code.width(), position => {
    if pattern.in_hand.has(position) {
      Source.in_hand
    } else if pattern.wanted.has(position) {
      :wanted
    } else if pattern.lost.has(position) {
      :absent
    } else {
      station.source(@layout.home_after(first_home, position))
    }
  })

  count = @questions.size
  found = copy @questions.get_or_insert(sources, count)
  @recent[first_home] = (pattern, found)
  found
}

// A narrower code's search is over before other cores would have woken.
const least_shared_width = 20

// Returns the number to pass to `answer`.
pub fn Routes.find(edit self, first_home: Mooring, pattern: Pattern, station: Station) -> Size {
  number = @ask(first_home, pattern, station)
  if number >= @answers.size { @answer_all() }
  number
}

pub fn Routes.has_plan(edit self, first_home: Mooring, pattern: Pattern, station: Station) -> Bool {
  number = @find(first_home, pattern, station)
  @answer(number) is not none
}

fn Routes.answer_all(edit self) {
  (first, count) = (@answers.size, @questions.size - @answers.size)
  answers = if count > 1 and @layout.code.width() >= least_shared_width {
    parallel.filled_by(count, index => @work_out(first + index))
  } else {
    List.filled_by(count, index => @work_out(first + index))
  }

  @answers.append(answers)
}

fn Routes.work_out(self, number: Size) -> Route? {
  Route.plan(@layout.code, @questions.key_at(number), @effort)
}

// Returns none if the survivors don't determine the wanted blocks.
pub fn Routes.answer(self, number: Size) -> read Route? {
  if @answers[number] is some(route) { route } else { none }
}
