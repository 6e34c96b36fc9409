// A volume's entries in the journal.

import bytes { Bytes }
import crc
import mooring { Error, Traffic, Volume }
import mooring/devices { Journal }
import ./links { seal, unseal }

pub type Entry = plan | fetched(Size) | owed(Size)

pub data Plan { wanted: List<Size>, reads: List<Size> }
Plan is Bytes

data Tally { traffic: Traffic }
Tally is Bytes

pub type Logbook {
  volume: Volume,
  entries: Map<Size, Set<Entry>>,  // By stripe.
  pub readonly traffic: Traffic,
}

pub fn Logbook.open(volume: Volume) -> Logbook fails Error {
  names = match take Journal.names() {
    :names(names) => names
    :failed | :timed_out | :malformed => fail :journal_failed
    :canceled => fail :canceled
  }

  var logbook = Logbook { volume, entries: Map(), traffic: Traffic {} }
  for name in names {
    if logbook.parse(name) is some((stripe, entry)) { logbook.note(stripe, entry) }
  }

  for turn in 0..2 {
    saved = load_checked(logbook.tally_name(turn)) else continue
    tally = bytes.try_decode<Tally>(saved) else continue
    if tally.traffic.remote_reads > logbook.traffic.remote_reads { logbook.traffic = tally.traffic }
  }

  logbook
}

// Saves the count with one more read in it. If that's torn, the other copy has the count before it.
pub fn Logbook.count(edit self, traffic: Traffic) fails Error {
  require traffic.remote_reads == @traffic.remote_reads + 1

  save_checked(@tally_name(traffic.remote_reads % 2), bytes.encode(Tally { traffic }))
  @traffic = traffic
}

pub fn Logbook.entries_of(self, stripe: Size) -> List<Entry> {
  @entries.get(stripe)?.keys() else []
}

pub fn Logbook.plan(self, stripe: Size) -> Plan? fails Error {
  if not @entries_of(stripe).has(:plan) { return none }
  bytes.try_decode<Plan>(try load_checked(@name(stripe, :plan)))
}

pub fn Logbook.save_plan(edit self, stripe: Size, plan: Plan) fails Error {
  save_checked(@name(stripe, :plan), bytes.encode(plan))
  @note(stripe, :plan)
}

// Returns the block in an entry, or none if it isn't a sound one.
pub fn Logbook.block(self, stripe: Size, entry: Entry) -> List<u8>? fails Error {
  unseal(@volume, stripe, entry.position(), try load(@name(stripe, entry)))
}

pub fn Logbook.has_block(self, stripe: Size, entry: Entry) -> Bool fails Error {
  @entries_of(stripe).has(entry) and @block(stripe, entry) is not none
}

pub fn Logbook.save_block(edit self, stripe: Size, entry: Entry, block: [u8]) fails Error {
  save(@name(stripe, entry), seal(@volume, stripe, entry.position(), block))
  @note(stripe, entry)
}

// Records that a drive's copy of a block is bad, which its inventory doesn't show.
pub fn Logbook.mark_owed(edit self, stripe: Size, position: Size) fails Error {
  save(@name(stripe, :owed(position)), [])
  @note(stripe, :owed(position))
}

pub fn Logbook.remove(edit self, stripe: Size, entry: Entry) fails Error {
  match Journal.remove(@name(stripe, entry)) {
    :removed => {}
    :failed | :timed_out | :malformed => fail :journal_failed
    :canceled => fail :canceled
  }

  if edit @entries.get(stripe) is some(entries) { _ = entries.swap_remove(entry) }
}

fn Logbook.note(edit self, stripe: Size, entry: Entry) {
  @entries.get_or_insert(stripe, Set()).add(entry)
}

fn Entry.position(self) -> Size {
  match self {
    :fetched(position) | :owed(position) => position
    :plan => panic("a plan isn't a block")
  }
}

fn Logbook.prefix(self) -> Text { "{@volume.id.hex(16)}-" }

fn Logbook.tally_name(self, turn: Int) -> Text { "{@prefix()}tally-{turn}" }

fn Logbook.name(self, stripe: Size, entry: Entry) -> Text {
  match entry {
    :plan => "{@prefix()}{stripe}-plan"
    :fetched(position) => "{@prefix()}{stripe}-fetched-{position}"
    :owed(position) => "{@prefix()}{stripe}-owed-{position}"
  }
}

// Returns none for a name that isn't about one of this volume's stripes.
fn Logbook.parse(self, name: Str) -> (Size, Entry)? {
  (number, rest) = (try name.strip_prefix(@prefix())).cut('-')
  stripe = try number_below(number, @volume.stripes())
  width = @volume.layout.code.width()
  match (try rest).split('-').list() {
    ["plan"] => (stripe, :plan)
    ["fetched", position] => (stripe, :fetched(try number_below(position, width)))
    ["owed", position] => (stripe, :owed(try number_below(position, width)))
    else => none
  }
}

fn number_below(text: Str, limit: Size) -> Size? {
  number = try text.parse_digits(10)
  if number < limit { number } else { none }
}

fn load_checked(name: Str) -> List<u8>? fails Error {
  entry = try load(name)
  checksum = try entry.le32(0)
  if checksum == crc.crc32c(0, entry[4..]) { copy entry[4..] } else { none }
}

fn save_checked(name: Str, contents: [u8]) fails Error {
  save(name, concat([crc.crc32c(0, contents).le_bytes(), contents]))
}

fn load(name: Str) -> List<u8>? fails Error {
  match take Journal.load(name) {
    :entry(entry) => entry
    :missing => none
    :failed | :timed_out | :malformed => fail :journal_failed
    :canceled => fail :canceled
  }
}

fn save(name: Str, take entry: List<u8>) fails Error {
  match Journal.save(name, entry) {
    :saved => {}
    :failed | :timed_out | :malformed => fail :journal_failed
    :canceled => fail :canceled
  }
}
