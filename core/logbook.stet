// A volume's entries in the journal. Each name begins with the volume's id, and goes on:
//
//     -tally-0, -tally-1   the count of remote reads, written to each in turn
//     -sheet-0, -sheet-1   the plan and the count of the stripe that's on the desk (desk.stet)
//     -held-N              a survivor that has been read for that stripe
//     -STRIPE-plan         the reads that are being made for any other stripe
//     -STRIPE-fetched-N    a survivor that has been read
//     -STRIPE-owed-N       a block that its drive needs, which is empty until it's rebuilt
//     -pass-0, -pass-1     the progress of the latest scrub, written to each in turn (bookmark.stet)
//     -STRIPE-sound-N      a block that the scrub has read, kept until it finishes the stripe
//     -STRIPE-faulty-N     an empty entry, for a block that the scrub has found bad on its drive
//     -STRIPE-hopeless     an empty entry, for a stripe that the scrub couldn't mend
//
// Every entry has a checksum, and one that fails it is treated as empty.
//
// A fetched survivor goes once its stripe is rebuilt or given up, unless it's `at_risk` of being
// the only copy. Then it stays until a later call finds it on its drive or stages it to be written
// there. A scrub's block that's at risk becomes a fetched one. A salvage that's short of room may
// give up any block that the drives could replace (room.stet).

part bookmark, desk

import bytes { Bytes }
import crc
import ../devices { Journal }
import ../station { Error, Price, Station, Traffic }
import ../volume { Volume, seal_size }
import ./catalog { Catalog, Contents, Entry }
import ./positions { Positions }
import ./progress { Progress }
import ./room { Block, Room }
import ./routes { Itinerary, Route }
import ./site { Site }
import ./survey { Survey }

pub data Plan { wanted: List<Size>, reads: List<Size> }
Plan is Bytes

data Tally { traffic: Traffic }
Tally is Bytes

pub type Logbook {
  volume: Volume,
  prefix: Text,
  tally_names: [Text; 2],
  progress_names: [Text; 2],
  catalog: Catalog = Catalog.empty(),
  last_name: Text,  // Names are written in here, after the prefix.
  desk: Desk,
  room: Room = Room.with_no_spares(),
  pub readonly traffic: Traffic = Traffic {},
  pub readonly tallied: Traffic = Traffic {},  // Any more is only counted on the desk.
}
  claim @tallied == @traffic or @tallied.remote_reads < @traffic.remote_reads

// What's saved just before a read, and counts it.
pub type Voucher = tally | sheet(List<u8>) | held(Size, List<u8>)

pub fn Logbook.open(volume: Volume) -> Logbook fails Error {
  names = match take Journal.names() {
    :names(names) => names
    :failed | :timed_out | :malformed => fail :journal_failed
    :canceled => fail :canceled
  }

  prefix = "{volume.id.hex(16)}-"
  var logbook = Logbook {
    volume,
    prefix,
    tally_names: ["{prefix}tally-0", "{prefix}tally-1"],
    progress_names: ["{prefix}pass-0", "{prefix}pass-1"],
    desk: Desk.new(prefix, volume.layout.code.width()),
    last_name: prefix,
  }

  for name in names {
    ending = name.strip_prefix(logbook.prefix) else continue
    if logbook.parse(ending) is some((stripe, entry)) {
      logbook.catalog.add(stripe, entry)
    } else {
      logbook.desk.note(ending)
    }
  }

  for turn in 0..2 {
    saved = load_checked(logbook.tally_names[turn]) else continue
    tally = bytes.try_decode<Tally>(saved) else continue
    if tally.traffic.remote_reads > logbook.tallied.remote_reads {
      (logbook.tallied, logbook.traffic) = (tally.traffic, tally.traffic)
    }
  }

  on_desk = logbook.count_on_desk()
  logbook.desk.last_voucher = on_desk.last_voucher
  if on_desk.traffic.remote_reads > logbook.tallied.remote_reads {
    logbook.traffic = on_desk.traffic
  }

  logbook
}

// Counts the read that's about to be made.
pub inline fn Logbook.count(edit self, take voucher: Voucher, price: Price) fails Error {
  // A tally that's one more than the last goes to the other copy, so tearing it loses nothing.
  require voucher is not :tally or (price is not none and @tallied == @traffic)

  // Whatever the voucher, a remote read adds exactly one, and only once its save is confirmed.
  claim if succeeds and price is some(battery) {
    @traffic.remote_reads == old @traffic.remote_reads + 1
      and @traffic.battery == old @traffic.battery + battery
  } else {
    @traffic == old @traffic
  }

  traffic = @traffic.plus(price)
  match take voucher {
    :tally => @write_tally(traffic)
    :sheet(entry) => @save_sheet(entry)
    :held(index, sealed) => @hold(index, sealed)
  }

  @traffic = traffic
}

// Brings the tally up to date with the desk. One that's up to date isn't put at risk of tearing.
fn Logbook.save_tally(edit self) fails Error {
  if @traffic.remote_reads > @tallied.remote_reads { @write_tally(@traffic) }
}

// If this is torn, the other copy or the desk has the count before it.
fn Logbook.write_tally(edit self, traffic: Traffic) fails Error {
  claim if succeeds {
    any Journal.save(_, entry) returned :saved { entry == checked(Tally { traffic: @tallied }) }
  } else {
    @tallied == old @tallied
  }

  @save_making_room(@tally_names[traffic.remote_reads % 2], checked(Tally { traffic }))
  (@tallied, @traffic) = (traffic, traffic)
}

pub fn Logbook.has_entries(self, stripe: Size) -> Bool { @catalog.has_entries(stripe) }

pub fn Logbook.contents_of(self, stripe: Size) -> Contents { @catalog.contents_of(stripe) }

// The blocks of a stripe whose copies the journal has to keep, since they may be the only ones.
pub fn Logbook.at_risk(self, site: Site, survey: Survey, station: Station) -> Positions {
  @catalog.at_risk(site.slot.stripe, survey.unlisted(site, station))
}

// Notes that a block is sound on its drive, whatever the survey or an earlier run found.
pub fn Logbook.confirm(edit self, stripe: Size, position: Size) {
  @catalog.confirm(stripe, position)
}

pub fn Logbook.plan(edit self, stripe: Size) -> Plan? fails Error {
  if not @contents_of(stripe).has_plan { return none }
  bytes.try_decode<Plan>(try load_checked(@name(stripe, :plan)))
}

pub fn Logbook.save_plan(edit self, stripe: Size, plan: Plan) fails Error {
  @save_making_room(@name(stripe, :plan), checked(plan))
  @catalog.add(stripe, :plan)
}

// Returns the sealed block in an entry, or none if it isn't a sound one.
pub fn Logbook.block(edit self, site: Site, entry: Entry) -> List<u8>? fails Error {
  sealed = try load(@name(site.slot.stripe, entry))
  if site.seals.is_sound(entry.position(), sealed) { sealed } else { none }
}

pub fn Logbook.save_fetched(edit self, stripe: Size, position: Size, take sealed: List<u8>)
    fails Error {
  @save_making_room(@name(stripe, :fetched(position)), sealed)
  @catalog.add(stripe, :fetched(position))
}

fn Logbook.drop_fetched(edit self, stripe: Size, position: Size) fails Error {
  if @contents_of(stripe).fetched.has(position) { @drop_entry(stripe, :fetched(position)) }
}

// For speed, a fresh stripe stays out of the catalog. The survey already says what it's owed.
pub fn Logbook.stage_uncataloged(edit self, stripe: Size, position: Size, take sealed: List<u8>)
    fails Error {
  @save_making_room(@name(stripe, :owed(position)), sealed)
}

// The block may have been fetched before its drive lost it, and needn't take room twice.
pub fn Logbook.stage(edit self, stripe: Size, position: Size, take sealed: List<u8>) fails Error {
  @stage_uncataloged(stripe, position, sealed)
  @catalog.add(stripe, :owed(position))
  @drop_fetched(stripe, position)
}

// Records that a drive's copy of a block is bad, which its inventory doesn't show.
pub fn Logbook.mark_owed(edit self, stripe: Size, position: Size) fails Error {
  @save_making_room(@name(stripe, :owed(position)), [])
  @catalog.add(stripe, :owed(position))
}

// Removes a stripe's plan, and the survivors that were fetched for it apart from those to be
// `kept`.
pub fn Logbook.drop_reads(edit self, stripe: Size, kept: Positions) fails Error {
  contents = @contents_of(stripe)
  if contents.has_plan { @drop_entry(stripe, :plan) }
  for position in contents.fetched.without(kept).ascending() { @drop_fetched(stripe, position) }
}

// Removes an owed block, once it's sound on its drive.
pub fn Logbook.remove_owed(edit self, stripe: Size, position: Size) fails Error {
  remove(@name(stripe, :owed(position)))
  if not @has_entries(stripe) { return }
  @catalog.remove(stripe, :owed(position))
  @confirm(stripe, position)
  @unmark_faulty(stripe, position)
  @drop_fetched(stripe, position)
}

fn Logbook.drop_entry(edit self, stripe: Size, entry: Entry) fails Error {
  remove(@name(stripe, entry))
  @catalog.remove(stripe, entry)
}

fn Logbook.name(edit self, stripe: Size, entry: Entry) -> edit Text {
  @last_name.truncate(@prefix.size)
  match entry {
    :plan => @last_name.add("{stripe}-plan")
    :fetched(position) => @last_name.add("{stripe}-fetched-{position}")
    :owed(position) => @last_name.add("{stripe}-owed-{position}")
    :sound(position) => @last_name.add("{stripe}-sound-{position}")
    :faulty(position) => @last_name.add("{stripe}-faulty-{position}")
    :hopeless => @last_name.add("{stripe}-hopeless")
  }

  @last_name
}

// Reads what follows a name's prefix. Returns none if it isn't about one of the volume's stripes.
fn Logbook.parse(self, ending: Str) -> (Size, Entry)? {
  (number, rest) = ending.cut('-')
  stripe = try number_below(number, @volume.stripes())
  width = @volume.layout.code.width()
  match (try rest).cut('-') {
    ("plan", none) => (stripe, :plan)
    ("fetched", some(position)) => (stripe, :fetched(try number_below(position, width)))
    ("owed", some(position)) => (stripe, :owed(try number_below(position, width)))
    ("sound", some(position)) => (stripe, :sound(try number_below(position, width)))
    ("faulty", some(position)) => (stripe, :faulty(try number_below(position, width)))
    ("hopeless", none) => (stripe, :hopeless)
    else => none
  }
}

fn number_below(text: Str, limit: Size) -> Size? {
  number = try text.parse_digits(10)
  if number < limit { number } else { none }
}

fn load_checked(name: Str) -> List<u8>? fails Error {
  entry = try load(name)
  checksum = try entry.le32(0)
  if checksum == crc.crc32c(0, entry[4..]) { copy entry[4..] } else { none }
}

// Encodes a value, with a checksum before it.
fn checked<T: Bytes<bytes.Anywhere>>(value: T) -> List<u8> {
  var entry = List<u8>()
  entry.reserve(48)
  entry.put_le32(0)
  bytes.encode_to(value, edit entry)
  entry.store_le32(0, crc.crc32c(0, entry[4..]))
  entry
}

fn load(name: Str) -> List<u8>? fails Error {
  match take Journal.load(name) {
    :entry(entry) => entry
    :missing => none
    :failed | :timed_out | :malformed => fail :journal_failed
    :canceled => fail :canceled
  }
}

// Call this as a salvage comes to each stripe, so that what it stages there isn't given up.
pub fn Logbook.turn_to(edit self, stripe: Size) { @room.turn_to(stripe, @catalog) }

// If the journal refuses, this gives up a spare block and tries again. Only a salvage has any.
inline fn Logbook.save_making_room(edit self, name: Str, take entry: List<u8>) fails Error {
  if @room.has_spares() { @save_until_it_fits(name, entry) } else { save_or_fail(name, entry) }
}

fn Logbook.save_until_it_fits(edit self, take name: Text, entry: List<u8>) fails Error {
  while not try_save(name, copy entry) {
    choice = @room.choose(@volume, @catalog, @droppable_held()) else fail :journal_failed
    match choice {
      :drop_held(index) => @drop_held(index)
      :drop_entry(stripe, chosen) => @drop_entry(stripe, chosen)
      :empty_entry(stripe, chosen) => save_or_fail(@name(stripe, chosen), [])
    }
  }
}

fn save_or_fail(name: Str, take entry: List<u8>) fails Error {
  if not try_save(name, entry) { fail :journal_failed }
}

// Returns false if the journal refuses, as a full one does.
fn try_save(name: Str, take entry: List<u8>) -> Bool fails Error {
  match Journal.save(name, entry) {
    :saved => true
    :failed => false
    :timed_out | :malformed => fail :journal_failed
    :canceled => fail :canceled
  }
}

fn remove(name: Str) fails Error {
  match Journal.remove(name) {
    :removed => {}
    :failed | :timed_out | :malformed => fail :journal_failed
    :canceled => fail :canceled
  }
}
