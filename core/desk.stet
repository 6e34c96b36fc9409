// The desk is where a fresh stripe's reads are journaled, with one save for each and no removals.
//
// A *sheet* has the stripe's number, the count of reads before it, and its plan with the price of
// each read. The blocks are then *held* in the plan's order, over those of the stripe before, which
// their seals tell apart. Saving the sheet counts the first read, and holding a block counts the
// next. Sheets are written to two entries in turn, so a torn one leaves the one before it.
//
// The desk is cleared at the start and the end of a run, and before a stripe's own entries are
// used.

part of logbook

type Desk {
  // The numbers of the entries that are in the journal.
  sheets: Positions = Positions.empty(),
  held: Positions = Positions.empty(),
  sheet_names: [Text; 2],
  held_names: List<Text>,
  turn: Size = 0,
  left_over: Positions = Positions.empty(),  // The held blocks that are an earlier run's.
  last_voucher: Size? = none,                // The one of those that counts its last read.
}

pub type Held { index: Size, stripe: Size, position: Size, sealed: List<u8> }

type Sheet { stripe: Size, before: Traffic, itinerary: Itinerary }

// A count of reads, and the held block that counts the last of them, unless the sheet does.
type DeskCount { traffic: Traffic = Traffic {}, last_voucher: Size? = none }

// A sheet has a checksum, its itinerary and then three numbers.
const numbers_size = 24

fn Desk.new(prefix: Str, width: Size) -> Desk {
  Desk {
    sheet_names: ["{prefix}sheet-0", "{prefix}sheet-1"],
    held_names: List.filled_by(width, index => "{prefix}held-{index}"),
  }
}

// Takes note of an entry, if its name after the prefix is one of the desk's.
fn Desk.note(edit self, ending: Str) {
  match ending.cut('-') {
    ("sheet", some(text)) if number_below(text, 2) is some(turn) => @sheets.add(turn)
    ("held", some(text)) if number_below(text, @held_names.size) is some(index) => {
      @held.add(index)
      @left_over.add(index)
    }
    else => {}
  }
}

pub fn Logbook.sheet(self, stripe: Size, route: Route) -> List<u8> {
  var numbers = [u8(0); numbers_size]
  numbers.store_le64(0, u64(stripe))
  numbers.store_le64(8, u64(@traffic.remote_reads))
  numbers.store_le64(16, u64(@traffic.battery))

  var entry = List<u8>()
  entry.reserve_exact(4 + route.itinerary.size + numbers_size)
  entry.put_le32(crc.crc32c(route.itinerary_crc, numbers))
  entry.extend(route.itinerary)
  entry.extend(numbers)
  entry
}

fn Logbook.save_sheet(edit self, take entry: List<u8>) fails Error {
  @save_making_room(@desk.sheet_names[@desk.turn], entry)
  @desk.sheets.add(@desk.turn)
  @desk.turn = 1 - @desk.turn
}

// Saves the block from read number `index` of the latest sheet.
pub fn Logbook.hold(edit self, index: Size, take sealed: List<u8>) fails Error {
  @save_making_room(@desk.held_names[index], sealed)
  @desk.held.add(index)
}

// A run goes through the stripes in order, so its latest sheet has the highest number.
fn Logbook.latest_sheet(self) -> Sheet? fails Error {
  var sheets = List<Sheet>()
  for turn in @desk.sheets.ascending() {
    entry = load_checked(@desk.sheet_names[turn]) else continue
    if @parse_sheet(entry) is some(sheet) { sheets.push(sheet) }
  }

  copy sheets.max_by(sheet => sheet.stripe)
}

fn Logbook.parse_sheet(self, entry: [u8]) -> Sheet? {
  at = try Size.of(entry.size - numbers_size)
  itinerary = try bytes.try_decode<Itinerary>(entry[..at])
  stripe = try Size.of(entry.load_le64(at))
  before = Traffic {
    remote_reads: try Size.of(entry.load_le64(at + 8)),
    battery: try Size.of(entry.load_le64(at + 16)),
  }

  width = @volume.layout.code.width()
  is_in_range = stripe < @volume.stripes()
    and itinerary.reads.size <= width
    and itinerary.reads.all(step => step.position < width)
  if is_in_range { Sheet { stripe, before, itinerary } } else { none }
}

fn Logbook.held_block(self, sheet: Sheet, index: Size) -> Held? fails Error {
  if not @desk.held.has(index) { return none }
  sealed = try load(@desk.held_names[index])
  (stripe, position) = (sheet.stripe, sheet.itinerary.reads[index].position)
  if not @volume.seals().of(stripe).is_sound(position, sealed) { return none }
  Held { index, stripe, position, sealed }
}

// The count of reads that's on the desk. It includes the one after the last block that's held.
fn Logbook.count_on_desk(self) -> DeskCount fails Error {
  sheet = @latest_sheet() else return DeskCount {}
  var counted: Size = sheet.itinerary.reads.size
  while counted > 1 and @held_block(sheet, counted - 2) is none { counted -= 1 }

  var traffic = sheet.before
  for step in sheet.itinerary.reads[..counted] {
    battery = step.battery else continue
    traffic = Traffic { remote_reads: traffic.remote_reads + 1, battery: traffic.battery + battery }
  }

  DeskCount { traffic, last_voucher: Size.of(counted - 2) }
}

// Files the desk that an earlier run left. That includes the blocks of its earlier sheets, which it
// had finished with, since a drive may have lost one of them by now.
pub fn Logbook.take_over(edit self) fails Error {
  claim @traffic == old @traffic

  @file_desk(@read_desk())
}

// The same, for a salvage. From here on, a save may take the room of an earlier run's block.
pub fn Logbook.take_over_making_room(edit self, survey: Survey, station: Station) fails Error {
  claim @traffic == old @traffic

  left_over = @read_desk()
  on_desk = left_over.map(held => {
    Block { stripe: held.stripe, entry: :fetched(held.position), held: held.index }
  })

  @room = Room.new(@volume, on_desk, @catalog, survey, station)
  @file_desk(left_over)
}

// Moves any blocks that are `left_over`, and the latest sheet's plan and blocks, to their stripes'
// own entries, and clears the desk. Any other block is dropped, as this run read it from its drive.
pub fn Logbook.file_desk(edit self, take left_over: List<Held> = []) fails Error {
  claim @traffic == old @traffic

  @save_tally()
  for held in take left_over { @file_block(held) }
  if @latest_sheet() is some(sheet) {
    reads = sheet.itinerary.reads.map(step => step.position)
    @save_plan(sheet.stripe, Plan { wanted: sheet.itinerary.wanted, reads })
    for index in 0..reads.size { @file_block(@held_block(sheet, index) else continue) }
  }

  @clear_desk()
}

fn Logbook.file_block(edit self, take held: Held) fails Error {
  if not @desk.held.has(held.index) { return }  // It was given up, to make room.
  @save_fetched(held.stripe, held.position, held.sealed)
  @drop_held(held.index)
}

// Returns the sound blocks that are on the desk.
fn Logbook.read_desk(self) -> List<Held> fails Error {
  var found = List<Held>(), near: Size = @latest_sheet()?.stripe else 0
  for index in @desk.held.ascending() {
    sealed = load(@desk.held_names[index]) else continue
    (stripe, position) = @place_of(sealed, near) else continue
    found.push(Held { index, stripe, position, sealed })
    near = stripe
  }

  found
}

// Finds where a block belongs by its seal alone, since its sheet may be damaged or written over.
// The search works outward from a stripe that it's likely to be `near`.
fn Logbook.place_of(self, sealed: [u8], near: Size) -> (Size, Size)? {
  if sealed.size != @volume.layout.block_size + seal_size { return none }
  (all_seals, stripes) = (@volume.seals(), @volume.stripes())
  for tries in 0..stripes {
    step = if tries % 2 == 0 { tries / 2 } else { -(tries + 1) / 2 }
    stripe: Size = (near + step).floor_mod(stripes)
    seals = all_seals.of(stripe)
    for position in 0..@volume.layout.code.width() {
      if seals.is_sound(position, sealed) { return (stripe, position) }
    }
  }

  none
}

// Call this once the latest sheet's stripe is staged.
pub fn Logbook.clear_desk(edit self) fails Error {
  claim @traffic == old @traffic
  claim if succeeds { @tallied == @traffic }

  @save_tally()
  for index in @desk.held.ascending() { @drop_held(index) }
  for turn in @desk.sheets.ascending() { remove(@desk.sheet_names[turn]) }
  @desk.sheets = Positions.empty()
}

fn Logbook.drop_held(edit self, index: Size) fails Error {
  remove(@desk.held_names[index])
  @desk.held.remove(index)
  @desk.left_over.remove(index)
}

// The held blocks that may go to make room. A voucher has to stay until the tally has its count.
fn Logbook.droppable_held(self) -> Positions {
  var found = @desk.left_over
  if @tallied != @traffic and @desk.last_voucher is some(index) { found.remove(index) }
  found
}
