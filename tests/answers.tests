// One call of a port goes wrong, and the later ones would work, so a failure that's swallowed
// shows.

import mooring { Error, Layout, Station, Volume }
import tasks
import mooring/devices { Drives, Journal, Slot }
import mooring/herd { Herd }
import ./helpers/setup { herd_with, readings, scrub, small }
import ./helpers/trial { Call, Trial, attempt }

type Answer = refused | timed_out | malformed | canceled

// Passes calls on to a Herd, but gives `answer` to number `at`, which may still get through.
type Flaky {
  at: Size,
  answer: Answer,
  gets_through: Bool,
  cancel: tasks.Notify,
  made: Size = 0,
  expected: Error? = none,  // What the package should make of that answer.
}

fn any_flaky() -> Flaky {
  Flaky {
    at: 0,
    answer: each(Answer.all),
    gets_through: each(false, true),
    cancel: tasks.Notify.new(),
  }
}

fn Flaky.next(self) -> Flaky {
  Flaky { at: @at + 1, answer: @answer, gets_through: @gets_through, cancel: @cancel }
}

fn Flaky.strikes(edit self, error: Error) -> Bool {
  @made += 1
  if @made != @at + 1 { return false }
  @expected = if @answer is :canceled { Error.canceled } else { error }

  // A caller only sees `:canceled` if its task really is, and `:timed_out` only after a wait.
  if @answer is :canceled { @cancel.wake_all() }
  _ = tasks.sleep(1s)
  true
}

Flaky is Drives {
  fn inventory(edit self, mooring: Size, volume: u64) -> Drives.inventory {
    if not @strikes(:unreachable(mooring)) { return Drives.inventory(mooring, volume) }
    if @gets_through { _ = Drives.inventory(mooring, volume) }
    match @answer {
      :refused => :unreachable
      :timed_out => :timed_out
      :malformed => :malformed
      :canceled => :canceled
    }
  }

  fn fetch(edit self, mooring: Size, slot: Slot) -> Drives.fetch {
    if not @strikes(:unreachable(mooring)) { return Drives.fetch(mooring, slot) }
    if @gets_through { _ = Drives.fetch(mooring, slot) }
    match @answer {
      :refused => :unreachable
      :timed_out => :timed_out
      :malformed => :malformed
      :canceled => :canceled
    }
  }

  fn put(edit self, mooring: Size, slot: Slot, take block: List<u8>) -> Drives.put {
    if not @strikes(:unreachable(mooring)) { return Drives.put(mooring, slot, block) }
    if @gets_through { _ = Drives.put(mooring, slot, block) }
    match @answer {
      :refused => :unreachable
      :timed_out => :timed_out
      :malformed => :malformed
      :canceled => :canceled
    }
  }
}

Flaky is Journal {
  fn names(edit self) -> Journal.names {
    if not @strikes(:journal_failed) { return Journal.names() }
    if @gets_through { _ = Journal.names() }
    match @answer {
      :refused => :failed
      :timed_out => :timed_out
      :malformed => :malformed
      :canceled => :canceled
    }
  }

  fn load(edit self, name: Str) -> Journal.load {
    if not @strikes(:journal_failed) { return Journal.load(name) }
    if @gets_through { _ = Journal.load(name) }
    match @answer {
      :refused => :failed
      :timed_out => :timed_out
      :malformed => :malformed
      :canceled => :canceled
    }
  }

  fn save(edit self, name: Str, take entry: List<u8>) -> Journal.save {
    if not @strikes(:journal_failed) { return Journal.save(name, entry) }
    if @gets_through { _ = Journal.save(name, entry) }
    match @answer {
      :refused => :failed
      :timed_out => :timed_out
      :malformed => :malformed
      :canceled => :canceled
    }
  }

  fn remove(edit self, name: Str) -> Journal.remove {
    if not @strikes(:journal_failed) { return Journal.remove(name) }
    if @gets_through { _ = Journal.remove(name) }
    match @answer {
      :refused => :failed
      :timed_out => :timed_out
      :malformed => :malformed
      :canceled => :canceled
    }
  }
}

// Checks that a call stopped at the bad answer, if it got that far, and said why.
fn Flaky.expect_stop(self, outcome: Error?) {
  expect outcome == @expected
  if outcome is not none { expect @made == @at + 1 }
}

// Four stripes, of which the second has a damaged block and the last is padded.
fn after_a_storm() -> (Herd, Volume) {
  var (herd, volume) = herd_with(readings(55), small)
  for lost in [1, 2] { herd.lose_drive(lost) }
  expect herd.damage(3, Slot { volume: volume.id, stripe: 1 })
  (herd, volume)
}

test "a bad answer to any call stops a repair there, and the next one finishes it" {
  set_time_limit(120s)
  (start, volume) = after_a_storm()
  stormy = Trial.new(start, volume, Station { mooring: 4 }, each(Call.all))
  expect stormy.alone.drives == herd_with(readings(55), small).0.drives

  var flaky = any_flaky()
  loop {
    var herd = copy start, station = copy stormy.station
    outcome = tasks.cancel_on_wake(copy flaky.cancel, () => {
      with Drives, Journal = edit herd {
        with Drives, Journal = edit flaky { stormy.call.run(volume, edit station) }
      }
    })

    flaky.expect_stop(outcome)
    if outcome is none { break }
    stormy.resume(edit herd, station.traffic)
    flaky = flaky.next()
  }
}

fn try_to_scrub(volume: Volume, take station: Station) -> Error? {
  _ = mooring.scrub(volume, edit station, 1) catch e { return e }
  none
}

test "a bad answer to any call stops a scrub there, and the next one finishes it" {
  set_time_limit(120s)
  (start, volume) = after_a_storm()
  var alone = copy start, flaky = any_flaky()
  station = Station { mooring: 4 }
  report = scrub(edit alone, volume, station)
  loop {
    var herd = copy start
    outcome = tasks.cancel_on_wake(copy flaky.cancel, () => {
      with Drives, Journal = edit herd {
        with Drives, Journal = edit flaky { try_to_scrub(volume, station) }
      }
    })

    flaky.expect_stop(outcome)
    if outcome is none { break }
    expect scrub(edit herd, volume, station) == report
    expect herd.drives == alone.drives and herd.fetches.size <= alone.fetches.size + 1
    flaky = flaky.next()
  }
}

fn try_to_count(volume: Volume) -> Error? {
  _ = mooring.repair_traffic(volume) catch e { return e }
  none
}

test "a bad answer is never taken for a lower count" {
  var (herd, volume) = after_a_storm()
  herd.cut_power(20)
  expect attempt(edit herd, volume, Station { mooring: 4 }) is not none
  herd.restore_power()
  expect herd.journal.any((name, _) => name.contains("held"))

  var flaky = any_flaky()
  loop {
    outcome = tasks.cancel_on_wake(copy flaky.cancel, () => {
      with Journal = edit herd {
        with Journal = edit flaky { try_to_count(volume) }
      }
    })

    flaky.expect_stop(outcome)
    if outcome is none { break }
    flaky = flaky.next()
  }
}

fn try_to_store(layout: Layout, data: [u8]) -> Error? {
  _ = mooring.store(layout, data) catch e { return e }
  none
}

// The second is large enough to be encoded on every core, in two batches.
test "a bad answer to any call stops a store there, and it can be run again" {
  set_time_limit(120s)
  (layout, size, stride) =
    each((small, 20, 1), (Layout { ..small, block_size: 1 << 17 }, 1 << 20, 9))
  data = readings(size)
  (whole, volume) = herd_with(data, layout)
  first = any_flaky()
  for at in 0..volume.stripes() * layout.code.width() by stride {
    var herd = Herd.new(10), flaky = Flaky { ..first, at }
    with Drives = edit herd {
      outcome = tasks.cancel_on_wake(copy flaky.cancel, () => {
        with Drives = edit flaky { try_to_store(layout, data) }
      })

      expect outcome is not none
      flaky.expect_stop(outcome)
      expect mooring.store(layout, data) == volume
    }

    expect herd.drives == whole.drives
  }
}

test "a load works around any bad answer but a cancel, and counts that read too" {
  var (herd, volume) = herd_with(readings(55), small)
  herd.lose_drive(1)
  var flaky = any_flaky()
  loop {
    var ship = Station { mooring: 99 }
    loaded = tasks.cancel_on_wake(copy flaky.cancel, () => {
      with Drives = edit herd {
        with Drives = edit flaky {
          some(mooring.load(volume, edit ship)) catch :canceled { none }
        }
      }
    })

    expect ship.traffic.remote_reads == flaky.made
    if flaky.expected is some(:canceled) {
      expect loaded is none and flaky.made == flaky.at + 1
    } else {
      expect loaded == readings(55)
    }

    if flaky.expected is none { break }
    flaky = flaky.next()
  }
}
