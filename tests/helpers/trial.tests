// Compares a repair that's interrupted and restarted with one that's left alone.

import mooring { Error, Station, Traffic, Volume }
import random
import mooring/devices { Drives, Journal }
import mooring/herd { Cut, Herd }
import ./setup { has_only_tallies, journaled_traffic }
import ./weather { cut_soon }

pub type Call = repair | salvage

// Returns how a call failed, if it did. Stripes that were abandoned count as a failure.
pub fn Call.run(self, volume: Volume, edit station: Station) -> Error? {
  if self is :repair {
    _ = mooring.repair(volume, edit station) catch e { return e }
    return none
  }

  salvaged = mooring.salvage(volume, edit station) catch e { return e }
  if salvaged.abandoned.is_empty() { none } else { :undetermined(salvaged.abandoned) }
}

pub fn attempt(
  edit herd: Herd,
  volume: Volume,
  take station: Station,
  call: Call = :repair,
) -> Error? {
  with Drives, Journal = edit herd { call.run(volume, edit station) }
}

// A herd that needs a repair, and how that ends if it's left alone.
pub data Trial {
  start: Herd,
  volume: Volume,
  station: Station,
  call: Call,
  alone: Herd,
  ending: Error?,
}

pub fn Trial.new(start: Herd, volume: Volume, station: Station, call: Call) -> Trial {
  var alone = copy start
  ending = attempt(edit alone, volume, station, call)
  Trial { start, volume, station, call, alone, ending }
}

// Checks a herd whose first run was stopped with `metered` on its meter, and then restarts it.
pub fn Trial.resume(self, edit herd: Herd, metered: Traffic) {
  counted = journaled_traffic(edit herd, @volume)
  if counted != metered {
    next = @alone.fetches.filter(from => from != @station.mooring)[metered.remote_reads]
    expect counted.remote_reads == metered.remote_reads + 1
    expect counted.battery == metered.battery + (@station.link_costs.get(next) else 1)
  }

  expect attempt(edit herd, @volume, @station, @call) == @ending
  @expect_same_end(edit herd, 1)
}

// Returns false if the repair was over before the cut.
pub fn Trial.cut_at(self, steps: Size, cut: Cut) -> Bool {
  var herd = copy @start, station = copy @station
  herd.cut_power(steps, cut)
  interrupted = with Drives, Journal = edit herd { @call.run(@volume, edit station) }
  if not herd.restore_power() { return false }

  expect interrupted is some(:unreachable(_) | :journal_failed)
  @resume(edit herd, station.traffic)
  true
}

pub fn Trial.cut_at_every_step(self, cut: Cut) {
  var steps: Size = 0
  while @cut_at(steps, cut) { steps += 1 }
}

// Each run gets through the inventories, and then up to about `span` more steps.
pub fn Trial.cut_again_and_again(self, span: Size, edit rng: random.Rng) {
  var herd = copy @start, cuts: Size = 0
  loop {
    cut_soon(edit herd, span + cuts, edit rng)
    outcome = attempt(edit herd, @volume, @station, @call)
    if not herd.restore_power() {
      expect outcome == @ending
      break
    }

    cuts += 1
    @expect_count(edit herd, cuts)
  }

  @expect_same_end(edit herd, cuts)
}

// Each cut can cost the one read that was under way.
fn Trial.expect_same_end(self, edit herd: Herd, cuts: Size) {
  expect herd.drives == @alone.drives
  @expect_count(edit herd, cuts)
  if has_only_tallies(@alone) {
    expect has_only_tallies(herd)
    expect @alone.fetches.size <= herd.fetches.size <= @alone.fetches.size + cuts
  }
}

// Each cut can add one to the count without a read.
fn Trial.expect_count(self, edit herd: Herd, cuts: Size) {
  made = herd.fetches.count(from => from != @station.mooring)
  expect made <= journaled_traffic(edit herd, @volume).remote_reads <= made + cuts
}
