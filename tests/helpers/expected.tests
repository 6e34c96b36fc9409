// A plain model of a scrub.

import mooring { ScrubReport, Station, Volume }
import mooring/devices { Slot }
import mooring/herd { Herd }
import ../../model { Model, positions }

// A pass that's left alone. It's worked out from the ticket's words, by plain linear algebra.
pub data Expected {
  herd: Herd,                          // With the reads in `fetches`, and the writes in `puts`.
  reports: List<(Size, ScrubReport)>,  // After each stripe, with the reads so far.
}

pub fn Expected.new(whole: Herd, start: Herd, volume: Volume, station: Station) -> Expected {
  (layout, code) = (volume.layout, volume.layout.code)
  model = Model.new(code)
  var herd = copy start, report = ScrubReport {}
  var reports: List<(Size, ScrubReport)> = [(0, report)]
  for stripe in 0..volume.stripes() {
    slot = Slot { volume: volume.id, stripe }
    var zeros = 0, sound = 0, faulty = 0
    for index in volume.size_of(stripe).ceil_div(layout.block_size)..code.data_blocks() {
      zeros |= 1 << code.data_position(index)
    }

    for position in 0..code.width() {
      (home, bit) = (layout.home(stripe, position), 1 << position)
      if station.offline.has(home) {
        report.passed_over += 1
      } else if not herd.drives[home].blocks.has(slot) {
        report.missing.get_or_insert(home, 0) += 1
        faulty |= bit
      } else if (zeros & bit) != 0 {
        continue
      } else if herd.drives[home].blocks[slot] == whole.drives[home].blocks[slot] {
        herd.fetches.push(home)
        sound |= bit
      } else {
        herd.fetches.extend([home, home])
        report.damaged.get_or_insert(home, 0) += 1
        faulty |= bit
      }
    }

    if model.determines(sound | zeros, faulty) {
      for home in positions(faulty).map(position => layout.home(stripe, position)) {
        herd.drives[home].blocks[slot] = whole.drives[home].blocks[slot]
        herd.puts.push(home)
        report.mended += 1
      }
    } else {
      report.hopeless.push(stripe)
    }

    (report.stripes, report.is_finished) = (stripe + 1, stripe + 1 == volume.stripes())
    reports.push((herd.fetches.size, report))
  }

  Expected { herd, reports }
}

pub fn Expected.report_after(self, reads: Size) -> ScrubReport {
  @reports[@reports.partition_point(((needed, _)) => needed <= reads) - 1].1
}

pub fn Expected.report(self) -> ScrubReport { @report_after(@herd.fetches.size) }
