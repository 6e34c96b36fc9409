// A plain model of a scrub.

import mooring { ScrubReport, Station }
import mooring/herd { Herd }
import ../../model { positions }
import ./truth { Truth }

// A pass that's left alone. It's worked out from README.md's rules, by plain linear algebra.
pub data Expected {
  herd: Herd,                          // With the reads in `fetches`, and the writes in `puts`.
  reports: List<(Size, ScrubReport)>,  // After each stripe, with the reads so far.
}

pub fn Expected.new(truth: Truth, start: Herd, station: Station) -> Expected {
  (volume, layout) = (truth.volume, truth.volume.layout)
  var herd = copy start, report = ScrubReport {}
  var reports: List<(Size, ScrubReport)> = [(0, report)]
  for stripe in 0..volume.stripes() {
    (listed, sound) = (truth.listed(start, stripe, station), truth.sound(start, stripe, station))
    padding = truth.padding(stripe)
    var faulty = 0
    for position in 0..layout.code.width() {
      (home, bit) = (layout.home(stripe, position), 1 << position)
      if station.offline.has(home) {
        report.passed_over += 1
      } else if (listed & bit) == 0 {
        report.missing.get_or_insert(home, 0) += 1
        faulty |= bit
      } else if (padding & bit) != 0 {
        continue
      } else if (sound & bit) != 0 {
        herd.fetches.push(home)
      } else {
        herd.fetches.extend([home, home])
        report.damaged.get_or_insert(home, 0) += 1
        faulty |= bit
      }
    }

    if truth.determines(stripe, sound, faulty) {
      for home in positions(faulty).map(position => layout.home(stripe, position)) {
        herd.drives[home].blocks[truth.slot(stripe)] = truth.block(stripe, home)
        herd.puts.push(home)
        report.mended += 1
      }
    } else {
      report.hopeless.push(stripe)
    }

    (report.stripes, report.is_finished) = (stripe + 1, stripe + 1 == volume.stripes())
    reports.push((herd.fetches.size, report))
  }

  Expected { herd, reports }
}

pub fn Expected.report_after(self, reads: Size) -> ScrubReport {
  @reports[@reports.partition_point(((needed, _)) => needed <= reads) - 1].1
}

pub fn Expected.report(self) -> ScrubReport { @report_after(@herd.fetches.size) }
