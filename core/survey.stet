// Asks each drive what it has, to find the blocks that are missing.

import ../station as stations { Error, Station }
import ../volume { Mooring, Volume }
import ./positions { Positions }

// For each stripe in turn, `words` words with a bit for each position.
pub type Survey { words: Size, bits: List<u64> }

// A block on a mooring that's offline isn't counted as missing.
pub fn Survey.make(volume: Volume, station: Station) -> Survey fails Error {
  (stripes, moorings, width) =
    (volume.stripes(), volume.layout.moorings, volume.layout.code.width())
  words = width.ceil_div(64)
  whole = List.filled_by(words, word => u64.max_value() >> max(0, 64 * (word + 1) - width))
  var survey = Survey { words, bits: whole.repeat(stripes) }
  if stripes == 0 { return survey }

  // Any later moorings have no part in so short a volume.
  for mooring in 0..min(moorings, stripes + width - 1) {
    if station.is_offline(mooring) {
      for position in 0..width {
        first = (mooring - position).floor_mod(moorings)
        for stripe in first..stripes by moorings { survey.clear(stripe, position) }
      }
    } else {
      for stripe in stations.inventory(volume, mooring) {
        ahead = mooring - stripe % moorings
        position = if ahead < 0 { ahead + moorings } else { ahead }
        if stripe < stripes and position < width { survey.clear(stripe, position) }
      }
    }
  }

  survey
}

inline fn Survey.clear(edit self, stripe: Size, position: Size) {
  @bits[stripe * @words + position / 64] &= ~(u64(1) << (position % 64))
}

pub inline fn Survey.missing(self, stripe: Size) -> Positions {
  var found = Positions.empty()
  for word in 0..4 {
    if word < @words { found.set_word(word, @bits[stripe * @words + word]) }
  }

  found
}
