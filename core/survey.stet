// Asks each drive what it has, to find the blocks that are missing.

import ../code { Count, max_width }
import ../devices { Drives }
import ../station as stations { Error, Station }
import ../volume as volumes { Layout, Mooring, Volume }
import ./positions { Positions }
import ./site { Site }

// For each stripe in turn, `words` words with a bit for each position.
pub type Survey { words: Size, bits: List<u64> }
  claim 1 <= @words <= 4

// Says whether a block's bit is set.
pub spec fn Survey.lacks(self, stripe: Int, position: Int) -> Bool {
  opaque

  0 <= position < 64 * @words
    and @bits.get(stripe * @words + position / 64) is some(word)
    and has_bit(word, position % 64)
}

spec fn is_listed(volume: Volume, mooring: Mooring, stripe: Size) -> Bool {
  any Drives.inventory(asked, id) returned answer {
    asked == mooring and id == volume.id and answer is :stripes(listed) and listed.has(stripe)
  }
}

pub fn Survey.make(volume: Volume, station: Station) -> Survey fails Error {
  // A block is missing just if its home isn't offline, and didn't list it when it was asked.
  claim if succeeds { result.has_heard(volume, station, volume.layout.moorings) }

  (stripes, width) = (volume.stripes(), volume.layout.code.width())
  var survey = Survey.all_missing(stripes, width)
  if stripes == 0 { return survey }

  // Any later moorings have no part in so short a volume.
  for mooring in 0..min(volume.layout.moorings, stripes + width - 1) {
    // No mooring is asked twice, so a later answer can't change what has been heard.
    invariant every Drives.inventory(asked, _) returned _ { asked < mooring }

    // The claim is built up one mooring at a time.
    invariant survey.has_heard(volume, station, mooring)

    if station.is_offline(mooring) {
      survey.clear_drive(volume.layout, stripes, mooring)
    } else {
      survey.clear_listed(volume.layout, stripes, mooring, stations.inventory(volume, mooring))
    }
  }

  survey
}

// The survey is right about the first `count` moorings, and lacks all the blocks of the others.
spec fn Survey.has_heard(self, volume: Volume, station: Station, count: Int) -> Bool {
  every stripe in 0..volume.stripes() {
    every position in 0..volume.layout.code.width() {
      home = volume.layout.home(stripe, position)
      if home >= count {
        @lacks(stripe, position)
      } else if station.offline.has(home) {
        not @lacks(stripe, position)
      } else {
        Drives.inventory(home, volume.id) called
          and @lacks(stripe, position) != is_listed(volume, home, stripe)
      }
    }
  }
}

fn Survey.all_missing(stripes: Size, width: Count) -> Survey {
  claim width <= 64 * result.words
  claim every stripe in 0..stripes {
    every position in 0..max_width { result.lacks(stripe, position) == (position < width) }
  }

  words = width.ceil_div(64)
  whole = List.filled_by(words, word => u64.max_value() >> max(0, 64 * (word + 1) - width))
  bits = whole.repeat(stripes)
  prove every position in 0..64 * words {
    has_bit(whole[position / 64], position % 64) == (position < width)
  }

  proof each_copy_is_whole(whole, stripes)
  Survey { words, bits }
}

// Of a volume's blocks, this lacks those that `before` did, apart from the ones that `is_cleared`.
spec fn Survey.has_cleared(
  self,
  before: Survey,
  stripes: Size,
  width: Count,
  is_cleared: fn(Size, Size) -> Bool,
) -> Bool {
  every stripe in 0..stripes {
    every at in 0..width {
      @lacks(stripe, at) == (before.lacks(stripe, at) and not is_cleared(stripe, at))
    }
  }
}

fn Survey.clear_drive(edit self, layout: Layout, stripes: Size, mooring: Mooring) {
  proved require mooring < layout.moorings, layout.code.width() <= 64 * @words
  claim @has_cleared(old self, stripes, layout.code.width(), (stripe, at) => {
    at < layout.code.width() and layout.home(stripe, at) == mooring
  })

  for position in 0..layout.code.width() {
    invariant @has_cleared(old self, stripes, layout.code.width(), (stripe, at) => {
      at < position and layout.home(stripe, at) == mooring
    })

    @clear_every(layout.moorings, layout.first_stripe_on(mooring, position), stripes, position)
  }
}

fn Survey.clear_every(edit self, stride: Size, first: Size, stripes: Size, position: Size) {
  proved require first < stride, position < 64 * @words
  claim @has_cleared(old self, stripes, max_width, (stripe, at) => {
    at == position and stripe % stride == first
  })

  var next: Int = first  // Its last step may take it past the largest Size.
  while next < stripes {
    invariant next % stride == first
    invariant @has_cleared(old self, stripes, max_width, (stripe, at) => {
      at == position and stripe % stride == first and stripe < next
    })

    @clear(next, position)
    next += stride
  }
}

fn Survey.clear_listed(edit self, layout: Layout, stripes: Size, mooring: Mooring, listed: [Size]) {
  proved require mooring < layout.moorings, layout.code.width() <= 64 * @words
  claim @has_cleared(old self, stripes, layout.code.width(), (stripe, at) => {
    at < layout.code.width() and layout.home(stripe, at) == mooring and listed.has(stripe)
  })

  width = layout.code.width()
  for stripe in listed {
    position = layout.position_on(mooring, stripe)
    if stripe < stripes and position < width { @clear(stripe, position) }
  }
}

inline fn Survey.clear(edit self, stripe: Size, position: Size) {
  proved require position < 64 * @words
  claim every each: Size {
    every at in 0..max_width {
      @lacks(each, at) == ((old self).lacks(each, at) and not (each == stripe and at == position))
    }
  }

  @bits[stripe * @words + position / 64] &= ~(u64(1) << (position % 64))
}

pub inline fn Survey.missing(self, stripe: Size) -> Positions {
  claim every position in 0..max_width { result.has(position) == @lacks(stripe, position) }

  var found = Positions.empty()
  for word in 0..4 {
    if word < @words { found.set_word(word, @bits[stripe * @words + word]) }
  }

  found
}

// The blocks of a stripe that no drive in reach lists.
pub fn Survey.unlisted(self, site: Site, station: Station) -> Positions {
  @missing(site.slot.stripe).union(site.offline(station))
}

proof fn each_copy_is_whole(part: [u64], copies: Int) {
  require copies >= 0
  claim part.repeat(copies).size == copies * part.size
  claim every n in 0..copies {
    every at in 0..part.size { part.repeat(copies).get(n * part.size + at) == part[at] }
  }

  if copies > 0 { each_copy_is_whole(part, copies - 1) }
}
