// Links that watch or spoil the reads that pass through them.

import mooring/devices { Drives, Slot }
import ./setup { readings }

// Notes each stripe and mooring that's asked for a block.
pub data Tap { asked: List<(Size, Size)> = [] }

pub Tap is Drives {
  forward inventory, put

  fn fetch(edit self, mooring: Size, slot: Slot) -> Drives.fetch {
    @asked.push((slot.stripe, mooring))
    Drives.fetch(mooring, slot)
  }
}

pub fn Tap.most_for_a_block(self) -> Size {
  @asked.map(read => @asked.count(other => other == read)).max() else 0
}

pub type Fault = drop | garble

// Spoils the first read of one stripe from one mooring.
pub data Spoiler { target: (Size, Size)?, fault: Fault }

pub Spoiler is Drives {
  forward inventory, put

  fn fetch(edit self, mooring: Size, slot: Slot) -> Drives.fetch {
    answer = Drives.fetch(mooring, slot)
    if @target != (slot.stripe, mooring) { return answer }
    @target = none
    if @fault is :drop { :unreachable } else { :block(readings(24)) }
  }
}
