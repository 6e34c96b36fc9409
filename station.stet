// The mooring that does the work, and its meter. All traffic with the drives goes through here.

pub module

import ./devices { Drives, Slot }
import ./volume { Mooring, Volume }

pub type Error =
  | unreachable(Mooring)  // Try again later.
  | canceled

Error is Shown {
  fn text(self) -> Text {
    match self {
      :unreachable(mooring) => "mooring {mooring} didn't answer"
      :canceled => "the work was canceled"
    }
  }
}

// Seals a block, and writes it to its drive.
internal fn put(volume: Volume, stripe: Size, position: Size, take block: List<u8>) fails Error {
  mooring = volume.layout.home(stripe, position)
  volume.seal(stripe, position, edit block)
  match Drives.put(mooring, Slot { volume: volume.id, stripe }, block) {
    :stored => {}
    :unreachable | :timed_out | :malformed => fail :unreachable(mooring)
    :canceled => fail :canceled
  }
}
