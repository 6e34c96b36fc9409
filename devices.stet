// What the package needs from the outside world. `herd.Herd` is a simulated provider.
//
// Only a provider knows how slow its link is, so it's the one that decides when to give up.

pub module

import ./volume { Mooring }

// A drive has at most one block of each stripe, so this is enough to name it.
pub data Slot { volume: u64, stripe: Size }

// Every mooring's drive, as seen from the one that's doing the work. A drive that has been replaced
// is simply empty.
pub port Drives {
  // Lists the stripes of a volume that a drive has a block of.
  inventory(mooring: Mooring, volume: u64) within forever -> stripes(List<Size>) | unreachable

  // Answers `:missing` for a block that's gone or unreadable, where trying again wouldn't help.
  fetch(mooring: Mooring, slot: Slot) within forever -> block(List<u8>) | missing | unreachable

  // A block that's `:stored` has to survive a loss of power. Until then, the slot may hold
  // anything.
  put(mooring: Mooring, slot: Slot, take block: List<u8>) keeps within forever
    -> stored | unreachable
}

// Named entries on the storage of the mooring that runs a repair or a scrub. Only one of those may
// use a journal for a volume at a time. A name has only lower-case letters, digits and dashes.
pub port Journal {
  names() within forever -> names(List<Text>) | failed
  load(name: Str) within forever -> entry(List<u8>) | missing | failed

  // An entry that's `:saved` has to survive a loss of power. Saving needn't be atomic: if it's cut
  // off, the entry may hold anything, as long as a name that was there is still there.
  save(name: Str, take entry: List<u8>) keeps within forever -> saved | failed

  // It's no failure if the entry is already gone.
  remove(name: Str) keeps within forever -> removed | failed
}
