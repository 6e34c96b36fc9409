# Notes
README.md explains the words that are used here.

## Open questions about the spec
- **May a cut repeat more than one of a pass's reads, if the drives change before the restart?** We assume so, and take rule 3 to be about drives that don't. If the cut comes as a scrub frees a hopeless stripe's room, and one of its missing blocks then comes back, the scrub has to judge it again, and may repeat all of that stripe's reads.

## Rules that must always hold
1. What I read back, whole or as a range, and every block that's rebuilt, is byte for byte what was written.
2. If the survivors can't determine my data, I'm told so. A repair then writes to no drive, and a salvage or a scrub writes nothing of that stripe. If they can, I get it back. For a repair or a salvage, the survivors are the sound blocks on the drives in reach and in the journal, taken together.
3. However a repair or a pass is cut off and restarted, it leaves the same drives as one that was left alone. A pass also gives the same report, however allowances split it, and each cut repeats one of its reads at most.
4. One lost block is rebuilt from its own group alone, if the rest of that can be read, even where other blocks would be cheaper.
5. No battery is wasted: a repair makes the fewest remote reads that the planner can find, and doesn't fetch again a block that's in its journal.
6. No remote read goes uncounted, and the count of a repair or a scrub outlasts a loss of power.
7. Losing one drive never costs a stripe more than one block.
8. A scrub never spends more battery than its allowance.
9. If the drives don't otherwise change, a finished pass leaves every block as it was stored, apart from hopeless stripes, offline moorings and damaged padding.
10. A repair or a salvage between two calls of a scrub still rebuilds all that was missing, and the pass keeps its place.
11. No repair, salvage or scrub discards a block in the journal that may be the only copy, except that a salvage that's short of room may give up one that the drives in reach list enough to rebuild, leaving out known damage.
12. Loading a range writes nothing, and reads nothing from a stripe outside the range or from an offline mooring.

## Other rules that a user would notice
### Reads and their count
- A plan has the fewest remote reads first, and battery only settles ties.
- Only fetches of blocks count as remote reads, including those that fail. Inventories and writes don't.
- The journal's count covers all repairs and scrubs of a volume, and is never reset. The reads of a `load` are only on the station's meter.

### Failures
- A large `store` writes a batch of stripes to one drive after another, so one that fails may have written no stripe in full.
- A mooring that doesn't answer stops a `store`, a `repair`, a `salvage` or a `scrub`. The last three go on without it once it's in the station's `offline`. `load` and `load_range` work around it unasked, and leave it alone until a stripe can't do without it.
- Before a load, a range, a repair or a salvage gives up on a stripe, it asks once more for each block that was asked for and came damaged, or didn't come. `load_range` first tries the moorings that it has left alone, where `load` goes in the stripe's order. Either says `:unreachable` only if the blocks of the moorings that didn't answer might be enough.
- A timeout or a malformed answer counts as `:unreachable` from a drive, and as `:journal_failed` from the journal. A call whose task is canceled fails with `:canceled` at its next use of a port, and can be made again.
- `:undetermined` lists every stripe that the inventories and the journal show to be hopeless, or else the first that turns out to be. For `load` and `load_range` it's always the first.

### Ranges
- A range only needs its own blocks, so it can be had from a hopeless stripe if those are sound or can be rebuilt.
- In each stripe, a range's own blocks are fetched first, in order. If several of them are lost, or a group can't rebuild its one, the planner picks the fewest further reads from the whole stripe.
- A range's start and count can be any Int from 0 up. A negative one is the caller's mistake, and panics.

### The journal
- A resumed repair uses every survivor that's left in its journal, even one from a stripe that it had finished, and whose drive still lists it. If that stripe has had another loss, the repair doesn't see damage to the blocks that it didn't fetch again.
- A repair that's refused keeps its work in the journal for the next try. One that succeeds leaves only its count of reads, anything that's about an offline mooring or may be an only copy, and what belongs to a scrub.
- For a repair or a salvage to drop the journal's copy of a block whose mooring was offline, it's enough that the drive now lists it, unless it's known to be damaged there.
- For a stripe that it abandons, `salvage` only keeps a note of which blocks are damaged, and any block in the journal that may be the only copy. So if that stripe can be rebuilt later, its other blocks are fetched again.
- A damaged journal never puts wrong bytes on a drive, and damage to one entry doesn't cost the sound blocks in others. It can cost repeated reads and part of the count. If its entries vanish just after a torn write to a drive, that block stays damaged until a plan or a scrub reads it. A pass whose record is lost starts again.
- A journal doesn't say why a save `:failed`, so a salvage takes any such refusal for a lack of room.
- A scrub doesn't take over from a repair that has filled the journal. It fails with `:journal_failed` until a `salvage` has made room.

### Scrubs
- A scrub's reads from its own mooring, or over a link that costs 0, need no allowance. A link that costs more than the allowance holds the pass up until a call has enough.
- Before a scrub calls a stripe hopeless, it goes back for the blocks that a repair has written since it passed them, those whose mooring is no longer offline, and those whose copy in the journal has rotted. Only if those aren't enough does it go back for missing blocks that have come back some other way. Otherwise it writes them again.
- A missing block that a scrub goes back for, and finds sound, counts as mended even if its stripe is still hopeless. So a hopeless stripe can add to a report's `mended`, though nothing of it is written.
- A missing block that a scrub goes back for, and finds damaged, counts as both. Padding that has come back is taken to be sound.
- Each call of an unfinished pass asks every mooring for its inventory. A finished pass's report comes from the journal alone.
- Only the latest pass is remembered, so going back to an earlier number starts a new pass. A new pass only takes the old one's place once every mooring has given its inventory.
- A scrub drops the journal's copy of a block once it has found that block sound on its drive or written it there, unless the drive has since lost it or gone offline.
- A scrub counts a block as damaged if its drive lists it and then twice says that it's missing. Padding counts as missing, mended or passed over like any other block. It's also missing if the journal shows that its last write was never confirmed.
- A repair only mends the damage that it finds itself, but keeps the journal's copy of a block that a scrub has found damaged.
- A scrub fetches a block even if a repair holds it in the journal, since it's the drive that's being checked. A repair doesn't fetch one that a scrub holds.
- If a repair writes a block that the scrub has already found missing or damaged, the report counts it as found and as mended, and the scrub doesn't write it again.
- A block that goes missing while its stripe is being checked is counted and mended too. One whose mooring goes offline after it was found missing or damaged isn't counted as mended, and waits in the journal for a repair or the next pass. If it can't be rebuilt, its stripe is hopeless, though a new pass would just pass over it.
