# Notes

## Open questions about the spec
- **Does one hopeless stripe stop the whole repair?** The spec says that the package "overwrites nothing" when the survivors can't determine the data. We take that at its word, so `repair` writes to no drive at all. A caller who wants the other stripes mended has to ask, by calling `salvage`.
- **Fewest reads, or least battery?** They can differ when links have different costs. The spec asks for few remote reads, so the count comes first, and battery settles ties.
- **Should there be a call that checks every block?** Nothing looks for damage, since that costs a read of each block. So `repair` succeeds with 0 blocks on a stripe that damage has already destroyed, and a damaged block that `load` works around is neither reported nor mended. A write that the power tore stays torn if the restart has another journal. A `scrub` would find all three.
- **Could anyone hostile choose the data that's stored?** We assume not. A volume's id is a fast 64-bit hash, and it's easy to craft other data of the same size with the same id. Storing that overwrites the first volume, which then loads as the wrong bytes, with no error. A cryptographic hash would stop it, but would slow `store` and give new ids to data that's stored again.
- **Should `store` go on without a mooring that's down?** It fails, so one dead mooring stops all new readings in any layout that includes it. The alternative is to skip that mooring, which leaves those stripes a block short until a repair.

## Rules that must always hold
1. What I read back, and every block that's rebuilt, is byte for byte what was written.
2. If the survivors can't determine my data, I'm told so, and no drive is written to. If they can, I get it back.
3. A repair that's cut off at any step and restarted leaves the same contents as one that was left alone.
4. One lost block is rebuilt from its own group alone.
5. No battery is wasted: a repair makes the fewest remote reads that the planner can find, and doesn't fetch again a block that's in its journal.
6. No remote read goes uncounted, and a repair's count outlasts a loss of power.
7. Losing one drive never costs a stripe more than one block.

## Other rules that a user would notice
- A block whose group is otherwise readable, and which is its stripe's only loss, is rebuilt from that group even where other blocks would be cheaper.
- A repair finds missing blocks by asking each drive for its inventory. It only finds a damaged block if a plan happens to read it, and then it mends that too. It doesn't scrub.
- Only fetches of blocks count as remote reads, including those that fail. Inventories and writes don't.
- A large `store` writes a batch of stripes to one drive after another, so one that fails may have written no stripe in full.
- A mooring that doesn't answer stops a `store`, a `repair` or a `salvage`. The last two go on without it once it's in the station's `offline`. `load` works around it unasked, and leaves it alone until a stripe can't do without it.
- Before a call gives up on a stripe, it asks once more for each block that was asked for and came damaged, or didn't come. `load` then says `:unreachable` only if the blocks of the moorings that didn't answer might be enough.
- A timeout or a malformed answer counts as `:unreachable` from a drive, and as `:journal_failed` from the journal. A call whose task is canceled fails with `:canceled` at its next use of a port, and can be made again.
- `:undetermined` is about the moorings that aren't `offline`. It lists every stripe that the inventories and the journal show to be hopeless, or else the first that turns out to be. For `load` it's always the first.
- The zeros that pad the last stripe count as survivors, and are never fetched.
- A repair that's refused keeps its work in the journal for the next try. One that succeeds leaves only its count of reads, and anything that's about an offline mooring.
- For a stripe that it abandons, `salvage` only keeps a note of which blocks are damaged, and any block in the journal that may be the only copy. So if that stripe can be rebuilt later, its other blocks are fetched again.
- Drives and journals that an earlier version wrote still open.
- The journal's count covers all repairs of a volume, and is never reset. The reads of a `load` are only on the station's meter.
- A damaged journal never puts wrong bytes on a drive. It can cost repeated reads and part of the count. If its entries vanish just after a torn write to a drive, that block stays damaged until a plan reads it.
