# Reviews

## 2027-01-06, at 79591f7
Two bugs. In both, `repair` and `salvage` delete the only copy of a block from the journal, so data that could have been rebuilt is lost for good. I saw no wrong bytes, panic or hang.

The cases use the default code, 18 moorings, blocks of 16 bytes, byte i = i % 251, and a ship as the station.

### Bug 1: after a power cut, a repair or a salvage refuses a stripe that the journal could rebuild, and deletes the blocks that would have saved it
**Input.**
1. Store 384 bytes, and lose drive 1.
2. Call `herd.cut_power(34, :before)` and `repair`, which fails. Restore the power. The journal has stripe 0's rebuilt block, and three of the four survivors that were fetched for it.
3. Lose drives 0, 2, 3 and 4.
4. Call `repair` or `salvage`.

**Right answer.** Everything is rebuilt, since the drives and the journal together determine it: a `scrub` in place of step 4 mends 10 blocks, and `load` then gives all 384 bytes. NOTES.md's rule 2 says "If they can, I get it back", and NOTES.md also says that `salvage` keeps "any block in the journal that may be the only copy".

**What it did.** `repair` fails as `:undetermined` for one stripe. `salvage` writes 5 blocks and abandons stripe 0. Either removes stripe 0's three survivors from the journal, so a scrub afterward calls stripe 0 hopeless, and `load` fails. With 576 bytes stored, stripe 0 is lost in this way for every cut from 32 to 39 steps.

### Bug 2: a repair or a salvage that succeeds deletes the journal's copies of an offline mooring's blocks
**Input.**
1. Store 576 bytes. Scrub pass 1 with an allowance of 4, which reads stripe 0 from moorings 0 to 3.
2. Put moorings 0 to 3 in `offline`, and finish the pass. It keeps those four blocks in the journal, as rule 12 asks.
3. With the same four offline, call `repair` or `salvage`. It has nothing to do, and writes 0 blocks.
4. The four moorings come back with empty drives. Call `repair`, with none offline.

**Right answer.** Step 4 writes 12 blocks and `load` gives all 576 bytes, as happens if step 3 is left out or is another scrub. A call that rebuilds nothing shouldn't cost data, and NOTES.md says that a repair that succeeds leaves "anything that's about an offline mooring".

**What it did.** Step 3 removes the four blocks without a word. Step 4 and `load` then fail as `:undetermined` for one stripe.

It needs no scrub. Store 192 bytes, lose drive 1, and cut a repair off with `cut_power(30, :before)`. Finish it with 0, 2, 3 and 4 offline, and then bring those back empty: the stripe is lost. Without the call while they were offline, a repair writes 5 blocks and all is well.

### Known gaps, for the owner to decide
README.md or NOTES.md names each of these. I tried them, and each could hurt.
- **Should `repair` succeed while a stripe is known to be lost?** Store 576 bytes, damage stripe 0 on moorings 0 to 3, and lose drive 10. `repair` returns 3, and `load` fails. Even after a scrub with the same journal has called stripe 0 hopeless, `repair` returns 0 with no warning.
- **Is a volume's id strong enough?** Store the 576 bytes, and then a copy with byte 0 set to 77 and bytes 32 to 39 set to 149, 113, 16, 229, 48, 139, 242, 227. Both get the same `Volume`, and the first then loads as other bytes, with no error. Working that out took three lines.
- **Should a range ask again?** This is NOTES.md's open question. With drives 1 to 3 lost and the first read garbled, start 0 and count 32 fail with "too few blocks survive in 1 stripe". That's the same error as for data that's gone for good, though the next call succeeds, and so does `load` over the same link.
- **Should a repair notice a torn block without its journal?** If the power fails during a write to a drive and the journal is then wiped, the next `repair` returns 0 and leaves half a block there. A scrub mends it.

### What else I tried
- 100,000 random histories of 40 steps in small codes, against separate linear algebra. They mixed lost drives, damage, offline and silent moorings, link costs, rotten journal entries, power cuts, repairs, salvages, scrubs and ranges, with empty, all-zero and padded data. No write or range was wrong, nothing was read from an offline mooring, and nothing was refused that the drives alone determined.
- 300 MB in eight layouts, with up to 256 blocks in a stripe, 5,000 moorings and 200 lost drives. Every store, repair and scrub took under 2 s, and a 100-byte range took at most 0.3 ms in the default code. The one slow call was `load` with 127 data blocks, 127 global parities and 100 lost drives: 15 s, where `repair` took 1.6 s.
- Each one-bit flip of a saved `Volume`. None loaded any data or wrote to a drive.
- Damaged padding, which a scrub doesn't report. It did no harm.
