# Reviews
All six bugs below have since been fixed, and a range now asks again. The owner has settled the other questions as things work today.

## 2027-01-06, at 79591f7
Two bugs. In both, `repair` and `salvage` delete the only copy of a block from the journal, so data that could have been rebuilt is lost for good. I saw no wrong bytes, panic or hang.

The cases use the default code, 18 moorings, blocks of 16 bytes, byte i = i % 251, and a ship as the station.

### Bug 1: after a power cut, a repair or a salvage refuses a stripe that the journal could rebuild, and deletes the blocks that would have saved it
**Input.**
1. Store 384 bytes, and lose drive 1.
2. Call `herd.cut_power(34, :before)` and `repair`, which fails. Restore the power. The journal has stripe 0's rebuilt block, and three of the four survivors that were fetched for it.
3. Lose drives 0, 2, 3 and 4.
4. Call `repair` or `salvage`.

**Right answer.** Everything is rebuilt, since the drives and the journal together determine it: a `scrub` in place of step 4 mends 10 blocks, and `load` then gives all 384 bytes. NOTES.md's rule 2 says "If they can, I get it back", and NOTES.md also says that `salvage` keeps "any block in the journal that may be the only copy".

**What it did.** `repair` fails as `:undetermined` for one stripe. `salvage` writes 5 blocks and abandons stripe 0. Either removes stripe 0's three survivors from the journal, so a scrub afterward calls stripe 0 hopeless, and `load` fails. With 576 bytes stored, stripe 0 is lost in this way for every cut from 32 to 39 steps.

### Bug 2: a repair or a salvage that succeeds deletes the journal's copies of an offline mooring's blocks
**Input.**
1. Store 576 bytes. Scrub pass 1 with an allowance of 4, which reads stripe 0 from moorings 0 to 3.
2. Put moorings 0 to 3 in `offline`, and finish the pass. It keeps those four blocks in the journal, as rule 12 asks.
3. With the same four offline, call `repair` or `salvage`. It has nothing to do, and writes 0 blocks.
4. The four moorings come back with empty drives. Call `repair`, with none offline.

**Right answer.** Step 4 writes 12 blocks and `load` gives all 576 bytes, as happens if step 3 is left out or is another scrub. A call that rebuilds nothing shouldn't cost data, and NOTES.md says that a repair that succeeds leaves "anything that's about an offline mooring".

**What it did.** Step 3 removes the four blocks without a word. Step 4 and `load` then fail as `:undetermined` for one stripe.

It needs no scrub. Store 192 bytes, lose drive 1, and cut a repair off with `cut_power(30, :before)`. Finish it with 0, 2, 3 and 4 offline, and then bring those back empty: the stripe is lost. Without the call while they were offline, a repair writes 5 blocks and all is well.

### Known gaps, for the owner to decide
README.md or NOTES.md names each of these. I tried them, and each could hurt.
- **Should `repair` succeed while a stripe is known to be lost?** Store 576 bytes, damage stripe 0 on moorings 0 to 3, and lose drive 10. `repair` returns 3, and `load` fails. Even after a scrub with the same journal has called stripe 0 hopeless, `repair` returns 0 with no warning.
- **Is a volume's id strong enough?** Store the 576 bytes, and then a copy with byte 0 set to 77 and bytes 32 to 39 set to 149, 113, 16, 229, 48, 139, 242, 227. Both get the same `Volume`, and the first then loads as other bytes, with no error. Working that out took three lines.
- **Should a range ask again?** This is NOTES.md's open question. With drives 1 to 3 lost and the first read garbled, start 0 and count 32 fail with "too few blocks survive in 1 stripe". That's the same error as for data that's gone for good, though the next call succeeds, and so does `load` over the same link.
- **Should a repair notice a torn block without its journal?** If the power fails during a write to a drive and the journal is then wiped, the next `repair` returns 0 and leaves half a block there. A scrub mends it.

### What else I tried
- 100,000 random histories of 40 steps in small codes, against separate linear algebra. They mixed lost drives, damage, offline and silent moorings, link costs, rotten journal entries, power cuts, repairs, salvages, scrubs and ranges, with empty, all-zero and padded data. No write or range was wrong, nothing was read from an offline mooring, and nothing was refused that the drives alone determined.
- 300 MB in eight layouts, with up to 256 blocks in a stripe, 5,000 moorings and 200 lost drives. Every store, repair and scrub took under 2 s, and a 100-byte range took at most 0.3 ms in the default code. The one slow call was `load` with 127 data blocks, 127 global parities and 100 lost drives: 15 s, where `repair` took 1.6 s.
- Each one-bit flip of a saved `Volume`. None loaded any data or wrote to a drive.
- Damaged padding, which a scrub doesn't report. It did no harm.

## 2027-01-06, second review, at d06b0f5
Four more bugs. The code is the same as in the review above, so its two are still open. I saw no wrong bytes or panic.

The cases use that review's setup, unless they say otherwise. I called the package from a separate project.

### Bug 3: if a second drive is lost while a repair has filled the journal, nothing can be rebuilt any more
**Input.** Blocks have 512 bytes. The journal refuses any save that would take it past 10,400 bytes, which is the room that tests/room.tests gives for one stripe.
1. Store 245,760 bytes (40 stripes), and lose drive 0.
2. Call `repair`, which runs out of room and fails as `:journal_failed`.
3. Lose drive 9.
4. Call `salvage`.

**Right answer.** It writes all 80 blocks, as it does in the same room if the journal is wiped first. README.md says that `salvage` "only needs room for about one stripe, and can take over from a `repair` that ran out", and NOTES.md's rule 2 says "If they can, I get it back".

**What it did.** `salvage` fails as `:journal_failed`, with no read and no write. So does every later `salvage`, `repair` and `scrub`, so both drives stay empty, and the error looks like a broken journal. That happened in all 1,683 cases that I tried, with any second drive and from 10,400 to 20,000 bytes of room. It also happens if step 3 puts mooring 0 in `offline`. One way out, which nothing mentions, is to salvage once with mooring 9 in `offline`.

### Bug 4: a scrub calls a stripe hopeless, and leaves it unmended, after another station has repaired it
**Input.**
1. Store 576 bytes, and lose drives 0 and 1.
2. Scrub pass 1 with an allowance of 1.
3. Call `repair` from another station, with its own journal. It writes 6 blocks, and the drives are whole.
4. Lose drives 3 and 4.
5. Finish pass 1, with the first journal.

**Right answer.** No stripe is hopeless, and drives 3 and 4 are mended, as happens if step 3 shares the scrub's journal. Stripe 0 has lost only two blocks, and `load` gives all 576 bytes. README.md allows two stations "each with its own journal", and NOTES.md says that before a scrub calls a stripe hopeless, "it goes back for the blocks that a repair has written since it passed them".

**What it did.** The finished report has `hopeless: [0]`, and stripe 0's blocks on drives 3 and 4 stay missing. If drives 0 and 1 are then lost again, `load` fails, where with the shared journal it succeeds.

It needs no second station. Empty drives 0 to 3, scrub with an allowance of 1, put the original drives back, and finish the pass. Every block is sound, and stripe 0 is reported as hopeless.

### Bug 5: one flipped bit in the journal makes a scrub delete four sound blocks that are the only copies
**Input.**
1. Store 384 bytes, and lose drive 1.
2. Call `herd.cut_power(37, :before)` and `repair`, which fails. Restore the power. The journal has the four survivors that were fetched for stripe 1.
3. Flip the low bit of byte 5 in the journal's entry whose name ends in `sheet-1`, which holds no block.
4. Lose drives 2, 3, 4 and 5, and scrub.

**Right answer.** It mends 10 blocks and `load` gives all 384 bytes. That's what happens without step 3, and even if `sheet-0` is damaged as well. Rule 12 says "A scrub never discards a block in the journal that may be the only copy", and NOTES.md doesn't list lost data among the costs of a damaged journal.

**What it did.** It removes the four blocks, mends 5, and calls stripe 1 hopeless. A second pass does no better, and `load` fails as `:undetermined`.

### Bug 6: a scrub reports a block as mended that it never wrote
**Input.**
1. Store 192 bytes, and damage stripe 0 on mooring 0. Scrub pass 1 with an allowance of 2, which finds the damage.
2. Call `herd.cut_power(110, :before)`, and carry on with mooring 0 in `offline`. The call fails at its last step.
3. Restore the power, and finish the pass with none offline.

**Right answer.** Either the block is written, or the report has `mended: 0`, as it does without the cut.

**What it did.** The finished report has one block damaged and `mended: 1`, but no drive was written to, and the block is still damaged. Only a cut at that one step does it, and a later `repair` writes the block.

### For the owner to decide
- **Should a repair finish if every run is short?** With 382 stripes, drive 3 lost and the power cut after 400 steps of each run, `repair` had written nothing after 2,000 runs. The steps that a restart takes before it does anything new grow with the work already done. `salvage` finishes in 14 such runs, and `repair` in 7 runs of 1,000 steps.
- **Should one dropped read stop a repair?** NOTES.md says that it does. With 300 MB in blocks of 1 KB on 24 moorings, one lost drive and a link that drops one read in ten, `repair` needed 7,434 calls and 93 s, and `salvage` 33 s. Over a sound link a salvage takes about 0.1 s, and so does that repair with blocks of 64 KB.

### What else I tried
- The planner and `Code.rebuild` by themselves, for every set of up to six losses in the default code, with random link costs up to the largest, and with local, absent and fetched blocks. In 134,292 cases, against separate algebra and a search of every set of reads, each refusal and rebuilt block was right. Each plan was the cheapest, apart from five where NOTES.md prefers a single loss's group.
- 100,000 repairs, salvages and scrubs with up to eight power cuts, beside another volume's unfinished repair in the same herd and journal. Torn saves left garbage, zeros, the old entry or a mix, and lists came shuffled, with repeated and unknown stripes in the inventories. The drives, the reports and the count were right, and the other volume's entries were untouched.
- 300 MB in codes of 18 to 121 blocks: loads over a link that drops or garbles 1% of reads, and loads, salvages and scrubs with scattered damage and uneven link costs. None took 2 s, and a pass split over about 400 nights took under 4 s in all.
