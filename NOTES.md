# Notes

## Open questions about the spec
- **Does one hopeless stripe stop the whole repair?** The spec says that the package "overwrites nothing" when the survivors can't determine the data. We take that at its word, so `repair` writes to no drive at all. A caller who wants the other stripes mended has to ask, by calling `salvage`.
- **Fewest reads, or least battery?** They can differ when links have different costs. The spec asks for few remote reads, so the count comes first, and battery settles ties.

## Rules that must always hold
1. What I read back, and every block that's rebuilt, is byte for byte what was written.
2. If the survivors can't determine my data, I'm told so, and no drive is written to. If they can, I get it back.
3. A repair that's cut off at any step and restarted leaves the same contents as one that was left alone.
4. One lost block is rebuilt from its own group alone.
5. No battery is wasted: a repair makes the fewest remote reads that the planner can find, and doesn't fetch again a block that it has saved.
6. No remote read goes uncounted, even if the power fails.
7. Losing one drive never costs a stripe more than one block.
