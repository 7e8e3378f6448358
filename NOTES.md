# Notes

## Open questions about the spec
- **How is a swap written?** When ranges wait for each other, as when (1) and (2) trade places, no
  order of single ranges avoids a clash. They share one instruction, "by simultaneously
  redesignating …", which counts as one step. Going through a temporary designation would be longer.
  Every other instruction has exactly one range.
- **What does it mean to mark a provision as inserted?** The outline is taken to be the law as it
  stands, so the drafter finds a neighbor and types the heading of a new provision before or after it.

## Rules that must always hold
1. Carrying out the instructions in order never gives two provisions the same designation.
2. After the last instruction, every provision has exactly the designation that I intended.
3. No instruction mixes levels.
4. Two changes share a range exactly when their old and new designations are both consecutive, so no
   two ranges could be merged, and no range names a provision that doesn't change.
5. A provision that an instruction cites as the parent still has that designation at that step.
6. Every provision whose designation changes is listed, with its heading and both designations.
