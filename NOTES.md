# Notes

## Open questions about the spec
- **What does the supplied map look like?** The spec gives no format. Here a map says how the address
  lines are wired: each bit of a bank, a row and a column is an XOR of address bits. That covers
  interleaving, scrambling and mirroring, but not a few remapped spare rows.
- **Was a stuck bit a flip before it survived a rewrite?** Here it wasn't. Once it has survived one,
  its earlier sightings are stuck too, so that it doesn't inflate the count of flips.
- **Are the tests independent?** Here the tests of one plan ran in order on one chip, so a bit can
  survive the write that starts the next test, and a later test can change an earlier one's counts.
- **How long is a long run?** Here it's 16 differing bytes in address order, with at most 7 matching
  bytes between one and the next, which catches a bad data line on a 64-bit bus.
- **Which flips are neighbors?** Here, those that first show in the same read, and whose cells touch
  at a side or a corner in one bank.

## Rules that must always hold
1. Every differing bit belongs to exactly one category, and the total matches a plain comparison.
2. A flip that persists between rewrites counts once, even if a faulty readout hides it for a while.
3. A bit is called stuck only after it has survived a rewrite, and one that has is never a flip.
4. Flips are one event only if they appeared together in neighboring physical cells, whatever their
   addresses are.
5. A faulty readout is never counted as flips, and never makes a bit stuck.
6. A missing or cut-off dump, or a map that puts two bits in one cell, gives an error and no counts.
