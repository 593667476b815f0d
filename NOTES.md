# Notes

## Open questions about the spec
None.

## Rules that must always hold
1. Every differing bit belongs to exactly one category, and the total matches a plain comparison.
2. Between two rewrites, a bit belongs to at most one single, cluster or stuck event. So a flip that
   persists counts once, even if a faulty readout hides it for a while.
3. A bit is called stuck only after it has survived a rewrite, and then none of its sightings is a flip,
   not even the earlier ones.
4. Flips are one event only if they appeared together in neighboring physical cells, whatever their
   addresses are.
5. A long run is never counted as flips, and is no evidence either way of whether a bit is stuck.
6. A missing or cut-off dump, a plan with two `read` lines of the same name, or a map that puts two bits
   in one cell gives an error and no counts.
7. A plan or a map gives the same report, or the same message with the same line number, whether its
   lines end in LF, CR LF or CR.
8. No event is counted under beam twice in a plan, or in cells that its test's exposure leaves out.
9. Fluence and target lines change no listed event, and nothing in the table of categories. A target
   that covers the whole memory changes no figure.
10. A cross-section lies between its limits.
11. A test's exposure is never more than its fluence times its target's bits.

## Other rules
Stuck bits
- A bit can survive the write that starts the next test, so a later test can change an earlier one's
  counts.
- A write of a bit's own wrong value neither clears it nor shows that it's stuck. A bit that reads 1
  under patterns 00, ff and 00 is stuck, and one that's wrong under both 00 and ff is two flips.
- In the table of categories, a stuck bit is counted once in each test in which it differs, and again if
  it recovers and sticks under a later write.
- A stuck bit is never part of a cluster, and doesn't join the flips on either side of it.

Runs
- A run takes every byte from its first to its last. So it takes a real flip there, and hides even the
  bytes that match from the exposure. A flip that it hides from the start is dated by the first read
  that shows it.
- A run is a new event in each read that has it, so a dead row that's long enough to be a run is a
  readout fault in every read, and not stuck bits.

The report
- Events are listed by category, then by read, and then by bank, row and column, or for runs by address.

The plan and the map
- A fluence has digits on both sides of any point, and no sign but its exponent's. Its range is checked
  as it's written, before any rounding, so 100000000000000000001 is refused.
- A target's addresses may have any number of leading zeros, and `0X` is refused. A faulty target is
  refused even in a test with no fluence.
- Of a plan's faulty lines, the first is reported, and a repeated `read` is at fault where it repeats.
  No dump is opened until the whole plan has been accepted, so a bad path or file is reported later.
- Test names are unique. A file's name has no `.` or `..` part, and no link may lead out of the folder.
- A memory has at most 256 TiB. Its size needn't be a power of two, and K, M and G are powers of 1,024.
- A map can describe interleaving, scrambling and mirroring, but not a few remapped spare rows.

Files
- A dump or a pattern file that's replaced by a rename while the program runs is either read as it was
  or refused.
- Under a low limit on open files, fewer cores are used.
