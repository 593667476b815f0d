# Notes

## Open questions about the spec
None.

## Rules that must always hold
1. Every differing bit belongs to exactly one category, and the total matches a plain comparison.
2. A flip that persists between rewrites counts once, even if a faulty readout hides it for a while.
3. A bit is called stuck only after it has survived a rewrite, and then none of its sightings is a flip.
4. Flips are one event only if they appeared together in neighboring physical cells, whatever their
   addresses are.
5. A long run is never counted as flips, and is no evidence either way of whether a bit is stuck.
6. A missing or cut-off dump, or a map that puts two bits in one cell, gives an error and no counts.
7. No plan that's accepted has two `read` lines with the same name.
8. A plan or a map gives the same report, or the same message, whether its lines end in LF, CR LF or CR.
9. No event is counted under beam twice in a plan, or in cells that its test's exposure leaves out.
10. Fluence lines change no listed event, and nothing in the table of categories.
11. A cross-section lies between its limits.
12. A test's exposure is never more than its fluence times its target's bits.
13. A target changes no listed event and nothing in the table of categories. One that covers the whole
    memory changes no figure.
14. Between two rewrites, a bit belongs to at most one single, cluster or stuck event.

## Other rules
- A map says how the address lines are wired: each bit of a bank, a row and a column is an XOR of
  address bits. That covers interleaving, scrambling and mirroring, but not a few remapped spare rows.
- Once a bit has survived a rewrite, its earlier sightings are stuck too, so that it doesn't inflate
  the count of flips.
- The tests of one plan ran in order on one chip, so a bit can survive the write that starts the next
  test, and a later test can change an earlier one's counts.
- By default, a long run is 16 differing bytes in address order, with at most 7 matching bytes between
  one and the next. A wider gap isn't the default, since it would take crowded real flips for a run.
- Flips are neighbors if they first show in the same read, and their cells touch at a side or a corner
  in one bank. `--reach` changes how near they have to be.
- A stuck bit that recovers, and sticks again under a later write, is listed and counted twice.
- A write of a bit's own wrong value neither clears it nor shows that it's stuck. A bit that reads 1
  under patterns 00, ff and 00 is stuck, and one that's wrong under both 00 and ff is two flips.
- In the table of categories, a stuck bit is counted once in each test in which it differs.
- A stuck bit is never part of a cluster, and doesn't join the flips on either side of it.
- A run takes every differing bit from its first byte to its last, even a real flip, and says nothing
  about the cells there. A flip that it hides from the start is dated by the first read that shows it.
- A run is a new event in each read that has it, so a dead row that's long enough to be a run is a
  readout fault in every read, and not stuck bits.
- Events are listed by category, then by read, and then by bank, row and column, or for runs by address.
- A fluence has digits on both sides of any point, and no sign but its exponent's. Its range is checked
  as it's written, before any rounding, so 100000000000000000001 is refused.
- A run leaves every byte from its first to its last out of the exposure, even those that match, unless
  another read after the fluence line, and under the same write, shows them.
- Once a write has had fluence, the new events of all its later reads are under beam, even if no more
  fluence came between those reads.
- A target's addresses may have any number of leading zeros, and `0X` is refused. A faulty target is
  refused even in a test with no fluence.
- With no fluence in any test, `--csv` prints just its first line.
- The line numbers in messages count an LF, a CR LF and a bare CR as one line end each.
- Of a plan's faulty lines, the first is reported, and a repeated `read` is at fault where it repeats.
  No dump is opened until the whole plan has been accepted, so a bad path or file is reported later.
- Test names are unique. A file's name has no `.` or `..` part, and no link may lead out of the folder.
- All the dumps and pattern files are read side by side, so one whose size or modification time changes
  before the last has been read is an error. One that's replaced by a rename is either read as it was
  or refused.
- Under a low limit on open files, fewer cores are used.
- A memory has at most 256 TiB. Its size needn't be a power of two, and K, M and G are powers of 1,024.
