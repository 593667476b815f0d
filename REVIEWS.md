# Reviews

## 2027-01-08, at 8f68271
**No bug found.** The program did what SPEC.md, README.md and NOTES.md say in every case tried.

### What was tried
- A separate model in Python matched the whole report on 11,000 random campaigns. They had scrambled
  maps, targets, fluence, runs and flips at the edges of real pieces, pattern files, writes with no
  read, mixed line ends, and the extremes of `--reach`, `--run` and `--gap`.
- About 110 odd targets, fluences, patterns, names, maps, options and paths, with links, pipes, and
  files of the wrong size or encoding. Each was read rightly or refused with exit 2.
- A dump cut short, changed, removed or replaced during a run, and a pattern file changed, also with
  only 12 descriptors. Each was refused or read as it was. A full or closed output gives exit 3.
- Large input: an 8 GiB memory with a target above 4 GiB, 8 million flips under five maps and four
  reaches, 60,000 tests and a million fluence lines. The slowest was 131,000 flips followed by 30,000
  dead reads, at 22 s.

### For the owner to decide
These follow the written rules, but could mislead or hurt, and none gives a warning. A `/` ends a line.
Cases 1 to 5 use the map `size 8 / row a2..a0 / column b2..b0`, and a dump matches its pattern except
where it's said not to.

1. **README.md's advice to read after each write, before any fluence, drops stuck bits from the
   cross-section.** A cell that the beam sticks at the value it holds first shows after a later write.
   That's in the read before the fluence, so it isn't under beam. It could be about half of all stuck
   bits. Take `test t / write 00 / fluence 1e6 / read a / write ff / read b / fluence 1e6 / read c /
   write ff / read d`, where byte 0 is `fe` in b, c and d. The bit is listed as stuck, but under beam
   `stuck` is 0. Without `read b` it's 1, and would be 1 even if the chip came with that defect.
   Should a stuck bit count if there was fluence since it was last seen to work?
2. **"End a plan with a rewrite and a read" doesn't say which pattern.** With `test t / write 00 /
   fluence 1e6 / read a / write ff / read b`, a bit that's stuck at 1 is counted as a single flip.
   Only a rewrite of the same pattern can tell. Should README.md say so?
3. **A cluster across a target's edge isn't counted at all** (NOTES.md's open question). With `test t /
   target 0x0 0x3 / write 00 / fluence 1e6 / read a`, and `01` in bytes 1 to 4, every count under beam
   is 0, though three flips are in the target.
4. **One missed sighting counts a flip twice under beam,** even with no more fluence. With `test t /
   write 00 / fluence 1e6 / read a / read b / read c`, and `01` in byte 0 of a and c, `single` is 2. A
   dead readout that gives all zeros under pattern 00 would so double every flip before it.
5. **A stuck bit that's first seen outside a target counts in no test,** even if the next test aims
   at it. With `test t / target 0x4 0x7 / write 00 / fluence 1e6 / read a / test u / write 00 /
   fluence 1e6 / read b`, and `01` in byte 0 of both, `stuck` is 0 under beam in both. Only NOTES.md
   says so.
6. **A stuck address line takes gigabytes, which README.md's figures for memory don't mention.** With
   a5 stuck low under a pseudorandom pattern, every other 32 bytes is a run. 32 dumps of 256 MiB gave
   134 million runs and took 5.3 GB, even with `--counts`. That grows with each read.

The limits that README.md already gives are as it says, and can each skew a cross-section:
- A link to a dump that's read after a rewrite turns its flips into stuck bits.
- Two flips of one cell pass for a stuck bit, even with a read under the opposite pattern between.
- A stuck data line under a pseudorandom pattern gave 524,710 events under beam in 16 MiB.
- A flip that a run hid before the beam is under beam, and a pair that a run half hid is two singles.
- `--csv` writes names such as `-40C` and `=1+1` unguarded.
