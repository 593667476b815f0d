# Reviews

## 2027-01-08, at 8f68271
**No bug found.** The program did what SPEC.md, README.md and NOTES.md say in every case tried.

### What was tried
- A separate model in Python matched the whole report on 11,000 random campaigns. They had scrambled
  maps, targets, fluence, runs and flips at the edges of real pieces, pattern files, writes with no
  read, mixed line ends, and the extremes of `--reach`, `--run` and `--gap`.
- About 110 odd targets, fluences, patterns, names, maps, options and paths, with links, pipes, and
  files of the wrong size or encoding. Each was read rightly or refused with exit 2.
- A dump cut short, changed, removed or replaced during a run, and a pattern file changed, also with
  only 12 descriptors. Each was refused or read as it was. A full or closed output gives exit 3.
- Large input: an 8 GiB memory with a target above 4 GiB, 8 million flips under five maps and four
  reaches, 60,000 tests and a million fluence lines. The slowest was 131,000 flips followed by 30,000
  dead reads, at 22 s.

### For the owner to decide
These follow the written rules, but could mislead or hurt, and none gives a warning. A `/` ends a line.
Cases 1 to 5 use the map `size 8 / row a2..a0 / column b2..b0`, and a dump matches its pattern except
where it's said not to.

1. **README.md's advice to read after each write, before any fluence, drops stuck bits from the
   cross-section.** A cell that the beam sticks at the value it holds first shows after a later write.
   That's in the read before the fluence, so it isn't under beam. It could be about half of all stuck
   bits. Take `test t / write 00 / fluence 1e6 / read a / write ff / read b / fluence 1e6 / read c /
   write ff / read d`, where byte 0 is `fe` in b, c and d. The bit is listed as stuck, but under beam
   `stuck` is 0. Without `read b` it's 1, and would be 1 even if the chip came with that defect.
   Should a stuck bit count if there was fluence since it was last seen to work?
2. **"End a plan with a rewrite and a read" doesn't say which pattern.** With `test t / write 00 /
   fluence 1e6 / read a / write ff / read b`, a bit that's stuck at 1 is counted as a single flip.
   Only a rewrite of the same pattern can tell. Should README.md say so?
3. **A cluster across a target's edge isn't counted at all** (NOTES.md's open question). With `test t /
   target 0x0 0x3 / write 00 / fluence 1e6 / read a`, and `01` in bytes 1 to 4, every count under beam
   is 0, though three flips are in the target.
4. **One missed sighting counts a flip twice under beam,** even with no more fluence. With `test t /
   write 00 / fluence 1e6 / read a / read b / read c`, and `01` in byte 0 of a and c, `single` is 2. A
   dead readout that gives all zeros under pattern 00 would so double every flip before it.
5. **A stuck bit that's first seen outside a target counts in no test,** even if the next test aims
   at it. With `test t / target 0x4 0x7 / write 00 / fluence 1e6 / read a / test u / write 00 /
   fluence 1e6 / read b`, and `01` in byte 0 of both, `stuck` is 0 under beam in both. Only NOTES.md
   says so.
6. **A stuck address line takes gigabytes, which README.md's figures for memory don't mention.** With
   a5 stuck low under a pseudorandom pattern, every other 32 bytes is a run. 32 dumps of 256 MiB gave
   134 million runs and took 5.3 GB, even with `--counts`. That grows with each read.

The limits that README.md already gives are as it says, and can each skew a cross-section:
- A link to a dump that's read after a rewrite turns its flips into stuck bits.
- Two flips of one cell pass for a stuck bit, even with a read under the opposite pattern between.
- A stuck data line under a pseudorandom pattern gave 524,710 events under beam in 16 MiB.
- A flip that a run hid before the beam is under beam, and a pair that a run half hid is two singles.
- `--csv` writes names such as `-40C` and `=1+1` unguarded.

## 2027-01-08, at 448e950
**No bug found.** This second review looked where the one above didn't.

### What was tried
- A new model in Python, which follows each cell by itself, matched the whole report on 2,220 random
  campaigns, on 1 to 64 cores. They had patterns around 16 KiB long and longer than the memory, gaps
  around a SIMD block's size, and banks, rows and columns of any width. 120 could have thousands of
  reads or writes, with a bit wrong in up to 9,996 reads. 100 ran under valgrind, which has no AVX-512.
- Known answers. Over 2,000 simulated tests with one true cross-section, the mean was within 0.1% of
  it, and the limits held it in 96%. With 0.1% and 1% of the bits flipped at random, chance pairs gave
  33 and 3,290, against 40 and 3,150 clusters.
- About 100 odd fluences, sizes, Unicode names, spellings of paths, orders of options and process
  limits. Each was read rightly or refused with exit 2. A slow, nonblocking pipe got the whole report
  while the program was stopped and resumed, and a limit on the output's size gave exit 3.
- Large input: a 64 GiB memory with banks, rows and columns of 12 digits, dead lines at four strides,
  and 20,000 flips followed by 60,000 rewrites. The slowest took 11 s. The benchmark's report is the
  same on 1, 3, 64 and 256 cores, and README.md's two sample reports are exact.

### For the owner to decide
These follow the written rules, but could mislead, and none gives a warning. A `/` ends a line. Cases
2 to 5 use the map `size 64 / row a5..a4 / column b2..b0 a3..a0`, and a dump matches its pattern except
where it's said not to.

1. **With the default options, crowded real flips become readout faults, and the cross-section comes
   out low.** README.md gives that risk only for `--gap 255`. Take 1 MiB with `row a19..a8 / column
   b2..b0 a7..a0`, the plan `test t / write 00 / fluence 1e6 / read a`, and hits at random bits. The
   runs take the most crowded bytes, so leaving them out of the exposure doesn't make up for it. Should
   README.md say to rewrite before about 1% of the bits have flipped?

   | Hits per bit | Readout faults, all false | `bits` cm²/bit | True value |
   |-|-|-|-|
   | 0.01 | 1 | 9.90e-09 | 1e-08 |
   | 0.02 | 275 | 1.93e-08 | 2e-08 |
   | 0.03 | 2,936 | 2.58e-08 | 3e-08 |
   | 0.05 | 7,596 | 2.78e-08 | 5e-08 |

2. **A stuck bit can be charged to the wrong beam.** Take `test t / write 00 / fluence 1e9 / read a /
   test u / write ff / fluence 1e3 / read b / write ff / read c`, where byte 0 is `fe` in b and c. Test
   t can't show a cell that it stuck at 0, so u counts it, over an exposure a million times smaller.
   Fluence that no read follows does the same within a test. With `test t / write 00 / read a / fluence
   1e9 / write 00 / fluence 1e3 / read b / write 00 / read c`, and `01` in byte 0 of b and c, `stuck` is
   1 over the exposure of just the 1e3. Decide this together with the first review's case 1.
3. **A cluster that's 16 bytes wide is a readout fault, even if it lasts until the rewrite.** With `test
   t / write 00 / fluence 1e6 / read a / read b / write 00 / read c`, and `01` in bytes 0 to 15 of a and
   b, there are two readout faults, and every count under beam is 0. Those are 16 cells side by side.
   With 15 bytes it's one cluster. So the widest strikes are missing from the cluster sizes.
4. **One garbled bus word is counted under beam, even if the next read shows that the cells were right.**
   With `test t / write 00 / fluence 1e6 / read a / read b`, and `ff` in bytes 0 to 7 of a alone, there
   are 8 clusters and 64 bits under beam. Should flips that vanish with no rewrite be shown apart?
5. **A run can turn two flips into a stuck bit, though NOTES.md's rule 5 says that a run "never makes a
   bit stuck".** Take `test t / write 00 / fluence 1e6 / read a / write 00 / read b / fluence 1e6 /
   read c`, with `01` in byte 0 of a and c. If b is clean, that's two singles. If b is all `ff`, it's one
   stuck bit. A bit that's really stuck would give the same dumps, and README.md's limit on two flips of
   one cell covers it, so this isn't listed as a bug. Should rule 5 say that a run is no evidence either
   way?
6. **A stuck bit takes memory again for each test that sees it.** 5,000 stuck bits in 256 KiB, through
   5,000 tests of one read each, took 1.3 GB with `--csv`. README.md's figures speak only of flips.
