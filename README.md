# Memory Upset Sorter

`upsets` is a command for people who test memory chips under radiation. In such a test, you fill the
memory with a known pattern, put it in a particle beam, and read it back into files, called dumps.
`upsets` compares each dump with its pattern, and sorts every differing bit into one of four categories,
with counts for each test. If you give a test's fluence, which is the particles per cm², it also gives
the cross-sections, which say how easily a bit is upset.

| Category | What it is |
|-|-|
| single | A flipped bit with no flipped neighbor. It counts once, however many reads it lasts. |
| cluster | Flips that first show in the same read, in neighboring physical cells. |
| stuck | A bit that had the same wrong value before and after a rewrite. |
| readout | A long run of differing bytes in address order, which suggests a faulty readout. |

If a bit is wrong in two reads under one write, it's one event, whatever the reads between them show and
whatever fluence came. That goes for stuck bits too. Any other read that shows its other value ends the
event.

## Running it
The program takes a [map](#the-map) from addresses to physical cells, and a folder that has the dumps
and a [plan](#the-plan) of what was done. This builds it, and runs it on the example:

    stet build -o tmp/upsets
    tmp/upsets example/chip.map example

```
test protons: 1 write, 2 reads
  single in p1.bin: 0x2a.3 is 1 at bank 0 row 10 column 14, wrong in 2 reads
  single in p2.bin: 0x91.0 is 1 at bank 1 row 4 column 1, wrong in 1 read
  stuck in p1.bin: 0xc4.1 is 1 at bank 1 row 17 column 4, wrong in 2 reads
  category  events  bits  differing
  single         2     2          3
  cluster        0     0          0
  stuck          1     1          2
  readout        0     0          0
  total                           5

test heavy ions: 1 write, 2 reads
  cluster in h1.bin: 3 bits
    0x50.4 is 1 at bank 0 row 20 column 16, wrong in 2 reads
    0x51.4 is 1 at bank 0 row 20 column 17, wrong in 2 reads
    0x55.4 is 1 at bank 0 row 21 column 17, wrong in 2 reads
  stuck in h1.bin: 0xc4.1 is 1 at bank 1 row 17 column 4, wrong in 2 reads
  readout in h2.bin: 0x80 to 0x9f, 256 bits in 32 bytes
  category  events  bits  differing
  single         0     0          0
  cluster        1     3          6
  stuck          1     1          2
  readout        1   256        256
  total                         264
  fluence 3.00e+06, exposure 5.89e+09
  under beam  count   cm2/bit       low      high
  single          0  0.00e+00  0.00e+00  6.27e-10
  cluster         1  1.70e-10  4.30e-12  9.46e-10
  events          1  1.70e-10  4.30e-12  9.46e-10
  bits            3  5.10e-10         -         -
  stuck           0  0.00e+00  0.00e+00  6.27e-10
  cluster sizes: 1 of 3 bits
  chance pairs: 1.17e-02

differing bits in all tests: 269
```

`0x2a.3` is bit 3 of the byte at 0x2a, where bit 0 is the least significant, and each event names the
dump in which its test first saw it. `bits` counts a bit once for each event. `differing` counts it
once for each read, so its total is what a plain comparison gives.

| Option | Default | Meaning |
|-|-|-|
| `--counts` | | Print only the counts, and not each event. |
| `--csv` | | Print only the cross-sections, for a spreadsheet. |
| `--reach N` | 1 | Flips at most N rows and N columns apart in one bank are neighbors. |
| `--run N` | 16 | A readout fault has at least N differing bytes, |
| `--gap N` | 7 | with at most N matching bytes between one and the next. |

It exits with 0 after a report, 2 for a bad option or input, and 3 if the report couldn't be written.
A closed pipe, as with `| head`, ends it with 141.

Read [the limits](#limits) before you plan a test, since some of them skew a cross-section with no
warning.

## The plan
plan.txt lists what was done to one chip, in order, as in [example/plan.txt](example/plan.txt). In it
and in the map, a line that begins with `#` is a comment. A line ends at LF, at CR LF or at a CR alone,
and at nothing else. One file may mix them.

| Line | Meaning |
|-|-|
| `test NAME` | Starts a test, which has to write first, and to read at least once. |
| `target FIRST LAST` | The test's beam was aimed at just these bytes, from the first to the last. |
| `write 55aa` | The memory was filled with these bytes, repeated from address 0. |
| `write-file FILE` | The memory was filled with this file, such as a pseudorandom pattern. |
| `fluence F` | F particles per cm² arrived here, after the test's first write. Several add up. |
| `read FILE` | The memory was read into this file. |

Each file is inside the plan's folder, and has the raw bytes of the whole memory.

A plan is refused if two `read` lines give exactly the same name, even in different tests. `write-file`
may name one file many times, and may name a dump.

A fluence is digits with an optional fraction and exponent, such as `2500`, `0.5`, `1.2e7` or
`5.0E+05`, from 0.001 to 1e20.

A target's addresses are each `0x` and hex digits of either case, as in `target 0x0 0x7fFF`. FIRST can't
be above LAST, nor LAST beyond the memory. A test may have one target, anywhere among its lines. It
covers all of that test's fluence, and doesn't carry over to the next test. With none, the target is
the whole memory. In a test with no fluence, it changes nothing.

## Cross-sections
A test with a `fluence` line gets more lines after its total, as `heavy ions` does above.

| Term | Meaning |
|-|-|
| fluence | The sum of the test's `fluence` lines. |
| exposure | The sum of each line's fluence times the target's bits that some later read under the same write shows outside a run. Fluence that no such read follows adds nothing. |
| under beam | A single or a cluster with a `fluence` line between the read that first shows it and that read's write, and with all of its cells in the target. Only these are counted, and the stuck bits that are charged to the test. |
| `events`, `bits` | Singles plus clusters, and their bits. `bits` has no limits. |
| `stuck` | The stuck bits that are charged to this test, as described below. One that recovers and sticks again is a new event. |
| `cm2/bit` | The cross-section, which is the count over the exposure. With no exposure it's `-`. |
| `low`, `high` | The count's exact two-sided 95% Poisson limits, over the exposure. |
| chance pairs | About how many pairs of flips would be neighbors if all fell independently. If that's near the number of clusters, they may be chance. |

Chance pairs adds up n(n−1)/2 over the reads, where n is the bits of a read's new singles and clusters
under beam. It multiplies that by ((2·reach+1)²−1)/(the target's bits−1), or by 1 if that's less.

In the example, a readout fault hid 256 of the 2,048 bits from the second fluence's only read, so the
exposure is 2e6 × 2,048 + 1e6 × 1,792. The stuck bit isn't counted, since it showed before any fluence.

A cell that sticks at the value it holds only shows after a later write. So the program goes back from
the read that first shows a stuck bit wrong, including that read. It skips reads in which a run hides
the cell, and stops at one that shows the other value. Of those that it has passed, it takes the latest
that has had fluence since its write, and whose test's target has the cell. The bit is charged to that
test, even if that test doesn't list it. With no such read, it counts in none.

If a test has a `target` line, its fluence line ends with it, as in `fluence 2.50e+06, exposure 8.00e+07,
target 0x0 to 0x3`. `--csv` has no column for it. Events outside the target are still listed, and are in
the table of categories, but aren't under beam, since the exposure leaves their cells out.

`--csv` prints a header, and then five rows for each test that has fluence, with an empty field for
each `-`:

```
test,fluence,exposure,kind,count,cross_section,low,high
heavy ions,3.00e+06,5.89e+09,single,0,0.00e+00,0.00e+00,6.27e-10
heavy ions,3.00e+06,5.89e+09,cluster,1,1.70e-10,4.30e-12,9.46e-10
heavy ions,3.00e+06,5.89e+09,events,1,1.70e-10,4.30e-12,9.46e-10
heavy ions,3.00e+06,5.89e+09,bits,3,5.10e-10,,
heavy ions,3.00e+06,5.89e+09,stuck,0,0.00e+00,0.00e+00,6.27e-10
```

## The map
A map gives the memory's `size`, such as `256` or `64MiB`, and the bits of each cell's `bank`
(optional), `row` and `column`, most significant first, as in [example/chip.map](example/chip.map).
It needs one term for each address bit and three more, and is refused if two bits would share a cell.

| Term | Meaning |
|-|-|
| `a5` | Bit 5 of the byte's address. |
| `b0`, `b1`, `b2` | The three bits of a bit's place in its byte. For 16-bit words, use `a0` as a fourth. |
| `a6..a2` | Short for `a6 a5 a4 a3 a2`. |
| `a1^a4` | An XOR, for scrambled or mirrored lines. |
| `~a1`, `~a1^a4` | The inverse. |

## Limits
### Planning a test
- **Rewrite the memory before 1% of its bits have flipped.** Even with the default options, crowded real
  flips are taken for readout faults, and the cross-sections come out low, with no warning. At 0.01
  random hits per bit, 1 MiB has hardly any false readout faults. At 0.05 it has about 7,600, and `bits`
  is 44% low.
- **Write and read the inverse, the pattern, and the inverse again, before the first beam and after each
  test.** For the pattern 00, that's ff, 00 and ff, each with a read. A stuck bit has to be wrong under
  two writes, and a pattern shows only the cells that are stuck at its opposite. Without those reads, a
  stuck bit can be missed or counted as a flip. A defect or a stuck bit that the pattern hid is charged
  to the last beam that could have caused it, even if it came with the chip, or from an earlier and much
  larger fluence.
- **Read the memory after each write, before any fluence.** If a cell flips to the same value before a
  rewrite and again after it, and no read between shows it with the other value, it passes for a stuck
  bit. That adds a stuck bit and takes away two flips, and is likelier when many cells flip.
- **A target of only a few rows can give low cross-sections,** since a cluster that lies across its edge
  isn't under beam.
- **A copy of a dump, or a link to it, is taken for another read of the memory,** since only the names
  are compared.

### What can be sorted wrongly
- With the default options, a cluster 16 bytes wide is a readout fault, so the widest strikes are missing
  from the cluster sizes.
- A garbled bus word that's too short to be a run counts as flips under beam, even if the next read is
  clean.
- The default options catch a bad data line on a 64-bit bus only if it's wrong in every word. Under a
  pseudorandom pattern, a stuck data line is right in half of them, so it shows as a flood of singles and
  clusters: about half a million in 16 MiB. `--gap 255` makes it one readout fault, at the risk of
  swallowing crowded real flips.
- A cell that's hit three times under one write counts once. A bad read just before or after a rewrite
  can split a stuck bit into more than one event.
- A flip whose cell a run hid in every read before the beam counts as under beam, though it may be older.
- A cluster that a run hides in part is listed and counted as more than one event, if a later read shows
  the rest.

### The output
- `--csv` doesn't guard a test's name that begins with `=`, `+`, `-` or `@`, so a spreadsheet may take it
  for a formula.
- The fluence and the exposure are each printed to three digits, so rounding can make the exposure look a
  little more than the fluence times the target's bits.

### Memory and time
- Each flip takes 70 to 90 bytes while its [piece](#speed) is being followed. After that it takes about
  3, and 12 more while its read is being sorted. So a memory that's only a piece or two gains nothing
  from streaming: 5 million flips in one of 128 KiB take 377 MB.
- A stuck bit takes memory again in each test that sees it. 5,000 of them, through 2,000 tests, took
  about 680 MB.
- Each run takes 32 bytes while its piece is being followed, so a core holds one piece's runs from all
  the reads. With `--counts` or `--csv` they're then counted and dropped. A run that's to be listed takes
  about 40 bytes until the end, so listing the 134 million of a stuck address line takes 5.5 GB.
- The pieces overlap by `--run` times one more than `--gap`. If that comes to megabytes, the program
  takes more time and memory, and may hold a pattern whole.
- If those two options keep garbage from being a run, each of its wrong bits is a flip, and 16 MiB of it
  can take 5 GB.
- If every bit of the memory is stuck, going back to find the beam that caused each can take longer than
  all the rest.

## Speed
The memory is cut into pieces of 252 KiB. Each core follows one piece at a time through all the dumps,
so dumps and `write-file` patterns are streamed. These figures were taken on four cores with AVX-512,
and with the files in the page cache.

| Input | Time | Memory |
|-|-|-|
| A campaign of 32 dumps of 256 MiB, with 2.6 million flips, and `--counts` | 0.45 s | 15 MB |
| The same with every event listed to a file, which takes 217 MB | 0.5 s | 16 MB |
| The same six times over, through hard links with new names, all listed | 3.3 s | 65 MB |
| One dump of 1 GiB that's all garbage | 0.08 s | 4 MB |
| 32 dumps of 256 MiB with a stuck address line, so 134 million runs, and `--counts` or `--csv` | 2 s | 30 MB |

[bench/campaign.py](bench/campaign.py) writes that campaign, or with `FOLDER 256 50000 6` the one
that's six times over. Just reading the 32 dumps takes 0.3 s. The campaign has a fluence before
each read, and takes as long without. A plan of 200,000 tiny reads takes under a tenth longer with one
before each.

With half of the memory as each test's target, both take as long as without. Dumps that are crowded with
flips, 1.5 million in each 16 MiB, take about a tenth longer. So does going back through 50,000 reads
of 64 KiB for 7,000 stuck bits.

## What's proved, and what's only tested
The proofs are about the steps of the work, and no proof covers a whole report. They hold for every
input, but they don't rule out a crash, or a good campaign being refused. They suppose that no file
changes while it's being read.

**These are proved:**
- An accepted plan never reads one name twice, and its targets lie in the memory.
- Each read is compared with the pattern that was written before it, and the SIMD comparison gives just
  what a plain loop does.
- No differing bit is lost or counted twice. Each piece's total matches a plain comparison, and the four
  categories add up to what the comparisons found.
- A flip that persists counts once, even if a run hides it for a while.
- A bit is called stuck just when it's seen to survive a rewrite, and then none of that event's reads
  counts as a flip.
- A read is under beam just if it has had fluence since its write, and no other read adds to a
  cross-section's count.
- A stuck bit is charged to at most one read. That can only be the latest, up to its first wrong one,
  that's under beam and shows its cell in the target and outside a run.
- In each piece, the bytes counted for the exposure are just the target's that a read after the fluence,
  and under the same write, shows outside a run.

**These are checked on every run,** and if one fails there's no report:
- Each test's four categories add up to its total.
- No fluence is multiplied by more than its target's bits.
- Each cross-section lies between its limits.
- Every dump and pattern file has the map's size, and its size and modification time haven't changed by
  the end.

**The rest is only tested.** That includes:
- reading the plan and the map, finding each bit's cell, and refusing bad input;
- where a run begins and ends, and which flips form a cluster;
- that the cores between them compare each piece of every dump once;
- that each read's results, each target and each fluence line reach the right test;
- that each single and cluster counts once under beam, and only inside the target;
- whether a stuck bit that first shows after a beam is charged to that beam or to none;
- the arithmetic of the exposure, the cross-sections, their limits and the chance pairs;
- all that's listed and printed.

The tests compare the whole report with a slow, plain model on simulated chips, and the Poisson limits
with reference values. The scripts in test/ run the built program on large dumps with planted events,
and on very long plans under a time limit. The figures for memory were measured by hand. To run the
proofs and the tests, use `stet prove --thorough` and `stet test --thorough --scripts`.
