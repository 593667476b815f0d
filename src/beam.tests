import io
import system { FakeDisk }
import server/scenarios { CommandResult }
import ./campaign { Campaign }
import ./helpers { Folder, byte_rows, expect_printed }
import ./layout
import ./runs { RunRule }

// Measures a test of a memory of 10 bytes, whose plan has these lines after its first write, of 00.
// No cell has a neighbor, and two differing bytes in a row are a run.
fn measured(lines: Str, dumps: [[u8; 10]]) -> Beam {
  chip = layout.parse("size 10\nbank a3..a0 b2..b0\nrow\ncolumn")
  tests = plan.parse("test t\nwrite 00\n{lines}", chip.size)
  findings = with Fs, Disk, FileInfo, FileControl = FakeDisk.new() {
    io.make_folders("d")
    for i, name in tests[0].dumps() { io.save("d/{name}", dumps[i]) }
    Campaign.open("d", tests, chip.size, max_open: 0)
      .compare(RunRule { min_bytes: 2, max_gap: 0 }, piece_size: 4, lists_events: false)
      .finish(chip, reach: 1, lists_events: false)
  }

  measure(tests[0], findings[0]) else panic("it has fluence")
}

fn hiding(first: Int, last: Int) -> [u8; 10] {
  var dump = [u8(0); 10]
  for address in first..=last { dump[address] = 1 }
  dump
}

fn flipping(address: Int, bits: u8) -> [u8; 10] {
  var dump = [u8(0); 10]
  dump[address] = bits
  dump
}

const clean = [u8(0); 10]

fn singles(count: Int) -> Findings {
  Findings { reads: [Events { hits: Hits { singles: count, bits: count } }] }
}

test "a test with no fluence line has no beam" {
  expect measure(plan.parse("test t\nwrite 00\nread a", 10)[0], singles(1)) is none
}

test "a read is under beam from its write's first fluence until the next write" {
  dumps = [flipping(0, 0b1), flipping(1, 0b11), flipping(2, 0b1111), flipping(3, 0b1111_1111)]
  beam = measured("read a\nfluence 2\nread b\nread c\nfluence 3\nwrite 00\nread d", dumps)
  expect (beam.fluence, beam.exposure, beam.hits.singles, beam.pairs)
    == (5.0, 160.0, 2 + 4, 1.0 + 6.0)
}

test "each fluence counts the bits that some later read shows" {
  beam = measured("fluence 100\nread a\nfluence 1\nread b", [hiding(0, 5), hiding(4, 8)])
  expect beam.exposure == 100.0 * 64.0 + 40.0
}

test "runs come off the exposure only so far as they lie in the target" {
  lines = "fluence 100\nread a\nfluence 1\nread b\ntarget 0x2 0x6"
  expect measured(lines, [hiding(0, 5), hiding(4, 8)]).exposure == 100.0 * 24.0 + 16.0
  expect measured(lines, [hiding(0, 1), hiding(7, 9)]).exposure == 101.0 * 40.0
}

type Address = Int where 0 <= it < 10

// Sums of these fluences are exact.
test "the exposure is never more than the fluence times the target's bits" (
  steps: List<(u16, Address, Address)>,
  a: Address,
  b: Address,
) {
  var lines = "target 0x{min(a, b)} 0x{max(a, b)}\nread first\nfluence 1"
  var dumps: List<[u8; 10]> = [clean]
  for i, (fluence, one, other) in steps {
    lines.add("\nfluence {fluence}.5\nread {i}")
    dumps.push(if one < other { hiding(one, other) } else { clean })
  }

  beam = measured(lines, dumps)
  expect beam.exposure <= beam.fluence * F64(8 * ((a - b).abs() + 1))
}

test "there's no cross-section if no read shows what the beam did" {
  beam = measured("fluence 1\nread a\nfluence 1\nwrite 00\nread b", [hiding(0, 9), flipping(0, 1)])
  expect beam.count(each(Kind.all)) == 0 and beam.cross_section(each(Kind.all)) is none
}

test "a cross-section lies between its limits, at the least exposure and the most" (count: u32) {
  beam = Beam { exposure: each(0.008, 3.0, 1e20 * 2.0.powi(80)), hits: Hits { singles: count } }
  some(CrossSection { value, limits: some(limits) }) =
    beam.cross_section(:single) else panic("it has both")
  expect 0.0 <= limits.low <= value < limits.high and limits.high.is_finite()
}

test "no more than every pair is neighbors by chance, at any reach" {
  planned = plan.parse("test t\nwrite 00\nfluence 1\nread a", 10)[0]
  beam = measure(planned, singles(4_000_000_000)) else panic("it has fluence")
  expect beam.chance_pairs(0, Target.whole(10)) == 0.0
  expect beam.chance_pairs(1, Target.whole(10)).is_near(8e18 * 8.0 / 79.0, 1e10)
  expect beam.chance_pairs(each(4, 1 << 56), Target.whole(10)).is_near(8e18, 1e10)
}

test "a read with no flips gives no pairs, and not a negative zero" {
  expect measured("fluence 1\nread a", [clean]).chance_pairs(1, Target.whole(10)).bits() == 0
}

test "events with no beam don't count, and nor does fluence that no read follows" with scenarios {
  plan = "test bench\nwrite 41\nread z.bin\ntest protons\nwrite 41\nread a.bin\nfluence 7e9\nread b.bin\nfluence 2e9\nwrite 41\nread c.bin\n"
  dumps = [
    ("z.bin", "AAAAAAAA"),
    ("a.bin", "CAAAAAAA"),
    ("b.bin", "CAAAAEAA"),
    ("c.bin", "AAAIAAAA"),
  ]
  printed = """
    test bench: 1 write, 1 read
      category  events  bits  differing
      single         0     0          0
      cluster        0     0          0
      stuck          0     0          0
      readout        0     0          0
      total                           0

    test protons: 2 writes, 3 reads
      category  events  bits  differing
      single         3     3          4
      cluster        0     0          0
      stuck          0     0          0
      readout        0     0          0
      total                           4
      fluence 9.00e+09, exposure 4.48e+11
      under beam  count   cm2/bit       low      high
      single          1  2.23e-12  5.65e-14  1.24e-11
      cluster         0  0.00e+00  0.00e+00  8.23e-12
      events          1  2.23e-12  5.65e-14  1.24e-11
      bits            1  2.23e-12         -         -
      stuck           0  0.00e+00  0.00e+00  8.23e-12
      cluster sizes: none
      chance pairs: 0.00e+00

    differing bits in all tests: 4

    """

  expect_printed("--counts", plan, dumps, printed)
}

test "the exposure leaves out what runs hid from every later read" with scenarios {
  plan = "test iron\nwrite 41\nfluence 1000\nread a.bin\nfluence 300\nread b.bin\n"
  dumps = [("a.bin", "zzzzzzAAAAAAAAAA"), ("b.bin", "CAAAzzAzzAAAAAAA")]
  printed = """
    test iron: 1 write, 2 reads
      single in b.bin: 0x0.1 is 1 at bank 0 row 0 column 1, wrong in 1 read
      readout in a.bin: 0x0 to 0x5, 30 bits in 6 bytes
      readout in b.bin: 0x4 to 0x8, 20 bits in 4 bytes
      category  events  bits  differing
      single         1     1          1
      cluster        0     0          0
      stuck          0     0          0
      readout        2    50         50
      total                          51
      fluence 1.30e+03, exposure 1.38e+05
      under beam  count   cm2/bit       low      high
      single          1  7.23e-06  1.83e-07  4.03e-05
      cluster         0  0.00e+00  0.00e+00  2.67e-05
      events          1  7.23e-06  1.83e-07  4.03e-05
      bits            1  7.23e-06         -         -
      stuck           0  0.00e+00  0.00e+00  2.67e-05
      cluster sizes: none
      chance pairs: 0.00e+00

    differing bits in all tests: 51

    """

  expect_printed("--run 3 --gap 1", plan, dumps, printed)
}

test "a cluster 16 bytes wide is a readout fault, and one of 15 is counted under beam"
    with scenarios {
  map = "size 64\nrow a5..a4\ncolumn b2..b0 a3..a0\n"
  plan = "test wide\nwrite 41\nfluence 7e6\nread a\nread b\nwrite 41\nread c\n"
  dumps = [
    ("a", "CCCCCCCCCCCCCCCCAAAAAAAAAAAAAAAAAAAAAAAAAAAAAAAACCCCCCCCCCCCCCCA"),
    ("b", "CCCCCCCCCCCCCCCCAAAAAAAAAAAAAAAAAAAAAAAAAAAAAAAACCCCCCCCCCCCCCCA"),
    ("c", "AAAAAAAAAAAAAAAAAAAAAAAAAAAAAAAAAAAAAAAAAAAAAAAAAAAAAAAAAAAAAAAA"),
  ]
  printed = """
    test wide: 2 writes, 3 reads
      category  events  bits  differing
      single         0     0          0
      cluster        1    15         30
      stuck          0     0          0
      readout        2    32         32
      total                          62
      fluence 7.00e+06, exposure 2.69e+09
      under beam  count   cm2/bit       low      high
      single          0  0.00e+00  0.00e+00  1.37e-09
      cluster         1  3.72e-10  9.42e-12  2.07e-09
      events          1  3.72e-10  9.42e-12  2.07e-09
      bits           15  5.58e-09         -         -
      stuck           0  0.00e+00  0.00e+00  1.37e-09
      cluster sizes: 1 of 15 bits
      chance pairs: 1.64e+00

    differing bits in all tests: 62

    """

  expect Folder { ..byte_rows(plan, dumps), map }.run("--counts")
    == CommandResult { stdout: printed }
}
