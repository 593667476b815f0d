import random
import server/scenarios
import ./helpers { Folder, byte_rows, expect_printed }
import ./target { Target }

const memory_size = 400

fn value_in(fill: [u8], bit: Bit) -> Bool { ((fill[bit / 8] >> (bit % 8)) & 1) == 1 }

fn any_read(number: Size, edit rng: random.Rng) -> PieceRead {
  var runs = List<Chain>(), first = rng.below(2 * memory_size)
  while first < memory_size {
    last = first + rng.below(60)
    runs.push(Chain { first, last, bytes: 2, bits: 2 })
    first = last + 1 + rng.below(100)
  }

  (a, b) = (rng.below(memory_size), rng.below(memory_size))
  aim: Target? = if rng.chance(0.4) { Target { first: min(a, b), last: max(a, b) } } else { none }
  PieceRead { read: Read { test: 0, write: 0, number: u32(number), fill: rng.below(3), aim }, runs }
}

fn plain_charge(stuck: Upset, reads: [PieceRead], fills: [List<u8>]) -> Int? {
  for read in reverse Int(stuck.since)..stuck.first_read + 1 {
    seen = reads[read]
    if seen.runs.any(run => run.first <= stuck.bit / 8 <= run.last) { continue }
    if read < stuck.first_read and value_in(fills[seen.read.fill], stuck.bit) != stuck.value {
      break
    }

    if seen.read.aim is some(target) and target.has(stuck.bit) { return read }
  }

  none
}

test "bits that go back together are charged as each would be alone" (seed: u32) {
  var rng = random.new(seed)
  reads = List.filled_by(rng.between(1, 12), number => any_read(number, edit rng))
  fills = List.filled_by(3, _ => rng.bytes(memory_size))
  count = [1, lane_count, lane_count + 1, batch_size + lane_count + 1][rng.below(4)]
  upsets = List.filled_by(count, _ => {
    first_read = u32(rng.below(reads.size))
    Upset {
      bit: rng.below(8 * memory_size),
      value: rng.chance(0.5),
      is_stuck: true,
      is_inherited: false,
      write: 0,
      test: 0,
      first_read,
      since: u32(rng.between(0, first_read)),
      sightings: 2,
      due: 0,
    }
  })

  counts = count_charges(upsets, reads, (fill, bits) => {
    bits.chunks(lane_count)
      .map(group => masks.bitmask_x64(k => k < group.size and value_in(fills[fill], group[k])))
  })

  charged = upsets.filter_map(stuck => plain_charge(stuck, reads, fills))
  expect counts == List.filled_by(reads.size, read => charged.count(each => each == read))
}

test "a stuck bit isn't counted again by a later test that sees it" with scenarios {
  plan = "test one\nwrite 41\nread a.bin\nfluence 3e4\nread b.bin\ntest two\nwrite 41\nfluence 7e4\nread c.bin\nwrite 41\nread d.bin\n"
  dumps = [
    ("a.bin", "CAAAAAAA"),
    ("b.bin", "CAAEAAAA"),
    ("c.bin", "CAAEAAIA"),
    ("d.bin", "CAAEAAIA"),
  ]
  printed = """
    test one: 1 write, 2 reads
      category  events  bits  differing
      single         0     0          0
      cluster        0     0          0
      stuck          2     2          3
      readout        0     0          0
      total                           3
      fluence 3.00e+04, exposure 1.92e+06
      under beam  count   cm2/bit       low      high
      single          0  0.00e+00  0.00e+00  1.92e-06
      cluster         0  0.00e+00  0.00e+00  1.92e-06
      events          0  0.00e+00  0.00e+00  1.92e-06
      bits            0  0.00e+00         -         -
      stuck           1  5.21e-07  1.32e-08  2.90e-06
      cluster sizes: none
      chance pairs: 0.00e+00

    test two: 2 writes, 2 reads
      category  events  bits  differing
      single         0     0          0
      cluster        0     0          0
      stuck          3     3          6
      readout        0     0          0
      total                           6
      fluence 7.00e+04, exposure 4.48e+06
      under beam  count   cm2/bit       low      high
      single          0  0.00e+00  0.00e+00  8.23e-07
      cluster         0  0.00e+00  0.00e+00  8.23e-07
      events          0  0.00e+00  0.00e+00  8.23e-07
      bits            0  0.00e+00         -         -
      stuck           1  2.23e-07  5.65e-09  1.24e-06
      cluster sizes: none
      chance pairs: 0.00e+00

    differing bits in all tests: 9

    """

  expect_printed("--counts", plan, dumps, printed)
}

test "a stuck bit that was first seen outside a target isn't new to a later test" with scenarios {
  plan = "test t\ntarget 0x0 0x1\nwrite 41\nfluence 1\nread a\ntest u\nwrite 41\nfluence 1\nread b"
  expect byte_rows(plan, [("a", "AAAC"), ("b", "AAAC")]).counts_under_beam()
    == "0 0 0 0 0 0 0 0 0 0"
}

test "a stuck bit that the pattern hid counts in the test whose beam stuck it" with scenarios {
  plan = "test t\nwrite 41\nfluence 7e6\nread a\ntest u\nwrite 43\nread b\nwrite 43\nread c\n"
  dumps = [("a", "AAAA"), ("b", "ACCC"), ("c", "ACCC")]
  printed = """
    test t: 1 write, 1 read
      category  events  bits  differing
      single         0     0          0
      cluster        0     0          0
      stuck          0     0          0
      readout        0     0          0
      total                           0
      fluence 7.00e+06, exposure 2.24e+08
      under beam  count   cm2/bit       low      high
      single          0  0.00e+00  0.00e+00  1.65e-08
      cluster         0  0.00e+00  0.00e+00  1.65e-08
      events          0  0.00e+00  0.00e+00  1.65e-08
      bits            0  0.00e+00         -         -
      stuck           1  4.46e-09  1.13e-10  2.49e-08
      cluster sizes: none
      chance pairs: 0.00e+00

    test u: 2 writes, 2 reads
      stuck in b: 0x0.1 is 0 at bank 0 row 0 column 1, wrong in 2 reads
      category  events  bits  differing
      single         0     0          0
      cluster        0     0          0
      stuck          1     1          2
      readout        0     0          0
      total                           2

    differing bits in all tests: 2

    """

  expect_printed("", plan, dumps, printed)
}

test "a stuck bit isn't charged to a beam if it was there before it, or worked after it"
    with scenarios {
  plan = "test bench\nwrite 43\nread z\ntest t\nwrite 41\nfluence 7e6\nread a\nwrite 43\nread b\nwrite 43\nread c\n"
  dumps = [("z", "ACCCCCCC"), ("a", "AAAAAAAA"), ("b", "ACACGCCC"), ("c", "ACACGCCC")]
  printed = """
    test bench: 1 write, 1 read
      stuck in z: 0x0.1 is 0 at bank 0 row 0 column 1, wrong in 1 read
      category  events  bits  differing
      single         0     0          0
      cluster        0     0          0
      stuck          1     1          1
      readout        0     0          0
      total                           1

    test t: 3 writes, 3 reads
      stuck in b: 0x0.1 is 0 at bank 0 row 0 column 1, wrong in 2 reads
      stuck in b: 0x2.1 is 0 at bank 0 row 2 column 1, wrong in 2 reads
      stuck in b: 0x4.2 is 1 at bank 0 row 4 column 2, wrong in 2 reads
      category  events  bits  differing
      single         0     0          0
      cluster        0     0          0
      stuck          3     3          6
      readout        0     0          0
      total                           6
      fluence 7.00e+06, exposure 4.48e+08
      under beam  count   cm2/bit       low      high
      single          0  0.00e+00  0.00e+00  8.23e-09
      cluster         0  0.00e+00  0.00e+00  8.23e-09
      events          0  0.00e+00  0.00e+00  8.23e-09
      bits            0  0.00e+00         -         -
      stuck           1  2.23e-09  5.65e-11  1.24e-08
      cluster sizes: none
      chance pairs: 0.00e+00

    differing bits in all tests: 7

    """

  expect_printed("", plan, dumps, printed)
}

test "a hidden stuck bit counts in the latest test whose target has it" with scenarios {
  plan = "test wide\ntarget 0x0 0x6\nwrite 41\nfluence 3e9\nread a\ntest narrow\ntarget 0x0 0x1\nwrite 41\nfluence 9e3\nread b\ntest aside\ntarget 0x2 0x3\nwrite 43\nfluence 7e6\nread c\nwrite 43\nread d\n"
  dumps = [("a", "AAAAAAAA"), ("b", "AAAAAAAA"), ("c", "ACACACAA"), ("d", "ACACACAA")]
  printed = """
    test,fluence,exposure,kind,count,cross_section,low,high
    wide,3.00e+09,1.68e+11,single,0,0.00e+00,0.00e+00,2.20e-11
    wide,3.00e+09,1.68e+11,cluster,0,0.00e+00,0.00e+00,2.20e-11
    wide,3.00e+09,1.68e+11,events,0,0.00e+00,0.00e+00,2.20e-11
    wide,3.00e+09,1.68e+11,bits,0,0.00e+00,,
    wide,3.00e+09,1.68e+11,stuck,2,1.19e-11,1.44e-12,4.30e-11
    narrow,9.00e+03,1.44e+05,single,0,0.00e+00,0.00e+00,2.56e-05
    narrow,9.00e+03,1.44e+05,cluster,0,0.00e+00,0.00e+00,2.56e-05
    narrow,9.00e+03,1.44e+05,events,0,0.00e+00,0.00e+00,2.56e-05
    narrow,9.00e+03,1.44e+05,bits,0,0.00e+00,,
    narrow,9.00e+03,1.44e+05,stuck,1,6.94e-06,1.76e-07,3.87e-05
    aside,7.00e+06,1.12e+08,single,0,0.00e+00,0.00e+00,3.29e-08
    aside,7.00e+06,1.12e+08,cluster,0,0.00e+00,0.00e+00,3.29e-08
    aside,7.00e+06,1.12e+08,events,0,0.00e+00,0.00e+00,3.29e-08
    aside,7.00e+06,1.12e+08,bits,0,0.00e+00,,
    aside,7.00e+06,1.12e+08,stuck,1,8.93e-09,2.26e-10,4.97e-08

    """

  expect_printed("--csv", plan, dumps, printed)
}

test "a stuck bit doesn't count in a test whose runs hid it" with scenarios {
  plan = "test one\nwrite 41\nfluence 7e6\nread a\ntest two\nwrite 41\nfluence 3e6\nread b\ntest after\nwrite 43\nread c\nwrite 43\nread d\n"
  dumps = [("a", "AAAAAzzz"), ("b", "zzzAAzzz"), ("c", "ACACACAC"), ("d", "ACACACAC")]
  printed = """
    test,fluence,exposure,kind,count,cross_section,low,high
    one,7.00e+06,2.80e+08,single,0,0.00e+00,0.00e+00,1.32e-08
    one,7.00e+06,2.80e+08,cluster,0,0.00e+00,0.00e+00,1.32e-08
    one,7.00e+06,2.80e+08,events,0,0.00e+00,0.00e+00,1.32e-08
    one,7.00e+06,2.80e+08,bits,0,0.00e+00,,
    one,7.00e+06,2.80e+08,stuck,2,7.14e-09,8.65e-10,2.58e-08
    two,3.00e+06,4.80e+07,single,0,0.00e+00,0.00e+00,7.69e-08
    two,3.00e+06,4.80e+07,cluster,0,0.00e+00,0.00e+00,7.69e-08
    two,3.00e+06,4.80e+07,events,0,0.00e+00,0.00e+00,7.69e-08
    two,3.00e+06,4.80e+07,bits,0,0.00e+00,,
    two,3.00e+06,4.80e+07,stuck,1,2.08e-08,5.27e-10,1.16e-07

    """

  expect_printed("--csv --run 3 --gap 0", plan, dumps, printed)
}

test "a stuck bit isn't charged to fluence that no read followed" with scenarios {
  plan = "test one\nwrite 41\nfluence 7e6\nread a\ntest unread\nwrite 41\nread b\nfluence 3e9\ntest after\nwrite-file p\nread c\nwrite 43\nread d\n"
  dumps = [("a", "AAAA"), ("b", "AAAA"), ("p", "CCAA"), ("c", "ACAA"), ("d", "ACAC")]
  printed = """
    test,fluence,exposure,kind,count,cross_section,low,high
    one,7.00e+06,2.24e+08,single,0,0.00e+00,0.00e+00,1.65e-08
    one,7.00e+06,2.24e+08,cluster,0,0.00e+00,0.00e+00,1.65e-08
    one,7.00e+06,2.24e+08,events,0,0.00e+00,0.00e+00,1.65e-08
    one,7.00e+06,2.24e+08,bits,0,0.00e+00,,
    one,7.00e+06,2.24e+08,stuck,1,4.46e-09,1.13e-10,2.49e-08
    unread,3.00e+09,0.00e+00,single,0,,,
    unread,3.00e+09,0.00e+00,cluster,0,,,
    unread,3.00e+09,0.00e+00,events,0,,,
    unread,3.00e+09,0.00e+00,bits,0,,,
    unread,3.00e+09,0.00e+00,stuck,0,,,

    """

  expect_printed("--csv", plan, dumps, printed)
}

// Some cells of a byte, and the values that they stick at.
data Damage { cells: u8, values: u8 }

fn Damage.read(self, written: u8) -> u8 { (written & ~@cells) | (@values & @cells) }

data Session { pattern: u8, flips: u8, damage: Damage }

fn add_read(edit folder: Folder, byte: u8) {
  name = "{folder.files.size}"
  folder.plan.add("read {name}\n")
  folder.files.push((name, [byte]))
}

fn add_check(edit folder: Folder, pattern: u8, damage: Damage) {
  for written in [~pattern, pattern, ~pattern] {
    folder.plan.add("write {written.hex(2)}\n")
    add_read(edit folder, damage.read(written))
  }
}

test "if the inverse, the pattern and the inverse follow each test, it counts just what it stuck" (
  defects: Damage,
  sessions: [Session; 3],
) with scenarios {
  var folder = Folder { map: "size 1\nbank b2..b0\nrow\ncolumn\n", plan: "test bench\n" }
  var damage = defects, counts = List<Text>()
  add_check(edit folder, sessions[0].pattern, damage)
  for i, session in sessions {
    folder.plan.add("test {i}\nwrite {session.pattern.hex(2)}\n")
    add_read(edit folder, damage.read(session.pattern))
    stuck = session.damage.cells & ~damage.cells
    damage = Damage { cells: damage.cells | stuck, values: damage.read(session.damage.values) }
    folder.plan.add("fluence 1\n")
    add_read(edit folder, damage.read(session.pattern ^ session.flips))
    add_check(edit folder, session.pattern, damage)
    flips = (session.flips & ~damage.cells).count_ones()
    counts.push("{flips} 0 {flips} {flips} {stuck.count_ones()}")
  }

  expect folder.counts_under_beam() == counts.join(" ")
}

test "going back stops at a read in which the cell was wrong with the other value" with scenarios {
  (middle, stuck) = each(("CCCC", 1), ("ACCC", 0))
  plan = "test t\nwrite 43\nfluence 1\nread a\ntest u\nwrite 43\nread b\nread c\nwrite 41\nread d\nwrite 41\nread e"
  dumps = [("a", "CCCC"), ("b", middle), ("c", "CCCC"), ("d", "CAAA"), ("e", "CAAA")]
  expect byte_rows(plan, dumps).counts_under_beam() == "0 0 0 0 {stuck}"
}

test "a cell that's seen to flip back may have stuck then" with scenarios {
  plan = "test t\nwrite 43\nread a\nfluence 1\nread b\nwrite 41\nread c\nwrite 41\nread d"
  dumps = [("a", "ACCC"), ("b", "CCCC"), ("c", "CAAA"), ("d", "CAAA")]
  expect byte_rows(plan, dumps).counts_under_beam() == "0 0 0 0 1"
}

test "a stuck bit that recovers and sticks again is charged to each beam" with scenarios {
  plan = "test one\nwrite 41\nfluence 7e6\nread a\nwrite 41\nread b\ntest anneal\nwrite 41\nread c\ntest two\nwrite 41\nfluence 3e9\nread d\nwrite 41\nread e\n"
  dumps = [
    ("a", "CAAACAAA"),
    ("b", "CAAACAAA"),
    ("c", "AAAACAAA"),
    ("d", "CAAACAAA"),
    ("e", "CAAACAAA"),
  ]
  printed = """
    test,fluence,exposure,kind,count,cross_section,low,high
    one,7.00e+06,4.48e+08,single,0,0.00e+00,0.00e+00,8.23e-09
    one,7.00e+06,4.48e+08,cluster,0,0.00e+00,0.00e+00,8.23e-09
    one,7.00e+06,4.48e+08,events,0,0.00e+00,0.00e+00,8.23e-09
    one,7.00e+06,4.48e+08,bits,0,0.00e+00,,
    one,7.00e+06,4.48e+08,stuck,2,4.46e-09,5.41e-10,1.61e-08
    two,3.00e+09,1.92e+11,single,0,0.00e+00,0.00e+00,1.92e-11
    two,3.00e+09,1.92e+11,cluster,0,0.00e+00,0.00e+00,1.92e-11
    two,3.00e+09,1.92e+11,events,0,0.00e+00,0.00e+00,1.92e-11
    two,3.00e+09,1.92e+11,bits,0,0.00e+00,,
    two,3.00e+09,1.92e+11,stuck,1,5.21e-12,1.32e-13,2.90e-11

    """

  expect_printed("--csv", plan, dumps, printed)
}

test "going back through a pattern file stops at a cell's earlier upset" with scenarios {
  plan = "test t\nwrite-file p\nfluence 7e6\nread a\ntest u\nwrite 43\nread b\nread c\nwrite 41\nread d\nwrite 41\nread e\n"
  dumps = [
    ("p", "CACAAACA"),
    ("a", "CACAAACA"),
    ("b", "CCACCCCC"),
    ("c", "CCCCCCCC"),
    ("d", "CACACACA"),
    ("e", "CACACACA"),
  ]
  printed = """
    test,fluence,exposure,kind,count,cross_section,low,high
    t,7.00e+06,4.48e+08,single,0,0.00e+00,0.00e+00,8.23e-09
    t,7.00e+06,4.48e+08,cluster,0,0.00e+00,0.00e+00,8.23e-09
    t,7.00e+06,4.48e+08,events,0,0.00e+00,0.00e+00,8.23e-09
    t,7.00e+06,4.48e+08,bits,0,0.00e+00,,
    t,7.00e+06,4.48e+08,stuck,2,4.46e-09,5.41e-10,1.61e-08

    """

  expect_printed("--csv", plan, dumps, printed)
}
