import server/scenarios
import ./helpers { expect_printed }
import ./runs { Reading, RunRule }

// Follows bit 0 of address 1 through a story, and describes its upsets. In the story, w0 and w1
// write a value, 0 and 1 read one, and "test" starts the next test. "fault" is a read in which a
// run inverts the bit, and "gap" is one in which a run passes over it.
fn follow(story: Str) -> Text {
  var tracker = Tracker(), written: u8 = 0, read = Read { test: 0, write: 0, number: 0 }
  for word in story.words() {
    match word {
      "test" => read.test += 1
      "w0" | "w1" => {
        written = if word == "w1" { 1 } else { 0 }
        read.write += 1
      }
      else => {
        var reading = Reading(RunRule { min_bytes: 2, max_gap: 1 })
        addresses: List<Int> = match word {
          "fault" => [1, 2]
          "gap" => [0, 2]
          else => if word == "{written}" { [] } else { [1] }
        }

        for address in addresses { reading.add(Mark { address, bits: 1 }) }
        found = Differences { runs: reading.runs, marks: reading.marks }
        tracker.observe(found, Pattern.repeating([written]), read)
        read.number += 1
      }
    }
  }

  tracker.upsets.map(upset => describe(upset)).join(", ")
}

fn describe(upset: Upset) -> Text {
  kind = if upset.is_stuck { "stuck at" } else { "flip to" }
  "{if upset.is_inherited { "still " } else { "" }}{kind} {Int(upset.value)} x{upset.sightings}"
}

test "a flip that persists counts once" {
  expect follow("w0 0 1 1 1") == "flip to 1 x3"
  expect follow("w1 0 0 w1 1") == "flip to 0 x2"
}

test "a right read between two wrong ones under one write is passed over" {
  expect follow("w0 1 0 1") == "flip to 1 x2"
  expect follow("w0 1 w0 1 0 1") == "stuck at 1 x3"
  expect follow("w0 1 0 fault 1 fault w0 1") == "stuck at 1 x3"
  expect follow("w0 1 test w0 1 0 1 w0 1") == "stuck at 1 x1, still stuck at 1 x3"
}

test "a flip that comes back after any other right read is another flip" {
  expect follow("w0 1 w0 0 1") == "flip to 1 x1, flip to 1 x1"
  expect follow("w0 1 0 w0 1") == "flip to 1 x1, flip to 1 x1"
}

test "a bit that survives a rewrite was stuck from its first sighting" {
  expect follow("w0 1 1 w0 1") == "stuck at 1 x3"
  expect follow("w0 1 w0 1 0") == "stuck at 1 x2"
}

test "a rewrite with the bit's own value neither clears it nor shows that it's stuck" {
  expect follow("w0 1 w1 1") == "flip to 1 x1"
  expect follow("w0 1 w1 1 w0 0") == "flip to 1 x1"
  expect follow("w0 1 w1 1 w0 1") == "stuck at 1 x2"
}

test "a bit that's wrong both ways has changed, so it isn't stuck" {
  expect follow("w0 1 w1 0") == "flip to 1 x1, flip to 0 x1"
  expect follow("w0 1 w1 0 w0 1") == "flip to 1 x1, flip to 0 x1, flip to 1 x1"
}

test "a run says nothing about the bits inside it" {
  run = each("fault", "gap")
  expect follow("w0 {run} w0 {run}") == ""
  expect follow("w0 1 {run} 1") == "flip to 1 x2"
  expect follow("w0 1 w0 {run}") == "flip to 1 x1"
  expect follow("w0 {run} w0 1") == "flip to 1 x1"
  expect follow("w0 1 w0 {run} 1") == "stuck at 1 x2"
}

test "a stuck bit shows in each test that saw it" {
  expect follow("w0 1 1 test w1 1 test w0 1") == "stuck at 1 x2, still stuck at 1 x1"
}

test "a stuck bit is new only to the first test that saw it, unless it recovers" {
  expect follow("w0 1 test w0 fault test w0 1 test w0 1")
    == "stuck at 1 x1, still stuck at 1 x1, still stuck at 1 x1"
  expect follow("w0 1 test w0 1 0 w0 1 w0 1") == "stuck at 1 x1, still stuck at 1 x1, stuck at 1 x2"
  expect follow("w0 fault test w0 1 w0 1") == "stuck at 1 x2"
}

type Sight = right | wrong | fault | gap

test "under one write, a bit is at most one event, with all of its wrong reads" (
  sights: List<Sight>,
) {
  words = sights.map(sight => ["0", "1", "fault", "gap"][Int(sight)])
  wrong = sights.count(sight => sight is :wrong)
  expect follow("w0 {words.join(" ")}") == if wrong == 0 { "" } else { "flip to 1 x{wrong}" }
}

test "a flip that one read misses counts once" with scenarios {
  plan = "test t\nwrite 41\nfluence 7e6\nread a\nread b\nread c\n"
  dumps = [("a", "CAAA"), ("b", "AAAA"), ("c", "CAAA")]
  printed = """
    test t: 1 write, 3 reads
      single in a: 0x0.1 is 1 at bank 0 row 0 column 1, wrong in 2 reads
      category  events  bits  differing
      single         1     1          2
      cluster        0     0          0
      stuck          0     0          0
      readout        0     0          0
      total                           2
      fluence 7.00e+06, exposure 2.24e+08
      under beam  count   cm2/bit       low      high
      single          1  4.46e-09  1.13e-10  2.49e-08
      cluster         0  0.00e+00  0.00e+00  1.65e-08
      events          1  4.46e-09  1.13e-10  2.49e-08
      bits            1  4.46e-09         -         -
      stuck           0  0.00e+00  0.00e+00  1.65e-08
      cluster sizes: none
      chance pairs: 0.00e+00

    differing bits in all tests: 2

    """

  expect_printed("", plan, dumps, printed)
}

test "a cluster that several reads miss counts once, whatever fluence came between" with scenarios {
  plan = "test t\nwrite 41\nfluence 7e6\nread a\nfluence 7e6\nread b\nread c\nfluence 7e6\nread d\n"
  dumps = [("a", "CCAAAAAA"), ("b", "AAAAAAAA"), ("c", "AAAAAAAA"), ("d", "CCCAAAAA")]
  printed = """
    test t: 1 write, 4 reads
      single in d: 0x2.1 is 1 at bank 0 row 2 column 1, wrong in 1 read
      cluster in a: 2 bits
        0x0.1 is 1 at bank 0 row 0 column 1, wrong in 2 reads
        0x1.1 is 1 at bank 0 row 1 column 1, wrong in 2 reads
      category  events  bits  differing
      single         1     1          1
      cluster        1     2          4
      stuck          0     0          0
      readout        0     0          0
      total                           5
      fluence 2.10e+07, exposure 1.34e+09
      under beam  count   cm2/bit       low      high
      single          1  7.44e-10  1.88e-11  4.15e-09
      cluster         1  7.44e-10  1.88e-11  4.15e-09
      events          2  1.49e-09  1.80e-10  5.38e-09
      bits            3  2.23e-09         -         -
      stuck           0  0.00e+00  0.00e+00  2.74e-09
      cluster sizes: 1 of 2 bits
      chance pairs: 1.27e-01

    differing bits in all tests: 5

    """

  expect_printed("", plan, dumps, printed)
}

test "a right read is passed over only between two wrong ones under one write" with scenarios {
  plan = "test t\nwrite 41\nread a\nread b\nread c\nwrite 41\nread d\nread e\nread f\n"
  dumps = [
    ("a", "CACACAAA"),
    ("b", "AAAACAAA"),
    ("c", "CAAACACA"),
    ("d", "CACAAACA"),
    ("e", "AAAACAAA"),
    ("f", "AAAACACA"),
  ]
  printed = """
    test t: 2 writes, 6 reads
      single in a: 0x2.1 is 1 at bank 0 row 2 column 1, wrong in 1 read
      single in a: 0x4.1 is 1 at bank 0 row 4 column 1, wrong in 3 reads
      single in d: 0x2.1 is 1 at bank 0 row 2 column 1, wrong in 1 read
      single in e: 0x4.1 is 1 at bank 0 row 4 column 1, wrong in 2 reads
      stuck in a: 0x0.1 is 1 at bank 0 row 0 column 1, wrong in 3 reads
      stuck in c: 0x6.1 is 1 at bank 0 row 6 column 1, wrong in 3 reads
      category  events  bits  differing
      single         4     4          7
      cluster        0     0          0
      stuck          2     2          6
      readout        0     0          0
      total                          13

    differing bits in all tests: 13

    """

  expect_printed("", plan, dumps, printed)
}

test "bits are followed across patterns of odd lengths, and a write that isn't read"
    with scenarios {
  plan = "test odd\nwrite 414243\nread a\nwrite 00\nwrite 434041\nread b\nwrite 414243\nread c\n"
  dumps = [("a", "CBCA@CC"), ("b", "C@AC@AA"), ("c", "CBCA@CA")]
  printed = """
    test odd: 4 writes, 3 reads
      single in a: 0x6.1 is 1 at bank 0 row 6 column 1, wrong in 1 read
      single in b: 0x6.1 is 0 at bank 0 row 6 column 1, wrong in 1 read
      stuck in a: 0x0.1 is 1 at bank 0 row 0 column 1, wrong in 2 reads
      stuck in a: 0x4.1 is 0 at bank 0 row 4 column 1, wrong in 2 reads
      category  events  bits  differing
      single         2     2          2
      cluster        0     0          0
      stuck          2     2          4
      readout        0     0          0
      total                           6

    differing bits in all tests: 6

    """

  expect_printed("", plan, dumps, printed)
}
