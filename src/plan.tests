test "a plan lists its tests, their writes, and the reads after each" {
  text = """
    # Monday
    test low flux
    write 55AA
    read a.bin
    read day 1/b.bin
    write 00

    test high flux
    write-file noise.bin
    read c.bin
    """

  expect parse(text, 256) == [
    Test {
      name: "low flux",
      writes: [
        Write { source: :repeat([0x55, 0xaa]), dumps: ["a.bin", "day 1/b.bin"] },
        Write { source: :repeat([0]), dumps: [] },
      ],
    },
    Test { name: "high flux", writes: [Write { source: :image("noise.bin"), dumps: ["c.bin"] }] },
  ]
}

test "a fluence belongs to the latest write, and keeps its place among the reads" {
  text = "test t\nwrite 00\nfluence 1\nread a\nfluence 2\nfluence 3\nwrite 00\nread b\nfluence 4"
  expect parse(text, 256)[0].writes
      .map(write => write.shots.map(shot => (shot.fluence, shot.reads_before)))
    == [[(1.0, 0), (2.0, 1), (3.0, 1)], [(4.0, 1)]]
}

test "a fluence is digits, with an optional fraction and exponent" {
  expect parse_fluence("2500") == 2500.0
  expect parse_fluence("0.5") == 0.5
  expect parse_fluence("1.2e7") == 1.2e7
  expect parse_fluence("5.0E+05") == 5e5
  expect parse_fluence("007") == 7.0
  expect parse_fluence("0.001") == 0.001
  expect parse_fluence("10e-4") == 0.001
  expect parse_fluence("1e20") == 1e20
  expect parse_fluence("0.0100e22") == 1e20
  expect parse_fluence("99999999999999999999.9") == 1e20
  expect parse_fluence("1e0000000000000000000000002") == 100.0
}

test "a fluence of any other form is refused" {
  expect parse_fluence(
    each("", ".5", "5.", "5.e3", "+5", "-5", "1e", "e5", "1e+", "1e2.0", "1e2e1")
  ) is none
  expect parse_fluence(
    each("1.2.3", "1,000", "1_000", "1e1_0", "1 000", "1e 3", "0x10", "inf", "nan")
  ) is none
}

test "a fluence that's out of range is refused, however slightly" {
  expect parse_fluence(each("0", "0.0e5", "0.0009", "0.00099999999999999999999")) is none
  expect parse_fluence(each("2e20", "1e21", "100000000000000000001", "1.00000000000000000001e20"))
    is none
  expect parse_fluence(each("10e9223372036854775807", "1e99999999999999999999", "1e-400")) is none
}

fn refusal(text: Str) -> Text {
  _ = parse(text, 256) catch mistake { return "{mistake.line else 0}: {mistake.message}" }
  "accepted"
}

test refusal {
  "# nothing"                                => "0: there are no tests"
  "test a\nwrite 00"                         => "0: test a has no reads"
  "test a\ntest a"                           => "2: there's already a test a"
  "test"                                     => "1: test needs a name"
  "test a\u{1b}b"                            => "1: a name can't have control characters"
  "write 00"                                 => "1: a write has to be in a test"
  "read x"                                   => "1: a read has to be in a test"
  "test a\nwrite 00\nread x\ntest b\nread y" => "5: a test has to write before it reads"
  "test a\nwrite"                            => "2: expected whole bytes in hex, such as 00 or 55aa"
  "test a\nwrite 555"                        => "2: expected whole bytes in hex, such as 00 or 55aa"
  "fluence 1"                                => "1: a fluence has to be in a test"
  "test a\nwrite 00\ntest b\nfluence 1"      => "4: a test has to write before it has fluence"
  "test a\nwrite 00\nfluence"                => "3: expected a fluence from 0.001 to 1e20, such as 2500 or 1.2e7"
  "target 0x0 0x1"                           => "1: a target has to be in a test"
  "test a\ntarget 0x0 0x1\ntarget 0x0 0x1"   => "3: test a already has a target"
  "test a\ntarget 0x0 0x100\nerase"          => "2: the target goes beyond the memory, which ends at 0xff"
  "test a\nerase"                            => "2: expected test, target, write, write-file, fluence or read"
}

test "a target may be anywhere among its test's lines, and doesn't carry over" {
  var rows = "test t\nwrite 00\nfluence 1\nread a\ntest u\nwrite 00\nread b".lines()
  rows.insert(each(1..=4), "target 0x1 0x2")
  expect parse(rows.join("\n"), 256).map(test => test.target)
    == [Target { first: 1, last: 2 }, none]
}

// The target that these words give in a memory of 256 bytes, or else the message.
fn target_from(words: Str) -> Text {
  tests = parse("test t\ntarget {words}\nwrite 00\nread a", 256) catch mistake {
    return "{mistake.line else 0}: {mistake.message}"
  }

  target = tests[0].target else panic("it has one")
  "{target.first} to {target.last}"
}

test target_from {
  "0x0 0xff"                       => "0 to 255"
  "0xA \t 0xfF"                    => "10 to 255"
  "0x7 0x000000000000000000000007" => "7 to 7"
  "0x3 0x2"                        => "2: the target's first address is above its last"
  "0x0 0x100"                      => "2: the target goes beyond the memory, which ends at 0xff"
  "0x0 0x7fffffffffffffff"         => "2: the target goes beyond the memory, which ends at 0xff"
}

test "a target of any other form is refused, and so is an address that would wrap" {
  odd = each(
    "",
    "1",
    "0x",
    "0X1",
    "x1",
    "0x0x1",
    "0xg",
    "0x+1",
    "-0x0",
    "0x1_0",
    "0x1,",
    "0x1 0x1",
    "0x1 # top",
    "0x10000000000000001",
  )
  expect target_from(each("{odd} 0x20", "0x0 {odd}"))
    == "2: expected a first and a last address in the memory, such as 0x0 0x7fff"
}

// These are all different names, however alike they look.
const alike: List<Text> = ["a", "A", "a.bin", "d/a", "a b", "a  b", "\u{e9}", "e\u{301}"]

type Name = Int where 0 <= it < alike.size
type Entry = read(Name) | write_file(Name) | write | next_test | comment(Name) | misspelled

test "a plan is refused at its first misspelled line or repeated read, and only then" (
  entries: List<Entry>,
) {
  var written: List<Text> = ["test first", "write 00", "read first"], faults = List<Text>()
  for i, entry in entries {
    number = written.size + 1
    match entry {
      :read(name) => {
        if written.find("read {alike[name]}") is some(at) {
          faults.push("{number}: {alike[name]} was already read on line {at + 1}")
        }

        written.push("read {alike[name]}")
      }
      :write_file(name) => written.push("write-file {alike[name]}")
      :write => written.push("write 00")
      :next_test => written.append(["test t{i}", "write ff", "read t{i}"])
      :comment(name) => written.push("# read {alike[name]}")
      :misspelled => {
        faults.push("{number}: expected test, target, write, write-file, fluence or read")
        written.push("red a")
      }
    }
  }

  expect refusal(written.join("\n")) == (faults.first() else "accepted")
}
