test "a plan lists its tests, their writes, and the reads after each" {
  text = """
    # Monday
    test low flux
    write 55AA
    read a.bin
    read day 1/b.bin
    write 00

    test high flux
    write-file noise.bin
    read c.bin
    """

  expect parse(text) == [
    Test {
      name: "low flux",
      writes: [
        Write { source: :repeat([0x55, 0xaa]), dumps: ["a.bin", "day 1/b.bin"] },
        Write { source: :repeat([0]), dumps: [] },
      ],
    },
    Test { name: "high flux", writes: [Write { source: :image("noise.bin"), dumps: ["c.bin"] }] },
  ]
}

fn refusal(text: Str) -> Text {
  _ = parse(text) catch mistake { return "{mistake.line else 0}: {mistake.message}" }
  "accepted"
}

test refusal {
  "# nothing"                                => "0: there are no tests"
  "test a\nwrite 00"                         => "0: test a has no reads"
  "test a\ntest a"                           => "2: there's already a test a"
  "test"                                     => "1: test needs a name"
  "test a\u{1b}b"                            => "1: a name can't have control characters"
  "write 00"                                 => "1: a write has to be in a test"
  "read x"                                   => "1: a read has to be in a test"
  "test a\nwrite 00\nread x\ntest b\nread y" => "5: a test has to write before it reads"
  "test a\nwrite"                            => "2: expected whole bytes in hex, such as 00 or 55aa"
  "test a\nwrite 555"                        => "2: expected whole bytes in hex, such as 00 or 55aa"
  "test a\nerase"                            => "2: expected test, write, write-file or read"
}

// These are all different names, however alike they look.
const alike: List<Text> = ["a", "A", "a.bin", "d/a", "a b", "a  b", "\u{e9}", "e\u{301}"]

type Name = Int where 0 <= it < alike.size
type Entry = read(Name) | write_file(Name) | write | next_test | comment(Name) | misspelled

test "a plan is refused at its first misspelled line or repeated read, and only then" (
  entries: List<Entry>,
) {
  var written: List<Text> = ["test first", "write 00", "read first"], faults = List<Text>()
  for i, entry in entries {
    number = written.size + 1
    match entry {
      :read(name) => {
        if written.find("read {alike[name]}") is some(at) {
          faults.push("{number}: {alike[name]} was already read on line {at + 1}")
        }

        written.push("read {alike[name]}")
      }
      :write_file(name) => written.push("write-file {alike[name]}")
      :write => written.push("write 00")
      :next_test => written.append(["test t{i}", "write ff", "read t{i}"])
      :comment(name) => written.push("# read {alike[name]}")
      :misspelled => {
        faults.push("{number}: expected test, write, write-file or read")
        written.push("red a")
      }
    }
  }

  expect refusal(written.join("\n")) == (faults.first() else "accepted")
}
