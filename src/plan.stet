// The list of tests, with what each wrote and read. README.md describes its format.
import codec
import ./lines { Line, Mistake }
import ./target { Target }

pub data Test { name: Text, writes: List<Write>, target: Target? = none }

// A write of the whole memory, the files that it was then read into, and the particles that arrived
// before the next write. Both lists are in order.
pub data Write { source: Source, dumps: List<Text>, shots: List<Shot> = [] }

// A `fluence` line, in particles per square centimeter, and how many of its write's reads came
// before it.
pub data Shot { fluence: F64, reads_before: Size }

// Bytes that repeat, or the name of a file that has the whole memory's contents.
pub type Source = repeat(List<u8>) | image(Text)

pub fn Test.dumps(self) -> List<Text> { @writes.flat_map(write => write.dumps) }

pub fn Test.aimed_at(self, memory_size: Size) -> Target { @target else Target.whole(memory_size) }

// The reads after these are under beam, since they've had fluence since the write.
pub fn Write.reads_before_beam(self) -> Size {
  claim every d in 0..@dumps.size { (d >= result) == @is_under_beam(d) }

  @shots.min_by(shot => shot.reads_before)?.reads_before else @dumps.size
}

// A fluence line lies between the write and the read that fills its dump number `d`.
spec fn Write.is_under_beam(self, d: Int) -> Bool {
  any shot in @shots { shot.reads_before <= d }
}

// A read, its test, and the latest write before it. Both count from 0 through the whole plan.
pub spec data PlannedRead { test: Int, write: Int, source: Source, dump: Text, is_under_beam: Bool }

// All of a plan's reads, in order.
pub spec fn reads_of(tests: [Test]) -> [PlannedRead] {
  last = tests.last() else return []
  earlier = tests[..tests.size - 1]
  reads_of(earlier) + reads_after(last.writes, earlier.size, writes_in(earlier))
}

pub spec fn writes_in(tests: [Test]) -> Int { tests.sum(test => test.writes.size) }

pub spec fn reads_after(writes: [Write], test: Int, first_write: Int) -> [PlannedRead] {
  last = writes.last() else return []
  earlier = writes[..writes.size - 1]
  reads_after(earlier, test, first_write) + reads_into(last, test, first_write + earlier.size)
}

pub spec fn reads_into(write: Write, test: Int, number: Int) -> [PlannedRead] {
  range_list(0, write.dumps.size).map(d => PlannedRead {
    test,
    write: number,
    source: write.source,
    dump: write.dumps[d],
    is_under_beam: write.is_under_beam(d),
  })
}

spec fn times_read(tests: [Test], name: Text) -> Int {
  tests.sum(test => test.writes.sum(write => write.dumps.count(dump => dump == name)))
}

spec fn lines_that_read(given: [Line], name: Text) -> Int {
  given.count(line => line.keyword == "read" and line.rest == name)
}

spec fn are_aimed_inside(tests: [Test], memory_size: Int) -> Bool {
  every test in tests {
    if test.target is some(target) { target.first <= target.last < memory_size }
  }
}

pub fn parse(text: Str, memory_size: Size) -> List<Test> {
  // No two lines read the same name, and a dump is read just as often as the lines say.
  claim every name: Text {
    if succeeds {
      times_read(result, name) == lines_that_read(lines.split(text), name) <= 1
    }
  }

  claim if succeeds { are_aimed_inside(result, memory_size) }

  var tests = List<Test>(), names = Set<Text>(), line_of_dump = Map<Text, Int>()
  given = lines.split(text)
  for i, line in given {
    invariant every name: Text {
      times_read(tests, name) == lines_that_read(given[..i], name) == Int(line_of_dump.has(name))
    }

    invariant are_aimed_inside(tests, memory_size)

    match line.keyword {
      "test" => {
        name = parse_name(line)
        if names.has(name) { fail line.mistake("there's already a test {name}") }
        names.add(name)
        tests.push(Test { name, writes: [] })
      }
      "write" | "write-file" => {
        edit test = tests.last() else fail line.mistake("a write has to be in a test")
        test.writes.push(Write { source: parse_source(line), dumps: [] })
      }
      "read" => {
        edit test = tests.last() else fail line.mistake("a read has to be in a test")
        edit write =
          test.writes.last() else fail line.mistake("a test has to write before it reads")
        name = parse_name(line)
        if line_of_dump.get(name) is some(earlier) {
          fail line.mistake("{name} was already read on line {earlier}")
        }

        line_of_dump[name] = line.number
        write.dumps.push(name)
      }
      "fluence" => {
        edit test = tests.last() else fail line.mistake("a fluence has to be in a test")
        edit write =
          test.writes.last() else fail line.mistake("a test has to write before it has fluence")
        fluence = parse_fluence(line.rest)
          else fail line.mistake("expected a fluence from 0.001 to 1e20, such as 2500 or 1.2e7")
        write.shots.push(Shot { fluence, reads_before: write.dumps.size })
      }
      "target" => {
        edit test = tests.last() else fail line.mistake("a target has to be in a test")
        if test.target is not none { fail line.mistake("test {test.name} already has a target") }
        test.target = parse_target(line, memory_size)
      }
      else => fail line.mistake("expected test, target, write, write-file, fluence or read")
    }
  }

  // Counts of zero would make a memory that was never read look sound.
  if tests.is_empty() { fail Mistake { line: none, message: "there are no tests" } }
  if tests.first_where(test => test.dumps().is_empty()) is some(test) {
    fail Mistake { line: none, message: "test {test.name} has no reads" }
  }

  tests
}

fn parse_source(line: Line) -> Source {
  if line.keyword == "write-file" { return :image(parse_name(line)) }
  if codec.from_hex(line.rest) is some(bytes) and bytes.size > 0 { return :repeat(bytes) }
  fail line.mistake("expected whole bytes in hex, such as 00 or 55aa")
}

// The range is checked on the digits, since a number that's just outside it may round to its edge.
fn parse_fluence(text: Str) -> F64? {
  lower = text.lower_ascii()
  (mantissa, exponent) = lower.cut('e')
  (whole, fraction) = mantissa.cut('.')
  if not is_digits(whole) or (fraction is some(part) and not is_digits(part)) { return none }

  digits = "{whole}{fraction else ""}"
  first = try digits.bytes.find_where(digit => digit != '0')
  power = try (try (exponent else "0").to_int()).checked_add(whole.size - 1 - first)
  is_in_range = -3 <= power < 20 or (power == 20 and digits.trim_chars("0") == "1")
  if is_in_range { text.to_float() } else { none }
}

fn is_digits(text: Str) -> Bool {
  not text.is_empty() and text.bytes.all(byte => byte.is_digit())
}

fn parse_target(line: Line, memory_size: Size) -> Target {
  [some(first), some(last)] = line.rest.words().map(word => parse_address(word))
    else fail line.mistake("expected a first and a last address in the memory, such as 0x0 0x7fff")
  if first > last {
    fail line.mistake("the target's first address is above its last")
  }

  if last >= memory_size {
    fail line.mistake(
      "the target goes beyond the memory, which ends at 0x{(memory_size - 1).hex(1)}"
    )
  }

  Target { first, last }
}

fn parse_address(word: Str) -> Int? { word.strip_prefix("0x")?.parse_digits(16) }

fn parse_name(line: Line) -> Text {
  if line.rest.is_empty() { fail line.mistake("{line.keyword} needs a name") }
  if line.rest.chars.any(c => c.is_unsafe_to_print()) {
    fail line.mistake("a name can't have control characters")
  }

  line.rest
}
