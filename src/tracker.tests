import ./runs { Reading, RunRule }

// Follows bit 0 of address 1 through a story, and describes its upsets. In the story, w0 and w1
// write a value, 0 and 1 read one, and "test" starts the next test. "fault" is a read in which a
// run inverts the bit, and "gap" is one in which a run passes over it.
fn follow(story: Str) -> Text {
  var tracker = Tracker(), written: u8 = 0, read = Read { test: 0, write: 0, number: 0 }
  for word in story.words() {
    match word {
      "test" => read.test += 1
      "w0" | "w1" => {
        written = if word == "w1" { 1 } else { 0 }
        read.write += 1
      }
      else => {
        var reading = Reading(RunRule { min_bytes: 2, max_gap: 1 })
        addresses: List<Int> = match word {
          "fault" => [1, 2]
          "gap" => [0, 2]
          else => if word == "{written}" { [] } else { [1] }
        }

        for address in addresses { reading.add(Mark { address, bits: 1 }) }
        found = Differences { runs: reading.runs, marks: reading.marks }
        tracker.observe(found, Pattern.repeating([written]), read)
        read.number += 1
      }
    }
  }

  tracker.upsets.map(upset => describe(upset)).join(", ")
}

fn describe(upset: Upset) -> Text {
  kind = if upset.is_stuck { "stuck at" } else { "flip to" }
  "{if upset.is_inherited { "still " } else { "" }}{kind} {Int(upset.value)} x{upset.sightings}"
}

test "a flip that persists counts once" {
  expect follow("w0 0 1 1 1") == "flip to 1 x3"
  expect follow("w1 0 0 w1 1") == "flip to 0 x2"
}

test "a right read between two wrong ones under one write is passed over" {
  expect follow("w0 1 0 1") == "flip to 1 x2"
  expect follow("w0 1 w0 1 0 1") == "stuck at 1 x3"
  expect follow("w0 1 0 fault 1 fault w0 1") == "stuck at 1 x3"
  expect follow("w0 1 test w0 1 0 1 w0 1") == "stuck at 1 x1, still stuck at 1 x3"
}

test "a flip that comes back after any other right read is another flip" {
  expect follow("w0 1 w0 0 1") == "flip to 1 x1, flip to 1 x1"
  expect follow("w0 1 0 w0 1") == "flip to 1 x1, flip to 1 x1"
}

test "a bit that survives a rewrite was stuck from its first sighting" {
  expect follow("w0 1 1 w0 1") == "stuck at 1 x3"
  expect follow("w0 1 w0 1 0") == "stuck at 1 x2"
}

test "a rewrite with the bit's own value neither clears it nor shows that it's stuck" {
  expect follow("w0 1 w1 1") == "flip to 1 x1"
  expect follow("w0 1 w1 1 w0 0") == "flip to 1 x1"
  expect follow("w0 1 w1 1 w0 1") == "stuck at 1 x2"
}

test "a bit that's wrong both ways has changed, so it isn't stuck" {
  expect follow("w0 1 w1 0") == "flip to 1 x1, flip to 0 x1"
  expect follow("w0 1 w1 0 w0 1") == "flip to 1 x1, flip to 0 x1, flip to 1 x1"
}

test "a run says nothing about the bits inside it" {
  run = each("fault", "gap")
  expect follow("w0 {run} w0 {run}") == ""
  expect follow("w0 1 {run} 1") == "flip to 1 x2"
  expect follow("w0 1 w0 {run}") == "flip to 1 x1"
  expect follow("w0 {run} w0 1") == "flip to 1 x1"
  expect follow("w0 1 w0 {run} 1") == "stuck at 1 x2"
}

test "a stuck bit shows in each test that saw it" {
  expect follow("w0 1 1 test w1 1 test w0 1") == "stuck at 1 x2, still stuck at 1 x1"
}

test "a stuck bit is new only to the first test that saw it, unless it recovers" {
  expect follow("w0 1 test w0 fault test w0 1 test w0 1")
    == "stuck at 1 x1, still stuck at 1 x1, still stuck at 1 x1"
  expect follow("w0 1 test w0 1 0 w0 1 w0 1") == "stuck at 1 x1, still stuck at 1 x1, stuck at 1 x2"
  expect follow("w0 fault test w0 1 w0 1") == "stuck at 1 x2"
}

type Sight = right | wrong | fault | gap

test "under one write, a bit is at most one event, with all of its wrong reads" (
  sights: List<Sight>,
) {
  words = sights.map(sight => ["0", "1", "fault", "gap"][Int(sight)])
  wrong = sights.count(sight => sight is :wrong)
  expect follow("w0 {words.join(" ")}") == if wrong == 0 { "" } else { "flip to 1 x{wrong}" }
}
