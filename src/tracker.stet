// Follows each wrong bit from read to read, and across rewrites.
import masks
import ./pattern { Pattern }
import ./runs { Reading }
import ./scan { Mark, max_memory_size }

// Eight times a byte's address, plus the bit's place in it, where 0 is the least significant.
pub type Bit = Int where 0 <= it < 8 * max_memory_size

// Where a read stands in the plan. All three count from 0 through the whole plan, and `write` is
// the latest write before the read.
pub data Read { test: u32, write: u32, number: u32 }

// A cell that took a wrong value and held it, as one test saw it. `sightings` counts that test's
// reads in which it differed. A stuck bit has an Upset for each test that saw it.
pub data Upset {
  bit: Bit,
  value: Bool,
  // It was wrong under both of these writes, and was never seen with the other value in between.
  first_write: u32,
  latest_write: u32,
  test: u32,
  first_read: u32,
  sightings: u32,
}

pub fn Upset.is_stuck(self) -> Bool { @latest_write != @first_write }

fn Upset.new(bit: Bit, value: Bool, read: Read) -> Upset {
  Upset {
    bit,
    value,
    first_write: read.write,
    latest_write: read.write,
    test: read.test,
    first_read: read.number,
    sightings: 1,
  }
}

// What a read says about a bit. It says nothing about one that's inside a run.
type Look = matches | differs | inside_run

// What becomes of an upset at a read. It's `unseen` if the cell may still hold its value.
type Fate = unseen | seen_again | ended

// If the pattern has the upset's own value, a stuck bit looks right, so a match doesn't clear it.
table fate(look: Look, pattern_has_its_value: Bool) -> Fate {
  :inside_run | _     => :unseen
  :matches    | true  => :unseen
  :matches    | false => :ended
  :differs    | true  => :ended
  :differs    | false => :seen_again
}

// `open` has the upsets that a later read may see again, in order of their bits.
pub type Tracker { open: List<Upset> = [], closed: List<Upset> = [] }

pub fn Tracker.new() -> Tracker { Tracker {} }

// Takes the next read of the plan, which was compared with `pattern`.
pub fn Tracker.observe(edit self, reading: Reading, pattern: Pattern, read: Read) {
  wrong = wrong_bits(reading.marks)
  earlier = replace(edit @open, [])
  @open.reserve(earlier.size + wrong.size)

  var next: Size = 0, next_run: Size = 0
  for upset in earlier {
    while wrong.get(next) is some(bit) and bit < upset.bit {
      @open.push(Upset(bit, not written_value(pattern, bit), read))
      next += 1
    }

    address = upset.bit / 8
    while reading.runs.get(next_run) is some(run) and run.last < address { next_run += 1 }

    look: Look = if wrong.get(next) == upset.bit {
      :differs
    } else if reading.runs.get(next_run) is some(run) and run.first <= address {
      :inside_run
    } else {
      :matches
    }

    match fate(look, written_value(pattern, upset.bit) == upset.value) {
      :unseen => @open.push(upset)
      // If the bit differs, it stays next in `wrong`, and starts an upset with the other value.
      :ended => @closed.push(upset)
      :seen_again => {
        @see_again(upset, read)
        next += 1
      }
    }
  }

  for bit in wrong[next..] {
    @open.push(Upset(bit, not written_value(pattern, bit), read))
  }
}

fn Tracker.see_again(edit self, upset: Upset, read: Read) {
  held = Upset { ..upset, latest_write: read.write }
  if read.test == upset.test {
    @open.push(Upset { ..held, sightings: upset.sightings + 1 })
  } else {
    @closed.push(held)
    @open.push(Upset { ..Upset(upset.bit, upset.value, read), first_write: upset.first_write })
  }
}

// Returns every upset. Only now is it known which of them are stuck.
pub fn Tracker.finish(take self) -> List<Upset> {
  Tracker { open, closed } = take self
  closed + open
}

fn written_value(pattern: Pattern, bit: Bit) -> Bool {
  ((pattern.byte_at(bit / 8) >> (bit % 8)) & 1) == 1
}

fn wrong_bits(marks: [Mark]) -> List<Bit> {
  var bits = List<Bit>()
  for mark in marks {
    var left = u64(mark.bits)
    while left != 0 {
      bits.push(8 * mark.address + masks.first_set_bit(left))
      left = masks.clear_first_set_bit(left)
    }
  }

  bits
}
