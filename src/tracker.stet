// Follows each wrong bit from read to read, and across rewrites.
import ./pattern { Pattern }
import ./pieces { Differences }
import ./scan { Mark, bits_in, max_memory_size }

// Eight times a byte's address, plus the bit's place in it, where 0 is the least significant.
pub type Bit = Int where 0 <= it < 8 * max_memory_size

// Where a read stands in the plan. All three count from 0 through the whole plan, and `write` is
// the latest write before the read.
pub data Read { test: u32, write: u32, number: u32 }

// A cell that took a wrong value and held it, as one test saw it. `sightings` counts that test's
// reads in which it differed. A stuck bit has an Upset for each test that saw it.
pub data Upset {
  bit: Bit,
  value: Bool,
  // It was wrong under both of these writes, and was never seen with the other value in between.
  first_write: u32,
  latest_write: u32,
  test: u32,
  first_read: u32,
  sightings: u32,
}

pub fn Upset.is_stuck(self) -> Bool { @latest_write != @first_write }

fn Upset.new(bit: Bit, value: Bool, read: Read) -> Upset {
  Upset {
    bit,
    value,
    first_write: read.write,
    latest_write: read.write,
    test: read.test,
    first_read: read.number,
    sightings: 1,
  }
}

// What a read says about a bit. It says nothing about one that's inside a run.
type Look = matches | differs | inside_run

// What becomes of an upset at a read. It's `unseen` if the cell may still hold its value.
type Fate = unseen | seen_again | ended

// If the pattern has the upset's own value, a stuck bit looks right, so a match doesn't clear it.
table fate(look: Look, pattern_has_its_value: Bool) -> Fate {
  :inside_run | _     => :unseen
  :matches    | true  => :unseen
  :matches    | false => :ended
  :differs    | true  => :ended
  :differs    | false => :seen_again
}

// `open` has the upsets that a later read may see again, in order of their bits.
pub type Tracker { open: List<Upset> = [], closed: List<Upset> = [] }

pub fn Tracker.new() -> Tracker { Tracker {} }

pub spec fn sightings_in(upsets: [Upset]) -> Int { upsets.sum(upset => Int(upset.sightings)) }

pub spec fn Tracker.sightings(self) -> Int { sightings_in(@open) + sightings_in(@closed) }

// An upset may be stuck after `read` only if it already was, or if the same cell had the same wrong
// value under another write, and has it again now.
spec fn may_be_stuck(
  upset: Upset,
  earlier: [Upset],
  marks: [Mark],
  pattern: Pattern,
  read: Read,
) -> Bool {
  is_wrong_now =
    wrong_bits(marks).has(upset.bit) and written_value(pattern, upset.bit) != upset.value
  any before in earlier {
    before.bit == upset.bit
      and before.value == upset.value
      and (before.is_stuck() or (before.latest_write != read.write and is_wrong_now))
  }
}

// Takes the next read of the plan, which was compared with `pattern`.
pub fn Tracker.observe(edit self, found: Differences, pattern: Pattern, read: Read) {
  // Each differing bit outside the runs is counted exactly once, and no earlier count is lost.
  claim @sightings() == old @sightings() + bits_in(found.marks)

  // A bit is called stuck only after it has survived a rewrite.
  claim every upset in @open + @closed[old @closed.size..] {
    if upset.is_stuck() { may_be_stuck(upset, old @open, found.marks, pattern, read) }
  }

  wrong = wrong_bits(found.marks)
  earlier = replace(edit @open, [])
  @open.reserve(earlier.size + wrong.size)

  var next: Size = 0, next_run: Size = 0
  for at, upset in earlier {
    invariant @sightings() == sightings_in(old @closed) + sightings_in(earlier[..at]) + next

    while wrong.get(next) is some(bit) and bit < upset.bit {
      invariant @sightings() == sightings_in(old @closed) + sightings_in(earlier[..at]) + next

      @open.push(Upset(bit, not written_value(pattern, bit), read))
      next += 1
    }

    address = upset.bit / 8
    while found.runs.get(next_run) is some(run) and run.last < address { next_run += 1 }

    look: Look = if wrong.get(next) == upset.bit {
      :differs
    } else if found.runs.get(next_run) is some(run) and run.first <= address {
      :inside_run
    } else {
      :matches
    }

    match fate(look, written_value(pattern, upset.bit) == upset.value) {
      :unseen => @open.push(upset)
      // If the bit differs, it stays next in `wrong`, and starts an upset with the other value.
      :ended => @closed.push(upset)
      :seen_again => {
        @see_again(upset, read)
        next += 1
      }
    }
  }

  for at, bit in wrong[next..] {
    invariant @sightings() == old @sightings() + next + at

    @open.push(Upset(bit, not written_value(pattern, bit), read))
  }
}

fn Tracker.see_again(edit self, upset: Upset, read: Read) {
  held = Upset { ..upset, latest_write: read.write }
  if read.test == upset.test {
    @open.push(Upset { ..held, sightings: upset.sightings + 1 })
  } else {
    @closed.push(held)
    @open.push(Upset { ..Upset(upset.bit, upset.value, read), first_write: upset.first_write })
  }
}

// Returns every upset. Only now is it known which of them are stuck.
pub fn Tracker.finish(take self) -> List<Upset> {
  claim sightings_in(result) == old @sightings()

  Tracker { open, closed } = take self
  closed + open
}

fn written_value(pattern: Pattern, bit: Bit) -> Bool {
  ((pattern.byte_at(bit / 8) >> (bit % 8)) & 1) == 1
}

fn wrong_bits(marks: [Mark]) -> List<Bit> {
  claim result.size == bits_in(marks)

  var bits = List<Bit>()
  for at, mark in marks {
    invariant bits.size == bits_in(marks[..at])

    var left = mark.bits
    while left != 0 {
      invariant bits.size + left.count_ones() == bits_in(marks[..at]) + mark.bits.count_ones()

      bits.push(8 * mark.address + left.trailing_zeros())
      left &= left - 1
    }
  }

  bits
}
