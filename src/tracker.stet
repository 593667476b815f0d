// Follows each wrong bit from read to read, and across rewrites.
import ./index { Index }
import ./pattern { Pattern }
import ./pieces { Differences }
import ./runs { Chain }
import ./scan { Mark, bits_in, max_memory_size }

// Eight times a byte's address, plus the bit's place in it, where 0 is the least significant.
pub type Bit = Int where 0 <= it < 8 * max_memory_size

// Where a read stands in the plan. All three count from 0 through the whole plan, and `write` is
// the latest write before the read.
pub data Read { test: u32, write: u32, number: u32 }

// A cell that took a wrong value and held it, as one test saw it. `sightings` counts that test's
// reads in which it differed. A stuck bit has an Upset for each test that saw it.
pub data Upset {
  bit: Bit,
  value: Bool,
  // It was wrong under two writes, and was never seen with the other value in between.
  is_stuck: Bool,
  // The write before its first read.
  write: u32,
  test: u32,
  first_read: u32,
  sightings: u32,
  // The next read that has to see it, unless a run hides it. If one doesn't, the cell has changed.
  due: u32,
}

// If the pattern has an upset's own value, a stuck bit looks right, so a match doesn't clear it.
const not_due = u32.max_value()

// A read that matches costs nothing here. An upset ends just by missing the read that it's due in.
pub type Tracker {
  // In order of their first reads, and then of their bits.
  pub readonly upsets: List<Upset> = [],
  // The positions of those that may not have ended.
  open: List<Size> = [],
  index: Index = Index(),
  write: u32? = none,
}
  claim @index.is_of(@upsets)

pub fn Tracker.new() -> Tracker { Tracker {} }

pub spec fn sightings_in(upsets: [Upset]) -> Int { upsets.sum(upset => Int(upset.sightings)) }

pub spec fn Tracker.sightings(self) -> Int { sightings_in(@upsets) }

// An upset may be stuck after `read` only if it already was, or if the same cell had the same wrong
// value under another write, and has it again now.
spec fn may_be_stuck(
  upset: Upset,
  earlier: [Upset],
  marks: [Mark],
  pattern: Pattern,
  read: Read,
) -> Bool {
  is_wrong_now =
    wrong_bits(marks).has(upset.bit) and written_value(pattern, upset.bit) != upset.value
  any before in earlier {
    before.bit == upset.bit
      and before.value == upset.value
      and (before.is_stuck or (before.write != read.write and is_wrong_now))
  }
}

spec fn was_seen(upset: Upset, earlier: [Upset]) -> Bool {
  any before in earlier {
    before.bit == upset.bit and before.value == upset.value and before.write == upset.write
  }
}

// The upsets differ at most in their sightings, and in when they're due.
spec fn same_verdicts(upsets: [Upset], earlier: [Upset]) -> Bool {
  upsets.size == earlier.size and every i in 0..upsets.size {
    upsets[i].bit == earlier[i].bit
      and upsets[i].value == earlier[i].value
      and upsets[i].write == earlier[i].write
      and upsets[i].is_stuck == earlier[i].is_stuck
  }
}

// Takes the next read of the plan, which was compared with `pattern`.
pub fn Tracker.observe(edit self, found: Differences, pattern: Pattern, read: Read) {
  // Each differing bit outside the runs is counted exactly once, and no earlier count is lost.
  claim @sightings() == old @sightings() + bits_in(found.marks)

  // A bit is called stuck only after it has survived a rewrite.
  claim every upset in @upsets {
    if upset.is_stuck { may_be_stuck(upset, old @upsets, found.marks, pattern, read) }
  }

  is_after_write = @write != read.write
  if is_after_write { @rewrite(pattern, read) }
  if not found.runs.is_empty() { @excuse_hidden(found.runs, read) }

  var wrong = wrong_bits(found.marks)
  if not is_after_write and not @upsets.is_empty() { @see_persisting(edit wrong, read) }
  @index.make_room(@upsets, wrong.size)
  for at, bit in wrong {
    invariant @sightings() + wrong.size - at == old @sightings() + bits_in(found.marks)
    invariant every upset in @upsets { upset.write == read.write or was_seen(upset, old @upsets) }

    @see(bit, not written_value(pattern, bit), read)
  }
}

// Counts most of the bits that have stayed wrong since the last write, and removes them from
// `wrong`. This is a shortcut for `see`, in which it's hard to predict whether a bit is new. It has
// no branch.
fn Tracker.see_persisting(edit self, edit wrong: List<Bit>, read: Read) {
  claim @sightings() + wrong.size == old @sightings() + old wrong.size
  claim same_verdicts(@upsets, old @upsets)
  claim every bit in wrong { (old wrong).has(bit) }

  var kept: Size = 0
  for i in 0..wrong.size {
    invariant every each in wrong { (old wrong).has(each) }

    bit = wrong[i]
    edit upset = @upsets[@index.guess(bit)]
    persists = (upset.bit == bit) & (upset.due == read.number) & (upset.write == read.write)
    upset.sightings += u32(persists)
    upset.due += u32(persists)
    wrong[kept] = bit
    kept += Int(not persists)
  }

  wrong.truncate(kept)
}

// Works out which upsets the new pattern would show.
fn Tracker.rewrite(edit self, pattern: Pattern, read: Read) {
  claim @sightings() == old @sightings()
  claim same_verdicts(@upsets, old @upsets)

  @write = read.write
  @forget_ended(read)
  for at in @open {
    edit upset = @upsets[at]
    upset.due = if written_value(pattern, upset.bit) == upset.value { not_due } else { read.number }
  }
}

// A read says nothing about a bit that's inside a run.
fn Tracker.excuse_hidden(edit self, runs: [Chain], read: Read) {
  claim @sightings() == old @sightings()
  claim same_verdicts(@upsets, old @upsets)

  @forget_ended(read)
  for at in @open {
    edit upset = @upsets[at]
    address = upset.bit / 8
    next = runs.partition_point(run => run.last < address)
    if runs.get(next) is some(run) and run.first <= address {
      upset.due = max(upset.due, read.number + 1)
    }
  }
}

fn Tracker.forget_ended(edit self, read: Read) {
  var kept: Size = 0
  for i in 0..@open.size {
    at = @open[i]
    @open[kept] = at
    kept += Int(@upsets[at].due >= read.number)
  }

  @open.truncate(kept)
}

// Counts a sighting of a bit that has the wrong `value`.
inline fn Tracker.see(edit self, bit: Bit, value: Bool, read: Read) {
  slot = @index.slot_of(bit, @upsets)
  var is_stuck = false
  if @index.slots[slot] != 0 {
    edit upset = @upsets[@index.slots[slot] - 1]
    if upset.due == read.number and upset.value == value {
      upset.is_stuck |= upset.write != read.write
      if upset.test == read.test {
        upset.sightings += 1
        upset.due = read.number + 1
        return
      }

      is_stuck = upset.is_stuck
    }
  }

  @open.push(@upsets.size)
  @upsets.push(Upset {
    bit,
    value,
    is_stuck,
    write: read.write,
    test: read.test,
    first_read: read.number,
    sightings: 1,
    due: read.number + 1,
  })

  @index.add_last(slot, @upsets)
}

// Starts again, for another piece of the memory, which will probably have about as many upsets.
pub fn Tracker.clear(edit self) {
  @index.clear(@upsets.size)
  @upsets.clear()
  @open.clear()
  @write = none
}

fn written_value(pattern: Pattern, bit: Bit) -> Bool {
  ((pattern.byte_at(bit / 8) >> (bit % 8)) & 1) == 1
}

fn wrong_bits(marks: [Mark]) -> List<Bit> {
  claim result.size == bits_in(marks)

  var bits = List<Bit>()
  bits.reserve(2 * marks.size)
  for at, mark in marks {
    invariant bits.size == bits_in(marks[..at])

    var left = mark.bits
    while left != 0 {
      invariant bits.size + left.count_ones() == bits_in(marks[..at]) + mark.bits.count_ones()

      bits.push(8 * mark.address + left.trailing_zeros())
      left &= left - 1
    }
  }

  bits
}
