// Follows each wrong bit from read to read, and across rewrites.
part proofs/tracker

import ./index { Index }
import ./memory { Bit }
import ./pattern { Pattern }
import ./pieces { Differences }
import ./reads { Read }
import ./runs { Chain, are_apart }
import ./scan { Mark, bits_in }

// A cell that took a wrong value and held it, as one test saw it. `sightings` counts that test's
// reads in which it differed. A stuck bit has an Upset for each test that saw it.
pub data Upset {
  bit: Bit,
  value: Bool,
  // It was wrong under two writes, and didn't end in between.
  is_stuck: Bool,
  // It goes on from an upset that an earlier test saw.
  is_inherited: Bool,
  // The write before its latest sighting.
  write: u32,
  test: u32,
  first_read: u32,
  // The read in which the bit's previous upset ended, or 0. The cell can't have stuck before that.
  since: u32,
  sightings: u32,
  // The next read that has to see it, unless a run hides it. If one doesn't, it has ended, unless
  // it's seen again before the next write.
  due: u32,
}

// If the pattern has an upset's own value, a stuck bit looks right, so a match doesn't clear it.
const not_due = u32.max_value()

// A read that matches costs nothing here. An upset ends just by missing the read that it's due in.
pub type Tracker {
  // In order of their first reads, and then of their bits.
  pub readonly upsets: List<Upset> = [],
  // The positions of those that are due in the read `open_from` or later.
  open: List<Size> = [],
  open_from: u32 = 0,
  index: Index = Index(),
  write: u32? = none,
}
  claim @index.is_of(@upsets)
  claim every i, upset in @upsets {
    if upset.due >= @open_from { @open.has(i) }
  }
  // Between two rewrites, a bit belongs to at most one upset.
  claim are_under_separate_writes(@upsets)

spec fn are_under_separate_writes(upsets: [Upset]) -> Bool {
  every j in 0..upsets.size {
    every i in 0..j {
      upsets[i].bit != upsets[j].bit or upsets[i].write < upsets[j].write
    }
  }
}

pub fn Tracker.new() -> Tracker { Tracker {} }

pub spec fn Tracker.is_clear(self) -> Bool { @upsets.is_empty() and @open_from == 0 }

pub spec fn sightings_in(upsets: [Upset]) -> Int { upsets.sum(upset => Int(upset.sightings)) }

pub spec fn Tracker.sightings(self) -> Int { sightings_in(@upsets) }

spec fn is_marked(marks: [Mark], bit: Bit) -> Bool {
  any mark in marks { mark.address == bit / 8 and has_bit(mark.bits, bit % 8) }
}

spec fn is_hidden(runs: [Chain], bit: Bit) -> Bool {
  any run in runs { run.first <= bit / 8 <= run.last }
}

spec fn was_written(pattern: Pattern, bit: Bit) -> Bool {
  has_bit(pattern.written(bit / 8), bit % 8)
}

// The upset at `i` is its bit's latest, and no read before this one has shown that the cell
// changed.
spec fn lasts_until(upsets: [Upset], i: Int, read_number: Int) -> Bool {
  0 <= i < upsets.size
    and upsets[i].due >= read_number
    and every later in i + 1..upsets.size { upsets[later].bit != upsets[i].bit }
}

// The upset at `i` has lasted, or was seen under this very write, so that any right reads since are
// passed over. This read finds its cell with the same wrong value.
spec fn shows_again(upsets: [Upset], i: Int, marks: [Mark], pattern: Pattern, read: Read) -> Bool {
  0 <= i < upsets.size
    and (lasts_until(upsets, i, read.number) or upsets[i].write == read.write)
    and is_marked(marks, upsets[i].bit)
    and was_written(pattern, upsets[i].bit) != upsets[i].value
}

spec fn Upset.begins_in(self, pattern: Pattern, read: Read) -> Bool {
  @value != was_written(pattern, @bit)
    and @write == read.write
    and @test == read.test
    and @first_read == read.number
    and @sightings == 1
    and @is_inherited == @is_stuck
}

// Only what a sighting can change is different.
spec fn Upset.is_same_event(self, was: Upset) -> Bool {
  self == Upset { ..was, is_stuck: @is_stuck, write: @write, sightings: @sightings, due: @due }
}

// An upset may be stuck after `read` only if it already was, or if the same cell had the same wrong
// value under another write, and has it again now.
spec fn may_be_stuck(
  upset: Upset,
  earlier: [Upset],
  marks: [Mark],
  pattern: Pattern,
  read: Read,
) -> Bool {
  is_wrong_now = is_marked(marks, upset.bit) and was_written(pattern, upset.bit) != upset.value
  any before in earlier {
    before.bit == upset.bit
      and before.value == upset.value
      and (before.is_stuck or (before.write != read.write and is_wrong_now))
  }
}

// The tracker can take a read with this number, under this write and its pattern.
pub spec fn Tracker.is_ready_for(self, pattern: Pattern, read: Read, number: Int) -> Bool {
  @open_from <= number and every upset in @upsets {
    (upset.write < read.write or (upset.write == read.write and upset.test == read.test))
      and (upset.write != read.write
        or (@write == read.write and was_written(pattern, upset.bit) != upset.value))
      and (@write != read.write
        or upset.due < number
        or upset.due == upset.due_under(pattern, number))
  }
}

pub spec fn Tracker.has_observed(self, pattern: Pattern, read: Read) -> Bool {
  @write == read.write and @is_ready_for(pattern, read, read.number + 1)
}

// Takes the next read of the plan, which was compared with `pattern`.
pub fn Tracker.observe(edit self, found: Differences, pattern: Pattern, read: Read) {
  require read.number < not_due
  proved require @is_ready_for(pattern, read, read.number), are_apart(found.runs, found.marks)
  claim @has_observed(pattern, read)

  // Each differing bit outside the runs is counted exactly once, and no earlier count is lost.
  claim @sightings() == old @sightings() + bits_in(found.marks)

  // A bit is called stuck only after it has survived a rewrite.
  claim every upset in @upsets {
    if upset.is_stuck { may_be_stuck(upset, old @upsets, found.marks, pattern, read) }
  }

  // A bit that survives a rewrite is always called stuck, and a sighting goes to its own upset.
  claim @upsets.size >= old @upsets.size and every i, was in old @upsets {
    shows = shows_again(old @upsets, i, found.marks, pattern, read)
    now = @upsets[i]
    now.is_stuck == (was.is_stuck or (shows and was.write != read.write))
      and now.sightings == was.sightings + Int(shows and was.test == read.test)
      and now.write == (if shows and was.test == read.test { read.write } else { was.write })
      and now.is_same_event(was)
  }

  // A flip that persists counts once: it stays its bit's latest upset, even through a run that
  // hides it or a pattern that has its value. It ends if the cell changes, or another test sees it,
  // but goes on if it's seen again under the same write.
  claim every i, was in old @upsets {
    lasts_until(@upsets, i, read.number + 1)
      == if is_marked(found.marks, was.bit) {
        shows_again(old @upsets, i, found.marks, pattern, read)
          and (was.write == read.write or was.test == read.test)
      } else {
        lasts_until(old @upsets, i, read.number)
          and (is_hidden(found.runs, was.bit) or was_written(pattern, was.bit) == was.value)
      }
  }

  // Each new upset is a different wrong bit. It's stuck, and inherited, just if it goes on from an
  // earlier test.
  claim every j in old @upsets.size..@upsets.size {
    is_marked(found.marks, @upsets[j].bit)
      and @upsets[j].begins_in(pattern, read)
      and lasts_until(@upsets, j, read.number + 1)
      and @upsets[j].is_stuck == any i, was in old @upsets {
        was.bit == @upsets[j].bit and shows_again(old @upsets, i, found.marks, pattern, read)
      }
  }

  is_after_write = @write != read.write
  if is_after_write { @rewrite(pattern, read) }
  if not found.runs.is_empty() { @excuse_hidden(found.runs, read) }

  spec expected = @upsets
  wrong = wrong_bits(found.marks)
  spec all = wrong
  @see_all(wrong, pattern, read, is_after_write)
  proof sums_up(old @upsets, expected, @upsets, found, all, pattern, read)
}

// Counts one sighting of each wrong bit.
fn Tracker.see_all(
  edit self,
  take wrong: List<Bit>,
  pattern: Pattern,
  read: Read,
  is_after_write: Bool,
) {
  proved require is_rising(wrong), can_see(@upsets, pattern, read), @open_from <= read.number
  claim @sightings() == old @sightings() + old wrong.size
  claim have_seen(@upsets, old @upsets, old wrong, pattern, read)

  spec var seen = wrong[..0]
  if not is_after_write and not @upsets.is_empty() {
    persisting = @see_persisting(edit wrong, proof_only(pattern), read)
    spec seen = persisting
  }

  @index.make_room(@upsets, wrong.size)
  for at, bit in wrong {
    // The bits that the shortcut took, and those so far, have each had one sighting.
    invariant have_seen(@upsets, old @upsets, seen + wrong[..at], pattern, read)
    invariant @sightings() + wrong.size - at == old @sightings() + old wrong.size

    spec before = @upsets
    entry = @see(bit, not written_value(pattern, bit), read)
    proof sees_one_more(old @upsets, before, @upsets, seen + wrong[..at], bit, entry, pattern, read)
  }

  proof order_is_ignored(@upsets, old @upsets, seen + wrong, old wrong, pattern, read)
}

// Counts most of the bits that have stayed wrong since the last write, and removes them from
// `wrong`. This is a shortcut for `see`, in which it's hard to predict whether a bit is new. It has
// no branch. It returns the bits that it removed, for the proof.
fn Tracker.see_persisting(
  edit self,
  edit wrong: List<Bit>,
  pattern: ProofOnly<Pattern>,
  read: Read,
) -> ProofOnly<List<Bit>> {
  proved require is_rising(wrong), can_see(@upsets, pattern, read), @open_from <= read.number
  claim @sightings() + wrong.size == old @sightings() + old wrong.size
  claim @upsets.size == old @upsets.size and have_seen(@upsets, old @upsets, result, pattern, read)
  claim is_split(old wrong, result, wrong)

  var kept: Size = 0
  spec var seen = wrong[..0]
  for i in 0..wrong.size {
    bit = wrong[i]
    spec before = @upsets
    at = @index.guess(bit)
    edit upset = @upsets[at]
    persists = (upset.bit == bit) & (upset.due == read.number) & (upset.write == read.write)
    upset.sightings += u32(persists)
    upset.due += u32(persists)
    proof splits_one_more(old wrong, i, seen, wrong[..kept])
    prove if persists { have_seen(@upsets, old @upsets, seen + [bit], pattern, read) } by {
      sees_one_more(old @upsets, before, @upsets, seen, bit, at + 1, pattern, read)
    }

    spec seen = if persists { seen + [bit] } else { seen }
    wrong[kept] = bit
    kept += Int(not persists)
  }

  wrong.truncate(kept)
  proof_only(seen)
}

// Works out which upsets the new pattern would show.
fn Tracker.rewrite(edit self, pattern: Pattern, read: Read) {
  proved require @open_from <= read.number
  claim @open_from == read.number and @write == read.write and @sightings() == old @sightings()
  claim @upsets == (old @upsets).map(upset => upset.rewritten(pattern, read))

  @write = read.write
  @forget_ended(read)
  for n, at in @open {
    invariant every i, was in old @upsets {
      @upsets[i] == if @open[..n].has(i) { was.rewritten(pattern, read) } else { was }
    }

    edit upset = @upsets[at]
    upset.due = if written_value(pattern, upset.bit) == upset.value { not_due } else { read.number }
  }
}

// A read says nothing about a bit that's inside a run.
fn Tracker.excuse_hidden(edit self, runs: [Chain], read: Read) {
  proved require @open_from <= read.number, are_apart(runs, [])
  claim @open_from == read.number and @sightings() == old @sightings()
  claim @upsets == (old @upsets).map(upset => upset.excused(runs, read))

  @forget_ended(read)
  for n, at in @open {
    invariant every i, was in old @upsets {
      @upsets[i] == if @open[..n].has(i) { was.excused(runs, read) } else { was }
    }

    edit upset = @upsets[at]
    if hides(runs, upset.bit) { upset.due = max(upset.due, read.number + 1) }
  }
}

inline fn hides(runs: [Chain], bit: Bit) -> Bool {
  proved require are_apart(runs, [])
  claim result == is_hidden(runs, bit)

  address = bit / 8
  next = runs.partition_point(run => run.last < address)
  runs.get(next) is some(run) and run.first <= address
}

fn Tracker.forget_ended(edit self, read: Read) {
  proved require @open_from <= read.number
  claim @open_from == read.number
  claim @open == (old @open).filter(at => at < @upsets.size and @upsets[at].due >= read.number)

  var kept: Size = 0
  for i in 0..@open.size {
    at = @open[i]
    @open[kept] = at
    kept += Int(@upsets[at].due >= read.number)
  }

  @open.truncate(kept)
  @open_from = read.number
}

// Counts a sighting of a bit that has the wrong `value`. It returns the bit's entry in the index as
// it was before, for the proof.
inline fn Tracker.see(edit self, bit: Bit, value: Bool, read: Read) -> ProofOnly<u32> {
  proved require every upset in @upsets {
    upset.bit != bit
      or upset.write < read.write
      or (upset.write == read.write and upset.test == read.test and upset.value == value)
  }

  claim @sightings() == old @sightings() + 1
  claim is_sighting(@upsets, old @upsets, bit, value, result, read)

  slot = @index.slot_of(bit, @upsets)
  entry = @index.slots[slot]
  var is_stuck = false, since: u32 = 0
  if entry != 0 {
    edit upset = @upsets[entry - 1]
    since = min(upset.due, read.number)
    if (upset.due == read.number or upset.write == read.write) and upset.value == value {
      upset.is_stuck |= upset.write != read.write
      if upset.test == read.test {
        if upset.due < @open_from { @open.push(entry - 1) }
        upset.write = read.write
        upset.sightings += 1
        upset.due = read.number + 1
        return proof_only(entry)
      }

      is_stuck = upset.is_stuck
    }
  }

  @open.push(@upsets.size)
  @upsets.push(Upset {
    bit,
    value,
    is_stuck,
    is_inherited: is_stuck,
    write: read.write,
    test: read.test,
    first_read: read.number,
    since,
    sightings: 1,
    due: read.number + 1,
  })

  @index.add_last(slot, @upsets)
  proof_only(entry)
}

// Starts again, for another piece of the memory, which will probably have about as many upsets.
pub fn Tracker.clear(edit self) {
  @index.clear(@upsets.size)
  @upsets.clear()
  @open.clear()
  @open_from = 0
  @write = none
}

fn written_value(pattern: Pattern, bit: Bit) -> Bool {
  claim result == was_written(pattern, bit)

  ((pattern.byte_at(bit / 8) >> (bit % 8)) & 1) == 1
}

fn wrong_bits(marks: [Mark]) -> List<Bit> {
  proved require are_apart([], marks)
  claim result.size == bits_in(marks) and is_rising(result)
  claim every bit: Bit { result.has(bit) == is_marked(marks, bit) }

  var bits = List<Bit>()
  bits.reserve(2 * marks.size)
  for mark in marks { push_bits(edit bits, mark) }

  bits
}

inline fn push_bits(edit bits: List<Bit>, mark: Mark) {
  proved require is_rising(bits), every bit in bits { bit / 8 < mark.address }
  claim bits.size == old bits.size + mark.bits.count_ones() and is_rising(bits)
  claim every bit: Bit {
    bits.has(bit)
      == ((old bits).has(bit) or (bit / 8 == mark.address and has_bit(mark.bits, bit % 8)))
  }

  var left = mark.bits
  while left != 0 {
    invariant bits.size + left.count_ones() == old bits.size + mark.bits.count_ones()
    invariant is_rising(bits)
      and every bit in bits { bit < 8 * mark.address + left.trailing_zeros() }
    invariant every k in 0..8 {
      has_bit(left, k) == (k >= left.trailing_zeros() and has_bit(mark.bits, k))
    }

    invariant every bit: Bit {
      bits.has(bit)
        == ((old bits).has(bit)
          or (bit / 8 == mark.address
            and bit % 8 < left.trailing_zeros()
            and has_bit(mark.bits, bit % 8)))
    }

    proof clears_lowest_bit(left)
    bits.push(8 * mark.address + left.trailing_zeros())
    left &= left - 1
  }
}
