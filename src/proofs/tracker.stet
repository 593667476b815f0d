// How each stage of `Tracker.observe` changes the upsets, and why together they meet its claims.
part of tracker

spec fn Upset.due_under(self, pattern: Pattern, read_number: Int) -> Int {
  if was_written(pattern, @bit) == @value { not_due } else { read_number }
}

spec fn Upset.rewritten(self, pattern: Pattern, read: Read) -> Upset {
  if @due < read.number {
    self
  } else {
    Upset { ..self, due: u32(@due_under(pattern, read.number)) }
  }
}

spec fn Upset.excused(self, runs: [Chain], read: Read) -> Upset {
  if @due == read.number and @due < not_due and is_hidden(runs, @bit) {
    Upset { ..self, due: @due + 1 }
  } else {
    self
  }
}

// Just those that this read has to see are due in it.
spec fn are_expected(
  upsets: [Upset],
  earlier: [Upset],
  runs: [Chain],
  pattern: Pattern,
  read: Read,
) -> Bool {
  upsets.size == earlier.size and every i, was in earlier {
    upsets[i] == was.rewritten(pattern, read).excused(runs, read)
  }
}

spec fn Upset.is_awaited(self, read: Read) -> Bool { @due == read.number or @write == read.write }

spec fn can_see(upsets: [Upset], pattern: Pattern, read: Read) -> Bool {
  read.number < not_due and every upset in upsets {
    (upset.write < read.write or (upset.write == read.write and upset.test == read.test))
      and (not upset.is_awaited(read) or upset.value != was_written(pattern, upset.bit))
  }
}

spec fn Upset.is_seen_again(self, was: Upset, read: Read) -> Bool {
  @is_stuck == (was.is_stuck or was.write != read.write)
    and @sightings == was.sightings + Int(was.test == read.test)
    and @due == (if was.test == read.test { read.number + 1 } else { was.due })
    and @write == (if was.test == read.test { read.write } else { was.write })
    and @is_same_event(was)
}

spec fn is_due(upsets: [Upset], i: Int, read: Read) -> Bool {
  lasts_until(upsets, i, 0) and upsets[i].is_awaited(read)
}

// One sighting, of a bit whose latest upset was just before position `entry`, if that isn't 0.
spec fn is_sighting(
  upsets: [Upset],
  earlier: [Upset],
  bit: Bit,
  value: Bool,
  entry: Int,
  read: Read,
) -> Bool {
  if not (0 <= entry <= earlier.size) { return false }
  continues =
    entry > 0 and earlier[entry - 1].is_awaited(read) and earlier[entry - 1].value == value
  upsets.size == earlier.size + Int(not (continues and earlier[entry - 1].test == read.test))
    and (entry == 0 or earlier[entry - 1].bit == bit)
    and (every i in entry..earlier.size { earlier[i].bit != bit })
    and (every i, was in earlier {
      if continues and i == entry - 1 {
        upsets[i].is_seen_again(was, read)
      } else {
        upsets[i] == was
      }
    })
    and if upsets.get(earlier.size) is some(new) {
      new.bit == bit
        and new.value == value
        and new.write == read.write
        and new.test == read.test
        and new.first_read == read.number
        and new.sightings == 1
        and new.due == read.number + 1
        and new.is_stuck == (continues and upsets[entry - 1].is_stuck)
        and new.is_inherited == new.is_stuck
    } else {
      true
    }
}

// Each bit that's in `seen` has had one sighting.
spec fn have_seen(
  upsets: [Upset],
  earlier: [Upset],
  seen: [Bit],
  pattern: Pattern,
  read: Read,
) -> Bool {
  upsets.size >= earlier.size
    and (every i, was in earlier {
      if seen.has(was.bit) and is_due(earlier, i, read) {
        upsets[i].is_seen_again(was, read)
      } else {
        upsets[i] == was
      }
    })
    and (every j in earlier.size..upsets.size {
      seen.has(upsets[j].bit)
        and upsets[j].begins_in(pattern, read)
        and upsets[j].due == read.number + 1
        and lasts_until(upsets, j, read.number + 1)
    })
    and (every i, was in earlier {
      if seen.has(was.bit) and lasts_until(upsets, i, read.number + 1) {
        is_due(earlier, i, read) and was.test == read.test
      }
    })
    and every j in earlier.size..upsets.size { may_begin(upsets[j], earlier, read) }
}

// If the bit had an upset that was due, that's another test's, and just then is the new one stuck.
spec fn may_begin(new: Upset, earlier: [Upset], read: Read) -> Bool {
  (every i, was in earlier {
    if was.bit == new.bit and is_due(earlier, i, read) { was.test != read.test and new.is_stuck }
  })
    and (not new.is_stuck
      or any i, was in earlier { was.bit == new.bit and is_due(earlier, i, read) })
}

proof fn sees_one_more(
  earlier: [Upset],
  before: [Upset],
  after: [Upset],
  seen: [Bit],
  bit: Bit,
  entry: Int,
  pattern: Pattern,
  read: Read,
) {
  require can_see(earlier, pattern, read),
    have_seen(before, earlier, seen, pattern, read),
    not seen.has(bit)
  require is_sighting(after, before, bit, not was_written(pattern, bit), entry, read)
  claim have_seen(after, earlier, seen + [bit], pattern, read)
}

proof fn order_is_ignored(
  upsets: [Upset],
  earlier: [Upset],
  a: [Bit],
  b: [Bit],
  pattern: Pattern,
  read: Read,
) {
  require have_seen(upsets, earlier, a, pattern, read), every bit: Bit { a.has(bit) == b.has(bit) }
  claim have_seen(upsets, earlier, b, pattern, read)
}

proof fn sums_up(
  earlier: [Upset],
  expected: [Upset],
  upsets: [Upset],
  found: Differences,
  wrong: [Bit],
  pattern: Pattern,
  read: Read,
) {
  require can_see(expected, pattern, read), are_under_separate_writes(earlier)
  require are_apart(found.runs, found.marks)
  require are_expected(expected, earlier, found.runs, pattern, read),
    have_seen(upsets, expected, wrong, pattern, read)
  require every bit: Bit { wrong.has(bit) == is_marked(found.marks, bit) }
  claim every was in earlier {
    not (is_marked(found.marks, was.bit) and is_hidden(found.runs, was.bit))
  }

  claim every i, was in earlier {
    (wrong.has(was.bit) and is_due(expected, i, read))
      == shows_again(earlier, i, found.marks, pattern, read)
  }
}

spec fn is_rising(bits: [Bit]) -> Bool {
  every j in 0..bits.size {
    every i in 0..j { bits[i] < bits[j] }
  }
}

// Each of the bits is in just one of the two parts.
spec fn is_split(bits: [Bit], seen: [Bit], rest: [Bit]) -> Bool {
  is_rising(rest) and every bit: Bit {
    bits.has(bit) == (seen.has(bit) or rest.has(bit)) and not (seen.has(bit) and rest.has(bit))
  }
}

proof fn splits_one_more(bits: [Bit], i: Int, seen: [Bit], rest: [Bit]) {
  require is_rising(bits), 0 <= i < bits.size, is_split(bits[..i], seen, rest)
  claim not seen.has(bits[i])
  claim is_split(bits[..i + 1], seen + [bits[i]], rest)
    and is_split(bits[..i + 1], seen, rest + [bits[i]])
}

proof fn clears_lowest_bit(byte: u8) {
  require byte != 0

  spec rest = byte & (byte -% 1)
  claim has_bit(byte, byte.trailing_zeros())
    and byte.trailing_zeros() < rest.trailing_zeros() <= 8 by bits
  claim every k in 0..8 {
    has_bit(rest, k) == (k > byte.trailing_zeros() and has_bit(byte, k))
  } by bits

  claim every k in 0..8 {
    if has_bit(rest, k) { k >= rest.trailing_zeros() }
  } by bits
}
