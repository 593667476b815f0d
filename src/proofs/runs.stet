// Why adding a block at a time gives what adding a byte at a time does.
part of runs

spec fn Chain.is_possible(self) -> Bool {
  1 <= @bytes <= @last - @first + 1 and @bits <= 8 * @bytes
}

// The chain is the last run or the last few marks, and all the others come before it.
spec fn is_latest(chain: Chain, runs: [Chain], marks: [Mark], rule: RunRule) -> Bool {
  is_run = chain.bytes >= rule.min_bytes
  chain.is_possible()
    and (every i, run in runs { run.last < chain.first or (is_run and i == runs.size - 1) })
    and every i, mark in marks {
      if is_run or i < marks.size - chain.bytes {
        mark.address < chain.first
      } else {
        chain.first <= mark.address <= chain.last
      }
    }
}

spec fn is_mask_of(mask: u64, read: [u8], written: [u8]) -> Bool {
  read.size == 64
    and written.size == 64
    and every k in 0..64 { has_bit(mask, k) == (read[k] != written[k]) }
}

// The lowest `k` bits of a mask.
spec fn below(mask: u64, k: Int) -> u64 {
  if 0 <= k < 64 { mask & ((u64(1) <<% k) -% 1) } else { mask }
}

proof fn mask_fits_its_span(mask: u64) {
  require mask != 0
  claim mask.count_ones() <= mask.bit_width() - mask.trailing_zeros() by bits
  claim every k in 0..64 {
    if has_bit(mask, k) { mask.trailing_zeros() <= k < mask.bit_width() }
  } by bits
}

proof fn one_more_bit(mask: u64, k: Int) {
  require 0 <= k < 64
  claim below(mask, k + 1).count_ones()
    == below(mask, k).count_ones() + Int(has_bit(mask, k)) by bits
  claim if has_bit(mask, k) {
    below(mask, k + 1).bit_width() == k + 1
  } else {
    below(mask, k + 1) == below(mask, k)
  } by bits

  claim if has_bit(mask, k) and below(mask, k) == 0 { mask.trailing_zeros() == k } by bits
  claim if below(mask, k) != 0 { below(mask, k).trailing_zeros() == mask.trailing_zeros() } by bits
  claim if below(mask, k + 1) != 0 {
    below(mask, k + 1).trailing_zeros() == mask.trailing_zeros()
  } by bits
}

proof fn ones_are_under_mask(mask: u64, read: [u8], written: [u8], k: Int) {
  require is_mask_of(mask, read, written), 0 <= k <= 64
  claim ones_in(xor(read, written)[..k]) <= 8 * below(mask, k).count_ones()

  if k > 0 {
    ones_are_under_mask(mask, read, written, k - 1)
    one_more_bit(mask, k - 1)

    // The last byte adds at most eight, and only if the mask has it.
    spec last = (read[k - 1] ^ written[k - 1]).count_ones()
    prove last <= 8 * Int(has_bit(mask, k - 1))
  }
}

pub proof fn can_be_cut(reading: Reading, edge: Int) {
  require reading.ends_before(edge)
  claim reading.has_cut(Cut {
    edge,
    bits: reading.total(),
    chain_bits: reading.latest?.bits else 0,
  })
}

spec fn has_short_gaps(mask: u64, max_gap: Int) -> Bool {
  every k in 0..64 {
    if has_bit(mask, k) and below(mask, k) != 0 { k - below(mask, k).bit_width() <= max_gap }
  }
}

// If `filled` has no gaps, it has the place where the mask's gap below bit `k` begins.
proof fn gap_was_filled(mask: u64, filled: u64, k: Int) {
  require mask != 0, has_bit(mask, k), below(mask, k) != 0
  require filled >= mask >> mask.trailing_zeros(), (filled & (filled +% 1)) == 0

  spec gap = below(mask, k).bit_width()
  spec shift = mask.trailing_zeros()
  claim 0 <= gap - shift < 64 and has_bit(filled, gap - shift)
  claim (mask >> shift >> (gap - shift)).trailing_zeros() == k - gap

  prove shift < gap <= k by bits
  prove (mask >> gap).trailing_zeros() == k - gap by bits
  shifts_add_up(mask, shift, gap - shift)
  fills_up_to(filled, mask >> shift, gap - shift)
}

proof fn shifts_add_up(mask: u64, a: Int, b: Int) {
  require 0 <= a < 64, 0 <= b < 64, a + b < 64
  claim mask >> a >> b == mask >> (a + b) by bits
}

proof fn fills_up_to(filled: u64, mask: u64, k: Int) {
  require 0 <= k < 64,
    (mask >> k).trailing_zeros() < 64,
    filled >= mask,
    (filled & (filled +% 1)) == 0
  claim has_bit(filled, k) by bits
}

// A Chain whose numbers have no limits.
spec data Span { first: Int, last: Int, bytes: Int, bits: Int }

// The runs and the marks that come before the latest chain, and so will never change.
spec fn Reading.settled_runs(self) -> [Chain] {
  if @latest is some(chain) and chain.bytes >= @rule.min_bytes {
    @runs[..max(@runs.size - 1, 0)]
  } else {
    @runs
  }
}

spec fn Reading.settled_marks(self) -> [Mark] {
  if @latest is some(chain) and chain.bytes < @rule.min_bytes {
    @marks[..max(@marks.size - chain.bytes, 0)]
  } else {
    @marks
  }
}

// `next` has joined the latest chain of `earlier` if it's close enough, and has otherwise begun
// one.
spec fn Reading.extends(self, earlier: Reading, next: Span) -> Bool {
  chain = @latest else return false
  @rule == earlier.rule
    and chain.last == next.last
    and if earlier.latest is some(before) and next.first - before.last - 1 <= @rule.max_gap {
      chain.first == before.first
        and chain.bytes == before.bytes + next.bytes
        and chain.bits == before.bits + next.bits
        and @settled_runs() == earlier.settled_runs()
        and @settled_marks() == earlier.settled_marks()
    } else {
      chain.first == next.first
        and chain.bytes == next.bytes
        and chain.bits == next.bits
        and @settled_runs() == earlier.runs
        and @settled_marks() == earlier.marks
    }
}

proof fn skips_matches(
  reading: Reading,
  read: [u8],
  written: [u8],
  start: Size,
  from: Int,
  to: Int,
) {
  require read.size == written.size,
    start + read.size <= max_memory_size,
    reading.ends_before(start)
  require scan.matches(read, written, from, to)
  require Reading.plain_compare.given(reading, read, written, start).reaches(read.size)
  claim Reading.plain_compare.given(reading, read, written, start).after(to).self
    == Reading.plain_compare.given(reading, read, written, start).after(from).self

  if from < to { skips_matches(reading, read, written, start, from, to - 1) }
}

proof fn resumes(
  reading: Reading,
  read: [u8],
  written: [u8],
  start: Size,
  from: Int,
  to: Int,
  k: Int,
) {
  require read.size == written.size,
    start + read.size <= max_memory_size,
    reading.ends_before(start)
  require 0 <= from <= from + k <= to <= read.size
  require Reading.plain_compare.given(reading, read, written, start).reaches(read.size)

  spec paused = Reading.plain_compare.given(reading, read, written, start).after(from).self
  claim Reading.plain_compare.given(paused, read[from..to], written[from..to], start + from)
      .after(k).self
    == Reading.plain_compare.given(reading, read, written, start).after(from + k).self

  stays_behind(reading, read, written, start, from)
  if k > 0 { resumes(reading, read, written, start, from, to, k - 1) }
}

proof fn stays_behind(reading: Reading, read: [u8], written: [u8], start: Size, k: Int) {
  require read.size == written.size,
    start + read.size <= max_memory_size,
    reading.ends_before(start)
  require 0 <= k <= read.size
  require Reading.plain_compare.given(reading, read, written, start).reaches(read.size)
  claim Reading.plain_compare.given(reading, read, written, start)
    .after(k).self
    .ends_before(start + k)

  if k > 0 { stays_behind(reading, read, written, start, k - 1) }
}

// A byte at a time, the first `k` bytes of a block with short gaps add up to one chain.
proof fn adds_one_chain(
  reading: Reading,
  read: [u8],
  written: [u8],
  start: Size,
  mask: u64,
  k: Int,
) {
  require read.size == written.size,
    start + read.size <= max_memory_size,
    reading.ends_before(start)
  require is_mask_of(mask, read, written), has_short_gaps(mask, reading.rule.max_gap), 0 <= k <= 64
  require Reading.plain_compare.given(reading, read, written, start).reaches(read.size)

  spec later = Reading.plain_compare.given(reading, read, written, start).after(k).self
  claim if below(mask, k) == 0 {
    later == reading
  } else {
    later.extends(reading, span_of(below(mask, k), start, ones_in(xor(read, written)[..k])))
  }

  if k > 0 {
    adds_one_chain(reading, read, written, start, mask, k - 1)
    one_more_bit(mask, k - 1)
    ones_are_under_mask(mask, read, written, k - 1)
    spec previous = Reading.plain_compare.given(reading, read, written, start).after(k - 1).self
    spec bits = ones_in(xor(read, written)[..k - 1])
    spec byte = Span {
      first: start + k - 1,
      last: start + k - 1,
      bytes: 1,
      bits: (read[k - 1] ^ written[k - 1]).count_ones(),
    }

    prove ones_in(xor(read, written)[..k]) == bits + byte.bits
    if has_bit(mask, k - 1) {
      prove later.extends(previous, byte)
      if below(mask, k - 1) != 0 {
        extensions_join(reading, span_of(below(mask, k - 1), start, bits), previous, byte, later)
      }
    } else {
      prove later == previous and byte.bits == 0
    }
  }
}

spec fn span_of(mask: u64, start: Int, bits: Int) -> Span {
  Span {
    first: start + mask.trailing_zeros(),
    last: start + mask.bit_width() - 1,
    bytes: mask.count_ones(),
    bits,
  }
}

proof fn extensions_join(earlier: Reading, a: Span, between: Reading, b: Span, later: Reading) {
  require between.extends(earlier, a),
    later.extends(between, b),
    b.first - a.last - 1 <= earlier.rule.max_gap
  claim later.extends(earlier, Span {
    first: a.first,
    last: b.last,
    bytes: a.bytes + b.bytes,
    bits: a.bits + b.bits,
  })
}

proof fn matches_add_nothing(
  earlier: Reading,
  later: Reading,
  read: [u8],
  written: [u8],
  start: Int,
  from: Int,
  to: Int,
) {
  require scan.matches(read, written, from, to),
    later.has_added(earlier, xor(read, written)[..from], start)
  claim later.has_added(earlier, xor(read, written)[..to], start)

  spec flipped = xor(read, written)
  prove every i in from..to { flipped[i] == 0 }
}

pub proof fn additions_join(
  earlier: Reading,
  between: Reading,
  later: Reading,
  flipped: [u8],
  start: Int,
  from: Int,
  to: Int,
) {
  require 0 <= from <= to <= flipped.size, between.has_added(earlier, flipped[..from], start)
  require later.has_added(between, flipped[from..to], start + from)
  claim later.has_added(earlier, flipped[..to], start)
}

proof fn xor_of_parts(read: [u8], written: [u8], from: Int, to: Int) {
  require 0 <= from <= to <= read.size, read.size == written.size
  claim xor(read[from..to], written[from..to]) == xor(read, written)[from..to]
}

proof fn has_one_extension(earlier: Reading, next: Span, a: Reading, b: Reading) {
  require a.extends(earlier, next), b.extends(earlier, next)
  require a.latest is some(chain) and chain.bytes >= a.rule.min_bytes
  claim a == b
}
