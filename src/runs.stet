// Separates the long runs in one dump, which suggest a readout fault, from the other differences.
part proofs/runs

import masks
import ./memory { Address, max_memory_size }
import ./scan { Mark, bits_in, block_size, max_window, ones_in, xor }

// A run has at least `min_bytes` differing bytes, with at most `max_gap` matching bytes between one
// and the next. Gaps are allowed since garbage sometimes matches, and a bad data line spoils only
// one byte of each word.
pub data RunRule { min_bytes: Size, max_gap: Size }

// Differing bytes that follow each other closely, from address `first` to address `last`. It's a
// run if it has enough of them.
pub data Chain { first: Address, last: Address, bytes: Size, bits: Size }

// How a dump, or a piece of one, differs from its pattern. Each differing byte is either in one of
// the `runs` or one of the `marks`, and both are in address order. A run keeps only its counts, so
// a dump that's all garbage takes no memory.
pub type Reading {
  pub readonly rule: RunRule,
  pub readonly runs: List<Chain> = [],
  pub readonly marks: List<Mark> = [],
  // The chain that the next difference may join. It's the last run, or else the last few marks.
  pub readonly latest: Chain? = none,
}
  claim every run in @runs { run.bytes >= @rule.min_bytes }
  claim if @latest is some(chain) {
    if chain.bytes >= @rule.min_bytes {
      @runs.last() == chain
    } else {
      chain.bytes <= @marks.size and bits_in(@marks[@marks.size - chain.bytes..]) == chain.bits
    }
  }
  claim are_apart(@runs, @marks)
  claim match @latest {
    none => @runs.is_empty() and @marks.is_empty()
    some(chain) => is_latest(chain, @runs, @marks, @rule)
  }

// Both are in address order, and no address is in two of them.
pub spec fn are_apart(runs: [Chain], marks: [Mark]) -> Bool {
  (every j in 0..marks.size {
    every i in 0..j { marks[i].address < marks[j].address }
  })
    and (every j in 0..runs.size {
      every i in 0..j { runs[i].last < runs[j].first }
    })
    and every run in runs {
      run.first <= run.last and every mark in marks { not (run.first <= mark.address <= run.last) }
    }
}

pub spec fn is_in_run(runs: [Chain], address: Int) -> Bool {
  any run in runs { run.first <= address <= run.last }
}

pub spec fn marked_at(marks: [Mark], address: Int) -> Int {
  marks.sum(mark => if mark.address == address { Int(mark.bits) } else { 0 })
}

pub fn Reading.new(rule: RunRule) -> Reading {
  claim result.latest is none

  var marks = List<Mark>()
  marks.reserve(256)
  Reading { rule, marks }
}

pub spec fn Reading.total(self) -> Int { @runs.sum(run => run.bits) + bits_in(@marks) }

pub spec fn Reading.ends_before(self, address: Int) -> Bool {
  if @latest is some(chain) { chain.last < address } else { true }
}

// How many differing bits come before the address `edge`, in all and in the last chain there.
pub spec data Cut { edge: Int, bits: Int, chain_bits: Int }

pub spec fn Cut.of_run(self, run: Chain) -> Int {
  if run.last < @edge { run.bits } else if run.first < @edge { @chain_bits } else { 0 }
}

pub spec fn Cut.of_marks(self, marks: [Mark]) -> Int {
  marks.sum(mark => if mark.address < @edge { Int(mark.bits.count_ones()) } else { 0 })
}

// A run keeps only its counts, but the cut still tells how much of the total is before its edge.
pub spec fn Reading.has_cut(self, cut: Cut) -> Bool {
  @runs.sum(run => cut.of_run(run)) + cut.of_marks(@marks) == cut.bits
    and if @latest is some(chain) and chain.first < cut.edge {
      cut.chain_bits
        == if chain.bytes >= @rule.min_bytes {
          cut.of_run(chain)
        } else {
          cut.of_marks(@marks[max(@marks.size - chain.bytes, 0)..])
        }
    } else {
      true
    }
}

pub spec fn Reading.keeps_cuts(self, earlier: Reading, address: Int) -> Bool {
  every cut: Cut {
    if cut.edge <= address and earlier.has_cut(cut) { @has_cut(cut) }
  }
}

// Just the 1s of `flipped` have been added, and not before its address, `start`.
pub spec fn Reading.has_added(self, earlier: Reading, flipped: [u8], start: Int) -> Bool {
  opaque

  @total() == earlier.total() + ones_in(flipped)
    and @ends_before(start + flipped.size)
    and @keeps_cuts(earlier, start)
    and @has_marked(earlier, flipped, start)
}

// Outside the runs, the marks have gained just the bits of `flipped`, each at its own address.
pub spec fn Reading.has_marked(self, earlier: Reading, flipped: [u8], start: Int) -> Bool {
  every address: Address {
    is_in_run(@runs, address)
      or (not is_in_run(earlier.runs, address)
        and marked_at(@marks, address)
          == marked_at(earlier.marks, address) + (flipped.get(address - start) else 0))
  }
}

// Adds each byte of `read` that differs from `written`. Both begin at address `start`, which has to
// come after all that's been added.
pub simd fn Reading.compare(edit self, read: [u8], written: [u8], start: Size) {
  require read.size == written.size, read.size <= max_window, start + read.size <= max_memory_size
  proved require read.size <= max_window, @ends_before(start)
  claim same as Reading.plain_compare
  claim @has_added(old self, xor(read, written), start)

  var blocks = [u8(0); scan.max_blocks]
  count = scan.find_differing_blocks(read, written, edit blocks)
  for n, block in blocks[..count] {
    spec done = scan.end_of(blocks[..count], n)

    invariant @has_added(old self, xor(read, written)[..done], start)
    invariant self == Reading.plain_compare.after(done).self

    at = Int(block) * block_size
    proof matches_add_nothing(old self, self, read, written, start, done, at)
    proof skips_matches(old self, read, written, start, done, at)
    end = at + block_size
    proof resumes(old self, read, written, start, at, end, block_size)
    spec paused = self
    prove paused == Reading.plain_compare.after(at).self
    @compare_block(read[at..end], written[at..end], start + at)
    prove self == Reading.plain_compare.after(end).self by {
      prove self
        == Reading.plain_compare.given(paused, read[at..end], written[at..end], start + at)
          .after(block_size).self
    }

    proof xor_of_parts(read, written, at, end)
    proof additions_join(old self, paused, self, xor(read, written), start, at, end)
  }

  tail = read.size - read.size % block_size
  spec done = scan.end_of(blocks[..count], count)
  proof matches_add_nothing(old self, self, read, written, start, done, tail)
  proof skips_matches(old self, read, written, start, done, tail)
  proof resumes(old self, read, written, start, tail, read.size, read.size - tail)
  spec before_tail = self
  if tail < read.size {
    @plain_compare(read[tail..], written[tail..], start + tail)
    proof xor_of_parts(read, written, tail, read.size)
    proof additions_join(old self, before_tail, self, xor(read, written), start, tail, read.size)
  }
}

inline fn Reading.compare_block(edit self, read: [u8], written: [u8], start: Size) {
  require read.size == written.size, start + read.size <= max_memory_size
  proved require read.size == block_size, @ends_before(start)
  claim same as Reading.plain_compare
  claim @has_added(old self, xor(read, written), start)

  differing = scan.block_mask(read, written, 0)
  spec block = xor(read, written)

  // Garbage is added a block at a time.
  if differing.count_ones() > 4 and is_one_chain(differing, @rule.max_gap) {
    next = Chain {
      first: start + differing.trailing_zeros(),
      last: start + differing.bit_width() - 1,
      bytes: differing.count_ones(),
      bits: scan.block_bits(read, written, 0),
    }

    if next.bytes + (@chain_before(next)?.bytes else 0) >= @rule.min_bytes {
      proof mask_fits_its_span(differing)
      proof ones_are_under_mask(differing, read, written, block_size)
      proof adds_one_chain(self, read, written, start, differing, block_size)
      prove every k in 0..block_size { block[k] == 0 or next.first <= start + k <= next.last }
      @add_to_run(next)
      proof has_one_extension(
        old self,
        span_of(differing, start, next.bits),
        self,
        Reading.plain_compare.after(block_size).self,
      )
      return
    }
  }

  var left = differing
  spec var from = 0
  while left != 0 {
    invariant 0 <= from <= block_size
    invariant every k in 0..block_size { has_bit(left, k) == (k >= from and read[k] != written[k]) }
    invariant @has_added(old self, block[..from], start)
    invariant self == Reading.plain_compare.after(from).self

    i = masks.first_set_bit(left)
    proof matches_add_nothing(old self, self, read, written, start, from, i)
    proof skips_matches(old self, read, written, start, from, i)
    spec paused = self
    @add(Mark { address: start + i, bits: read[i] ^ written[i] })
    prove block[i..i + 1] == [read[i] ^ written[i]]
    proof additions_join(old self, paused, self, block, start, i, i + 1)
    left = masks.clear_first_set_bit(left)
    spec from = i + 1
  }

  proof matches_add_nothing(old self, self, read, written, start, from, block_size)
  proof skips_matches(old self, read, written, start, from, block_size)
}

fn Reading.plain_compare(edit self, read: [u8], written: [u8], start: Size) {
  require read.size == written.size, start + read.size <= max_memory_size
  proved require @ends_before(start)
  claim @has_added(old self, xor(read, written), start)

  for i, byte in read {
    invariant @has_added(old self, xor(read, written)[..i], start)

    if byte != written[i] { @add(Mark { address: start + i, bits: byte ^ written[i] }) }
  }
}

// Whether at most `max_gap` zeros lie between each 1 of a mask and the next.
inline fn is_one_chain(mask: u64, max_gap: Size) -> Bool {
  require mask != 0
  claim if result { has_short_gaps(mask, max_gap) }

  // Each pass shortens every gap by one.
  var filled = mask >> mask.trailing_zeros()
  spec shifted = filled
  for passes in 0..max_gap {
    invariant every k in 0..64 {
      if has_bit(filled, k) { (shifted >> k).trailing_zeros() <= passes }
    }

    if (filled & (filled +% 1)) == 0 { break }
    prove every k in 0..64 {
      if has_bit(filled | (filled >> 1), k) { (shifted >> k).trailing_zeros() <= passes + 1 }
    }

    filled |= filled >> 1
  }

  prove every k in 0..64 {
    if (filled & (filled +% 1)) == 0 and has_bit(mask, k) and below(mask, k) != 0 {
      k - below(mask, k).bit_width() <= max_gap
    }
  } by {
    gap_was_filled(mask, filled, k)
  }

  (filled & (filled +% 1)) == 0
}

// Adds a differing byte, which has to come after all the others.
pub inline fn Reading.add(edit self, mark: Mark) {
  require (@latest?.last else -1) < mark.address
  claim @total() == old @total() + mark.bits.count_ones()
  claim @extends(old self, Span {
    first: mark.address,
    last: mark.address,
    bytes: 1,
    bits: mark.bits.count_ones(),
  })

  claim @has_added(old self, [mark.bits], mark.address)

  bits = Int(mark.bits.count_ones())
  next = Chain { first: mark.address, last: mark.address, bytes: 1, bits }
  chain = if @chain_before(next) is some(before) { join(before, next) } else { next }
  if chain.bytes >= @rule.min_bytes {
    @add_to_run(next)
  } else {
    @marks.push(mark)
    @latest = chain
  }
}

// Adds a chain that's a run by itself, or together with the chain before it, which it then
// replaces.
inline fn Reading.add_to_run(edit self, next: Chain) {
  proved require next.bytes + (@chain_before(next)?.bytes else 0) >= @rule.min_bytes
  proved require @ends_before(next.first), next.is_possible()
  claim @total() == old @total() + next.bits
  claim @extends(old self, Span {
    first: next.first,
    last: next.last,
    bytes: next.bytes,
    bits: next.bits,
  })

  claim @ends_before(next.last + 1), @keeps_cuts(old self, next.first)
  claim @has_marked(old self, [], next.first)
  claim every address in next.first..=next.last { is_in_run(@runs, address) }

  var run = next
  if @chain_before(next) is some(before) {
    run = join(before, next)
    if before.bytes >= @rule.min_bytes {
      @runs.truncate(@runs.size - 1)
    } else {
      @marks.truncate(@marks.size - before.bytes)
    }
  }

  @runs.push(run)
  @latest = run
}

// The latest chain, if `next` is close enough to join it.
inline fn Reading.chain_before(self, next: Chain) -> Chain? {
  before = try @latest
  if next.first - before.last - 1 <= @rule.max_gap { before } else { none }
}

pub inline fn join(a: Chain, b: Chain) -> Chain {
  Chain { first: a.first, last: b.last, bytes: a.bytes + b.bytes, bits: a.bits + b.bits }
}
