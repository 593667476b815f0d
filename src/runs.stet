// Separates the long runs in one dump, which suggest a readout fault, from the other differences.
import masks
import ./scan { Address, Mark, bits_in, block_size, max_memory_size, max_window }

// A run has at least `min_bytes` differing bytes, with at most `max_gap` matching bytes between one
// and the next. Gaps are allowed since garbage sometimes matches, and a bad data line spoils only
// one byte of each word.
pub data RunRule { min_bytes: Size, max_gap: Size }

// Differing bytes that follow each other closely, from address `first` to address `last`. It's a
// run if it has enough of them.
pub data Chain { first: Address, last: Address, bytes: Size, bits: Size }

// How a dump, or a piece of one, differs from its pattern. Each differing byte is either in one of
// the `runs` or one of the `marks`, and both are in address order. A run keeps only its counts, so
// a dump that's all garbage takes no memory.
pub type Reading {
  pub readonly rule: RunRule,
  pub readonly runs: List<Chain> = [],
  pub readonly marks: List<Mark> = [],
  // The chain that the next difference may join. It's the last run, or else the last few marks.
  pub readonly latest: Chain? = none,
}
  claim every run in @runs { run.bytes >= @rule.min_bytes }
  claim if @latest is some(chain) {
    if chain.bytes >= @rule.min_bytes {
      @runs.last() == chain
    } else {
      chain.bytes <= @marks.size and bits_in(@marks[@marks.size - chain.bytes..]) == chain.bits
    }
  }

pub fn Reading.new(rule: RunRule) -> Reading {
  var marks = List<Mark>()
  marks.reserve(256)
  Reading { rule, marks }
}

spec fn Reading.total(self) -> Int { @runs.sum(run => run.bits) + bits_in(@marks) }

// Adds each byte of `read` that differs from `written`. Both begin at address `start`, which has to
// come after all that's been added.
pub simd fn Reading.compare(edit self, read: [u8], written: [u8], start: Size) {
  require read.size == written.size, read.size <= max_window, start + read.size <= max_memory_size
  tested claim same as Reading.plain_compare

  scan.each_differing_block(read, written, (at, differing) => {
    // Garbage is added a block at a time.
    if differing.count_ones() > 4 and is_one_chain(differing, @rule.max_gap) {
      next = Chain {
        first: start + at + differing.trailing_zeros(),
        last: start + at + differing.bit_width() - 1,
        bytes: differing.count_ones(),
        bits: scan.block_bits(read, written, at),
      }

      if next.bytes + (@chain_before(next)?.bytes else 0) >= @rule.min_bytes {
        @add_to_run(next)
        return
      }
    }

    var left = differing
    while left != 0 {
      i = at + masks.first_set_bit(left)
      @add(Mark { address: start + i, bits: read[i] ^ written[i] })
      left = masks.clear_first_set_bit(left)
    }
  })

  tail = read.size - read.size % block_size
  if tail < read.size { @plain_compare(read[tail..], written[tail..], start + tail) }
}

fn Reading.plain_compare(edit self, read: [u8], written: [u8], start: Size) {
  require read.size == written.size, start + read.size <= max_memory_size

  for i, byte in read {
    if byte != written[i] { @add(Mark { address: start + i, bits: byte ^ written[i] }) }
  }
}

// Whether at most `max_gap` zeros lie between each 1 of a mask and the next.
inline fn is_one_chain(mask: u64, max_gap: Size) -> Bool {
  require mask != 0

  // Each pass shortens every gap by one.
  var filled = mask >> mask.trailing_zeros()
  for _ in 0..max_gap {
    if (filled & (filled +% 1)) == 0 { break }
    filled |= filled >> 1
  }

  (filled & (filled +% 1)) == 0
}

// Adds a differing byte, which has to come after all the others.
pub inline fn Reading.add(edit self, mark: Mark) {
  claim @total() == old @total() + mark.bits.count_ones()

  bits = Int(mark.bits.count_ones())
  next = Chain { first: mark.address, last: mark.address, bytes: 1, bits }
  chain = if @chain_before(next) is some(before) { join(before, next) } else { next }
  if chain.bytes >= @rule.min_bytes {
    @add_to_run(next)
  } else {
    @marks.push(mark)
    @latest = chain
  }
}

// Adds a chain that's a run by itself, or together with the chain before it, which it then
// replaces.
inline fn Reading.add_to_run(edit self, next: Chain) {
  proved require next.bytes + (@chain_before(next)?.bytes else 0) >= @rule.min_bytes
  claim @total() == old @total() + next.bits

  var run = next
  if @chain_before(next) is some(before) {
    run = join(before, next)
    if before.bytes >= @rule.min_bytes {
      @runs.truncate(@runs.size - 1)
    } else {
      @marks.truncate(@marks.size - before.bytes)
    }
  }

  @runs.push(run)
  @latest = run
}

// The latest chain, if `next` is close enough to join it.
inline fn Reading.chain_before(self, next: Chain) -> Chain? {
  before = try @latest
  if next.first - before.last - 1 <= @rule.max_gap { before } else { none }
}

pub inline fn join(a: Chain, b: Chain) -> Chain {
  Chain { first: a.first, last: b.last, bytes: a.bytes + b.bytes, bits: a.bits + b.bits }
}
