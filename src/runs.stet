// Separates the long runs in one dump, which suggest a readout fault, from the other differences.
import ./scan { Address, Mark }

// A run has at least `min_bytes` differing bytes, with at most `max_gap` matching bytes between one
// and the next. Gaps are allowed since garbage sometimes matches, and a bad data line spoils only
// one byte of each word.
pub data RunRule { min_bytes: Size, max_gap: Size }

// Differing bytes that follow each other closely, from address `first` to address `last`. It's a
// run if it has enough of them.
pub data Chain { first: Address, last: Address, bytes: Size, bits: Size }

// How a dump, or a piece of one, differs from its pattern. Each differing byte is either in one of
// the `runs` or one of the `marks`, and both are in address order. A run keeps only its counts, so
// a dump that's all garbage takes no memory.
pub type Reading {
  rule: RunRule,
  pub readonly runs: List<Chain> = [],
  pub readonly marks: List<Mark> = [],
  // The chain that the next difference may join. It's the last run, or else the last few marks.
  latest: Chain? = none,
}

pub fn Reading.new(rule: RunRule) -> Reading { Reading { rule } }

// Adds a differing byte, which has to come after all the others.
pub inline fn Reading.add(edit self, mark: Mark) {
  bits = Int(mark.bits.count_ones())
  chain = @join_latest(Chain { first: mark.address, last: mark.address, bytes: 1, bits })
  if chain.bytes >= @rule.min_bytes { @runs.push(chain) } else { @marks.push(mark) }
}

// Adds the next piece of the same dump. A run may cross from one piece to the other.
pub fn Reading.append(edit self, piece: Reading) {
  var next_mark: Size = 0
  for run in piece.runs {
    while piece.marks.get(next_mark) is some(mark) and mark.address < run.first {
      @add(mark)
      next_mark += 1
    }

    @runs.push(@join_latest(run))
  }

  for mark in piece.marks[next_mark..] { @add(mark) }
}

// Returns the chain that ends with `next`. If that makes the latest chain part of a run, or of a
// longer one, its old entries are removed, and the caller adds the run in their place.
inline fn Reading.join_latest(edit self, next: Chain) -> Chain {
  var chain = next
  if @latest is some(before) and next.first - before.last - 1 <= @rule.max_gap {
    chain = Chain {
      first: before.first,
      last: next.last,
      bytes: before.bytes + next.bytes,
      bits: before.bits + next.bits,
    }

    if before.bytes >= @rule.min_bytes {
      @runs.truncate(@runs.size - 1)
    } else if chain.bytes >= @rule.min_bytes {
      @marks.truncate(@marks.size - before.bytes)
    }
  }

  @latest = chain
  chain
}

pub fn Reading.differing_bits(self) -> Int {
  @runs.sum(run => run.bits) + @marks.sum(mark => Int(mark.bits.count_ones()))
}
