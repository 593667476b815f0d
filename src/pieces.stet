// Compares one piece of a dump with its pattern, independently of the other pieces.
import ./memory { Address, max_memory_size }
import ./pattern { Pattern }
import ./runs { Chain, Cut, Reading, RunRule, is_in_run, marked_at }
import ./scan { Mark, bits_in, max_window, ones_in }

// The most bytes that the runtime reads in one system call. That much of a dump and of a pattern
// file fit together in a core's cache.
pub const max_read = 256 * 1024

// With its margins, a piece usually takes a single read.
const usual_size = max_read - 4096

// The addresses from `start` up to `end`. A run may cross either edge, so the piece is compared
// together with a margin on each side, from `view_start` up to `view_end`.
pub data Piece { view_start: Size, start: Size, end: Size, view_end: Size }
  where view_start <= start < end <= view_end

pub fn Piece.new(start: Size, end: Size, memory_size: Size, rule: RunRule) -> Piece {
  margin = margin(rule, memory_size)
  Piece { view_start: max(start - margin, 0), start, end, view_end: min(end + margin, memory_size) }
}

// A chain that goes right through a margin has enough bytes there to be a run, so nothing that's
// further away can change what a piece's own bytes are.
fn margin(rule: RunRule, memory_size: Size) -> Size {
  min(Int(rule.min_bytes).checked_mul(rule.max_gap + 1) else memory_size, memory_size)
}

// Margins are read twice, so a rule that needs wide ones gets larger pieces, as long as that leaves
// one for each core.
pub fn best_size(rule: RunRule, memory_size: Size, cores: Int) -> Size {
  margin = margin(rule, memory_size)
  max(usual_size, max(margin, min(8 * margin, memory_size.ceil_div(cores))))
}

// How a piece differs from its pattern. Each of its differing bytes is either in one of the `runs`
// or one of the `marks`, and both are in address order. A run that crosses an edge of the piece
// has its `first` or `last` outside it, but counts only the bytes and bits that are inside.
pub data Differences { runs: List<Chain>, marks: List<Mark> }

pub spec fn Differences.total(self) -> Int { @runs.sum(run => run.bits) + bits_in(@marks) }

// Outside the runs, the piece's marks are exactly the 1s of `flipped`, which begins at address
// `at`.
pub spec fn Differences.has_marks_of(self, flipped: [u8], at: Int, piece: Piece) -> Bool {
  every address: Address {
    if piece.start <= address < piece.end {
      is_in_run(@runs, address) or marked_at(@marks, address) == (flipped.get(address - at) else 0)
    } else {
      marked_at(@marks, address) == 0
    }
  }
}

pub fn Differences.bits(self) -> Int {
  claim result == @total()

  @runs.sum(run => run.bits) + @marks.sum(mark => Int(mark.bits.count_ones()))
}

pub type Comparison {
  pub readonly piece: Piece,
  reading: Reading,
  // The latest chain before each edge of the piece, as far as that edge.
  at_start: Chain? = none,
  at_end: Chain? = none,
  // What a plain comparison gives for the view so far.
  pub readonly flipped: ProofOnly<List<u8>> = proof_only([]),
}
  claim @reading.ends_before(@piece.view_start + @flipped.size)
  claim @reading.total() == ones_in(@flipped)
  claim every address: Address {
    is_in_run(@reading.runs, address)
      or marked_at(@reading.marks, address) == (@flipped.get(address - @piece.view_start) else 0)
  }
  claim @piece.start > @piece.view_start + @flipped.size
    or @reading.has_cut(@piece.cut(@piece.start, @flipped, @at_start))
  claim @piece.end > @piece.view_start + @flipped.size
    or @reading.has_cut(@piece.cut(@piece.end, @flipped, @at_end))

spec fn Piece.cut(self, edge: Int, flipped: [u8], latest: Chain?) -> Cut {
  size = min(max(edge - @view_start, 0), flipped.size)
  Cut { edge, bits: ones_in(flipped[..size]), chain_bits: latest?.bits else 0 }
}

// A plain comparison of the bytes that begin at address `at`. It has a 1 for each bit that differs.
pub spec fn flipped_in(bytes: [u8], at: Int, pattern: Pattern) -> [u8] {
  range_list(0, bytes.size).map(i => bytes[i] ^ pattern.written(at + i))
}

pub fn Comparison.new(piece: Piece, rule: RunRule) -> Comparison {
  claim result.piece == piece and result.flipped.is_empty()

  Comparison { piece, reading: Reading(rule) }
}

// Takes the next bytes of the piece's view, which begin at address `at`.
pub fn Comparison.add(edit self, bytes: [u8], at: Size, pattern: Pattern) {
  proved require at == @piece.view_start + @flipped.size, pattern.covers(at, at + bytes.size)
  claim @flipped == old @flipped + flipped_in(bytes, at, pattern)

  start = (@piece.start - at).clamp(0, bytes.size)
  end = (@piece.end - at).clamp(0, bytes.size)
  spec before = flipped_in(bytes[..start], at, pattern)
  spec inside = flipped_in(bytes[start..end], at + start, pattern)
  spec all = @flipped + flipped_in(bytes, at, pattern)
  prove all[..@flipped.size + start] == @flipped + before
  prove all[..@flipped.size + end] == @flipped + before + inside
  prove all == @flipped + before + inside + flipped_in(bytes[end..], at + end, pattern)
  compare(edit @reading, bytes[..start], at, pattern)
  if at < @piece.start { @at_start = @reading.latest }

  // A cut is made just as the reading reaches an edge, and all that's added later keeps it.
  proof runs.can_be_cut(@reading, at + start)
  prove @piece.start > at + bytes.size or @reading.has_cut(@piece.cut(@piece.start, all, @at_start))
  compare(edit @reading, bytes[start..end], at + start, pattern)
  if at < @piece.end { @at_end = @reading.latest }
  proof runs.can_be_cut(@reading, at + end)
  prove @piece.end > at + bytes.size or @reading.has_cut(@piece.cut(@piece.end, all, @at_end))
  compare(edit @reading, bytes[end..], at + end, pattern)
  @flipped = proof_only(all)
}

fn compare(edit reading: Reading, bytes: [u8], start: Size, pattern: Pattern) {
  require start + bytes.size <= max_memory_size
  proved require reading.ends_before(start), pattern.covers(start, start + bytes.size)
  claim reading.has_added(old reading, flipped_in(bytes, start, pattern), start)

  spec flipped = flipped_in(bytes, start, pattern)
  for at in 0..bytes.size by max_window {
    invariant reading.has_added(old reading, flipped[..at], start)

    read = bytes[at..].first_items(max_window)
    written = pattern.window(start + at, read.size)
    prove flipped[..at + read.size] == flipped[..at] + scan.xor(read, written)
    reading.compare(read, written, start + at)
  }
}

// Leaves out what's in the margins.
pub fn Comparison.finish(self) -> Differences {
  proved require @flipped.size == @piece.view_end - @piece.view_start

  // It keeps as many bits as a plain comparison finds at the piece's own addresses.
  claim result.total()
    == ones_in(@flipped[@piece.start - @piece.view_start..@piece.end - @piece.view_start])
  claim runs.are_apart(result.runs, result.marks)
  claim result.has_marks_of(@flipped, @piece.view_start, @piece)

  marks = @reading.marks
  first = marks.partition_point(mark => mark.address < @piece.start)
  end = marks.partition_point(mark => mark.address < @piece.end)
  prove @cut_at_start().of_marks(marks) == bits_in(marks[..first])
  prove @cut_at_end().of_marks(marks) == bits_in(marks[..end])
  prove every address: Address {
    marked_at(marks[first..end], address)
      == if @piece.start <= address < @piece.end { marked_at(marks, address) } else { 0 }
  } by {
    prove if address >= @piece.start { marked_at(marks[..first], address) == 0 }
    prove if address < @piece.end { marked_at(marks[end..], address) == 0 }
  }

  var parts = List<Chain>()
  for at, run in @reading.runs {
    spec done = @reading.runs[..at]

    invariant parts.sum(each => each.bits)
      == done.sum(each => @cut_at_end().of_run(each))
        - done.sum(each => @cut_at_start().of_run(each))
    invariant runs.are_apart(parts, marks)
    invariant every address in @piece.start..@piece.end {
      is_in_run(parts, address) == is_in_run(done, address)
    }

    invariant every each in parts {
      every i in at..@reading.runs.size { each.last < @reading.runs[i].first }
    }

    if @own_part(run) is some(part) { parts.push(part) }
  }

  Differences { runs: parts, marks: marks[first..end] }
}

spec fn Comparison.cut_at_start(self) -> Cut { @piece.cut(@piece.start, @flipped, @at_start) }
spec fn Comparison.cut_at_end(self) -> Cut { @piece.cut(@piece.end, @flipped, @at_end) }

fn Comparison.own_part(self, run: Chain) -> Chain? {
  claim if run.first <= run.last {
    (result?.bits else 0) == @cut_at_end().of_run(run) - @cut_at_start().of_run(run)
  }

  claim if result is some(part) { part.first == run.first and part.last == run.last }

  if run.last < @piece.start or run.first >= @piece.end { return none }

  var part = run
  if run.last >= @piece.end {
    inside = @at_end else panic("the run began before the end")
    (part.bytes, part.bits) = (inside.bytes, inside.bits)
  }

  if run.first < @piece.start {
    outside = @at_start else panic("the run began before the start")
    part.bytes -= outside.bytes
    part.bits -= outside.bits
  }

  part
}

// Puts the runs of all a dump's pieces in order. The parts of a run that crosses an edge overlap,
// and are joined.
pub fn join_runs(take parts: List<Chain>) -> List<Chain> {
  claim result.sum(run => run.bits) == (old parts).sum(run => run.bits)

  parts.sort_by_int(part => part.first)
  var whole = List<Chain>()
  for part in parts {
    if whole.last() is some(before) and part.first <= before.last {
      whole[whole.size - 1] = Chain { ..runs.join(before, part), last: max(before.last, part.last) }
    } else {
      whole.push(part)
    }
  }

  whole
}
