// Compares one piece of a dump with its pattern, independently of the other pieces.
import ./pattern { Pattern }
import ./runs { Chain, Reading, RunRule }
import ./scan { Mark, bits_in, max_window }

// The most bytes that the runtime reads in one system call. That much of a dump and of a pattern
// file fit together in a core's cache.
pub const max_read = 256 * 1024

// With its margins, a piece usually takes a single read.
const usual_size = max_read - 4096

// The addresses from `start` up to `end`. A run may cross either edge, so the piece is compared
// together with a margin on each side, from `view_start` up to `view_end`.
pub data Piece { view_start: Size, start: Size, end: Size, view_end: Size }
  where view_start <= start < end <= view_end

pub fn Piece.new(start: Size, end: Size, memory_size: Size, rule: RunRule) -> Piece {
  margin = margin(rule, memory_size)
  Piece { view_start: max(start - margin, 0), start, end, view_end: min(end + margin, memory_size) }
}

// A chain that goes right through a margin has enough bytes there to be a run, so nothing that's
// further away can change what a piece's own bytes are.
fn margin(rule: RunRule, memory_size: Size) -> Size {
  min(Int(rule.min_bytes).checked_mul(rule.max_gap + 1) else memory_size, memory_size)
}

// Margins are read twice, so a rule that needs wide ones gets larger pieces, as long as that leaves
// one for each core.
pub fn best_size(rule: RunRule, memory_size: Size, cores: Int) -> Size {
  margin = margin(rule, memory_size)
  max(usual_size, max(margin, min(8 * margin, memory_size.ceil_div(cores))))
}

// How a piece differs from its pattern. Each of its differing bytes is either in one of the `runs`
// or one of the `marks`, and both are in address order. A run that crosses an edge of the piece
// has its `first` or `last` outside it, but counts only the bytes and bits that are inside.
pub data Differences { runs: List<Chain>, marks: List<Mark> }

pub fn Differences.bits(self) -> Int {
  claim result == @runs.sum(run => run.bits) + bits_in(@marks)

  @runs.sum(run => run.bits) + @marks.sum(mark => Int(mark.bits.count_ones()))
}

pub type Comparison {
  piece: Piece,
  reading: Reading,
  // The latest chain before each edge of the piece, as far as that edge.
  at_start: Chain? = none,
  at_end: Chain? = none,
}

pub fn Comparison.new(piece: Piece, rule: RunRule) -> Comparison {
  Comparison { piece, reading: Reading(rule) }
}

// Takes the next bytes of the piece's view, which begin at address `at`.
pub fn Comparison.add(edit self, bytes: [u8], at: Size, pattern: Pattern) {
  start = (@piece.start - at).clamp(0, bytes.size)
  end = (@piece.end - at).clamp(0, bytes.size)
  @compare(bytes[..start], at, pattern)
  if at < @piece.start { @at_start = @reading.latest }
  @compare(bytes[start..end], at + start, pattern)
  if at < @piece.end { @at_end = @reading.latest }
  @compare(bytes[end..], at + end, pattern)
}

fn Comparison.compare(edit self, bytes: [u8], start: Size, pattern: Pattern) {
  for at in 0..bytes.size by max_window {
    read = bytes[at..].first_items(max_window)
    @reading.compare(read, pattern.window(start + at, read.size), start + at)
  }
}

// Leaves out what's in the margins.
pub fn Comparison.finish(self) -> Differences {
  marks = @reading.marks
  first = marks.partition_point(mark => mark.address < @piece.start)
  end = marks.partition_point(mark => mark.address < @piece.end)
  Differences { runs: @reading.runs.filter_map(run => @own_part(run)), marks: marks[first..end] }
}

fn Comparison.own_part(self, run: Chain) -> Chain? {
  if run.last < @piece.start or run.first >= @piece.end { return none }

  var part = run
  if run.last >= @piece.end {
    inside = @at_end else panic("the run began before the end")
    (part.bytes, part.bits) = (inside.bytes, inside.bits)
  }

  if run.first < @piece.start {
    outside = @at_start else panic("the run began before the start")
    part.bytes -= outside.bytes
    part.bits -= outside.bits
  }

  part
}

// Puts the runs of all a dump's pieces in order. The parts of a run that crosses an edge overlap,
// and are joined.
pub fn join_runs(take parts: List<Chain>) -> List<Chain> {
  claim result.sum(run => run.bits) == (old parts).sum(run => run.bits)

  parts.sort_by_int(part => part.first)
  var whole = List<Chain>()
  for part in parts {
    if whole.last() is some(before) and part.first <= before.last {
      whole[whole.size - 1] = Chain { ..runs.join(before, part), last: max(before.last, part.last) }
    } else {
      whole.push(part)
    }
  }

  whole
}
