// Works out how much of the memory some reads show between them, outside their runs.
import parallel
import ./events { Events }
import ./runs { Chain }

// The addresses from `start` up to `end`, and the position of the last read that shows them, or -1
// if none does. A list of these covers a piece of the memory, in order.
data Stretch { start: Size, end: Size, last: Int }

data Piece { start: Size, end: Size } where start < end

// However many runs a piece of this size has, its stretches fit in a core's cache.
const usual_size = 256 * 1024

// For each of the reads, counts the bytes that it or a later one shows outside a run. The result is
// the same for any `piece_size`.
pub fn bytes_from_each(
  reads: [Events],
  memory_size: Size,
  piece_size: Size = usual_size,
) -> List<Int> {
  require piece_size > 0

  if reads.is_empty() { return [] }
  by_piece = parallel.filled_by(memory_size.ceil_div(piece_size), n => {
    start = n * piece_size
    bytes_in_piece(reads, Piece { start, end: min(start + piece_size, memory_size) })
  })

  List.filled_by(reads.size, i => by_piece.sum(counts => counts[i]))
}

fn bytes_in_piece(reads: [Events], piece: Piece) -> List<Int> {
  var counts = List.filled(reads.size, 0)
  for stretch in stretches(reads, 0, reads.size, piece) {
    if stretch.last >= 0 { counts[stretch.last] += stretch.end - stretch.start }
  }

  for i in reverse 1..counts.size { counts[i - 1] += counts[i] }
  counts
}

// Covers the reads from `first` up to `end`. Taking them one at a time would go through one read's
// many runs again for each of a long plan's other reads, so this takes them by halves.
fn stretches(reads: [Events], first: Size, end: Size, piece: Piece) -> List<Stretch> {
  require first < end <= reads.size

  if end - first == 1 { return stretches_of_read(reads[first].runs, first, piece) }

  middle = (first + end) / 2
  later = stretches(reads, middle, end, piece)
  if later.all(stretch => stretch.last >= 0) { return later }
  overlay(stretches(reads, first, middle, piece), later)
}

fn stretches_of_read(runs: [Chain], read: Size, piece: Piece) -> List<Stretch> {
  var found = List<Stretch>(), at = piece.start
  for run in runs[runs.partition_point(run => run.last < piece.start)..] {
    if run.first >= piece.end { break }
    if run.first > at {
      add(edit found, Stretch { start: at, end: run.first, last: read })
    }

    hidden = Stretch { start: max(at, run.first), end: min(run.last + 1, piece.end), last: -1 }
    add(edit found, hidden)
    at = hidden.end
  }

  if at < piece.end {
    add(edit found, Stretch { start: at, end: piece.end, last: read })
  }

  found
}

// Gives each address the later of its two reads.
fn overlay(a: [Stretch], b: [Stretch]) -> List<Stretch> {
  var found = List<Stretch>(), i: Size = 0, j: Size = 0
  while i < a.size and j < b.size {
    end = min(a[i].end, b[j].end)
    add(edit found, Stretch {
      start: max(a[i].start, b[j].start),
      end,
      last: max(a[i].last, b[j].last),
    })

    i += Int(a[i].end == end)
    j += Int(b[j].end == end)
  }

  found
}

inline fn add(edit found: List<Stretch>, next: Stretch) {
  if edit found.last() is some(latest) and latest.last == next.last {
    latest.end = next.end
  } else {
    found.push(next)
  }
}
