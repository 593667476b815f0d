// Works out how much of the memory some reads show between them, outside their runs.
import ./events { Events }
import ./runs { Chain }

// The addresses from `start` up to `end`, and the position of the last read that shows them, or -1
// if none does. A list of these covers the memory, in order.
data Stretch { start: Size, end: Size, last: Int }

// For each of the reads, counts the bytes that it or a later one shows outside a run.
pub fn bytes_from_each(reads: [Events], memory_size: Size) -> List<Int> {
  var counts = List.filled(reads.size, 0)
  if reads.is_empty() { return counts }

  for stretch in stretches(reads, 0, reads.size, memory_size) {
    if stretch.last >= 0 { counts[stretch.last] += stretch.end - stretch.start }
  }

  for i in reverse 1..counts.size { counts[i - 1] += counts[i] }
  counts
}

// Covers the reads from `first` up to `end`. Taking them one at a time would go through one read's
// many runs again for each of a long plan's other reads, so this takes them by halves.
fn stretches(reads: [Events], first: Size, end: Size, memory_size: Size) -> List<Stretch> {
  require first < end <= reads.size

  if end - first == 1 {
    return stretches_of_read(reads[first].runs, first, memory_size)
  }

  middle = (first + end) / 2
  later = stretches(reads, middle, end, memory_size)
  if later.all(stretch => stretch.last >= 0) { return later }
  overlay(stretches(reads, first, middle, memory_size), later)
}

fn stretches_of_read(runs: [Chain], read: Size, memory_size: Size) -> List<Stretch> {
  var found = List<Stretch>()
  for run in runs {
    extend(edit found, run.first, read)
    extend(edit found, run.last + 1, -1)
  }

  extend(edit found, memory_size, read)
  found
}

// Gives each address the later of its two reads.
fn overlay(a: [Stretch], b: [Stretch]) -> List<Stretch> {
  var found = List<Stretch>(), i: Size = 0, j: Size = 0
  while i < a.size and j < b.size {
    end = min(a[i].end, b[j].end)
    extend(edit found, end, max(a[i].last, b[j].last))
    i += Int(a[i].end == end)
    j += Int(b[j].end == end)
  }

  found
}

// Covers the next addresses, up to `end`.
inline fn extend(edit found: List<Stretch>, end: Size, last: Int) {
  if edit found.last() is some(latest) and latest.last == last {
    latest.end = end
  } else {
    start = found.last()?.end else 0
    if start < end { found.push(Stretch { start, end, last }) }
  }
}
