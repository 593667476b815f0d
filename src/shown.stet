// Works out how much of a target some reads show between them, outside their runs.
part proofs/shown

import ./reads { PieceRead, have_ordered_runs }
import ./runs { Chain, are_apart, is_in_run }
import ./target { Target }

// The addresses from `start` up to `end`, and the position of the last read that shows them, or -1
// if none does. A list of these covers an extent of the memory, in order.
data Stretch { start: Size, end: Size, last: Int }

// The addresses from `start` up to `end`.
data Extent { start: Size, end: Size } where start < end

// Counts the addresses from `start` up to `end` that some read from `first` on has outside its
// runs.
spec fn count_shown(reads: [PieceRead], first: Int, start: Int, end: Int) -> Int {
  decreases end - start

  if end <= start { return 0 }
  is_shown = any i, read in reads { i >= first and not is_in_run(read.runs, end - 1) }
  count_shown(reads, first, start, end - 1) + Int(is_shown)
}

// The reads from `first` up to `end` are all those in a row that have one write and one aim.
spec fn are_alike(reads: [PieceRead], first: Int, end: Int) -> Bool {
  0 <= first < end <= reads.size
    and (first == 0 or not reads[first].is_like(reads[first - 1]))
    and (end == reads.size or not reads[end].is_like(reads[end - 1]))
    and every i in first + 1..end { reads[i].is_like(reads[i - 1]) }
}

// `count` is the target's bytes from `start` up to `end` that read `i` shows outside a run, or a
// later one that's alike. It's 0 if they aren't under beam.
pub spec fn is_shown_from(count: Int, reads: [PieceRead], i: Int, start: Int, end: Int) -> Bool {
  every first in 0..i + 1 {
    every stop in i + 1..reads.size + 1 {
      if are_alike(reads, first, stop) {
        count == match reads[first].read.aim {
          some(target) => count_shown(
            reads[first..stop],
            i - first,
            max(start, target.first),
            min(end, target.last + 1),
          )
          none => 0
        }
      }
    }
  }
}

// For each read that's under beam, counts the target's bytes from `start` up to `end` that it, or a
// later read under the same write, shows outside a run. The other reads get 0.
pub fn bytes_from_each(reads: [PieceRead], start: Size, end: Size) -> List<Int> {
  proved require have_ordered_runs(reads)
  claim result.size == reads.size
    and every i, count in result { is_shown_from(count, reads, i, start, end) }

  var counts = List<Int>()
  for i, read in reads {
    invariant counts.size == 0
      or counts.size == reads.size
      or not reads[counts.size].is_like(reads[counts.size - 1])
    invariant every k in counts.size + 1..min(i + 1, reads.size) { reads[k].is_like(reads[k - 1]) }

    if reads.get(i + 1) is some(next) and next.is_like(read) { continue }
    alike = reads[counts.size..i + 1]

    if alike[0].read.aim is some(target) {
      counts.append(bytes_in_target(alike, target, Extent { start, end }))
    } else {
      counts.grow_by(alike.size, 0)
    }
  }

  counts
}

fn bytes_in_target(reads: [PieceRead], target: Target, extent: Extent) -> List<Int> {
  proved require have_ordered_runs(reads)
  claim result.size == reads.size and every i, count in result {
    count
      == count_shown(reads, i, max(extent.start, target.first), min(extent.end, target.last + 1))
  }

  // So no fluence is multiplied by more than the target's bits in this extent.
  claim every count in result {
    count <= max(min(extent.end, target.last + 1) - max(extent.start, target.first), 0)
  }

  (start, end) = (max(extent.start, target.first), min(extent.end, target.last + 1))
  if start < end {
    bytes_in_extent(reads, Extent { start, end })
  } else {
    List.filled(reads.size, 0)
  }
}

fn bytes_in_extent(reads: [PieceRead], extent: Extent) -> List<Int> {
  claim result.size == reads.size
  claim if have_ordered_runs(reads) {
    every i, count in result { count == count_shown(reads, i, extent.start, extent.end) }
  }

  var counts = List.filled(reads.size, 0)
  all = stretches(reads, 0, reads.size, extent)
  for n, stretch in all {
    invariant if have_ordered_runs(reads) {
      every i in 0..reads.size {
        counts[i..].sum() == count_shown(reads, i, extent.start, end_of(all[..n], extent.start))
      }
    }

    prove every i in 0..reads.size {
      if have_ordered_runs(reads) {
        count_shown(reads, i, extent.start, stretch.end)
          == count_shown(reads, i, extent.start, stretch.start)
            + if stretch.last >= i { stretch.end - stretch.start } else { 0 }
      }
    } by {
      if have_ordered_runs(reads) { counts_stretch(reads, i, extent.start, stretch, stretch.end) }
    }

    if stretch.last >= 0 { counts[stretch.last] += stretch.end - stretch.start }
  }

  spec by_last = counts
  for i in reverse 1..counts.size {
    invariant every k, count in counts {
      count == if k >= i - 1 { by_last[k..].sum() } else { by_last[k] }
    }

    counts[i - 1] += counts[i]
  }

  counts
}

// Covers the reads from `first` up to `end`. Taking them one at a time would go through one read's
// many runs again for each of a long plan's other reads, so this takes them by halves.
fn stretches(reads: [PieceRead], first: Size, end: Size, extent: Extent) -> List<Stretch> {
  require first < end <= reads.size
  claim if have_ordered_runs(reads) {
    covers(result, extent.start, extent.end)
      and every stretch in result { stretch.is_right(reads, first, end) }
  }

  if end - first == 1 { return stretches_of_read(reads[first].runs, first, extent) }

  middle = (first + end) / 2
  later = stretches(reads, middle, end, extent)
  if later.all(stretch => stretch.last >= 0) { return later }
  overlay(stretches(reads, first, middle, extent), later)
}

fn stretches_of_read(runs: [Chain], read: Size, extent: Extent) -> List<Stretch> {
  claim if are_apart(runs, []) {
    covers(result, extent.start, extent.end) and follow_runs(result, runs, read)
  }

  var found = List<Stretch>(), at = extent.start
  skipped = runs.partition_point(run => run.last < extent.start)
  for n, run in runs[skipped..] {
    invariant if are_apart(runs, []) {
      covers(found, extent.start, at)
        and follow_runs(found, runs, read)
        and at <= extent.end
        and every k, each in runs {
          if at < extent.end {
            (each.last < at) == (k < skipped + n)
          } else {
            k < skipped + n or each.first >= at
          }
        }
    }

    if run.first >= extent.end { break }
    if run.first > at {
      add(edit found, Stretch { start: at, end: run.first, last: read })
    }

    hidden = Stretch { start: max(at, run.first), end: min(run.last + 1, extent.end), last: -1 }
    add(edit found, hidden)
    at = hidden.end
  }

  if at < extent.end {
    add(edit found, Stretch { start: at, end: extent.end, last: read })
  }

  found
}

// Gives each address the later of its two reads.
fn overlay(a: [Stretch], b: [Stretch]) -> List<Stretch> {
  spec start = a.first()?.start else 0
  spec is_aligned = a.size > 0
    and b.size > 0
    and covers(a, start, end_of(a, start))
    and covers(b, start, end_of(a, start))
  claim if is_aligned {
    covers(result, start, end_of(a, start)) and are_later_of(result, a, b)
  }

  var found = List<Stretch>(), i: Size = 0, j: Size = 0
  while i < a.size and j < b.size {
    invariant if is_aligned {
      at = end_of(found, start)
      covers(found, start, at)
        and are_later_of(found, a, b)
        and (i == a.size or j == b.size or at == max(a[i].start, b[j].start))
        and (if i < a.size { a[i].has(at) } else { at == end_of(a, start) })
        and (if j < b.size { b[j].has(at) } else { at == end_of(a, start) })
    }

    end = min(a[i].end, b[j].end)
    add(edit found, Stretch {
      start: max(a[i].start, b[j].start),
      end,
      last: max(a[i].last, b[j].last),
    })

    i += Int(a[i].end == end)
    j += Int(b[j].end == end)
  }

  found
}

fn add(edit found: List<Stretch>, next: Stretch) {
  claim every start: Int {
    if covers(old found, start, next.start) and next.start < next.end {
      covers(found, start, next.end)
    }
  }

  claim every stretch in found {
    every address in stretch.start..stretch.end {
      if end_of(old found, next.start) == next.start {
        (next.has(address) and next.last == stretch.last)
          or any was in old found { was.has(address) and was.last == stretch.last }
      }
    }
  }

  if edit found.last() is some(latest) and latest.last == next.last {
    latest.end = next.end
  } else {
    found.push(next)
  }
}
