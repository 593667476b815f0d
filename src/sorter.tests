import ./events { Count }
import ./pattern { Pattern }
import ./pieces { Differences, Piece }
import ./runs { Reading, RunRule }
import ./scan { Mark }
import ./survey { Survey }

// Each row has four bytes with their bits interleaved, so bits 0 and 1 of a byte are 4 cells apart.
const interleaved = "size 64\nrow a5..a2\ncolumn b2..b0 a1 a0"

// Sorts one test that writes zeros. Each of its writes has a list of reads, and each read lists the
// bytes that aren't zero.
fn sort_zeros(writes: List<List<List<(Int, u8)>>>) -> Findings {
  var reads = List<Read>()
  for write, dumps in writes {
    for _ in dumps {
      reads.push(Read { test: 0, write: u32(write), number: u32(reads.size) })
    }
  }

  var survey = Survey(reads, lists_events: false)
  for number, bytes in writes.flatten() {
    var reading = Reading(RunRule { min_bytes: 4, max_gap: 0 })
    for (address, bits) in bytes { reading.add(Mark { address, bits }) }
    found = Differences { runs: reading.runs, marks: reading.marks }
    survey.add(found, Pattern.repeating([0]), reads[number])
  }

  survey.end_piece(Piece { view_start: 0, start: 0, end: 64, view_end: 64 }, (_, _) => [0])
  Sorter(reads, [survey.finish()]).finish(layout.parse(interleaved), 1, lists_events: false)[0]
}

// The events of each category, in the order single, cluster, stuck, readout.
fn event_counts(findings: Findings) -> List<Int> {
  Category.all.map(category => findings.count(category).events)
}

test "neighbors go by cells, and not by addresses" {
  expect event_counts(sort_zeros([[[(0, 0b11)]]])) == [2, 0, 0, 0]
  expect event_counts(sort_zeros([[[(3, 1), (4, 1)]]])) == [2, 0, 0, 0]
  expect event_counts(sort_zeros([[[(0, 1), (5, 1)]]])) == [0, 1, 0, 0]
}

test "neighbors that appear in different reads are separate events" {
  expect event_counts(sort_zeros([[[(0, 1)], [(0, 1), (1, 1)]]])) == [2, 0, 0, 0]
}

test "a cluster that persists counts once" {
  findings = sort_zeros([[[(0, 1), (1, 1)], [(0, 1), (1, 1)], [(1, 1)]]])
  expect findings.count(:cluster) == Count { events: 1, bits: 2, differing: 5 }
  expect findings.differing_bits() == 5
}

test "a stuck bit isn't part of a cluster" {
  expect event_counts(sort_zeros([[[(0, 1), (1, 1)]], [[(1, 1)]]])) == [1, 0, 1, 0]
}

test "a run that's repeated after a rewrite is another fault, and not stuck bits" {
  run: List<(Int, u8)> = [(8, 0xff), (9, 0xff), (10, 1), (11, 0xff)]
  findings = sort_zeros([[run], [run]])
  expect event_counts(findings) == [0, 0, 0, 2]
  expect findings.count(:readout) == Count { events: 2, bits: 50, differing: 50 }
}

test "runs that won't be listed are counted, and not kept" {
  runs: List<(Int, u8)> = List.filled_by(32, i => (i / 4 * 8 + i % 4, u8(1)))
  findings = sort_zeros([[runs, runs]])
  expect findings.count(:readout) == Count { events: 16, bits: 64, differing: 64 }
  expect findings.reads.all(read => read.readout.listed.is_empty())
}
