// A test's events, and their totals over its reads.
import ./events { Category, Count, Events }

// What one test found, in each of its reads.
pub data Findings { reads: List<Events> = [] }

pub fn Findings.count(self, category: Category) -> Count {
  claim result.differing == @reads.sum(read => read.differing(category))

  Count.sum(@reads.map(read => read.count(category)))
}

pub fn Findings.differing_bits(self) -> Int {
  claim result == @compared()

  @reads.sum(read => read.differing_bits)
}

// The differing bits that the comparisons found, and those in the four categories.
pub spec fn Findings.compared(self) -> Int { @reads.sum(read => read.differing_bits) }
pub spec fn Findings.total(self) -> Int { @reads.sum(read => read.total()) }
