// Sorts the differences in a plan's dumps into single flips, clusters, stuck bits and readout
// faults.
import ./clusters
import ./layout { Layout }
import ./pattern { Pattern }
import ./runs { Chain, Reading }
import ./tracker { Read, Tracker, Upset }

// A long run, and the number of the read that had it.
pub data Fault { read: u32, run: Chain }

// What one test found. Each list is in order of reads, and then of cells, or for faults, addresses.
pub data Findings {
  singles: List<Upset> = [],
  clusters: List<List<Upset>> = [],
  stuck: List<Upset> = [],
  faults: List<Fault> = [],
  // Counted from the comparisons, before anything was sorted.
  differing_bits: Int = 0,
}

pub type Category = single | cluster | stuck | readout

// `bits` counts a bit once for each event, and `differing` once for each read in which it differed.
pub data Count { events: Int, bits: Int, differing: Int }

pub fn Findings.count(self, category: Category) -> Count {
  match category {
    :single => count_separate(@singles)
    :stuck => count_separate(@stuck)
    :cluster => Count {
      events: @clusters.size,
      bits: @clusters.sum(flips => flips.size),
      differing: @clusters.sum(flips => sightings(flips)),
    }
    :readout => {
      bits = @faults.sum(fault => fault.run.bits)
      Count { events: @faults.size, bits, differing: bits }
    }
  }
}

fn count_separate(upsets: [Upset]) -> Count {
  Count { events: upsets.size, bits: upsets.size, differing: sightings(upsets) }
}

fn sightings(upsets: [Upset]) -> Int { upsets.sum(upset => Int(upset.sightings)) }

// Takes a plan's reads in order. `tests` has only the faults and totals until `finish`.
pub type Sorter { tracker: Tracker, tests: List<Findings> }

pub fn Sorter.new(test_count: Size) -> Sorter {
  Sorter { tracker: Tracker(), tests: List.filled(test_count, Findings {}) }
}

pub fn Sorter.add(edit self, reading: Reading, pattern: Pattern, read: Read) {
  edit findings = @tests[read.test]
  findings.differing_bits += reading.differing_bits()
  for run in reading.runs { findings.faults.push(Fault { read: read.number, run }) }
  @tracker.observe(reading, pattern, read)
}

// Returns each test's findings. Flips are neighbors if they're at most `reach` cells apart.
pub fn Sorter.finish(take self, layout: Layout, reach: Size) -> List<Findings> {
  var tests = take @tests, upsets = @tracker.finish()
  upsets.sort_by_int(upset => Int(upset.first_read))
  for together in upsets.chunks_by(upset => upset.first_read) {
    tests[together[0].test].add_events(together, layout, reach)
  }

  for findings in tests {
    if Category.all.sum(category => findings.count(category).differing) != findings.differing_bits {
      panic("the categories don't add up to the bits that differed")
    }
  }

  tests
}

// Adds the upsets that this test first saw in one read.
fn Findings.add_events(edit self, upsets: [Upset], layout: Layout, reach: Size) {
  var order = List.filled_by(upsets.size, i => (layout.key(upsets[i].bit), i))
  order.sort_by_int(((key, _)) => key)
  for (_, i) in order {
    if upsets[i].is_stuck() { @stuck.push(upsets[i]) }
  }

  order.retain(((_, i)) => not upsets[i].is_stuck())
  labels = clusters.label(order.map(((key, _)) => layout.cell(key)), reach)
  var members = List.filled_by(order.size, k => (labels[k], order[k].1))
  members.sort_by_int(((label, _)) => label)
  for group in members.chunks_by(((label, _)) => label) {
    if group is [(_, only)] {
      @singles.push(upsets[only])
    } else {
      @clusters.push(group.map(((_, i)) => upsets[i]))
    }
  }
}
