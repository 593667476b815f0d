// Sorts the differences in a plan's dumps into single flips, clusters, stuck bits and readout
// faults.
import ./clusters
import ./layout { Layout }
import ./pattern { Pattern }
import ./pieces { Differences }
import ./runs { Chain }
import ./tracker { Read, Tracker, Upset }

// A long run, and the number of the read that had it.
pub data Fault { read: u32, run: Chain }

// What one test found. Each list is in order of reads, and then of cells, or for faults, addresses.
pub data Findings {
  singles: List<Upset> = [],
  clusters: List<List<Upset>> = [],
  stuck: List<Upset> = [],
  faults: List<Fault> = [],
  // Counted from the comparisons, before anything was sorted.
  differing_bits: Int = 0,
}

pub type Category = single | cluster | stuck | readout

// `bits` counts a bit once for each event, and `differing` once for each read in which it differed.
pub data Count { events: Int, bits: Int, differing: Int }

pub fn Findings.count(self, category: Category) -> Count {
  match category {
    :single => count_separate(@singles)
    :stuck => count_separate(@stuck)
    :cluster => Count {
      events: @clusters.size,
      bits: @clusters.sum(flips => flips.size),
      differing: @clusters.sum(flips => sightings(flips)),
    }
    :readout => {
      bits = @faults.sum(fault => fault.run.bits)
      Count { events: @faults.size, bits, differing: bits }
    }
  }
}

fn count_separate(upsets: [Upset]) -> Count {
  Count { events: upsets.size, bits: upsets.size, differing: sightings(upsets) }
}

fn sightings(upsets: [Upset]) -> Int { upsets.sum(upset => Int(upset.sightings)) }

// What one read found, in a piece of the memory or in all of it. `upsets` has those that its test
// saw first in this read.
pub data Haul { differing_bits: Int = 0, runs: List<Chain> = [], upsets: List<Upset> = [] }

// Follows one piece of the memory through a plan's reads, in order.
pub type Survey { tracker: Tracker, hauls: List<Haul> }

pub fn Survey.new() -> Survey { Survey { tracker: Tracker(), hauls: [] } }

pub fn Survey.add(edit self, found: Differences, pattern: Pattern, read: Read) {
  @hauls.push(Haul { differing_bits: found.bits(), runs: found.runs })
  @tracker.observe(found, pattern, read)
}

// Returns a haul for each read.
pub fn Survey.finish(take self) -> List<Haul> {
  var hauls = take @hauls
  for upset in @tracker.finish() { hauls[upset.first_read].upsets.push(upset) }
  hauls
}

// Gathers the surveys of all the pieces. It has a test's number and a haul for each read.
pub type Sorter { tests: List<u32>, hauls: List<Haul> }

pub fn Sorter.new(take tests: List<u32>) -> Sorter {
  Sorter { hauls: List.filled(tests.size, Haul {}), tests }
}

// Takes the hauls of the next piece, in address order.
pub fn Sorter.add(edit self, piece: [Haul]) {
  for read, part in piece {
    edit haul = @hauls[read]
    haul.differing_bits += part.differing_bits
    pieces.append_runs(edit haul.runs, part.runs)
    haul.upsets.extend(part.upsets)
  }
}

// Returns each test's findings. Flips are neighbors if they're at most `reach` cells apart.
pub fn Sorter.finish(take self, layout: Layout, reach: Size) -> List<Findings> {
  var tests = List<Findings>()
  for read, haul in take @hauls {
    tests.grow_to(@tests[read] + 1, Findings {})
    edit findings = tests[@tests[read]]
    findings.differing_bits += haul.differing_bits
    for run in haul.runs { findings.faults.push(Fault { read: u32(read), run }) }
    findings.add_events(haul.upsets, layout, reach)
  }

  for findings in tests {
    if Category.all.sum(category => findings.count(category).differing) != findings.differing_bits {
      panic("the categories don't add up to the bits that differed")
    }
  }

  tests
}

// Adds the upsets that this test first saw in one read.
fn Findings.add_events(edit self, upsets: [Upset], layout: Layout, reach: Size) {
  var order = List.filled_by(upsets.size, i => (layout.key(upsets[i].bit), i))
  order.sort_by_int(((key, _)) => key)
  for (_, i) in order {
    if upsets[i].is_stuck { @stuck.push(upsets[i]) }
  }

  order.retain(((_, i)) => not upsets[i].is_stuck)
  labels =
    clusters.label(order.map(((key, _)) => u64(key) << clusters.tag_width), layout.grid, reach)
  var members = List.filled_by(order.size, k => (Int(labels[k]), order[k].1))
  members.sort_by_int(((label, _)) => label)
  for group in members.chunks_by(((label, _)) => label) {
    if group is [(_, only)] {
      @singles.push(upsets[only])
    } else {
      @clusters.push(group.map(((_, i)) => upsets[i]))
    }
  }
}
