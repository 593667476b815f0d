// Gathers what was found in each piece of the memory, and sorts it into each test's findings.
import parallel
import ./events { Category, Count, Events, Haul }
import ./layout { Layout }
import ./packed { Entry }
import ./pattern { Pattern }
import ./pieces { Differences }
import ./runs { Chain }
import ./tracker { Read, Tracker, Upset }

// What one test found, in each of its reads.
pub data Findings { reads: List<Events> = [] }

pub fn Findings.count(self, category: Category) -> Count {
  counts = @reads.map(read => read.count(category))
  Count {
    events: counts.sum(count => count.events),
    bits: counts.sum(count => count.bits),
    differing: counts.sum(count => count.differing),
  }
}

pub fn Findings.differing_bits(self) -> Int { @reads.sum(read => read.differing_bits) }

// What was found in one piece of the memory. `reads` has each read's differing bits and runs.
pub data Share { reads: List<(Int, List<Chain>)>, upsets: List<Upset> }

// Follows one piece of the memory through a plan's reads, in order.
pub type Survey { tracker: Tracker, reads: List<(Int, List<Chain>)> }

pub fn Survey.new() -> Survey { Survey { tracker: Tracker(), reads: [] } }

pub fn Survey.add(edit self, found: Differences, pattern: Pattern, read: Read) {
  @reads.push((found.bits(), found.runs))
  @tracker.observe(found, pattern, read)
}

pub fn Survey.finish(take self) -> Share { Share { reads: @reads, upsets: @tracker.finish() } }

// Has a test's number and a haul for each read.
pub type Sorter { tests: List<u32>, hauls: List<Haul> }

pub fn Sorter.new(take tests: List<u32>) -> Sorter {
  Sorter { hauls: List.filled(tests.size, Haul {}), tests }
}

// Takes the next piece's share, in address order.
pub fn Sorter.add(edit self, share: Share) {
  for read, (differing_bits, runs) in share.reads {
    @hauls[read].differing_bits += differing_bits
    pieces.append_runs(edit @hauls[read].runs, runs)
  }

  for upset in share.upsets {
    edit haul = @hauls[upset.first_read]
    edit list = if upset.is_stuck { haul.stuck } else { haul.flips }
    list.push(Entry { place: upset.bit, value: upset.value, sightings: upset.sightings })
  }
}

// Returns each test's findings. Flips are neighbors if they're at most `reach` cells apart.
pub fn Sorter.finish(take self, layout: Layout, reach: Size, lists_events: Bool) -> List<Findings> {
  var hauls = take @hauls, reads = List.filled(hauls.size, Events {})
  parallel.each_index(hauls.size, read => {
    reads[read] = events.sort(replace(edit hauls[read], Haul {}), layout, reach, lists_events)
  })

  var tests = List<Findings>()
  for read, found in take reads {
    tests.grow_to(@tests[read] + 1, Findings {})
    tests[@tests[read]].reads.push(found)
  }

  for findings in tests {
    if Category.all.sum(category => findings.count(category).differing)
        != findings.differing_bits() {
      panic("the categories don't add up to the bits that differed")
    }
  }

  tests
}
