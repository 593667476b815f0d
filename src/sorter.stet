// Gathers what was found in each piece of the memory, and sorts it into each test's findings.
import parallel
import ./events { Category, Count, Events, Haul }
import ./layout { Layout }
import ./packed { Entry }
import ./pattern { Pattern }
import ./pieces { Differences }
import ./tracker { Read, Tracker }

// What one test found, in each of its reads.
pub data Findings { reads: List<Events> = [] }

pub fn Findings.count(self, category: Category) -> Count {
  counts = @reads.map(read => read.count(category))
  Count {
    events: counts.sum(count => count.events),
    bits: counts.sum(count => count.bits),
    differing: counts.sum(count => count.differing),
  }
}

pub fn Findings.differing_bits(self) -> Int { @reads.sum(read => read.differing_bits) }

// Follows pieces of the memory, one after another, each through all of a plan's reads in order.
pub type Survey { tracker: Tracker, hauls: List<Haul> }

pub fn Survey.new(reads: Size) -> Survey {
  Survey { tracker: Tracker(), hauls: List.filled(reads, Haul {}) }
}

pub fn Survey.add(edit self, found: Differences, pattern: Pattern, read: Read) {
  @hauls[read.number].differing_bits += found.bits()
  @hauls[read.number].runs.extend(found.runs)
  @tracker.observe(found, pattern, read)
}

// Only after the last read is it known which of a piece's upsets are stuck.
pub fn Survey.end_piece(edit self) {
  for upset in @tracker.upsets {
    edit haul = @hauls[upset.first_read]
    edit list = if upset.is_stuck { haul.stuck } else { haul.flips }
    list.push(Entry { place: upset.bit, value: upset.value, sightings: upset.sightings })
  }

  @tracker.clear()
}

// Returns a haul for each read.
pub fn Survey.finish(take self) -> List<Haul> { @hauls }

// Has a test's number for each read, and the hauls that different surveys made in it.
pub type Sorter { tests: List<u32>, hauls: List<List<Haul>> }

// The surveys have to cover each piece once.
pub fn Sorter.new(take tests: List<u32>, take surveys: List<List<Haul>>) -> Sorter {
  var hauls = List.filled(tests.size, List<Haul>())
  for survey in take surveys {
    for read, haul in take survey { hauls[read].push(haul) }
  }

  Sorter { tests, hauls }
}

// Returns each test's findings. Flips are neighbors if they're at most `reach` cells apart.
pub fn Sorter.finish(take self, layout: Layout, reach: Size, lists_events: Bool) -> List<Findings> {
  var hauls = take @hauls, reads = List.filled(hauls.size, Events {})
  parallel.each_index(hauls.size, read => {
    reads[read] = events.sort(hauls[read].take(), layout, reach, lists_events)
  })

  var tests = List<Findings>()
  for read, found in take reads {
    tests.grow_to(@tests[read] + 1, Findings {})
    tests[@tests[read]].reads.push(found)
  }

  for findings in tests {
    if Category.all.sum(category => findings.count(category).differing)
        != findings.differing_bits() {
      panic("the categories don't add up to the bits that differed")
    }
  }

  tests
}
