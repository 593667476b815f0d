// Sorts the hauls that the surveys made into each test's findings.
import parallel
import ./events { Category, Events, Haul }
import ./findings { Findings }
import ./layout { Layout }
import ./reads { Read }
import ./survey { missing_from }

// Has the plan's reads, and the hauls that different surveys made in each.
pub type Sorter { pub readonly reads: List<Read>, hauls: List<List<Haul>> }
  claim @hauls.sum(each => missing_from(each)) == 0

spec fn compared_in(lists: [List<Haul>]) -> Int {
  lists.sum(hauls => hauls.sum(haul => haul.differing_bits))
}

// What the surveys found in one read.
spec fn hauls_of(surveys: [List<Haul>], read: Int) -> [Haul] {
  surveys.filter_map(survey => survey.get(read))
}

// The surveys have to cover each piece once.
pub fn Sorter.new(take reads: List<Read>, take surveys: List<List<Haul>>) -> Sorter {
  proved require every survey in surveys { missing_from(survey) == 0 }
  claim compared_in(result.hauls) == compared_in(old surveys)

  // Each haul stays with its own read.
  claim result.reads == old reads and result.hauls.size == old reads.size
  claim every read, each in result.hauls { each == hauls_of(old surveys, read) }

  var hauls = List.filled(reads.size, List<Haul>())
  for at, survey in take surveys {
    invariant hauls.sum(each => missing_from(each)) == 0
    invariant compared_in(hauls) == compared_in((old surveys)[..at])
    invariant every i, each in hauls { each == hauls_of((old surveys)[..at], i) }

    spec all = survey
    for read, haul in take survey {
      invariant hauls.sum(each => missing_from(each)) == missing_from(all[..read])
      invariant compared_in(hauls)
        == compared_in((old surveys)[..at]) + all[..read].sum(each => each.differing_bits)
      invariant every i, each in hauls {
        each == hauls_of((old surveys)[..at], i) + if i < read { [all[i]] } else { [] }
      }

      hauls[read].push(haul)
    }
  }

  Sorter { reads, hauls }
}

// Returns each test's findings. Flips are neighbors if they're at most `reach` cells apart.
pub fn Sorter.finish(take self, layout: Layout, reach: Size, lists_events: Bool) -> List<Findings> {
  // The tests' totals add up to the bits that the comparisons found, and so do their categories.
  claim result.sum(findings => findings.compared()) == compared_in(old @hauls)
  claim result.sum(findings => findings.total()) == compared_in(old @hauls)

  // Each test's total is that of its own reads.
  claim every test, findings in result {
    findings.compared() == compared_in_test(test, old @hauls, old @reads)
  }

  spec before = self
  sorted = sort_reads(take @hauls, @reads, layout, reach, lists_events)
  proof totals_agree(sorted, before.hauls, before.reads)
  tests = group_by_test(sorted, @reads)

  // The categories are proved to add up over the whole plan, and this checks each test by itself.
  for findings in tests {
    if Category.all.sum(category => findings.count(category).differing)
        != findings.differing_bits() {
      panic("the categories don't add up to the bits that differed")
    }
  }

  tests
}

spec fn reads_in(test: Int, sorted: [Events], reads: [Read]) -> [Events] {
  last = sorted.last() else return []
  earlier = sorted[..sorted.size - 1]
  reads_in(test, earlier, reads)
    + if reads.get(earlier.size) is some(read) and read.test == test { [last] } else { [] }
}

spec fn compared_in_test(test: Int, hauls: [List<Haul>], reads: [Read]) -> Int {
  last = hauls.last() else return 0
  earlier = hauls[..hauls.size - 1]
  is_own = reads.get(earlier.size) is some(read) and read.test == test
  compared_in_test(test, earlier, reads)
    + if is_own { last.sum(haul => haul.differing_bits) } else { 0 }
}

proof fn totals_agree(sorted: [Events], hauls: [List<Haul>], reads: [Read]) {
  require sorted.size == hauls.size, every i, found in sorted { are_sorted_from(found, hauls[i]) }
  claim every test: Size {
    reads_in(test, sorted, reads).sum(read => read.differing_bits)
      == compared_in_test(test, hauls, reads)
  }

  if not sorted.is_empty() {
    totals_agree(sorted[..sorted.size - 1], hauls[..hauls.size - 1], reads)
  }
}

fn group_by_test(take sorted: List<Events>, reads: [Read]) -> List<Findings> {
  claim result.sum(each => each.compared()) == (old sorted).sum(each => each.differing_bits)
  claim result.sum(each => each.total()) == (old sorted).sum(each => each.total())

  // Each test gets just its own reads, in order.
  claim every test: Size {
    identical(result.get(test)?.reads else [], reads_in(test, old sorted, reads))
  }

  spec all = sorted
  var groups = List<Findings>()
  for read, found in take sorted {
    invariant groups.sum(each => each.compared()) == all[..read].sum(each => each.differing_bits)
    invariant groups.sum(each => each.total()) == all[..read].sum(each => each.total())
    invariant every test: Size {
      identical(groups.get(test)?.reads else [], reads_in(test, all[..read], reads))
    }

    groups.grow_to(reads[read].test + 1, Findings {})
    groups[reads[read].test].reads.push(found)
  }

  groups
}

// The events have as many differing bits as the hauls, of each kind.
spec fn are_sorted_from(found: Events, hauls: [Haul]) -> Bool {
  found.differing_bits == hauls.sum(haul => haul.differing_bits)
    and found.total() == hauls.sum(haul => haul.total())
    and found.differing(:stuck) == hauls.sum(haul => haul.stuck.sightings())
    and found.differing(:readout) == hauls.sum(haul => haul.readout.count.differing)
}

fn sort_reads(
  take hauls: List<List<Haul>>,
  reads: [Read],
  layout: Layout,
  reach: Size,
  lists_events: Bool,
) -> List<Events> {
  claim result.sum(read => read.differing_bits) == compared_in(old hauls)
  claim result.sum(read => read.differing_bits - read.total())
    == (old hauls).sum(each => missing_from(each))
  claim result.size == old hauls.size
    and every i, found in result { are_sorted_from(found, (old hauls)[i]) }

  // Just the reads that are under beam have hits.
  claim every i, found in result { (found.hits is none) == (reads.get(i)?.aim is none) }

  spec all = hauls
  var sorted = List.filled(hauls.size, Events {})
  parallel.each_index(hauls.size, read => {
    invariant sorted[..read].sum(each => each.differing_bits - each.total())
      == all[..read].sum(each => missing_from(each))
    invariant every i in 0..read { are_sorted_from(sorted[i], all[i]) }
    invariant every i in 0..read { (sorted[i].hits is none) == (reads.get(i)?.aim is none) }

    sorted[read] = events.sort(hauls[read].take(), layout, reads[read].aim, reach, lists_events)
  })

  sorted
}
