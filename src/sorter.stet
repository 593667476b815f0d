// Gathers what was found in each piece of the memory, and sorts it into each test's findings.
import parallel
import ./blame
import ./events { Category, Count, Events, Haul }
import ./layout { Layout }
import ./memory { Bit }
import ./packed { Entry }
import ./pattern { Pattern }
import ./pieces { Differences, Piece }
import ./reads { PieceRead, Read, have_ordered_runs }
import ./runs
import ./shown
import ./tracker { Tracker, Upset }

// What one test found, in each of its reads.
pub data Findings { reads: List<Events> = [] }

pub fn Findings.count(self, category: Category) -> Count {
  claim result.differing == @reads.sum(read => read.differing(category))

  counts = @reads.map(read => read.count(category))
  Count {
    events: counts.sum(count => count.events),
    bits: counts.sum(count => count.bits),
    differing: counts.sum(count => count.differing),
  }
}

pub fn Findings.differing_bits(self) -> Int {
  claim result == @compared()

  @reads.sum(read => read.differing_bits)
}

// The differing bits that the comparisons found, and those in the four categories.
spec fn Findings.compared(self) -> Int { @reads.sum(read => read.differing_bits) }
spec fn Findings.total(self) -> Int { @reads.sum(read => read.total()) }

// The differing bits that were found, and aren't in the hauls' runs, flips or stuck bits.
pub spec fn missing_from(hauls: [Haul]) -> Int {
  hauls.sum(haul => haul.differing_bits - haul.total())
}

// Follows pieces of the memory, one after another, each through all of a plan's reads in order.
pub type Survey {
  pub readonly tracker: Tracker,
  // What each read showed of the latest piece.
  reads: List<PieceRead>,
  hauls: List<Haul>,
  lists_events: Bool,
}
  // Each differing bit is in a haul, or else is still being followed.
  claim missing_from(@hauls) == @tracker.sightings()
  // A run outlasts its piece only to be listed, since a bad readout can make millions in each dump.
  claim @lists_events or every haul in @hauls { haul.runs.is_empty() }
  claim have_ordered_runs(@reads)

pub spec fn Survey.is_between_pieces(self) -> Bool { @tracker.is_clear() }

// Takes all of the plan's reads.
pub fn Survey.new(reads: [Read], lists_events: Bool) -> Survey {
  claim result.is_between_pieces()

  Survey {
    tracker: Tracker(),
    reads: reads.map(read => PieceRead { read }),
    hauls: List.filled(reads.size, Haul {}),
    lists_events,
  }
}

pub fn Survey.add(edit self, found: Differences, pattern: Pattern, read: Read) {
  proved require @tracker.is_ready_for(pattern, read, read.number),
    runs.are_apart(found.runs, found.marks)
  claim @tracker.has_observed(pattern, read)
  claim @hauls.size == old @hauls.size and every i, haul in @hauls {
    haul.differing_bits
      == (old @hauls)[i].differing_bits + if i == read.number { found.total() } else { 0 }
  }

  claim every i, haul in @hauls {
    haul.runs
      == (old @hauls)[i].runs + if i == read.number and @lists_events { found.runs } else { [] }
  }

  claim every i, haul in @hauls {
    haul.run_bits
      == (old @hauls)[i].run_bits
        + if i == read.number { found.runs.sum(run => run.bits) } else { 0 }
  }

  claim @reads.size == old @reads.size and every i, was in old @reads {
    @reads[i] == if i == read.number { PieceRead { ..was, runs: found.runs } } else { was }
  }

  // The tracker is told all that was found, so it knows which bits a run hid.
  claim Tracker.observe(_, found, pattern, read) called
  claim Tracker.observe.calls.size <= 1

  edit haul = @hauls[read.number]
  haul.differing_bits += found.bits()
  haul.run_bits += found.runs.sum(run => run.bits)
  if @lists_events { haul.runs.extend(found.runs) }
  @reads[read.number].runs = found.runs
  @tracker.observe(found, pattern, read)
}

// The stuck bits, or else the flips, that were first seen in one read.
spec fn entries_of(upsets: [Upset], read: Int, is_stuck: Bool) -> [Entry] {
  upsets
    .filter(upset => upset.first_read == read and upset.is_stuck == is_stuck)
    .map(upset => Entry { place: upset.bit, value: upset.value, sightings: upset.sightings })
}

spec fn are_handed_on(upsets: [Upset], hauls: [Haul], earlier: [Haul]) -> Bool {
  hauls.size == earlier.size and every read, haul in hauls {
    haul.flips.entries()
        == earlier[read].flips.entries() + entries_of(upsets, read, is_stuck: false)
      and haul.stuck.entries()
        == earlier[read].stuck.entries() + entries_of(upsets, read, is_stuck: true)
  }
}

// Only after the last read is it known which of a piece's upsets are stuck, and which of its bytes
// were shown. `written` is for `blame.count_charges`.
pub fn Survey.end_piece<E>(edit self, piece: Piece, written: fn(Size, [Bit]) -> List<u64> fails E) {
  // Each upset is handed on once, with all of its sightings.
  claim if succeeds { are_handed_on(old @tracker.upsets, @hauls, old @hauls) }
  claim if succeeds { @is_between_pieces() }

  // A stuck bit is counted at most once, and only in a read whose test's exposure has its cell.
  claim every read, haul in @hauls {
    if succeeds {
      added = haul.newly_stuck - (old @hauls)[read].newly_stuck
      blame.is_count_for(read, added, blame.newly_stuck(old @tracker.upsets), @reads)
    }
  }

  // Each read gains the target's bytes in this piece that it, or a later one, shows.
  claim every read, haul in @hauls {
    if succeeds {
      added = haul.shown_bytes - (old @hauls)[read].shown_bytes
      shown.is_shown_from(added, @reads, read, piece.start, piece.end)
    }
  }

  charges = blame.count_charges(@tracker.upsets, @reads, written)
  for at, upset in @tracker.upsets {
    invariant missing_from(@hauls) == tracker.sightings_in(@tracker.upsets[at..])
    invariant are_handed_on(@tracker.upsets[..at], @hauls, old @hauls)

    edit haul = @hauls[upset.first_read]
    edit list = if upset.is_stuck { haul.stuck } else { haul.flips }
    list.push(Entry { place: upset.bit, value: upset.value, sightings: upset.sightings })
  }

  @tracker.clear()
  @add_counts(piece, charges)
}

// Adds to each read its stuck bits, and all that the counts and the exposure need of its runs.
fn Survey.add_counts(edit self, piece: Piece, charges: [Int]) {
  require charges.size == @hauls.size, @reads.size == @hauls.size
  claim @hauls.size == old @hauls.size and every i, haul in @hauls {
    haul == Haul {
      ..(old @hauls)[i],
      run_count: haul.run_count,
      shown_bytes: haul.shown_bytes,
      newly_stuck: haul.newly_stuck,
    } and haul.newly_stuck == (old @hauls)[i].newly_stuck + charges[i]
  }

  claim every i, haul in @hauls {
    shown.is_shown_from(
      haul.shown_bytes - (old @hauls)[i].shown_bytes,
      @reads,
      i,
      piece.start,
      piece.end,
    )
  }

  shown_bytes = shown.bytes_from_each(@reads, piece.start, piece.end)
  for i, read in @reads {
    edit haul = @hauls[i]
    haul.run_count += read.runs.count(run => run.first >= piece.start)
    haul.shown_bytes += shown_bytes[i]
    haul.newly_stuck += charges[i]
  }
}

// Returns a haul for each read.
pub fn Survey.finish(take self) -> List<Haul> {
  proved require @is_between_pieces()
  claim result == old @hauls and missing_from(result) == 0

  @hauls
}

// Has the plan's reads, and the hauls that different surveys made in each.
pub type Sorter { pub readonly reads: List<Read>, hauls: List<List<Haul>> }
  claim @hauls.sum(each => missing_from(each)) == 0

spec fn compared_in(lists: [List<Haul>]) -> Int {
  lists.sum(hauls => hauls.sum(haul => haul.differing_bits))
}

// What the surveys found in one read.
spec fn hauls_of(surveys: [List<Haul>], read: Int) -> [Haul] {
  surveys.filter_map(survey => survey.get(read))
}

// The surveys have to cover each piece once.
pub fn Sorter.new(take reads: List<Read>, take surveys: List<List<Haul>>) -> Sorter {
  proved require every survey in surveys { missing_from(survey) == 0 }
  claim compared_in(result.hauls) == compared_in(old surveys)

  // Each haul stays with its own read.
  claim result.reads == old reads and result.hauls.size == old reads.size
  claim every read, each in result.hauls { each == hauls_of(old surveys, read) }

  var hauls = List.filled(reads.size, List<Haul>())
  for at, survey in take surveys {
    invariant hauls.sum(each => missing_from(each)) == 0
    invariant compared_in(hauls) == compared_in((old surveys)[..at])
    invariant every i, each in hauls { each == hauls_of((old surveys)[..at], i) }

    spec all = survey
    for read, haul in take survey {
      invariant hauls.sum(each => missing_from(each)) == missing_from(all[..read])
      invariant compared_in(hauls)
        == compared_in((old surveys)[..at]) + all[..read].sum(each => each.differing_bits)
      invariant every i, each in hauls {
        each == hauls_of((old surveys)[..at], i) + if i < read { [all[i]] } else { [] }
      }

      hauls[read].push(haul)
    }
  }

  Sorter { reads, hauls }
}

// Returns each test's findings. Flips are neighbors if they're at most `reach` cells apart.
pub fn Sorter.finish(take self, layout: Layout, reach: Size, lists_events: Bool) -> List<Findings> {
  // The tests' totals add up to the bits that the comparisons found, and so do their categories.
  claim result.sum(findings => findings.compared()) == compared_in(old @hauls)
  claim result.sum(findings => findings.total()) == compared_in(old @hauls)

  // Each test's total is that of its own reads.
  claim every test, findings in result {
    findings.compared() == compared_in_test(test, old @hauls, old @reads)
  }

  spec before = self
  sorted = sort_reads(take @hauls, @reads, layout, reach, lists_events)
  proof totals_agree(sorted, before.hauls, before.reads)
  tests = group_by_test(sorted, @reads)

  // The categories are proved to add up over the whole plan, and this checks each test by itself.
  for findings in tests {
    if Category.all.sum(category => findings.count(category).differing)
        != findings.differing_bits() {
      panic("the categories don't add up to the bits that differed")
    }
  }

  tests
}

spec fn reads_in(test: Int, sorted: [Events], reads: [Read]) -> [Events] {
  last = sorted.last() else return []
  earlier = sorted[..sorted.size - 1]
  reads_in(test, earlier, reads)
    + if reads.get(earlier.size) is some(read) and read.test == test { [last] } else { [] }
}

spec fn compared_in_test(test: Int, hauls: [List<Haul>], reads: [Read]) -> Int {
  last = hauls.last() else return 0
  earlier = hauls[..hauls.size - 1]
  is_own = reads.get(earlier.size) is some(read) and read.test == test
  compared_in_test(test, earlier, reads)
    + if is_own { last.sum(haul => haul.differing_bits) } else { 0 }
}

proof fn totals_agree(sorted: [Events], hauls: [List<Haul>], reads: [Read]) {
  require sorted.size == hauls.size, every i, found in sorted { are_sorted_from(found, hauls[i]) }
  claim every test: Size {
    reads_in(test, sorted, reads).sum(read => read.differing_bits)
      == compared_in_test(test, hauls, reads)
  }

  if not sorted.is_empty() {
    totals_agree(sorted[..sorted.size - 1], hauls[..hauls.size - 1], reads)
  }
}

fn group_by_test(take sorted: List<Events>, reads: [Read]) -> List<Findings> {
  claim result.sum(each => each.compared()) == (old sorted).sum(each => each.differing_bits)
  claim result.sum(each => each.total()) == (old sorted).sum(each => each.total())

  // Each test gets just its own reads, in order.
  claim every test: Size {
    identical(result.get(test)?.reads else [], reads_in(test, old sorted, reads))
  }

  spec all = sorted
  var groups = List<Findings>()
  for read, found in take sorted {
    invariant groups.sum(each => each.compared()) == all[..read].sum(each => each.differing_bits)
    invariant groups.sum(each => each.total()) == all[..read].sum(each => each.total())
    invariant every test: Size {
      identical(groups.get(test)?.reads else [], reads_in(test, all[..read], reads))
    }

    groups.grow_to(reads[read].test + 1, Findings {})
    groups[reads[read].test].reads.push(found)
  }

  groups
}

// The events have as many differing bits as the hauls, of each kind.
spec fn are_sorted_from(found: Events, hauls: [Haul]) -> Bool {
  found.differing_bits == hauls.sum(haul => haul.differing_bits)
    and found.total() == hauls.sum(haul => haul.total())
    and found.differing(:stuck) == hauls.sum(haul => haul.stuck.sightings())
    and found.differing(:readout) == hauls.sum(haul => haul.run_bits)
}

fn sort_reads(
  take hauls: List<List<Haul>>,
  reads: [Read],
  layout: Layout,
  reach: Size,
  lists_events: Bool,
) -> List<Events> {
  claim result.sum(read => read.differing_bits) == compared_in(old hauls)
  claim result.sum(read => read.differing_bits - read.total())
    == (old hauls).sum(each => missing_from(each))
  claim result.size == old hauls.size
    and every i, found in result { are_sorted_from(found, (old hauls)[i]) }

  // Just the reads that are under beam have hits.
  claim every i, found in result { (found.hits is none) == (reads.get(i)?.aim is none) }

  spec all = hauls
  var sorted = List.filled(hauls.size, Events {})
  parallel.each_index(hauls.size, read => {
    invariant sorted[..read].sum(each => each.differing_bits - each.total())
      == all[..read].sum(each => missing_from(each))
    invariant every i in 0..read { are_sorted_from(sorted[i], all[i]) }
    invariant every i in 0..read { (sorted[i].hits is none) == (reads.get(i)?.aim is none) }

    sorted[read] = events.sort(hauls[read].take(), layout, reads[read].aim, reach, lists_events)
  })

  sorted
}
