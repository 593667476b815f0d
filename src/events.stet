// Sorts what one read found into single flips, clusters, stuck bits and readout faults.
import sorted/numbers
import ./clusters { Tagged, key_of, tag_width }
import ./layout { Layout, max_width }
import ./packed { Block, Entry, Packed, sightings_in }
import ./pieces
import ./runs { Chain }
import ./target { Target }

// What one read found in some pieces of the memory: its runs, and the upsets that its test saw
// first in it. Their places are Bits.
pub data Haul {
  // Counted from the comparisons, before anything was sorted.
  differing_bits: Int = 0,
  // A run counts in the piece where it begins, and each of its bits in its own. So the list has the
  // parts of runs.
  readout: RunTally = RunTally {},
  // As in Events.
  shown_bytes: Int = 0,
  flips: Packed = Packed(),
  stuck: Packed = Packed(),
  // How many stuck bits are charged to this read, whichever read first shows them.
  charged_stuck: Int = 0,
}

pub spec fn Haul.total(self) -> Int {
  @readout.count.differing + @flips.sightings() + @stuck.sightings()
}

pub type Category = single | cluster | stuck | readout

// `bits` counts a bit once for each event, and `differing` once for each read in which it differed.
pub data Count { events: Int = 0, bits: Int = 0, differing: Int = 0 }

pub fn Count.sum(counts: [Count]) -> Count {
  claim result.differing == counts.sum(count => count.differing)

  Count {
    events: counts.sum(count => count.events),
    bits: counts.sum(count => count.bits),
    differing: counts.sum(count => count.differing),
  }
}

// The events of one category. The places in `listed` are keys, and are in order, except that a
// cluster's members all follow its first. It's empty if the events were only counted.
pub data Tally { count: Count = Count {}, listed: Packed = Packed() }

// The same, for readout faults.
pub data RunTally { count: Count = Count {}, listed: List<Chain> = [] }

pub data Events {
  differing_bits: Int = 0,
  // If the read is under beam, the target's bytes that it, or a later read under the same write,
  // shows outside a run.
  shown_bytes: Int = 0,
  singles: Tally = Tally {},
  clusters: Tally = Tally {},
  stuck: Tally = Tally {},
  readout: RunTally = RunTally {},
  // It's none unless the read is under beam.
  hits: Hits? = none,
}

// The events under beam, in one read or in a whole test. They have all of their cells in the test's
// target, since the exposure leaves out the other cells.
pub data Hits {
  singles: Int = 0,
  clusters: Int = 0,
  // Of the singles and the clusters.
  bits: Int = 0,
  // How many clusters have each number of bits.
  cluster_sizes: Map<u32, Int> = Map(),
  // The stuck bits that are charged to this beam, whichever read first shows them.
  charged_stuck: Int = 0,
}

pub fn Hits.add(edit self, other: Hits) {
  @singles += other.singles
  @clusters += other.clusters
  @bits += other.bits
  @charged_stuck += other.charged_stuck
  for size, count in other.cluster_sizes { @cluster_sizes.get_or_insert(size, 0) += count }
}

pub spec fn Events.differing(self, category: Category) -> Int {
  match category {
    :single => @singles.count.differing
    :cluster => @clusters.count.differing
    :stuck => @stuck.count.differing
    :readout => @readout.count.differing
  }
}

pub spec fn Events.total(self) -> Int {
  @differing(:single) + @differing(:cluster) + @differing(:stuck) + @differing(:readout)
}

pub fn Events.count(self, category: Category) -> Count {
  claim result.differing == @differing(category)

  match category {
    :single => @singles.count
    :cluster => @clusters.count
    :stuck => @stuck.count
    :readout => @readout.count
  }
}

// `aim` is the read's. Flips are neighbors if they're at most `reach` cells apart.
pub fn sort(
  take hauls: List<Haul>,
  layout: Layout,
  aim: Target?,
  reach: Size,
  lists_events: Bool,
) -> Events {
  // Each sighting is counted once, in a category of its own kind.
  claim result.differing(:single) + result.differing(:cluster)
    == (old hauls).sum(haul => haul.flips.sightings())
  claim result.differing(:stuck) == (old hauls).sum(haul => haul.stuck.sightings())
  claim result.differing(:readout) == (old hauls).sum(haul => haul.readout.count.differing)
  claim result.total() == (old hauls).sum(haul => haul.total())
  claim result.differing_bits == (old hauls).sum(haul => haul.differing_bits)
  claim result.shown_bytes == (old hauls).sum(haul => haul.shown_bytes)

  // No fluence is multiplied by more than the target's bits. This is checked below, on every call.
  claim result.shown_bytes <= if aim is some(target) { target.last - target.first + 1 } else { 0 }

  // Each upset is one bit, however many reads it lasted.
  claim result.singles.count.bits + result.clusters.count.bits
    == (old hauls).sum(haul => haul.flips.size)
  claim result.stuck.count.bits == (old hauls).sum(haul => haul.stuck.size)

  claim (result.hits is none) == (aim is none)
  claim if result.hits is some(hits) {
    hits.charged_stuck == (old hauls).sum(haul => haul.charged_stuck)
  }

  // A target that covers the whole memory leaves out no flip.
  claim if aim is some(target) and target.first == 0 and target.last == layout.size - 1 {
    result.hits?.bits == (old hauls).sum(haul => haul.flips.size)
  }

  // Without this, the proof of the total takes a long search.
  proof totals_add_up(hauls)
  differing_bits = hauls.sum(haul => haul.differing_bits)
  shown_bytes = add_up_shown_bytes(hauls, aim)
  charged_stuck = hauls.sum(haul => haul.charged_stuck)
  readout = RunTally {
    count: Count.sum(hauls.map(haul => haul.readout.count)),
    listed: pieces.join_runs(hauls.flat_map(haul => haul.readout.listed)),
  }

  var stuck_lists = List<Packed>(), flip_lists = List<Packed>()
  for at, haul in take hauls {
    invariant stuck_lists == (old hauls)[..at].map(each => each.stuck)
    invariant flip_lists == (old hauls)[..at].map(each => each.flips)

    stuck_lists.push(take haul.stuck)
    flip_lists.push(take haul.flips)
  }

  stuck = UpsetsByCell(stuck_lists, layout).tally_each(lists_events)
  flips = UpsetsByCell(flip_lists, layout)
  next = rings(clusters.label(flips.tagged, layout.grid, reach))
  hits = aim.map(target => count_hits(next, flips.find_hits(next, target, layout), charged_stuck))
  (singles, groups) = flips.tally_groups(next, lists_events)
  Events { differing_bits, shown_bytes, singles, clusters: groups, stuck, readout, hits }
}

// Each piece's count is proved to fit in its part of the target, but it isn't proved that the cores
// take each piece just once.
fn add_up_shown_bytes(hauls: [Haul], aim: Target?) -> Int {
  sum = hauls.sum(haul => haul.shown_bytes)
  if sum > (aim?.bytes() else 0) { panic("a read showed more bytes than its target has") }
  sum
}

proof fn totals_add_up(hauls: [Haul]) {
  claim hauls.sum(haul => haul.total())
    == hauls.sum(haul => haul.readout.count.differing)
      + hauls.sum(haul => haul.flips.sightings())
      + hauls.sum(haul => haul.stuck.sightings())
}

// Links each cell to the next in its group, and the last back to the first, in place of its label.
// So a single links to itself, and only a cluster's last member links to an earlier cell.
fn rings(take labels: List<u32>) -> List<u32> {
  for i in reverse 0..labels.size {
    first = min(Int(labels[i]), i)
    second = labels[first]
    labels[first] = u32(i)
    labels[i] = second
  }

  labels
}

fn ring_size(next: [u32], start: Size) -> u32 {
  var size: u32 = 1, at = Int(next[start])
  while at != start {
    size += 1
    at = next[at]
  }

  size
}

// Says of each cell whether its whole group is in the target.
fn UpsetsByCell.find_hits(self, next: [u32], target: Target, layout: Layout) -> List<Bool> {
  claim result.size == @tagged.size
  claim every i, is_hit in result {
    if target.last - target.first + 1 == layout.size {
      is_hit
    } else {
      not is_hit or target.first <= layout.bit(key_of(@tagged[i])) / 8 <= target.last
    }
  }

  if target.bytes() == layout.size { return List.filled(@tagged.size, true) }

  var is_hit = @tagged.map(cell => target.has(layout.bit(key_of(cell))))
  for i, after in next {
    // A cell that's left out takes with it those that follow, up to the next that's left out.
    var at = Int(after)
    while not is_hit[i] and is_hit[at] {
      is_hit[at] = false
      at = next[at]
    }
  }

  is_hit
}

fn count_hits(next: [u32], is_hit: [Bool], charged_stuck: Int) -> Hits {
  require is_hit.size == next.size
  claim result.bits == is_hit.count(each => each) and result.charged_stuck == charged_stuck
  claim if every i in 0..is_hit.size { is_hit[i] } { result.bits == is_hit.size }

  var hits = Hits { charged_stuck }
  for i, after in next {
    hits.bits += Int(is_hit[i])
    hits.singles += Int(is_hit[i] & (after == i))
    if is_hit[i] & (after < i) {
      hits.clusters += 1
      hits.cluster_sizes.increment(ring_size(next, i))
    }
  }

  hits
}

// Takes each upset as an event of its own.
fn UpsetsByCell.tally_each(self, lists_events: Bool) -> Tally {
  claim result.count.differing == @sightings() and result.count.bits == @tagged.size

  var differing = 0, listed = Packed()
  for i in 0..@tagged.size {
    differing += @entry(i).sightings
    if lists_events { listed.push(@entry(i)) }
  }

  Tally { count: Count { events: @tagged.size, bits: @tagged.size, differing }, listed }
}

// Returns the singles and the clusters.
fn UpsetsByCell.tally_groups(self, take next: List<u32>, lists_events: Bool) -> (Tally, Tally) {
  claim result.0.count.differing + result.1.count.differing == @sightings()
  claim result.0.count.bits + result.1.count.bits == @tagged.size

  counts = @count_groups(next)
  lists = if lists_events { @list_groups(next) } else { (Packed(), Packed()) }
  (Tally { count: counts.0, listed: take lists.0 }, Tally { count: counts.1, listed: take lists.1 })
}

// Whether a flip is alone can't be predicted, so this has no branch on that.
fn UpsetsByCell.count_groups(self, next: [u32]) -> (Count, Count) {
  require next.size == @tagged.size
  claim result.0.differing + result.1.differing == @sightings()
  claim result.0.bits + result.1.bits == @tagged.size

  var single_count = 0, single_sightings = 0, cluster_count = 0, all_sightings = 0
  for i, after in next {
    sightings = Int(@entry(i).sightings)
    single_count += Int(after == i)
    single_sightings += Int(after == i) * sightings
    cluster_count += Int(after < i)
    all_sightings += sightings
  }

  (
    Count { events: single_count, bits: single_count, differing: single_sightings },
    Count {
      events: cluster_count,
      bits: @tagged.size - single_count,
      differing: all_sightings - single_sightings,
    },
  )
}

fn UpsetsByCell.list_groups(self, take next: List<u32>) -> (Packed, Packed) {
  var singles = Packed(), members = Packed()
  for first in 0..next.size {
    if next[first] == first { singles.push(@entry(first)) }
    if next[first] <= first { continue }

    // Each member is linked to the first as it's listed, so that it's passed over later.
    members.push(Entry { ..@entry(first), cluster_size: ring_size(next, first) })
    var at = Int(next[first])
    while at != first {
      members.push(@entry(at))
      at = replace(edit next[at], u32(first))
    }
  }

  (singles, members)
}

// Upsets in order of their cells. A tag has the value in its lowest bit, and the sightings
// above that, or `many` if they're in `many_sightings`, by key.
type UpsetsByCell { tagged: List<Tagged>, many_sightings: Map<Int, u32> }
  claim every cell in @tagged {
    if ((cell >> 1) & many) == many { @many_sightings.has(key_of(cell)) }
  }

const many = (1 << (tag_width - 1)) - 1

spec fn sightings_of(cell: Tagged, many_sightings: Map<Int, u32>) -> Int {
  if ((cell >> 1) & many) == many {
    many_sightings.get(key_of(cell)) else 0
  } else {
    (cell >> 1) & many
  }
}

spec fn UpsetsByCell.sightings(self) -> Int {
  @tagged.sum(cell => sightings_of(cell, @many_sightings))
}

fn UpsetsByCell.new(take lists: List<Packed>, layout: Layout) -> UpsetsByCell {
  claim result.sightings() == (old lists).sum(list => list.sightings())
  claim result.tagged.size == (old lists).sum(list => list.size)

  var cells = UpsetsByCell { tagged: [], many_sightings: Map() }
  cells.tagged.reserve_exact(lists.sum(list => list.size))
  for i, list in lists {
    invariant cells.sightings() == lists[..i].sum(each => each.sightings())

    spec before = cells
    for j, block in list.blocks {
      invariant cells.sightings()
        == before.sightings() + list.blocks[..j].sum(each => sightings_in(each.entries))
      invariant cells.tagged.size
        == before.tagged.size + list.blocks[..j].sum(each => each.entries.size)

      cells.add_block(block, layout)
    }
  }

  numbers.sort_u64s(edit cells.tagged)
  cells
}

inline fn UpsetsByCell.add_block(edit self, block: Block, layout: Layout) {
  claim @sightings() == old @sightings() + sightings_in(block.entries)
  claim @tagged.size == old @tagged.size + block.entries.size

  for upset in block.unpack() {
    invariant @sightings() + sightings_in(_rest.remaining())
      == old @sightings() + sightings_in(block.entries)

    @add(layout.key(upset.place), upset)
  }
}

inline fn UpsetsByCell.add(edit self, key: Int, upset: Entry) {
  claim @sightings() == old @sightings() + upset.sightings
  claim @tagged.size == old @tagged.size + 1

  if upset.sightings >= many and @many_sightings.put(key, upset.sightings) is not none {
    panic("a cell has two upsets that began in one read")
  }

  prove every cell in @tagged {
    sightings_of(cell, @many_sightings) == sightings_of(cell, old @many_sightings)
  }

  @tagged.push(tag(key, min(upset.sightings, many), upset.value))
}

inline fn tag(key: Int, sightings: u32, value: Bool) -> Tagged {
  require 0 <= key < 1 << max_width, sightings <= many
  claim key_of(result) == key and ((result >> 1) & many) == sightings

  (u64(key) << tag_width) | (u64(sightings) << 1) | u64(value)
}

inline fn UpsetsByCell.entry(self, i: Size) -> Entry {
  claim result.sightings == sightings_of(@tagged[i], @many_sightings)

  cell = @tagged[i]
  var sightings = u32((cell >> 1) & many)
  if sightings == many {
    sightings = @many_sightings.get(key_of(cell)) else panic("it was saved")
  }

  Entry { place: key_of(cell), value: (cell & 1) == 1, sightings }
}
