// Sorts what one read found into single flips, clusters, stuck bits and readout faults.
import sorted/numbers
import ./clusters { Tagged, key_of, tag_width }
import ./layout { Layout }
import ./packed { Entry, Packed }
import ./pieces
import ./runs { Chain }

// What one read found in some pieces of the memory: its runs, and the upsets that its test saw
// first in it. Their places are Bits.
pub data Haul {
  // Counted from the comparisons, before anything was sorted.
  differing_bits: Int = 0,
  runs: List<Chain> = [],
  flips: Packed = Packed(),
  stuck: Packed = Packed(),
}

pub type Category = single | cluster | stuck | readout

// `bits` counts a bit once for each event, and `differing` once for each read in which it differed.
pub data Count { events: Int = 0, bits: Int = 0, differing: Int = 0 }

// The events of one category. The places in `listed` are keys, and are in order, except that a
// cluster's members all follow its first. It's empty if the events were only counted.
pub data Tally { count: Count = Count {}, listed: Packed = Packed() }

pub data Events {
  differing_bits: Int = 0,
  runs: List<Chain> = [],
  singles: Tally = Tally {},
  clusters: Tally = Tally {},
  stuck: Tally = Tally {},
}

pub fn Events.count(self, category: Category) -> Count {
  match category {
    :single => @singles.count
    :cluster => @clusters.count
    :stuck => @stuck.count
    :readout => {
      bits = @runs.sum(run => run.bits)
      Count { events: @runs.size, bits, differing: bits }
    }
  }
}

// Flips are neighbors if they're at most `reach` cells apart.
pub fn sort(take hauls: List<Haul>, layout: Layout, reach: Size, lists_events: Bool) -> Events {
  var events = Events {
    differing_bits: hauls.sum(haul => haul.differing_bits),
    runs: pieces.join_runs(hauls.flat_map(haul => haul.runs)),
  }

  var stuck = List<Packed>(), flips = List<Packed>()
  for haul in take hauls {
    stuck.push(take haul.stuck)
    flips.push(take haul.flips)
  }

  stuck_cells = Cells(stuck, layout)
  events.stuck.count = stuck_cells.count(_ => true)

  cells = Cells(flips, layout)
  next = rings(clusters.label(cells.tagged, layout.grid, reach))
  events.singles.count = cells.count(i => next[i] == i)
  events.clusters.count = cells.count(i => next[i] != i)
  events.clusters.count.events = 0
  for i, after in next { events.clusters.count.events += Int(after < i) }

  if lists_events {
    for i in 0..stuck_cells.tagged.size { events.stuck.listed.push(stuck_cells.entry(i)) }
    events.list_flips(cells, next)
  }

  events
}

// Links each cell to the next in its group, and the last back to the first, in place of its label.
fn rings(take labels: List<u32>) -> List<u32> {
  for i in reverse 0..labels.size {
    first = min(Int(labels[i]), i)
    second = labels[first]
    labels[first] = u32(i)
    labels[i] = second
  }

  labels
}

fn Events.list_flips(edit self, cells: Cells, take next: List<u32>) {
  for first in 0..next.size {
    if next[first] == first { @singles.listed.push(cells.entry(first)) }
    if next[first] <= first { continue }

    var size: u32 = 1, at = Int(next[first])
    while at != first {
      size += 1
      at = next[at]
    }

    // Each member is linked to the first as it's listed, so that it's passed over later.
    @clusters.listed.push(Entry { ..cells.entry(first), cluster_size: size })
    at = next[first]
    while at != first {
      @clusters.listed.push(cells.entry(at))
      at = replace(edit next[at], u32(first))
    }
  }
}

// Upsets in order of their cells. A tag has the value in its lowest bit, and the sightings above
// that, or `many` if they're in `many_sightings`, by key.
type Cells { tagged: List<Tagged>, many_sightings: Map<Int, u32> }

const many = (1 << (tag_width - 1)) - 1

fn Cells.new(take lists: List<Packed>, layout: Layout) -> Cells {
  var tagged = List<Tagged>(), many_sightings = Map<Int, u32>()
  tagged.reserve_exact(lists.sum(list => list.size))
  for list in lists {
    for block in list.blocks {
      for upset in block.unpack() {
        key = layout.key(upset.place)
        if upset.sightings >= many { many_sightings[key] = upset.sightings }
        tag = (u64(min(upset.sightings, many)) << 1) | u64(upset.value)
        tagged.push((u64(key) << tag_width) | tag)
      }
    }
  }

  numbers.sort_u64s(edit tagged)
  Cells { tagged, many_sightings }
}

inline fn Cells.entry(self, i: Size) -> Entry {
  cell = @tagged[i]
  var sightings = u32((cell >> 1) & many)
  if sightings == many {
    sightings = @many_sightings.get(key_of(cell)) else panic("it was saved")
  }

  Entry { place: key_of(cell), value: (cell & 1) == 1, sightings }
}

// Counts each cell that's picked as an event.
inline fn Cells.count(self, is_picked: fn(Size) -> Bool) -> Count {
  var bits = 0, differing = 0
  for i in 0..@tagged.size {
    picked = Int(is_picked(i))
    bits += picked
    differing += picked * Int(@entry(i).sightings)
  }

  Count { events: bits, bits, differing }
}
