// Charges each stuck bit to the last beam that could have caused it. That may be long before the
// bit first shows, since a pattern that has its value hides it.
import masks
import ./memory { Bit }
import ./reads { PieceRead, Read, have_ordered_runs }
import ./runs { Chain, are_apart, is_in_run }
import ./tracker { Upset }

// Going back through a long plan once for each bit would be slow, so this many go together, each as
// one bit of a mask.
const lane_count = 64

// A pattern may be a file, so it's looked up for this many bits at once.
const batch_size = 32 * lane_count

// The read isn't after the bit's first wrong one, is under beam, has the cell in its target, and
// shows it outside a run. So its test's exposure has that cell.
spec fn is_exposed_in(stuck: Upset, reads: [PieceRead], read: Int) -> Bool {
  read <= stuck.first_read
    and reads.get(read) is some(seen)
    and seen.read.aim is some(target)
    and target.first <= stuck.bit / 8 <= target.last
    and not is_in_run(seen.runs, stuck.bit / 8)
}

spec fn is_last_exposed_in(stuck: Upset, reads: [PieceRead], read: Int) -> Bool {
  is_exposed_in(stuck, reads, read)
    and every later in read + 1..reads.size { not is_exposed_in(stuck, reads, later) }
}

// A bit that's exposed in the read that first shows it is always charged to that read.
spec fn is_caught_in(stuck: Upset, reads: [PieceRead], read: Int) -> Bool {
  stuck.since <= stuck.first_read and stuck.first_read == read and is_exposed_in(stuck, reads, read)
}

// Any other may be charged to the last read that exposed it, or else to none.
spec fn is_charged(charged: Size?, stuck: Upset, reads: [PieceRead]) -> Bool {
  match charged {
    some(read) => is_last_exposed_in(stuck, reads, read)
    none => not is_caught_in(stuck, reads, stuck.first_read)
  }
}

spec fn are_charged(charged: [Size?], stuck: [Upset], reads: [PieceRead]) -> Bool {
  charged.size == stuck.size and every k, each in stuck { is_charged(charged[k], each, reads) }
}

// The stuck bits that no earlier test saw.
pub spec fn newly_stuck(upsets: [Upset]) -> [Upset] {
  upsets.filter(upset => upset.is_stuck and not upset.is_inherited)
}

pub spec fn is_count_for(read: Int, count: Int, stuck: [Upset], reads: [PieceRead]) -> Bool {
  stuck.count(each => is_caught_in(each, reads, read))
    <= count
    <= stuck.count(each => is_last_exposed_in(each, reads, read))
}

spec fn are_counted(counts: [Int], stuck: [Upset], reads: [PieceRead]) -> Bool {
  counts.size == reads.size
    and every read, count in counts { is_count_for(read, count, stuck, reads) }
}

// Counts the stuck bits of a piece that are charged to each read. `written` takes a read's `fill`
// and some bits in order, and gives their values in that fill, 64 to a mask.
pub fn count_charges<E>(
  upsets: [Upset],
  reads: [PieceRead],
  written: fn(Size, [Bit]) -> List<u64> fails E,
) -> List<Int> {
  proved require have_ordered_runs(reads)
  claim if succeeds { are_counted(result, newly_stuck(upsets), reads) }

  var counts = List.filled(reads.size, 0)
  first_beam = reads.find_where(each => each.read.aim is not none) else return counts
  var stuck = upsets.filter(upset => upset.is_stuck and not upset.is_inherited)
  stuck.sort_by_int(upset => upset.bit)
  for start in 0..stuck.size by batch_size {
    invariant are_counted(counts, stuck[..start], reads)

    batch = stuck[start..].first_items(batch_size)
    for k, charged in charge_batch(batch, reads, first_beam, written) {
      invariant are_counted(counts, stuck[..start + k], reads)

      if charged is some(read) { counts[read] += 1 }
    }
  }

  counts
}

fn charge_batch<E>(
  batch: [Upset],
  reads: [PieceRead],
  first_beam: Size,
  written: fn(Size, [Bit]) -> List<u64> fails E,
) -> List<Size?> {
  proved require have_ordered_runs(reads),
    every i in 0..min(first_beam, reads.size) { reads[i].read.aim is none }
  claim if succeeds { are_charged(result, batch, reads) }

  bits = batch.map(stuck => stuck.bit)
  var charged = List<Size?>(), known = Map<Size, List<u64>>()
  for start in 0..batch.size by lane_count {
    charged.append(charge_group(batch[start..].first_items(lane_count), reads, first_beam, fill => {
      known.get_or_insert_by(fill, () => written(fill, bits))[start / lane_count]
    }))
  }

  charged
}

// Goes back from each bit's first wrong read, and gives the read that it's charged to, if any.
// `written` gives the group's values in a fill.
simd fn charge_group<E>(
  group: [Upset],
  reads: [PieceRead],
  first_beam: Size,
  written: fn(Size) -> u64 fails E,
) -> List<Size?> {
  require group.size <= lane_count
  proved require have_ordered_runs(reads),
    every i in 0..min(first_beam, reads.size) { reads[i].read.aim is none }
  claim if succeeds { are_charged(result, group, reads) }

  lanes = Lanes(group)
  var onsets = Onsets(group), charged: List<Size?> = List.filled(group.size, none)

  // The bits that first show in `read` or later, and whose search hasn't ended.
  var waiting: u64 = 0, read: Int = reads.size, next = first_read_before(group, reads.size)
  loop {
    invariant -1 <= next < read <= reads.size and charged.size == group.size
    invariant every k in group.size..lane_count { not has_bit(waiting, k) }
    invariant every k, stuck in group {
      if stuck.first_read < read {
        stuck.first_read <= next and charged[k] is none and not has_bit(waiting, k)
      } else {
        is_charged(charged[k], stuck, reads)
          and (not has_bit(waiting, k)
            or every later in read..reads.size { not is_exposed_in(stuck, reads, later) })
      }
    }

    read = if waiting == 0 { next } else { read - 1 }
    if read < first_beam { return charged }

    seen = reads[read]
    visible = ~lanes.hidden_by(seen.runs)
    waiting &= ~onsets.not_yet_stuck(seen.read, waiting & visible, written)
    if read == next {
      waiting |= masks.bitmask_x64(k => k < group.size and group[k].first_read == read)
      next = first_read_before(group, read)
    }

    some(target) = seen.read.aim else continue
    exposed = waiting & visible & lanes.between(target.first, target.last)
    if exposed != 0 { charge(edit charged, exposed, read) }
    waiting &= ~exposed
  }
}

inline fn charge(edit charged: [Size?], mask: u64, read: Size) {
  require charged.size <= lane_count
  claim every k, each in charged {
    each == if has_bit(mask, k) { read } else { (old charged)[k] }
  }

  for k, edit each in charged {
    if ((mask >> k) & 1) == 1 { each = read }
  }
}

// What's known of when a group's bits stuck, which is where going back for each one stops.
data Onsets {
  // Each lane's stuck value and its `since`, and the latest of those.
  values: u64,
  since: [u32; lane_count],
  latest_since: u32,
  // The latest fill that was looked up, and the bits to which it gives their other value.
  fill: Size? = none,
  contrary: u64 = 0,
}

inline fn Onsets.new(group: [Upset]) -> Onsets {
  var since = [u32(0); lane_count]
  for k, stuck in group { since[k] = stuck.since }
  Onsets {
    values: masks.bitmask_x64(k => k < group.size and group[k].value),
    since,
    latest_since: since.max() else 0,
  }
}

// Takes a read from before some bits were first wrong, and those of them that it shows outside a
// run. It gives the bits that can't have stuck by then, as their cells still had to change.
inline fn Onsets.not_yet_stuck<E>(
  edit self,
  read: Read,
  shown: u64,
  written: fn(Size) -> u64 fails E,
) -> u64 {
  // The cell's previous upset only ended in a later read.
  var stopped: u64 = 0
  if read.number < @latest_since { stopped = masks.bitmask_x64(k => read.number < @since[k]) }

  // Or this read shows the cell right, under a pattern with the other value.
  if shown != 0 {
    if @fill != read.fill {
      (@fill, @contrary) = (read.fill, written(read.fill) ^ @values)
    }

    stopped |= shown & @contrary
  }

  stopped
}

// The latest read before `end` that first shows one of the group, or -1.
fn first_read_before(group: [Upset], end: Int) -> Int {
  claim -1 <= result < max(end, 0)
  claim every stuck in group { stuck.first_read >= end or stuck.first_read <= result }

  var latest = -1
  for stuck in group {
    if stuck.first_read < end { latest = max(latest, stuck.first_read) }
  }

  latest
}

// The address in each lane, or -1 in one that's spare, and the range of those in use.
data Lanes { addresses: [Int; lane_count], first: Int, last: Int }

fn Lanes.new(group: [Upset]) -> Lanes {
  require group.size <= lane_count
  claim every k, stuck in group {
    result.addresses[k] == stuck.bit / 8 and result.first <= stuck.bit / 8 <= result.last
  }

  var lanes = Lanes { addresses: [-1; lane_count], first: Int.max_value(), last: -1 }
  for k, stuck in group {
    lanes.addresses[k] = stuck.bit / 8
    lanes.first = min(lanes.first, stuck.bit / 8)
    lanes.last = max(lanes.last, stuck.bit / 8)
  }

  lanes
}

inline fn Lanes.between(self, first: Int, last: Int) -> u64 {
  claim every k, address in @addresses {
    if @first <= address <= @last { has_bit(result, k) == (first <= address <= last) }
  }

  if last < @first or first > @last { return 0 }
  if first <= @first and last >= @last { return u64.max_value() }
  masks.bitmask_x64(k => (first <= @addresses[k]) & (@addresses[k] <= last))
}

inline fn Lanes.hidden_by(self, runs: [Chain]) -> u64 {
  proved require are_apart(runs, [])
  claim every k, address in @addresses {
    if @first <= address <= @last { has_bit(result, k) == is_in_run(runs, address) }
  }

  var hidden: u64 = 0
  skipped = runs.partition_point(run => run.last < @first)
  for run in runs[skipped..] {
    if run.first > @last { break }
    hidden |= @between(run.first, run.last)
  }

  hidden
}
