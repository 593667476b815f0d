// Gathers what one core finds in its pieces of the memory, into a haul for each read.
import ./blame
import ./events { Count, Haul }
import ./memory { Bit }
import ./packed { Entry }
import ./pattern { Pattern }
import ./pieces { Differences, Piece }
import ./reads { PieceRead, Read, have_ordered_runs }
import ./runs
import ./shown
import ./tracker { Tracker, Upset }

// The differing bits that were found, and aren't in the hauls' runs, flips or stuck bits.
pub spec fn missing_from(hauls: [Haul]) -> Int {
  hauls.sum(haul => haul.differing_bits - haul.total())
}

// Follows pieces of the memory, one after another, each through all of a plan's reads in order.
pub type Survey {
  pub readonly tracker: Tracker,
  // What each read showed of the latest piece.
  reads: List<PieceRead>,
  hauls: List<Haul>,
  lists_events: Bool,
}
  // Each differing bit is in a haul, or else is still being followed.
  claim missing_from(@hauls) == @tracker.sightings()
  // A run outlasts its piece only to be listed, since a bad readout can make millions in each dump.
  claim @lists_events or every haul in @hauls { haul.readout.listed.is_empty() }
  claim have_ordered_runs(@reads)

pub spec fn Survey.is_between_pieces(self) -> Bool { @tracker.is_clear() }

// Takes all of the plan's reads.
pub fn Survey.new(reads: [Read], lists_events: Bool) -> Survey {
  claim result.is_between_pieces()

  Survey {
    tracker: Tracker(),
    reads: reads.map(read => PieceRead { read }),
    hauls: List.filled(reads.size, Haul {}),
    lists_events,
  }
}

pub fn Survey.add(edit self, found: Differences, pattern: Pattern, read: Read) {
  proved require @tracker.is_ready_for(pattern, read, read.number),
    runs.are_apart(found.runs, found.marks)
  claim @tracker.has_observed(pattern, read)
  claim @hauls.size == old @hauls.size and every i, haul in @hauls {
    haul.differing_bits
      == (old @hauls)[i].differing_bits + if i == read.number { found.total() } else { 0 }
  }

  claim every i, haul in @hauls {
    haul.readout.listed
      == (old @hauls)[i].readout.listed
        + if i == read.number and @lists_events { found.runs } else { [] }
  }

  claim every i, haul in @hauls {
    haul.readout.count.differing
      == (old @hauls)[i].readout.count.differing
        + if i == read.number { found.runs.sum(run => run.bits) } else { 0 }
  }

  // A run is a new event in each read, so each of its bits differs just once.
  claim every i, haul in @hauls {
    was = (old @hauls)[i].readout.count
    haul.readout.count.bits - was.bits == haul.readout.count.differing - was.differing
  }

  claim @reads.size == old @reads.size and every i, was in old @reads {
    @reads[i] == if i == read.number { PieceRead { ..was, runs: found.runs } } else { was }
  }

  // The tracker is told all that was found, so it knows which bits a run hid.
  claim Tracker.observe(_, found, pattern, read) called
  claim Tracker.observe.calls.size <= 1

  edit haul = @hauls[read.number]
  haul.differing_bits += found.bits()
  run_bits = found.runs.sum(run => run.bits)
  haul.readout.count.bits += run_bits
  haul.readout.count.differing += run_bits
  if @lists_events { haul.readout.listed.extend(found.runs) }
  @reads[read.number].runs = found.runs
  @tracker.observe(found, pattern, read)
}

// The stuck bits, or else the flips, that were first seen in one read.
spec fn entries_of(upsets: [Upset], read: Int, is_stuck: Bool) -> [Entry] {
  upsets
    .filter(upset => upset.first_read == read and upset.is_stuck == is_stuck)
    .map(upset => Entry { place: upset.bit, value: upset.value, sightings: upset.sightings })
}

spec fn are_handed_on(upsets: [Upset], hauls: [Haul], earlier: [Haul]) -> Bool {
  hauls.size == earlier.size and every read, haul in hauls {
    haul.flips.entries()
        == earlier[read].flips.entries() + entries_of(upsets, read, is_stuck: false)
      and haul.stuck.entries()
        == earlier[read].stuck.entries() + entries_of(upsets, read, is_stuck: true)
  }
}

// Only after the last read is it known which of a piece's upsets are stuck, and which of its bytes
// were shown. `written` is for `blame.count_charges`.
pub fn Survey.end_piece<E>(edit self, piece: Piece, written: fn(Size, [Bit]) -> List<u64> fails E) {
  // Each upset is handed on once, with all of its sightings.
  claim if succeeds { are_handed_on(old @tracker.upsets, @hauls, old @hauls) }
  claim if succeeds { @is_between_pieces() }

  // A stuck bit is counted at most once, and only in a read whose test's exposure has its cell.
  claim every read, haul in @hauls {
    if succeeds {
      added = haul.charged_stuck - (old @hauls)[read].charged_stuck
      blame.is_count_for(read, added, blame.newly_stuck(old @tracker.upsets), @reads)
    }
  }

  // Each read gains the target's bytes in this piece that it, or a later one, shows.
  claim every read, haul in @hauls {
    if succeeds {
      added = haul.shown_bytes - (old @hauls)[read].shown_bytes
      shown.is_shown_from(added, @reads, read, piece.start, piece.end)
    }
  }

  charges = blame.count_charges(@tracker.upsets, @reads, written)
  for at, upset in @tracker.upsets {
    invariant missing_from(@hauls) == tracker.sightings_in(@tracker.upsets[at..])
    invariant are_handed_on(@tracker.upsets[..at], @hauls, old @hauls)

    edit haul = @hauls[upset.first_read]
    edit list = if upset.is_stuck { haul.stuck } else { haul.flips }
    list.push(Entry { place: upset.bit, value: upset.value, sightings: upset.sightings })
  }

  @tracker.clear()
  @add_counts(piece, charges)
}

// Adds to each read its stuck bits, and all that the counts and the exposure need of its runs.
fn Survey.add_counts(edit self, piece: Piece, charges: [Int]) {
  require charges.size == @hauls.size, @reads.size == @hauls.size
  claim @hauls.size == old @hauls.size and every i, haul in @hauls {
    haul == Haul {
      ..(old @hauls)[i],
      readout: haul.readout,
      shown_bytes: haul.shown_bytes,
      charged_stuck: haul.charged_stuck,
    } and haul.charged_stuck == (old @hauls)[i].charged_stuck + charges[i]
  }

  // Of the runs' tally, only the count of events changes.
  claim every i, haul in @hauls {
    was = (old @hauls)[i].readout
    haul.readout.listed == was.listed
      and haul.readout.count == Count { ..was.count, events: haul.readout.count.events }
  }

  claim every i, haul in @hauls {
    shown.is_shown_from(
      haul.shown_bytes - (old @hauls)[i].shown_bytes,
      @reads,
      i,
      piece.start,
      piece.end,
    )
  }

  shown_bytes = shown.bytes_from_each(@reads, piece.start, piece.end)
  for i, read in @reads {
    edit haul = @hauls[i]
    haul.readout.count.events += read.runs.count(run => run.first >= piece.start)
    haul.shown_bytes += shown_bytes[i]
    haul.charged_stuck += charges[i]
  }
}

// Returns a haul for each read.
pub fn Survey.finish(take self) -> List<Haul> {
  proved require @is_between_pieces()
  claim result == old @hauls and missing_from(result) == 0

  @hauls
}
