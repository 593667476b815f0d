// Works out a test's cross-sections, from its fluence lines and what its reads found.
import ./events { Events }
import ./plan { Test, Write }
import ./poisson
import ./sorter { Findings }
import ./target { Target }

// What a cross-section counts. A cluster's bits don't flip independently, so `bits` has no limits.
pub type Kind = single | cluster | events | bits | stuck

// A test's fluence and exposure, and the events that were under beam in its target.
pub data Beam {
  fluence: F64 = 0.0,
  exposure: F64 = 0.0,
  singles: Int = 0,
  clusters: Int = 0,
  bits: Int = 0,
  stuck: Int = 0,
  // How many clusters have each number of bits.
  cluster_sizes: Map<u32, Int> = Map(),
  // The pairs of flips that first showed in the same read, however far apart.
  pairs: F64 = 0.0,
}

// In square centimeters per bit.
pub data CrossSection { value: F64, limits: Limits? }
  where if limits is some(both) { both.low <= value <= both.high } else { true }

pub data Limits { low: F64, high: F64 }

spec fn count_in(read: Events, kind: Kind) -> Int {
  match kind {
    :single => read.hits.singles
    :cluster => read.hits.clusters
    :events => read.hits.singles + read.hits.clusters
    :bits => read.hits.bits
    :stuck => read.hits.newly_stuck
  }
}

spec fn count_of(beam: Beam, kind: Kind) -> Int {
  match kind {
    :single => beam.singles
    :cluster => beam.clusters
    :events => beam.singles + beam.clusters
    :bits => beam.bits
    :stuck => beam.stuck
  }
}

// Counts in each of a write's reads that has a fluence line between the write and itself.
spec fn count_in_write(write: Write, reads: [Events], kind: Kind) -> Int {
  last = reads.last() else return 0
  earlier = reads[..reads.size - 1]
  is_under_beam = any shot in write.shots { shot.reads_before <= earlier.size }
  count_in_write(write, earlier, kind) + if is_under_beam { count_in(last, kind) } else { 0 }
}

// Each write has the next of the reads, one for each of its dumps.
spec fn count_in_writes(writes: [Write], reads: [Events], kind: Kind) -> Int {
  last = writes.last() else return 0
  earlier = writes[..writes.size - 1]
  start = earlier.sum(write => write.dumps.size)
  count_in_writes(earlier, reads, kind)
    + count_in_write(last, reads.slice(start, start + last.dumps.size) else [], kind)
}

// Returns none if the test has no fluence line.
pub fn measure(test: Test, findings: Findings) -> Beam? {
  claim (result is none) == every write in test.writes { write.shots.is_empty() }

  // The counts are those of just the reads that were under beam, each taken once.
  claim every kind: Kind {
    if result is some(beam) {
      count_of(beam, kind) == count_in_writes(test.writes, findings.reads, kind)
    }
  }

  // So however the fluence lines fall, no more is counted than the test found.
  claim every kind: Kind {
    if result is some(beam) and every read in findings.reads { count_in(read, kind) >= 0 } {
      count_of(beam, kind) <= findings.reads.sum(read => count_in(read, kind))
    }
  }

  if test.writes.all(write => write.shots.is_empty()) { return none }

  var beam = Beam {}, at: Size = 0
  for w, write in test.writes {
    invariant at == test.writes[..w].sum(each => each.dumps.size) and at <= findings.reads.size
    invariant every kind: Kind {
      count_of(beam, kind) == count_in_writes(test.writes[..w], findings.reads, kind)
    }

    invariant every kind: Kind {
      if every read in findings.reads { count_in(read, kind) >= 0 } {
        count_of(beam, kind) <= findings.reads[..at].sum(read => count_in(read, kind))
      }
    }

    beam.add_write(write, findings.reads[at..at + write.dumps.size])
    at += write.dumps.size
  }

  beam
}

// `reads` has what was found in each of the write's dumps.
fn Beam.add_write(edit self, write: Write, reads: [Events]) {
  claim every kind: Kind {
    count_of(self, kind) == count_of(old self, kind) + count_in_write(write, reads, kind)
  }

  claim every kind: Kind {
    if every read in reads { count_in(read, kind) >= 0 } {
      count_of(self, kind) <= count_of(old self, kind) + reads.sum(read => count_in(read, kind))
    }
  }

  first = write.shots.map(shot => shot.reads_before).min() else return
  for shot in write.shots {
    @fluence += shot.fluence
    if shot.reads_before < reads.size {
      @exposure += shot.fluence * F64(8 * reads[shot.reads_before].shown_bytes)
    }
  }

  for read in reads[first..] { @add_read(read) }
}

fn Beam.add_read(edit self, read: Events) {
  claim every kind: Kind {
    count_of(self, kind) == count_of(old self, kind) + count_in(read, kind)
  }

  hits = read.hits
  @singles += hits.singles
  @clusters += hits.clusters
  @bits += hits.bits
  @stuck += hits.newly_stuck
  @pairs += F64(hits.bits) * F64(hits.bits - 1) / 2.0
  for size, count in hits.cluster_sizes { @cluster_sizes.get_or_insert(size, 0) += count }
}

pub fn Beam.count(self, kind: Kind) -> Int {
  claim result == count_of(self, kind)

  match kind {
    :single => @singles
    :cluster => @clusters
    :events => @singles + @clusters
    :bits => @bits
    :stuck => @stuck
  }
}

// Returns none if there was no exposure.
pub fn Beam.cross_section(self, kind: Kind) -> CrossSection? {
  if @exposure == 0.0 { return none }

  count = @count(kind)
  value = F64(count) / @exposure
  if kind is :bits { return CrossSection { value, limits: none } }
  limits = Limits { low: poisson.low(count) / @exposure, high: poisson.high(count) / @exposure }
  CrossSection { value, limits }
}

// How many pairs of flips would be neighbors, if they all fell independently in the target.
pub fn Beam.chance_pairs(self, reach: Size, target: Target) -> F64 {
  side = F64(2 * reach + 1)
  @pairs * min((side * side - 1.0) / F64(8 * target.bytes() - 1), 1.0)
}
