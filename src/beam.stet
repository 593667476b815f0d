// Works out a test's cross-sections, from its fluence lines and what its reads found.
import ./events { Events, Hits }
import ./findings { Findings }
import ./plan { Shot, Test }
import ./poisson
import ./target { Target }

// What a cross-section counts. A cluster's bits don't flip independently, so `bits` has no limits.
pub type Kind = single | cluster | events | bits | stuck

// A test's fluence and exposure, and the events that were under beam in its target.
pub data Beam {
  fluence: F64 = 0.0,
  exposure: F64 = 0.0,
  hits: Hits = Hits {},
  // The pairs of flips that first showed in the same read, however far apart.
  pairs: F64 = 0.0,
}

// In square centimeters per bit.
pub data CrossSection { value: F64, limits: Limits? }
  where if limits is some(both) { both.low <= value <= both.high } else { true }

pub data Limits { low: F64, high: F64 }

spec fn count_of(hits: Hits, kind: Kind) -> Int {
  match kind {
    :single => hits.singles
    :cluster => hits.clusters
    :events => hits.singles + hits.clusters
    :bits => hits.bits
    :stuck => hits.charged_stuck
  }
}

spec fn count_in(reads: [Events], kind: Kind) -> Int {
  reads.sum(read => if read.hits is some(hits) { count_of(hits, kind) } else { 0 })
}

// Returns none if the test has no fluence line.
pub fn measure(test: Test, findings: Findings) -> Beam? {
  claim (result is none) == every write in test.writes { write.shots.is_empty() }

  // Each read's hits are counted once, so no more is counted than the test found.
  claim every kind: Kind {
    if result is some(beam) { count_of(beam.hits, kind) == count_in(findings.reads, kind) }
  }

  if test.writes.all(write => write.shots.is_empty()) { return none }

  var beam = Beam {}, at: Size = 0
  for write in test.writes {
    beam.add_shots(write.shots, findings.reads[at..at + write.dumps.size])
    at += write.dumps.size
  }

  for i, read in findings.reads {
    invariant every kind: Kind {
      count_of(beam.hits, kind) == count_in(findings.reads[..i], kind)
    }

    some(hits) = read.hits else continue
    beam.hits.add(hits)
    beam.pairs += F64(hits.bits) * F64(hits.bits - 1) / 2.0
  }

  beam
}

// Takes one write's fluence lines, and what was found in each of its dumps.
fn Beam.add_shots(edit self, shots: [Shot], reads: [Events]) {
  for shot in shots {
    @fluence += shot.fluence
    if shot.reads_before < reads.size {
      @exposure += shot.fluence * F64(8 * reads[shot.reads_before].shown_bytes)
    }
  }
}

pub fn Beam.count(self, kind: Kind) -> Int {
  claim result == count_of(@hits, kind)

  match kind {
    :single => @hits.singles
    :cluster => @hits.clusters
    :events => @hits.singles + @hits.clusters
    :bits => @hits.bits
    :stuck => @hits.charged_stuck
  }
}

// Returns none if there was no exposure.
pub fn Beam.cross_section(self, kind: Kind) -> CrossSection? {
  if @exposure == 0.0 { return none }

  count = @count(kind)
  value = F64(count) / @exposure
  if kind is :bits { return CrossSection { value, limits: none } }
  limits = Limits { low: poisson.low(count) / @exposure, high: poisson.high(count) / @exposure }
  CrossSection { value, limits }
}

// How many pairs of flips would be neighbors, if they all fell independently in the target.
pub fn Beam.chance_pairs(self, reach: Size, target: Target) -> F64 {
  side = F64(2 * reach + 1)
  @pairs * min((side * side - 1.0) / F64(8 * target.bytes() - 1), 1.0)
}
