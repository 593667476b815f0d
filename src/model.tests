// A slow, plain version of the whole program, which calls none of its code. It looks at one cell's
// whole history at a time, where the program looks at one dump at a time.
import printf

pub const memory_size = 48

// `cell_of` says the same thing in arithmetic.
pub const map = "size 48\nbank a5\nrow a4..a2\ncolumn b2..b0 a1^a2 ~a0\n"

fn cell_of(bit: Int) -> (Int, Int, Int) {
  address = bit / 8
  row = address / 4 % 8
  (address / 32, row, 4 * (bit % 8) + 2 * ((address / 2 + row) % 2) + 1 - address % 2)
}

pub data Dump { name: Text, test: Int, write: Int, written: List<u8>, read: List<u8> }

// A fluence line, and how many of the whole plan's dumps came before it.
pub data Shot { test: Int, write: Int, fluence: F64, dumps_before: Int }
pub data Target { test: Int, first: Int, last: Int }
pub data Rules { reach: Int, run: Int, gap: Int }

// A cell's unbroken stretch of one value, and the positions of the dumps in which that was wrong.
data Stretch { bit: Int, value: Int, wrong_in: List<Int>, is_stuck: Bool }

fn value_of(bytes: [u8], bit: Int) -> Int { Int(bytes[bit / 8]) / 2.pow(bit % 8) % 2 }

fn differing_bits(dump: Dump, first: Int, last: Int) -> Int {
  var count = 0
  for bit in 8 * first..8 * last + 8 {
    if value_of(dump.read, bit) != value_of(dump.written, bit) { count += 1 }
  }

  count
}

// The differing addresses of each long run.
fn runs_of(dump: Dump, rules: Rules) -> List<List<Int>> {
  var chains = List<List<Int>>(), previous = -1000
  for address in 0..memory_size {
    if dump.read[address] == dump.written[address] { continue }
    if address > previous + rules.gap + 1 { chains.push([]) }
    chains[chains.size - 1].push(address)
    previous = address
  }

  chains.filter(chain => chain.size >= rules.run)
}

fn stretches_of(dumps: [Dump], rules: Rules) -> List<Stretch> {
  runs = dumps.map(dump => runs_of(dump, rules))
  var found = List<Stretch>()
  for bit in 0..8 * memory_size {
    trusted = List
      .filled_by(dumps.size, i => Int(i))
      .filter(i => not runs[i].any(run => run[0] <= bit / 8 <= run[run.size - 1]))

    // A right read is passed over if it lies between two wrong ones under one write.
    wrong = trusted.filter(i => value_of(dumps[i].read, bit) != value_of(dumps[i].written, bit))
    heeded = trusted.filter(i => {
      own = wrong.filter(other => dumps[other].write == dumps[i].write)
      own.has(i) or not (own.any(other => other < i) and own.any(other => other > i))
    })

    for same in heeded.chunks_by(i => value_of(dumps[i].read, bit)) {
      value = value_of(dumps[same[0]].read, bit)
      wrong_in = same.filter(i => value_of(dumps[i].written, bit) != value)
      is_stuck = Set.of(wrong_in.map(i => dumps[i].write)).size > 1
      found.push(Stretch { bit, value, wrong_in, is_stuck })
    }
  }

  found
}

fn are_neighbors(a: Stretch, b: Stretch, reach: Int) -> Bool {
  (p, q) = (cell_of(a.bit), cell_of(b.bit))
  a.wrong_in[0] == b.wrong_in[0]
    and p.0 == q.0
    and max((p.1 - q.1).abs(), (p.2 - q.2).abs()) <= reach
}

fn groups_of(take flips: List<Stretch>, reach: Int) -> List<List<Stretch>> {
  var groups = List<List<Stretch>>()
  while not flips.is_empty() {
    var group: List<Stretch> = [flips.remove(0)]
    while flips.find_where(a => group.any(b => are_neighbors(a, b, reach))) is some(i) {
      group.push(flips.remove(i))
    }

    groups.push(group.sorted_by(flip => cell_of(flip.bit)))
  }

  groups
}

fn counted(n: Int, noun: Str) -> Text {
  if n == 1 { "1 {noun}" } else { "{n} {noun}s" }
}

fn describe(stretch: Stretch) -> Text {
  (bank, row, column) = cell_of(stretch.bit)
  "0x{(stretch.bit / 8).hex(1)}.{stretch.bit % 8} is {stretch.value} at bank {bank} row {row} "
    + "column {column}, wrong in {counted(stretch.wrong_in.size, "read")}"
}

fn count_line(category: Str, events: Int, bits: [Stretch]) -> Text {
  "{category} {events} {bits.size} {bits.sum(bit => bit.wrong_in.size)}"
}

fn figure(value: F64) -> Text { printf.format_double(value, 'e', 2) }

// The mean at which the chance of at most `count` is `chance`.
fn poisson_mean(count: Int, chance: F64) -> F64 {
  var low = 0.0, high = 500.0
  for _ in 0..60 {
    mean = (low + high) / 2.0
    var sum = 0.0, term = (-mean).exp()
    for k in 0..=count {
      sum += term
      term *= mean / F64(k + 1)
    }

    if sum > chance { low = mean } else { high = mean }
  }

  low
}

fn cross_section_line(kind: Str, count: Int, exposure: F64) -> Text {
  if exposure == 0.0 { return "{kind} {count} - - -" }
  line = "{kind} {count} {figure(F64(count) / exposure)}"
  if kind == "bits" { return "{line} - -" }
  low = if count == 0 { 0.0 } else { poisson_mean(count - 1, 0.975) }
  "{line} {figure(low / exposure)} {figure(poisson_mean(count, 0.025) / exposure)}"
}

fn is_aimed_at(bit: Int, target: Target?) -> Bool {
  if target is some(given) { given.first <= bit / 8 <= given.last } else { true }
}

// Whether some later read under the same write shows this bit outside a run.
fn is_shown(bit: Int, shot: Shot, dumps: [Dump], runs: [List<List<Int>>]) -> Bool {
  for i in shot.dumps_before..dumps.size {
    is_hidden = runs[i].any(run => run[0] <= bit / 8 <= run[run.size - 1])
    if dumps[i].write == shot.write and not is_hidden { return true }
  }

  false
}

// The read in whose test a stuck bit counts under beam.
fn charged_read(
  stuck: Stretch,
  shots: [Shot],
  targets: [Target],
  dumps: [Dump],
  rules: Rules,
) -> Int? {
  for i in reverse 0..stuck.wrong_in[0] + 1 {
    dump = dumps[i]
    if runs_of(dump, rules).any(run => run[0] <= stuck.bit / 8 <= run[run.size - 1]) { continue }
    if value_of(dump.read, stuck.bit) != stuck.value { break }
    has_fluence = shots.any(shot => shot.write == dump.write and shot.dumps_before <= i)
    if has_fluence and is_aimed_at(stuck.bit, targets.first_where(each => each.test == dump.test)) {
      return i
    }
  }

  none
}

// `shots` are one test's, and `charged` has the stuck bits that count in it. `stretches` are the
// whole plan's, so a flip is counted by its very first sighting, and in only one test.
fn beam_lines(
  shots: [Shot],
  target: Target?,
  stretches: [Stretch],
  charged: [Stretch],
  dumps: [Dump],
  rules: Rules,
) -> List<Text> {
  runs = dumps.map(dump => runs_of(dump, rules))
  aimed_at =
    List.filled_by(8 * memory_size, bit => Int(bit)).filter(bit => is_aimed_at(bit, target))
  var fluence = 0.0, exposure = 0.0
  for shot in shots {
    fluence += shot.fluence
    for bit in aimed_at {
      if is_shown(bit, shot, dumps, runs) { exposure += shot.fluence }
    }
  }

  under_beam = stretches.filter(
    each => each.wrong_in.first() is some(i)
      and shots.any(shot => shot.write == dumps[i].write and shot.dumps_before <= i)
  )
  for each in under_beam + charged {
    expect shots.any(shot => is_shown(each.bit, shot, dumps, runs))
  }

  // No event is counted in cells that the exposure leaves out.
  groups = groups_of(under_beam.filter(each => not each.is_stuck), rules.reach)
    .filter(group => group.all(flip => aimed_at.has(flip.bit)))
  expect charged.all(each => aimed_at.has(each.bit))
  flips = groups.flatten()
  sizes = groups.map(group => group.size).sorted()
  listed = sizes
    .filter(size => size > 1)
    .chunks_by(size => size)
    .map(same => "{same.size} of {same[0]} bits")
  pairs = flips.sum(a => flips.count(b => a.wrong_in[0] == b.wrong_in[0] and a.bit < b.bit))
  chance = F64((2 * rules.reach + 1).pow(2) - 1) / F64(aimed_at.size - 1)
  ending = target.map(given => ", target 0x{given.first.hex(1)} to 0x{given.last.hex(1)}") else ""
  [
    "fluence {figure(fluence)}, exposure {figure(exposure)}{ending}",
    "under beam count cm2/bit low high",
    cross_section_line("single", sizes.count(size => size == 1), exposure),
    cross_section_line("cluster", sizes.count(size => size > 1), exposure),
    cross_section_line("events", sizes.size, exposure),
    cross_section_line("bits", flips.size, exposure),
    cross_section_line("stuck", charged.size, exposure),
    "cluster sizes: {if listed.is_empty() { "none" } else { listed.join(", ") }}",
    "chance pairs: {figure(F64(pairs) * min(chance, 1.0))}",
  ]
}

// The report's lines, with single spaces between words. `writes` has each test's count of writes.
pub fn report(
  dumps: [Dump],
  writes: [Int],
  shots: [Shot],
  targets: [Target],
  rules: Rules,
) -> List<Text> {
  stretches = stretches_of(dumps, rules)
  var out = List<Text>()
  for test, write_count in writes {
    own = dumps.filter(dump => dump.test == test)
    out.push("test t{test}: {counted(write_count, "write")}, {counted(own.size, "read")}")

    seen = stretches
      .map(each => Stretch { ..each, wrong_in: each.wrong_in.filter(i => dumps[i].test == test) })
      .filter(each => not each.wrong_in.is_empty())
      .sorted_by(each => (each.wrong_in[0], cell_of(each.bit)))

    groups = groups_of(seen.filter(each => not each.is_stuck), rules.reach)
    singles = groups.filter(group => group.size == 1).flatten()
    clusters = groups.filter(group => group.size > 1)
    stuck = seen.filter(each => each.is_stuck)
    for flip in singles {
      out.push("single in {dumps[flip.wrong_in[0]].name}: {describe(flip)}")
    }

    for flips in clusters {
      out.push("cluster in {dumps[flips[0].wrong_in[0]].name}: {flips.size} bits")
      out.append(flips.map(flip => describe(flip)))
    }

    for bit in stuck {
      out.push("stuck in {dumps[bit.wrong_in[0]].name}: {describe(bit)}")
    }

    var faults = 0, fault_bits = 0
    for dump in own {
      for run in runs_of(dump, rules) {
        (first, last) = (run[0], run[run.size - 1])
        bits = differing_bits(dump, first, last)
        span = "0x{first.hex(1)} to 0x{last.hex(1)}"
        out.push("readout in {dump.name}: {span}, {bits} bits in {run.size} bytes")
        faults += 1
        fault_bits += bits
      }
    }

    out.append([
      "category events bits differing",
      count_line("single", singles.size, singles),
      count_line("cluster", clusters.size, clusters.flatten()),
      count_line("stuck", stuck.size, stuck),
      "readout {faults} {fault_bits} {fault_bits}",
      "total {own.sum(dump => differing_bits(dump, 0, memory_size - 1))}",
    ])

    own_shots = shots.filter(shot => shot.test == test)
    target = targets.first_where(each => each.test == test)
    if not own_shots.is_empty() {
      charged = stretches.filter(
        each => each.is_stuck
          and charged_read(each, shots, targets, dumps, rules) is some(i)
          and dumps[i].test == test
      )
      out.append(beam_lines(own_shots, target, stretches, charged, dumps, rules))
    }

    out.push("")
  }

  total = dumps.sum(dump => differing_bits(dump, 0, memory_size - 1))
  out + ["differing bits in all tests: {total}"]
}
