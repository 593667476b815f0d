type Few = Int where 0 <= it <= 3

// A differing byte, and whether the dump is cut into another piece before the gap that leads to it,
// or just before the byte.
data Step { gap: Few, bits: u8, is_cut_early: Bool, is_cut: Bool } where bits != 0

// Compares a piece of a dump with zeros, passing it `read_size` bytes at a time.
fn compare_piece(
  dump: [u8],
  start: Size,
  end: Size,
  rule: RunRule,
  read_size: Size,
) -> Differences {
  piece = Piece(start, end, dump.size, rule)
  var comparison = Comparison(piece, rule)
  for at in piece.view_start..piece.view_end by read_size {
    comparison.add(dump[at..min(at + read_size, piece.view_end)], at, Pattern.repeating([0]))
  }

  comparison.finish()
}

test "no bit is lost, and it doesn't matter where a dump is cut" (
  steps: List<Step>,
  extra_bytes: Few,
  max_gap: Few,
  read_size: Few,
) {
  rule = RunRule { min_bytes: 1 + extra_bytes, max_gap }
  var dump: List<u8> = [0], cuts: List<Size> = [0], whole = Reading(rule)
  for step in steps {
    if step.is_cut_early { cuts.push(dump.size) }
    dump.grow_by(step.gap, 0)
    if step.is_cut { cuts.push(dump.size) }
    whole.add(Mark { address: dump.size, bits: step.bits })
    dump.push(step.bits)
  }

  cuts.push(dump.size)
  cuts.dedup()
  var joined = Differences { runs: [], marks: [] }
  for i in reverse 1..cuts.size {
    found = compare_piece(dump, cuts[i - 1], cuts[i], rule, 1 + 7 * read_size)
    joined.runs.extend(found.runs)
    joined.marks = found.marks + joined.marks
  }

  joined.runs = join_runs(joined.runs)
  expect joined == Differences { runs: whole.runs, marks: whole.marks }
  expect joined.bits() == steps.sum(step => Int(step.bits.count_ones()))
}

test "the sparsest run is found from either side of any cut, and a byte less isn't one" {
  rule = RunRule { min_bytes: each(2, 3, 5), max_gap: each(0, 1, 3) }
  bytes = rule.min_bytes - each(0, 1)
  marks = List.filled_by(bytes, i => Mark { address: 1 + i * (rule.max_gap + 1), bits: 3 })
  last = marks[bytes - 1].address
  var dump = List.filled(last + 2, u8(0))
  for mark in marks { dump[mark.address] = mark.bits }

  for cut in 1..dump.size {
    (a, b) = (compare_piece(dump, 0, cut, rule, 64), compare_piece(dump, cut, dump.size, rule, 64))
    found = Differences { runs: join_runs(a.runs + b.runs), marks: a.marks + b.marks }
    expect found
      == if bytes == rule.min_bytes {
        Differences { runs: [Chain { first: 1, last, bytes, bits: 2 * bytes }], marks: [] }
      } else {
        Differences { runs: [], marks }
      }
  }
}

test "the widest rule makes the whole memory one piece" {
  expect best_size(RunRule { min_bytes: 1 << 48, max_gap: 1 << 56 }, 1 << 30, 4) >= 1 << 30
}
