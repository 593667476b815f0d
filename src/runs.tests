const four_close = RunRule { min_bytes: 4, max_gap: 1 }

fn one_bit_at(addresses: [Int]) -> List<Mark> {
  addresses.map(address => Mark { address, bits: 1 })
}

fn reading_of(rule: RunRule, marks: [Mark]) -> Reading {
  var reading = Reading(rule)
  for mark in marks { reading.add(mark) }
  reading
}

test "a chain that's one byte too short stays as marks" {
  reading = reading_of(four_close, one_bit_at([0, 1, 2]))
  expect reading.runs.is_empty() and reading.marks == one_bit_at([0, 1, 2])
}

test "a run crosses the largest gap, and stops at a larger one" {
  reading = reading_of(four_close, one_bit_at([0, 3, 5, 7, 9, 12]))
  expect reading.runs == [Chain { first: 3, last: 9, bytes: 4, bits: 4 }]
  expect reading.marks == one_bit_at([0, 12])
}

type Few = Int where 0 <= it <= 3

// A differing byte, and whether the dump is cut into another piece before it.
data Step { gap: Few, bits: u8, is_cut: Bool } where bits != 0

test "no bit is lost, and it doesn't matter where a dump is cut" (
  steps: List<Step>,
  extra_bytes: Few,
  max_gap: Few,
) {
  rule = RunRule { min_bytes: 1 + extra_bytes, max_gap }
  var whole = Reading(rule), joined = Reading(rule), piece = Reading(rule), address = -1
  for step in steps {
    if step.is_cut { joined.append(replace(edit piece, Reading(rule))) }
    address += 1 + step.gap
    whole.add(Mark { address, bits: step.bits })
    piece.add(Mark { address, bits: step.bits })
  }

  joined.append(piece)
  expect joined == whole
  expect whole.differing_bits() == steps.sum(step => Int(step.bits.count_ones()))
}
