const four_close = RunRule { min_bytes: 4, max_gap: 1 }

fn one_bit_at(addresses: [Int]) -> List<Mark> {
  addresses.map(address => Mark { address, bits: 1 })
}

fn reading_of(rule: RunRule, marks: [Mark]) -> Reading {
  var reading = Reading(rule)
  for mark in marks { reading.add(mark) }
  reading
}

test "a chain that's one byte too short stays as marks" {
  reading = reading_of(four_close, one_bit_at([0, 1, 2]))
  expect reading.runs.is_empty() and reading.marks == one_bit_at([0, 1, 2])
}

test "a run crosses the largest gap, and stops at a larger one" {
  reading = reading_of(four_close, one_bit_at([0, 3, 5, 7, 9, 12]))
  expect reading.runs == [Chain { first: 3, last: 9, bytes: 4, bits: 4 }]
  expect reading.marks == one_bit_at([0, 12])
}
