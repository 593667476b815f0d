import random

const four_close = RunRule { min_bytes: 4, max_gap: 1 }

fn one_bit_at(addresses: [Int]) -> List<Mark> {
  addresses.map(address => Mark { address, bits: 1 })
}

fn reading_of(rule: RunRule, marks: [Mark]) -> Reading {
  var reading = Reading(rule)
  for mark in marks { reading.add(mark) }
  reading
}

test "a chain that's one byte too short stays as marks" {
  reading = reading_of(four_close, one_bit_at([0, 1, 2]))
  expect reading.runs.is_empty() and reading.marks == one_bit_at([0, 1, 2])
}

test "a run crosses the largest gap, and stops at a larger one" {
  reading = reading_of(four_close, one_bit_at([0, 3, 5, 7, 9, 12]))
  expect reading.runs == [Chain { first: 3, last: 9, bytes: 4, bits: 4 }]
  expect reading.marks == one_bit_at([0, 12])
}

test "sparse and dense damage is marked as a plain loop marks it" (seed: u32) {
  var rng = random.new(seed)
  written = rng.bytes(rng.below(16 * block_size))
  var read = copy written, odds = 1
  for i, edit byte in read {
    if i == 0 or rng.below(100) == 0 {
      odds = rng.choice([1, 2, 5, 30, 400]) else panic("there are choices")
    }

    if rng.below(odds) == 0 { byte ^= u8(rng.between(1, 255)) }
  }

  for min_bytes in [2, 16, 100, 2000] {
    rule = RunRule {
      min_bytes,
      max_gap: rng.choice([0, 1, 7, 20, 70]) else panic("there are choices"),
    }

    var fast = Reading(rule), plain = Reading(rule)
    fast.compare(read, written, 7)
    plain.plain_compare(read, written, 7)
    expect fast == plain
  }
}

test is_one_chain {
  1, 0                      => true
  0b10100, 0                => false
  0b10100, 1                => true
  0b1000101, 2              => false
  0xffff_ffff_ffff_ffff, 0  => true
  0x8000_0000_0000_0001, 61 => false
  0x8000_0000_0000_0001, 62 => true
}
