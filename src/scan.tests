import random

test "a single flip is found wherever it is, in a stride or in the tail" {
  written = List.filled(2 * stride + 70, u8(0x55))
  for at in 0..written.size {
    var read = copy written
    bits = u8(1) << (at % 8)
    read[at] ^= bits
    expect differences(read, written, 1000) == [Mark { address: 1000 + at, bits }]
  }
}

test "a dump that matches has no marks" {
  written = List.filled(each(0, 1, stride, stride + 1), u8(0xaa))
  expect differences(written, written, 0).is_empty()
}

test "sparse and dense damage is marked as a plain loop marks it" (seed: u32) {
  var rng = random.new(seed)
  written = rng.bytes(rng.below(4 * stride))
  odds = rng.choice([1, 2, 30, 400]) else panic("there are choices")
  var read = copy written
  for edit byte in read {
    if rng.below(odds) == 0 { byte ^= u8(rng.between(1, 255)) }
  }

  expect differences(read, written, 7) == plain_differences(read, written, 7)
}
