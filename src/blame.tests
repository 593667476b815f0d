import random
import ./target { Target }

const memory_size = 400

fn value_in(fill: [u8], bit: Bit) -> Bool { ((fill[bit / 8] >> (bit % 8)) & 1) == 1 }

fn any_read(number: Size, edit rng: random.Rng) -> PieceRead {
  var runs = List<Chain>(), first = rng.below(2 * memory_size)
  while first < memory_size {
    last = first + rng.below(60)
    runs.push(Chain { first, last, bytes: 2, bits: 2 })
    first = last + 1 + rng.below(100)
  }

  (a, b) = (rng.below(memory_size), rng.below(memory_size))
  aim: Target? = if rng.chance(0.4) { Target { first: min(a, b), last: max(a, b) } } else { none }
  PieceRead { read: Read { test: 0, write: 0, number: u32(number), fill: rng.below(3), aim }, runs }
}

fn plain_charge(stuck: Upset, reads: [PieceRead], fills: [List<u8>]) -> Int? {
  for read in reverse Int(stuck.since)..stuck.first_read + 1 {
    seen = reads[read]
    if seen.runs.any(run => run.first <= stuck.bit / 8 <= run.last) { continue }
    if read < stuck.first_read and value_in(fills[seen.read.fill], stuck.bit) != stuck.value {
      break
    }

    if seen.read.aim is some(target) and target.has(stuck.bit) { return read }
  }

  none
}

test "bits that go back together are charged as each would be alone" (seed: u32) {
  var rng = random.new(seed)
  reads = List.filled_by(rng.between(1, 12), number => any_read(number, edit rng))
  fills = List.filled_by(3, _ => rng.bytes(memory_size))
  count = [1, lane_count, lane_count + 1, batch_size + lane_count + 1][rng.below(4)]
  upsets = List.filled_by(count, _ => {
    first_read = u32(rng.below(reads.size))
    Upset {
      bit: rng.below(8 * memory_size),
      value: rng.chance(0.5),
      is_stuck: true,
      is_inherited: false,
      write: 0,
      test: 0,
      first_read,
      since: u32(rng.between(0, first_read)),
      sightings: 2,
      due: 0,
    }
  })

  counts = count_charges(upsets, reads, (fill, bits) => {
    bits.chunks(lane_count)
      .map(group => masks.bitmask_x64(k => k < group.size and value_in(fills[fill], group[k])))
  })

  charged = upsets.filter_map(stuck => plain_charge(stuck, reads, fills))
  expect counts == List.filled_by(reads.size, read => charged.count(each => each == read))
}
