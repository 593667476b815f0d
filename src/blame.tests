import random
import ./target { Target }

const memory_size = 400

fn value_in(fill: [u8], bit: Bit) -> Bool { ((fill[bit / 8] >> (bit % 8)) & 1) == 1 }

fn any_view(edit rng: random.Rng) -> View {
  var runs = List<Chain>(), first = rng.below(2 * memory_size)
  while first < memory_size {
    last = first + rng.below(60)
    runs.push(Chain { first, last, bytes: 2, bits: 2 })
    first = last + 1 + rng.below(100)
  }

  (a, b) = (rng.below(memory_size), rng.below(memory_size))
  aim: Target? = if rng.chance(0.4) { Target { first: min(a, b), last: max(a, b) } } else { none }
  View { write: 0, fill: rng.below(3), aim, runs }
}

fn plain_charge(stuck: Upset, views: [View], fills: [List<u8>]) -> Int? {
  for read in reverse Int(stuck.since)..stuck.first_read + 1 {
    view = views[read]
    if view.runs.any(run => run.first <= stuck.bit / 8 <= run.last) { continue }
    if read < stuck.first_read and value_in(fills[view.fill], stuck.bit) != stuck.value { break }
    if view.aim is some(target) and target.has(stuck.bit) { return read }
  }

  none
}

test "bits that go back together are charged as each would be alone" (seed: u32) {
  var rng = random.new(seed)
  views = List.filled_by(rng.between(1, 12), _ => any_view(edit rng))
  fills = List.filled_by(3, _ => rng.bytes(memory_size))
  count = [1, lanes, lanes + 1, batch_size + lanes + 1][rng.below(4)]
  upsets = List.filled_by(count, _ => {
    first_read = u32(rng.below(views.size))
    Upset {
      bit: rng.below(8 * memory_size),
      value: rng.chance(0.5),
      is_stuck: true,
      is_inherited: false,
      write: 0,
      test: 0,
      first_read,
      since: u32(rng.between(0, first_read)),
      sightings: 2,
      due: 0,
    }
  })

  counts = count_charges(upsets, views, (fill, bits) => {
    bits.chunks(lanes)
      .map(group => masks.bitmask_x64(k => k < group.size and value_in(fills[fill], group[k])))
  })

  charged = upsets.filter_map(stuck => plain_charge(stuck, views, fills))
  expect counts == List.filled_by(views.size, read => charged.count(each => each == read))
}
