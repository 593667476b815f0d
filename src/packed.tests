import random

fn round_trip(entries: [Entry]) -> List<Entry> {
  var packed = Packed(), unpacked = List<Entry>()
  for entry in entries { packed.push(entry) }
  for block in packed.blocks { unpacked.append(block.unpack().list()) }
  expect packed.size == entries.size
  unpacked
}

test "any entries come back as they went in" (entries: List<Entry>) {
  expect round_trip(entries) == entries
}

test "numbers of every length come back as they went in, over several blocks" {
  var rng = random.new(1)
  entries = List.filled_by(2000, _ => Entry {
    place: (1 << rng.between(0, max_width)) - 1,
    value: rng.chance(0.5),
    sightings: u32((1 << rng.between(0, 32)) - 1),
    cluster_size: u32((1 << rng.between(0, 32)) - 1),
  })

  expect round_trip(entries) == entries
}
