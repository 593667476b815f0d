test rings {
  []                 => []
  [0, 1, 2]          => [0, 1, 2]
  [0, 1, 0, 3, 1, 0] => [2, 4, 5, 3, 1, 0]
}

test "clusters are counted by size, and singles aren't" {
  expect count_sizes(rings([0, 1, 2])) == Map()
  expect count_sizes(rings([0, 1, 0, 3, 1, 0, 6, 6])) == Map.of_pairs([(u32(2), 2), (u32(3), 1)])
}

test "sightings that don't fit in a tag are kept, in the widest memory" {
  widest = layout.parse("size 256TiB\nrow a47..a20\ncolumn a19..a0 b2..b0")
  sightings: u32 = each(many - 1, many, many + 1, u32.max_value())
  flip = Entry { place: (1 << 51) - 1, value: true, sightings }
  var haul = Haul {}, listed = List<Entry>()
  haul.flips.push(flip)
  singles = sort([haul], widest, 1, lists_events: true).singles
  for entry in singles.listed.blocks[0].unpack() { listed.push(entry) }
  expect listed == [flip]
  expect singles.count == Count { events: 1, bits: 1, differing: sightings }
}
