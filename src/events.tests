import sim
import tasks

test rings {
  []                 => []
  [0, 1, 2]          => [0, 1, 2]
  [0, 1, 0, 3, 1, 0] => [2, 4, 5, 3, 1, 0]
}

test "clusters are counted by size, and singles aren't" {
  expect count_hits(rings([0, 1, 2]), [true; 3], 0) == Hits { singles: 3, bits: 3 }
  cluster_sizes = Map.of_pairs([(u32(2), 2), (u32(3), 1)])
  expect count_hits(rings([0, 1, 0, 3, 1, 0, 6, 6]), [true; 8], 0)
    == Hits { singles: 1, clusters: 3, bits: 8, cluster_sizes }
}

// The singles, clusters and bits that hit a target. Bit 0 has flipped at 0x0, 0x2 to 0x5 and 0x7,
// and each byte is a row.
fn hits_in(first: Size, last: Size) -> (Int, Int, Int) {
  chip = layout.parse("size 8\nrow ~a2 ~a1 ~a0\ncolumn b2..b0")
  var haul = Haul {}
  for address in [0, 2, 3, 4, 5, 7] {
    haul.flips.push(Entry { place: 8 * address, value: true, sightings: 1 })
  }

  hits = sort([haul], chip, Target { first, last }, 1, lists_events: false).hits
    else panic("it has an aim")
  (hits.singles, hits.clusters, hits.bits)
}

test hits_in {
  0, 7 => (2, 1, 6)
  0, 6 => (1, 1, 5)
  2, 5 => (0, 1, 4)
  7, 7 => (1, 0, 1)
  0, 4 => (1, 0, 1)
  3, 7 => (1, 0, 1)
  3, 4 => (0, 0, 0)
}

test "sightings that don't fit in a tag are kept, in the widest memory" {
  widest = layout.parse("size 256TiB\nrow a47..a20\ncolumn a19..a0 b2..b0")
  sightings: u32 = each(many - 1, many, many + 1, u32.max_value())
  flip = Entry { place: (1 << 51) - 1, value: true, sightings }
  var haul = Haul {}, listed = List<Entry>()
  haul.flips.push(flip)
  singles = sort([haul], widest, Target.whole(widest.size), 1, lists_events: true).singles
  for entry in singles.listed.blocks[0].unpack() { listed.push(entry) }
  expect listed == [flip]
  expect singles.count == Count { events: 1, bits: 1, differing: sightings }
}

test "a read's pieces can't show more bytes between them than its target has" {
  sim.allow_panics(1)
  (target, half) = (Target { first: 2, last: 5 }, Haul { shown_bytes: 2 })
  expect add_up_shown_bytes([half, half], target) == 4
  expect tasks.isolated(
    () => add_up_shown_bytes([half, half, Haul { shown_bytes: 1 }], target)
  ) fails tasks.StopReport { .. }
}
