import server/scenarios { CommandResult, run_command }
import ./layout { bit_name }
import ./packed { Packed }

const widest = "size 256TiB\nbank a47..a20\nrow a19..a10 ~a9^a40\ncolumn a8..a0 b2..b0"
const one_row = "size 256TiB\nrow\ncolumn a47..a0 b2..b0"

fn plain_description(upset: Entry, chip: Layout) -> Text {
  cell = chip.grid.cell(upset.place)
  place = "bank {cell.bank} row {cell.row} column {cell.column}"
  reads = Int(upset.sightings).with_noun("read", "reads")
  "{bit_name(chip.bit(upset.place))} is {Int(upset.value)} at {place}, wrong in {reads}"
}

fn expect_plain_words(upsets: [Entry], chip: Layout) {
  var list = Packed(), bits = "", clusters = "", out = List<u8>()
  for upset in upsets {
    list.push(upset)
    bits.add("lead {plain_description(upset, chip)}\n")
    if upset.cluster_size > 0 { clusters.add("lead {upset.cluster_size} bits\n") }
    clusters.add("    {plain_description(upset, chip)}\n")
  }

  parts = list.blocks.map(block => Part.bits("lead ", block))
    + list.blocks.map(block => Part.clusters("lead ", block))
  size = word(parts, chip, edit out)
  expect out[..size].utf8() == bits + clusters
}

test "any upsets are worded as plain formatting words them" (upsets: List<Entry>) {
  for map in [widest, one_row] { expect_plain_words(upsets, layout.parse(map)) }
}

test "a thousand reads or more have commas, and the longest line fits" {
  sightings: u32 = each(1, 9, 10, 999, 1000, 6000, u32.max_value())
  upset = Entry { place: (1 << 51) - 1, value: true, sightings, cluster_size: u32.max_value() }
  expect_plain_words([upset], layout.parse(each(widest, one_row)))
}

// Each line is shorter than the one before, so a buffer that's used again has stale bytes.
test "each batch is printed once and in order, however full the last round is" with scenarios {
  count = each(0..=3 * round_size + 1)
  texts = List.filled_by(count, i => "{i}{"-".repeat(2 * (count - i))}\n")
  scenarios.run(() => print_as_batches(texts), autostart: false, () => {
    expect run_command("") == CommandResult { stdout: texts.join("") }
  })
}

fn print_as_batches(texts: [Text]) -> u8 {
  parts = texts.map(text => Part.text(text))
  print_batches(parts.chunks(1).list(), layout.parse(one_row)) catch _ { return 1 }
  0
}

test "a dump's name may be longer than a buffer's spare room" {
  lead = "n".repeat(5000)
  var list = Packed(), out = List<u8>()
  list.push(Entry { place: 0, value: true, sightings: 1, cluster_size: 2 })
  faults = [Chain { first: 0, last: 1, bytes: 2, bits: 2 }]
  parts = [Part.bits(lead, list.blocks[0]), :clusters(lead, list.blocks[0]), :faults(lead, faults)]
  size = word(parts[each(0..3)..][..1], layout.parse(one_row), edit out)
  expect out[..size].starts_with(lead) and out[..size].ends_with("\n")
}
