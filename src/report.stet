// Words the findings for a reader.
import io
import unicode
import ./events { Category }
import ./layout { Layout, bit_name }
import ./packed { Entry, Packed }
import ./plan { Test }
import ./sorter { Findings }

pub fn write(
  tests: [Test],
  findings: [Findings],
  layout: Layout,
  lists_events: Bool,
  add: fn([u8]) fails io.Error,
) {
  require tests.size == findings.size

  for i, test in tests {
    add("test {test.name}: {test.writes.size.with_noun("write", "writes")}, ")
    add("{test.dumps().size.with_noun("read", "reads")}\n")
    if lists_events { write_events(findings[i], layout, test.dumps(), add) }
    add(counts_table(findings[i]))
    add("\n")
  }

  add("differing bits in all tests: {findings.sum(each => each.differing_bits())}\n")
}

// `dumps` has the name of each of the test's reads.
fn write_events(findings: Findings, layout: Layout, dumps: [Text], add: fn([u8]) fails io.Error) {
  for i, read in findings.reads {
    for flip in entries(read.singles.listed) {
      add("  single in {dumps[i]}: {describe(flip, layout)}\n")
    }
  }

  for i, read in findings.reads {
    for flip in entries(read.clusters.listed) {
      if flip.cluster_size > 0 { add("  cluster in {dumps[i]}: {flip.cluster_size} bits\n") }
      add("    {describe(flip, layout)}\n")
    }
  }

  for i, read in findings.reads {
    for bit in entries(read.stuck.listed) {
      add("  stuck in {dumps[i]}: {describe(bit, layout)}\n")
    }
  }

  for i, read in findings.reads {
    for run in read.runs {
      add("  readout in {dumps[i]}: 0x{run.first.hex(1)} to 0x{run.last.hex(1)}, ")
      add("{run.bits} bits in {run.bytes} bytes\n")
    }
  }
}

fn entries(list: Packed) -> List<Entry> {
  var unpacked = List<Entry>()
  for block in list.blocks { packed.unpack(block, entry => unpacked.push(entry)) }
  unpacked
}

fn describe(upset: Entry, layout: Layout) -> Text {
  cell = layout.grid.cell(upset.place)
  place = "bank {cell.bank} row {cell.row} column {cell.column}"
  reads = Int(upset.sightings).with_noun("read", "reads")
  "{bit_name(layout.bit(upset.place))} is {Int(upset.value)} at {place}, wrong in {reads}"
}

fn counts_table(findings: Findings) -> Text {
  var rows: List<List<Text>> = [["", "category", "events", "bits", "differing"]]
  for category in Category.all {
    count = findings.count(category)
    rows.push(["", category.name, "{count.events}", "{count.bits}", "{count.differing}"])
  }

  rows.push(["", "total", "", "", "{findings.differing_bits()}"])
  unicode.format_table(rows, [:left, :left, :right, :right, :right])
}
