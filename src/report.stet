// Words the findings for a reader.
import io
import unicode
import ./layout { Layout, bit_name }
import ./plan { Test }
import ./sorter { Category, Findings }
import ./tracker { Upset }

pub fn write(
  tests: [Test],
  findings: [Findings],
  layout: Layout,
  lists_events: Bool,
  add: fn([u8]) fails io.Error,
) {
  require tests.size == findings.size

  dumps = tests.flat_map(test => test.dumps())
  for i, test in tests {
    add("test {test.name}: {test.writes.size.with_noun("write", "writes")}, ")
    add("{test.dumps().size.with_noun("read", "reads")}\n")
    if lists_events { write_events(findings[i], layout, dumps, add) }
    add(counts_table(findings[i]))
    add("\n")
  }

  add("differing bits in all tests: {findings.sum(each => each.differing_bits)}\n")
}

// `dumps` has the name of each read in the plan.
fn write_events(findings: Findings, layout: Layout, dumps: [Text], add: fn([u8]) fails io.Error) {
  for flip in findings.singles {
    add("  single in {dumps[flip.first_read]}: {describe(flip, layout)}\n")
  }

  for flips in findings.clusters {
    add("  cluster in {dumps[flips[0].first_read]}: {flips.size} bits\n")
    for flip in flips { add("    {describe(flip, layout)}\n") }
  }

  for bit in findings.stuck {
    add("  stuck in {dumps[bit.first_read]}: {describe(bit, layout)}\n")
  }

  for fault in findings.faults {
    run = fault.run
    add("  readout in {dumps[fault.read]}: 0x{run.first.hex(1)} to 0x{run.last.hex(1)}, ")
    add("{run.bits} bits in {run.bytes} bytes\n")
  }
}

fn describe(upset: Upset, layout: Layout) -> Text {
  cell = layout.grid.cell(layout.key(upset.bit))
  place = "bank {cell.bank} row {cell.row} column {cell.column}"
  reads = Int(upset.sightings).with_noun("read", "reads")
  "{bit_name(upset.bit)} is {Int(upset.value)} at {place}, wrong in {reads}"
}

fn counts_table(findings: Findings) -> Text {
  var rows: List<List<Text>> = [["", "category", "events", "bits", "differing"]]
  for category in Category.all {
    count = findings.count(category)
    rows.push(["", category.name, "{count.events}", "{count.bits}", "{count.differing}"])
  }

  rows.push(["", "total", "", "", "{findings.differing_bits}"])
  unicode.format_table(rows, [:left, :left, :right, :right, :right])
}
