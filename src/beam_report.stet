// Words the tests' cross-sections, for the report or for a spreadsheet.
import printf
import unicode
import ./beam { Beam, Kind }
import ./events { Hits }
import ./plan { Test }

// The lines that follow a test's total.
pub fn section(test: Test, beam: Beam, reach: Size, memory_size: Size) -> Text {
  var rows: List<List<Text>> = [["", "under beam", "count", "cm2/bit", "low", "high"]]
  for kind in Kind.all { rows.push([""] + cells(beam, kind, missing: "-")) }

  aim = test.target.map(target => ", target 0x{target.first.hex(1)} to 0x{target.last.hex(1)}")
  "  fluence {figure(beam.fluence)}, exposure {figure(beam.exposure)}{aim else ""}\n"
    + unicode.format_table(rows, [:left, :left, :right, :right, :right, :right])
    + "  cluster sizes: {cluster_sizes(beam.hits)}\n"
    + "  chance pairs: {figure(beam.chance_pairs(reach, test.aimed_at(memory_size)))}\n"
}

pub const csv_header = "test,fluence,exposure,kind,count,cross_section,low,high\n"

pub fn csv_rows(name: Str, beam: Beam) -> Text {
  lead = "{csv_field(name)},{figure(beam.fluence)},{figure(beam.exposure)}"
  Kind.all.map(kind => "{lead},{cells(beam, kind, missing: "").join(",")}\n").join("")
}

// A test's name never has a line end.
fn csv_field(name: Str) -> Text {
  if name.has(',') or name.has('"') { "\"{name.replace("\"", "\"\"")}\"" } else { name }
}

// A kind's name, count, cross-section and limits.
fn cells(beam: Beam, kind: Kind, missing: Str) -> List<Text> {
  found = beam.cross_section(kind)
  figures = [found?.value, found?.limits?.low, found?.limits?.high]
  var row: List<Text> = [kind.name, "{beam.count(kind)}"]
  for each in figures {
    row.push(if each is some(value) { figure(value) } else { missing })
  }

  row
}

fn cluster_sizes(hits: Hits) -> Text {
  if hits.cluster_sizes.is_empty() { return "none" }
  hits.cluster_sizes
    .map((size, count) => (size, count))
    .sorted()
    .map(((size, count)) => "{count} of {size} bits")
    .join(", ")
}

fn figure(value: F64) -> Text { printf.format_double(value, 'e', 2) }

expect figure(0.0) == "0.00e+00" and figure(9.996e-10) == "1.00e-09"
