// Words the findings for a reader.
import cores
import io
import unicode
import ./events { Category }
import ./layout { Layout }
import ./packed { Entry }
import ./plan { Test }
import ./runs { Chain }
import ./sorter { Findings }

// A stretch of the report that can be worded by itself. A lead begins each event's line.
type Part =
  | text(Text)
  | bits(lead: Text, block: [u8])
  | clusters(lead: Text, block: [u8])
  | faults(lead: Text, runs: [Chain])

// About this many lines are worded on one core, and then written together.
const batch_lines = 1024

// Prints the report. The other cores word what comes next while one of them writes.
pub fn print(tests: [Test], findings: [Findings], layout: Layout, lists_events: Bool) {
  require tests.size == findings.size

  var parts = List<Part>()
  for i, test in tests {
    dumps = test.dumps()
    writes = test.writes.size.with_noun("write", "writes")
    parts.push(:text("test {test.name}: {writes}, {dumps.size.with_noun("read", "reads")}\n"))
    if lists_events { parts.append(event_parts(findings[i], dumps)) }
    parts.push(:text("{counts_table(findings[i])}\n"))
  }

  parts.push(:text("differing bits in all tests: {findings.sum(each => each.differing_bits())}\n"))
  _ = cores.fold(
    batches(parts),
    :in_order,
    0,
    batch => word(batch, layout),
    (edit _, take text) => io.with_stdout(add => add(text)),
  )
}

// `dumps` has the name of each of the test's reads.
fn event_parts(findings: Findings, dumps: [Text]) -> List<Part> {
  from findings

  var parts = List<Part>()
  for category in Category.all {
    for i, read in findings.reads {
      lead = "  {category.name} in {dumps[i]}: "
      match category {
        :single => for block in read.singles.listed.blocks { parts.push(:bits(lead, block)) }
        :cluster => for block in read.clusters.listed.blocks { parts.push(:clusters(lead, block)) }
        :stuck => for block in read.stuck.listed.blocks { parts.push(:bits(lead, block)) }
        :readout => for runs in read.runs.chunks(batch_lines) { parts.push(:faults(lead, runs)) }
      }
    }
  }

  parts
}

fn batches(parts: [Part]) -> List<[Part]> {
  var found = List<[Part]>(), start: Size = 0, lines = 0
  for i, part in parts {
    lines += part.rough_lines()
    if lines >= batch_lines or i == parts.size - 1 {
      found.push(parts[start..i + 1])
      (start, lines) = (i + 1, 0)
    }
  }

  found
}

fn Part.rough_lines(self) -> Int {
  match self {
    :text(_) => 1
    :bits(_, block) | :clusters(_, block) => block.size / 2
    :faults(_, runs) => runs.size
  }
}

fn word(parts: [Part], layout: Layout) -> List<u8> {
  var out = List<u8>()
  out.reserve(64 * parts.sum(part => part.rough_lines()))
  for part in parts {
    match part {
      :text(text) => out.extend(text)
      :bits(lead, block) => packed.unpack(block, bit => {
        out.extend(lead)
        describe(edit out, bit, layout)
      })
      :clusters(lead, block) => packed.unpack(block, flip => {
        if flip.cluster_size > 0 {
          out.extend(lead)
          out.extend_number(flip.cluster_size, 10)
          out.extend(" bits\n")
        }

        out.extend("    ")
        describe(edit out, flip, layout)
      })
      :faults(lead, runs) => for run in runs {
        out.extend("{lead}0x{run.first.hex(1)} to 0x{run.last.hex(1)}, ")
        out.extend("{run.bits} bits in {run.bytes} bytes\n")
      }
    }
  }

  out
}

inline fn describe(edit out: List<u8>, upset: Entry, layout: Layout) {
  bit = layout.bit(upset.place)
  cell = layout.grid.cell(upset.place)
  out.extend("0x")
  out.extend_number(bit / 8, 16)
  out.extend(['.', '0' + u8(bit % 8), ' ', 'i', 's', ' ', '0' + u8(upset.value)])
  out.extend(" at bank ")
  out.extend_number(cell.bank, 10)
  out.extend(" row ")
  out.extend_number(cell.row, 10)
  out.extend(" column ")
  out.extend_number(cell.column, 10)
  out.extend(", wrong in ")
  out.extend_number(upset.sightings, 10)
  if upset.sightings == 1 { out.extend(" read\n") } else { out.extend(" reads\n") }
}

fn counts_table(findings: Findings) -> Text {
  var rows: List<List<Text>> = [["", "category", "events", "bits", "differing"]]
  for category in Category.all {
    count = findings.count(category)
    rows.push(["", category.name, "{count.events}", "{count.bits}", "{count.differing}"])
  }

  rows.push(["", "total", "", "", "{findings.differing_bits()}"])
  unicode.format_table(rows, [:left, :left, :right, :right, :right])
}
