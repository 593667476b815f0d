// Words the findings for a reader.
import io
import parallel
import unicode
import ./beam { Beam }
import ./beam_report
import ./digits { put, put_decimal, put_hex, put_small_decimal }
import ./events { Category }
import ./findings { Findings }
import ./layout { Layout }
import ./packed { Block, Entry }
import ./plan { Test }
import ./runs { Chain }

// A stretch of the report that can be worded by itself. A lead begins each event's line.
type Part =
  | text(Text)
  | bits(lead: Text, block: read Block)
  | clusters(lead: Text, block: read Block)
  | faults(lead: Text, runs: [Chain])

// About this many lines are worded on one core, and then written together.
const batch_lines = 1024

// The batches in a round. Six divide evenly among up to three cores, while another writes the round
// before. Two rounds of buffers are held at a time, so a larger number would take more memory.
const round_size = 6

// A block doesn't count its entries. Few are packed into less than this, so a guess from its size
// seldom makes a batch too long.
const bytes_per_entry = 2

// Prints the report. The other cores word what comes next while one of them writes.
pub fn print(tests: [Test], findings: [Findings], layout: Layout, reach: Size, lists_events: Bool) {
  require tests.size == findings.size

  sections = word_beams(
    tests,
    findings,
    (test, measured) => beam_report.section(test, measured, reach, layout.size),
  )
  var parts = List<Part>()
  for i, test in tests {
    dumps = test.dumps()
    writes = test.writes.size.with_noun("write", "writes")
    parts.push(:text("test {test.name}: {writes}, {dumps.size.with_noun("read", "reads")}\n"))
    if lists_events { parts.append(event_parts(findings[i], dumps)) }
    parts.push(:text("{counts_table(findings[i])}{sections[i]}\n"))
  }

  parts.push(:text("differing bits in all tests: {findings.sum(each => each.differing_bits())}\n"))
  print_batches(batches(parts), layout)
}

// Prints just the cross-sections, for a spreadsheet.
pub fn print_csv(tests: [Test], findings: [Findings]) {
  require tests.size == findings.size

  rows = word_beams(tests, findings, (test, measured) => beam_report.csv_rows(test.name, measured))
  io.with_stdout(add => {
    add(beam_report.csv_header)
    for text in rows { add(text) }
  })
}

// Measures and words the tests on all cores. A test with no fluence gets an empty text.
inline fn word_beams(
  tests: [Test],
  findings: [Findings],
  words: concurrent fn(Test, Beam) -> Text,
) -> List<Text> {
  var texts = List.filled(tests.size, Text())
  texts.parallel_each((i, edit text) => {
    if beam.measure(tests[i], findings[i]) is some(measured) { text = words(tests[i], measured) }
  })

  texts
}

// One round of batches is written while the other cores word the next.
fn print_batches(all: [[Part]], layout: Layout) {
  var ready = List<Sheet>(), next = List<Sheet>()
  for round in all.chunks(round_size) {
    next.grow_to(round.size, Sheet {})
    next.truncate(round.size)
    _ = parallel.both_complete(
      () => write(ready),
      () => next.parallel_each((i, edit sheet) => {
        sheet.size = word(round[i], layout, edit sheet.buffer)
      }),
    )
    swap(edit ready, edit next)
  }

  write(ready)
}

// A batch's words are the first `size` bytes of `buffer`, which is used again for later ones.
data Sheet { buffer: List<u8> = [], size: Size = 0 }

fn write(sheets: [Sheet]) {
  io.with_stdout(add => for sheet in sheets { add(sheet.buffer[..sheet.size]) })
}

// `dumps` has the name of each of the test's reads.
fn event_parts(findings: Findings, dumps: [Text]) -> List<Part> {
  from findings

  var parts = List<Part>()
  for category in Category.all {
    for i, read in findings.reads {
      lead = "  {category.name} in {dumps[i]}: "
      match category {
        :single => for block in read.singles.listed.blocks { parts.push(:bits(lead, block)) }
        :cluster => for block in read.clusters.listed.blocks { parts.push(:clusters(lead, block)) }
        :stuck => for block in read.stuck.listed.blocks { parts.push(:bits(lead, block)) }
        :readout => for runs in read.readout.listed.chunks(batch_lines) {
          parts.push(:faults(lead, runs))
        }
      }
    }
  }

  parts
}

fn batches(parts: [Part]) -> List<[Part]> {
  var found = List<[Part]>(), start: Size = 0, lines = 0
  for i, part in parts {
    lines += part.rough_lines()
    if lines >= batch_lines or i == parts.size - 1 {
      found.push(parts[start..i + 1])
      (start, lines) = (i + 1, 0)
    }
  }

  found
}

fn Part.rough_lines(self) -> Int {
  match self {
    :text(_) => 1
    :bits(_, block) | :clusters(_, block) => block.bytes.size / bytes_per_entry
    :faults(_, runs) => runs.size
  }
}

// Words some parts at the start of `out`, which grows as needed, and returns their size.
simd fn word(parts: [Part], layout: Layout, edit out: List<u8>) -> Size {
  var at: Size = 0
  for part in parts {
    match part {
      :text(text) => {
        make_room(edit out, at + text.size)
        put(edit out, edit at, text)
      }
      :bits(lead, block) => for bit in block.unpack() {
        make_room(edit out, at + lead.size + max_line)
        put(edit out, edit at, lead)
        describe(edit out, edit at, bit, layout)
      }
      :clusters(lead, block) => for flip in block.unpack() {
        make_room(edit out, at + lead.size + max_line)
        if flip.cluster_size > 0 {
          put(edit out, edit at, lead)
          put_small_decimal(edit out, edit at, flip.cluster_size)
          put(edit out, edit at, " bits\n")
        }

        put(edit out, edit at, "    ")
        describe(edit out, edit at, flip, layout)
      }
      :faults(lead, runs) => for run in runs {
        make_room(edit out, at + lead.size + max_line)
        put(edit out, edit at, "{lead}0x{run.first.hex(1)} to 0x{run.last.hex(1)}, ")
        put(edit out, edit at, "{run.bits} bits in {run.bytes} bytes\n")
      }
    }
  }

  at
}

// Each is more than enough, even with the eight bytes that writing a number may spoil. The heading
// is a cluster's size and the indent of its first member.
const max_heading = 32
const max_description = 224

// The most that follows a lead.
const max_line = max_heading + max_description

inline fn make_room(edit out: List<u8>, size: Size) {
  if out.size < size { out.grow_to(size + 4096, 0) }
}

inline fn describe(edit out: [u8], edit at: Size, upset: Entry, layout: Layout) {
  bit = layout.bit(upset.place)
  cell = layout.grid.cell(upset.place)

  // In a slice of a fixed size, most of these writes need no test that they fit.
  edit line = out[at..][..max_description]
  var size: Size = 0
  put(edit line, edit size, "0x")
  put_hex(edit line, edit size, bit / 8)
  put(edit line, edit size, ['.', '0' + u8(bit % 8)])
  put(edit line, edit size, " is ")
  put(edit line, edit size, ['0' + u8(upset.value)])
  put(edit line, edit size, " at bank ")
  put_small_decimal(edit line, edit size, cell.bank)
  put(edit line, edit size, " row ")
  put_decimal(edit line, edit size, cell.row)
  put(edit line, edit size, " column ")
  put_decimal(edit line, edit size, cell.column)
  put(edit line, edit size, ", wrong in ")
  match upset.sightings {
    1 => put(edit line, edit size, "1 read\n")
    2..=999 => {
      put_small_decimal(edit line, edit size, upset.sightings)
      put(edit line, edit size, " reads\n")
    }
    else => put(edit line, edit size, "{Int(upset.sightings).with_commas()} reads\n")
  }

  at += size
}

fn counts_table(findings: Findings) -> Text {
  var rows: List<List<Text>> = [["", "category", "events", "bits", "differing"]]
  for category in Category.all {
    count = findings.count(category)
    rows.push(["", category.name, "{count.events}", "{count.bits}", "{count.differing}"])
  }

  rows.push(["", "total", "", "", "{findings.differing_bits()}"])
  unicode.format_table(rows, [:left, :left, :right, :right, :right])
}
