// Words the findings for a reader.
import io
import unicode
import ./plan { Test }
import ./sorter { Category, Findings }

pub fn write(tests: [Test], findings: [Findings], add: fn([u8]) fails io.Error) {
  require tests.size == findings.size

  for i, test in tests {
    add("test {test.name}: {test.writes.size.with_noun("write", "writes")}, ")
    add("{test.dumps().size.with_noun("read", "reads")}\n")
    add(counts_table(findings[i]))
    add("\n")
  }

  add("differing bits in all tests: {findings.sum(each => each.differing_bits)}\n")
}

fn counts_table(findings: Findings) -> Text {
  var rows: List<List<Text>> = [["", "category", "events", "bits", "differing"]]
  for category in Category.all {
    count = findings.count(category)
    rows.push(["", category.name, "{count.events}", "{count.bits}", "{count.differing}"])
  }

  rows.push(["", "total", "", "", "{findings.differing_bits}"])
  unicode.format_table(rows, [:left, :left, :right, :right, :right])
}
