import cli
import io
import system
import ./files { BadInput }
import ./layout { Layout }
import ./plan { Test }
import ./report
import ./runs { RunRule }
import ./scan
import ./sorter { Findings, Sorter }
import ./tracker { Read }

type RunSize = Int where 2 <= it <= scan.max_memory_size

// Compares memory dumps with the patterns that were written, and sorts the differing bits into
// single flips, clusters, stuck bits and readout faults.
data Options {
  map: cli.File,      // the map from addresses to cells
  folder: cli.File,   // has plan.txt, and the dumps that it names
  counts: Bool,       // print only the counts, and not each event
  reach: Size = 1,    // flips at most N rows and N columns apart are neighbors
  run: RunSize = 16,  // a readout fault has at least N differing bytes
  gap: Size = 7,      // with at most N matching bytes between one and the next
}

Options is cli.Cli { map as "MAP", folder as "FOLDER" }

fn sort_dumps(folder: Path, tests: [Test], layout: Layout, options: Options) -> List<Findings> {
  rule = RunRule { min_bytes: options.run, max_gap: options.gap }
  var sorter = Sorter(tests.size), next = Read { test: 0, write: 0, number: 0 }
  for test in tests {
    for write in test.writes {
      pattern = files.load_pattern(folder, write.source, layout.size)
      for name in write.dumps {
        sorter.add(files.compare_dump(folder, name, layout.size, pattern, rule), pattern, next)
        next.number += 1
      }

      next.write += 1
    }

    next.test += 1
  }

  sorter.finish(layout, options.reach)
}

// Prints nothing until every dump has been read, so that a bad one can't leave counts that are
// short.
fn run(options: Options) -> u8 {
  folder = options.folder.path()
  layout = files.load_layout(options.map.path(), "{options.map}")
  tests = files.load_plan(folder)
  findings = sort_dumps(folder, tests, layout, options)
  io.with_stdout(add => report.write(tests, findings, layout, not options.counts, add)) catch e {
    return io.report(3, "upsets: the output is incomplete: {e}")
  }

  0
}

fn main() -> u8 {
  options = cli.read<Options>("upsets") catch e { return cli.report(e) }
  run(options) catch e {
    match e {
      BadInput(bad) => io.report(2, "upsets: {system.unquoted_line(bad.message)}")
      io.Error(reason) => io.report(2, "upsets: {reason}")
    }
  }
}
