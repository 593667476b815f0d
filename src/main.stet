import cli
import cores
import io
import system
import ./campaign { Campaign }
import ./files { BadInput }
import ./memory { max_memory_size }
import ./pieces
import ./report
import ./runs { RunRule }

type RunSize = Int where 2 <= it <= max_memory_size

// Compares memory dumps with the patterns that were written, and sorts the differing bits into
// single flips, clusters, stuck bits and readout faults.
data Options {
  map: cli.File,      // the map from addresses to cells
  folder: cli.File,   // has plan.txt, and the dumps that it names
  counts: Bool,       // print only the counts, and not each event
  csv: Bool,          // print only the cross-sections, for a spreadsheet
  reach: Size = 1,    // flips at most N rows and N columns apart are neighbors
  run: RunSize = 16,  // a readout fault has at least N differing bytes
  gap: Size = 7,      // with at most N matching bytes between one and the next
}

Options is cli.Cli { map as "MAP", folder as "FOLDER" }

// Prints nothing until every dump has been read, so that a bad one can't leave counts that are
// short.
fn run(options: Options, piece_size: Size?, max_open: Int) -> u8 {
  folder = options.folder.path()
  layout = files.load_layout(options.map.path(), "{options.map}")
  tests = files.load_plan(folder, layout.size)
  rule = RunRule { min_bytes: options.run, max_gap: options.gap }
  lists_events = not options.counts and not options.csv
  findings = Campaign.open(folder, tests, layout.size, max_open)
    .compare(rule, piece_size else pieces.best_size(rule, layout.size, cores.count()), lists_events)
    .finish(layout, options.reach, lists_events)
  (if options.csv {
    report.print_csv(tests, findings)
  } else {
    report.print(tests, findings, layout, options.reach, lists_events)
  }) catch e {
    return io.report(3, "upsets: the output is incomplete: {e}")
  }

  0
}

fn main() -> u8 { command(piece_size: none, files.share_descriptors()) }

// Tests pass small limits, so that a tiny memory has several pieces.
pub fn command(piece_size: Size?, max_open: Int) -> u8 {
  options = cli.read<Options>("upsets") catch e { return cli.report(e) }
  run(options, piece_size, max_open) catch e {
    match e {
      BadInput(bad) => io.report(2, "upsets: {system.unquoted_line(bad.message)}")
      io.Error(reason) => io.report(2, "upsets: {reason}")
    }
  }
}
