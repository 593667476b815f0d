// Tests how the patterns and the dumps are read, even if the files change or the machine fails.
import codec
import random
import sim
import tasks
import server/scenarios { CommandResult, read_file_bytes, run_command, write_file }
import ./helpers { Folder, refused, sample, sample_report, with_folder }
import ./main { command }

test "a pattern may be longer than a window, and than the memory" with scenarios {
  plan = sample.plan.replace("55aa", "55aa".repeat(max_window / 2) + "00")
  expect Folder { ..sample, plan }.run() == CommandResult { stdout: sample_report }
}

// No shorter pattern gives the same bytes, so each of them has to be kept, in its place.
test "a pattern of any length is compared whole, and repeats from address 0" with scenarios {
  period = each(max_window - 1, max_window, max_window + 1, 20_000, 70_000)
  piece_size: Size? = each(none, 25_000)
  var rng = random.new(1)
  unit = rng.bytes(period)
  perfect = List.filled_by(64 * 1024, i => unit[i % period])
  var flipped = copy perfect
  flipped[0xfffe] ^= 1
  folder = Folder {
    map: "size 64KiB\nrow a15..a0\ncolumn b2..b0",
    plan: "test long\nwrite {codec.hex(unit)}\nread perfect\nread flipped",
    files: [("perfect", perfect), ("flipped", flipped)],
  }

  with_folder(
    folder,
    () => command(piece_size, 9),
    () => {
      printed = run_command("map d").stdout
      expect printed.ends_with("differing bits in all tests: 1\n")
      expect printed.contains("single in flipped: 0xfffe.0 is {flipped[0xfffe] & 1} at")
    },
  )
}

fn expect_right_or_refused(right: CommandResult, command_line: Str = "map d") {
  result = simulate(() => run_command(command_line))
  match result.exit_code {
    2 => expect result.stdout == "" and result.stderr.starts_with("upsets: ")
    3 => expect result.stderr.starts_with("upsets: the output is incomplete")
    // The simulation sent it SIGKILL or SIGTERM.
    137 | 143 => expect right.stdout.starts_with(result.stdout)
    else => expect result == right
  }
}

test "whatever fails, the report is right, missing or said to be incomplete" with scenarios {
  with_folder(sample, () => expect_right_or_refused(run_command("map d")))
}

test "whatever fails, the CSV is right, missing or said to be incomplete" with scenarios {
  with_folder(sample, () => {
    write_file("d/plan.txt", sample.plan.replace("read b", "fluence 1e6\nread b"))
    expect_right_or_refused(run_command("map d --csv"), "map d --csv")
  })
}

test "whatever fails as cores share pieces and reopen files, no wrong report is printed"
    with scenarios {
  with_folder(
    sample,
    () => command(5, max_open: 0),
    () => {
      expect_right_or_refused(CommandResult { stdout: sample_report })
    },
  )
}

test "a dump or a pattern that changes while it's being read gives no counts" with scenarios {
  name = each("a", "ones")
  max_open = each(0, 9)
  with_folder(
    sample,
    () => command(16, max_open),
    () => {
      before = read_file_bytes("d/{name}") else panic("it's there")
      after = before.map(byte => ~byte)
      write_file("d/{name}", after)
      reports = [run_command("map d"), CommandResult { stdout: sample_report }]
      var refusals = 0
      for operation in 1..1000 {
        write_file("d/{name}", before)
        (result, change) = sim.pause_at_file_operation(
          operation,
          1m,
          () => run_command("map d"),
          _ => {
            _ = tasks.sleep(1s)
            write_file("d/{name}", after)
          },
        )

        if change is none { break }
        if not reports.has(result) {
          expect result == refused("\"d/{name}\": it has changed since it was read")
          refusals += 1
        }
      }

      expect refusals > 0
    },
  )
}
