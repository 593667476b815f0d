// Tests the command line: its options, its messages and its exit codes.
import random
import server/scenarios { CommandResult, run_command, start_command, write_file }
import ./helpers { Folder, byte_rows, refused, sample, sample_counts, sample_report, with_folder }

test "each category is listed and counted" with scenarios {
  expect sample.run() == CommandResult { stdout: sample_report }
  expect sample.run("--counts") == CommandResult { stdout: sample_counts }
}

const example = embed "../example/"
const readme: [u8] = embed "../README.md"

test "the example prints what README.md shows" with scenarios {
  scenarios.run(main, autostart: false, () => {
    for (name, bytes) in example { write_file("example/{name}", bytes) }
    expect readme.contains("```\n{run_command("example/chip.map example").stdout}```")
    expect readme.contains("```\n{run_command("example/chip.map example --csv").stdout}```")
  })
}

test "the options change what's a neighbor and what's a run" with scenarios {
  with_folder(sample, () => {
    expect run_command("map d --reach 0").stdout.contains("single         3     3          4")
    expect run_command("map d --run 18").stdout.contains("readout        0     0          0")
    expect run_command("map d --gap 15").stdout.contains("readout        1    65         65")
    expect run_command("map d --run 1").exit_code == 2
    expect run_command("--help").stdout.contains("usage")
  })
}

fn words_of(result: CommandResult) -> Text { result.stdout.words().list().join(" ") }

test "by default, a run has 16 bytes with gaps of up to 7, and neighbors touch" with scenarios {
  (bytes, gap, row) = each(
    (16, 7, "readout 1 16 16"),
    (16, 8, "single 16 16 16"),
    (15, 1, "single 15 15 15"),
    (15, 0, "cluster 1 15 15"),
  )

  folder = Folder {
    map: "size 256\nrow\ncolumn b2..b0 a7..a0",
    plan: "test t\nwrite 00\nread a",
    files: [("a", List.filled_by(256, i => u8(i % (gap + 1) == 0 and i / (gap + 1) < bytes)))],
  }

  expect words_of(folder.run("--counts")).contains(row)
}

test "a stuck data line under a pseudorandom pattern is one fault with --gap 255" with scenarios {
  var rng = random.new(1)
  noise = rng.bytes(4096)
  read = List.filled_by(noise.size, i => noise[i] | u8(i % 8 == 0))
  wrong = List.filled_by(noise.size / 8, word => noise[8 * word]).count(byte => byte % 2 == 0)
  folder = Folder {
    map: "size 4096\nrow a11..a6\ncolumn b2..b0 a5..a0",
    plan: "test t\nwrite-file noise\nread a",
    files: [("noise", noise), ("a", read)],
  }

  expect words_of(folder.run("--counts")).contains("readout 0 0 0")
  expect words_of(folder.run("--counts --gap 255"))
    .contains("readout 1 {wrong} {wrong} total {wrong} ")
}

test "a dump or a pattern of the wrong size gives no counts" with scenarios {
  name = each("c", "ones")
  size = each(0, 31, 33)
  with_folder(sample, () => {
    write_file("d/{name}", List.filled(size, u8(0xff)))
    expect run_command("map d") == refused("{name}: its size is {size}, but the map's is 32")
  })
}

test "a dump that's missing, a folder or outside the folder gives no counts" with scenarios {
  with_folder(sample, () => {
    write_file("d/plan.txt", sample.plan + "read lost")
    expect run_command("map d") == refused(`"d/lost": no such file or folder`)
    write_file("d/lost/a", "")
    expect run_command("map d") == refused(`"d/lost": it's a folder`)
    write_file("d/plan.txt", sample.plan + "read ../map")
    expect run_command("map d")
      == refused("../map: expected a path inside the folder, with no . or ..")
  })
}

test "a mistake in the map or the plan is reported with its place" with scenarios {
  with_folder(sample, () => {
    write_file("d/plan.txt", "\nread a")
    expect run_command("map d") == refused("plan.txt:2: a read has to be in a test")
    write_file("map", sample.map.replace("a1", "a2"))
    expect run_command("map d") == refused("map: 0x0.0 and 0x2.0 share a cell")
  })
}

// Four bytes. Under the pattern 41, every dump but b.bin has 0x1.1 wrong.
fn tiny(plan: Str) -> Folder {
  byte_rows(plan, [
    ("a.bin", "ACAA"),
    ("a2.bin", "ACAA"),
    ("day2/a.bin", "ACAA"),
    ("b.bin", "AAAA"),
  ])
}

const one_stuck_bit = """
    stuck in a.bin: 0x1.1 is 1 at bank 0 row 1 column 1, wrong in 2 reads
    category  events  bits  differing
    single         0     0          0
    cluster        0     0          0
    stuck          1     1          2
    readout        0     0          0
    total                           2

  differing bits in all tests: 2

  """

test "a dump that's read twice gives no counts" with scenarios {
  expect tiny("test t\nwrite 41\nread a.bin\nwrite 41\nread a.bin\n").run()
    == refused("plan.txt:5: a.bin was already read on line 3")
  expect tiny("test t\nwrite 41\nread a.bin\nread b.bin\nread a.bin\nread b.bin\n").run()
    == refused("plan.txt:5: a.bin was already read on line 3")
  plan = "test one\nwrite 41\nread a.bin\nread b.bin\n\ntest two\nwrite 43\nread   b.bin \n"
  expect tiny(plan).run() == refused("plan.txt:8: b.bin was already read on line 4")
}

test "a dump may be written back many times, and may be just like another" with scenarios {
  plan = "test t\nwrite 41\nread b.bin\nwrite-file b.bin\nread a.bin\nwrite-file b.bin\nread day2/a.bin\n"
  expect tiny(plan).run() == CommandResult { stdout: "test t: 3 writes, 3 reads\n" + one_stuck_bit }
}

test "a comment that ends in a bare CR doesn't hide the next line" with scenarios {
  expect tiny("test t\nwrite 41\nread a.bin\n# rewrite\rwrite 41\nread a2.bin\n").run()
    == CommandResult { stdout: "test t: 2 writes, 2 reads\n" + one_stuck_bit }
}

test "a map and a plan may end every line in a bare CR" with scenarios {
  report = """
    test t: 1 write, 2 reads
      single in a.bin: 0x1.1 is 1 at bank 0 row 1 column 1, wrong in 2 reads
      category  events  bits  differing
      single         1     1          2
      cluster        0     0          0
      stuck          0     0          0
      readout        0     0          0
      total                           2

    differing bits in all tests: 2

    """

  map = "# four rows\rsize 4\rrow a1 a0\rcolumn b2..b0\r"
  expect Folder { ..tiny("test t\rwrite 41\rread a.bin\rread a2.bin\r"), map }.run()
    == CommandResult { stdout: report }
}

test "a message counts LF, CR LF and a bare CR as one line end each" with scenarios {
  expect tiny("test t\r\nwrite 41\r\r\n# note\n\rred a.bin\n").run()
    == refused("plan.txt:6: expected test, target, write, write-file, fluence or read")
}

test "a fluence that's out of range, or before its test's first write, gives no counts"
    with scenarios {
  options = each("", "--csv")
  early = "test one\nwrite 41\nread a.bin\ntest two\nfluence 1e6\nwrite 41\nread b.bin\n"
  expect tiny(early).run(options)
    == refused("plan.txt:5: a test has to write before it has fluence")
  zero = "test one\nwrite 41\nfluence 1e20\nfluence 0.001\nfluence 0\nread a.bin\n"
  expect tiny(zero).run(options)
    == refused("plan.txt:5: expected a fluence from 0.001 to 1e20, such as 2500 or 1.2e7")
}

test "a faulty target gives no counts" with scenarios {
  (plan, message) = each(
    (
      "test ions\nwrite 41\ntarget 0x4 0x8\nfluence 1e6\nread a.bin\n",
      "plan.txt:3: the target goes beyond the memory, which ends at 0x7",
    ),
    (
      "test ions\ntarget 0x0 0x3\nwrite 41\nfluence 1e6\nread a.bin\ntarget 0x0 0x3\n",
      "plan.txt:6: test ions already has a target",
    ),
    (
      "test ions\ntarget 0x3 0x2\nwrite 41\nfluence 1e6\nread a.bin\n",
      "plan.txt:2: the target's first address is above its last",
    ),
  )

  expect byte_rows(plan, [("a.bin", "ACAAAAAA")]).run(each("", "--csv")) == refused(message)
}

// Puts one more line anywhere in a good map or plan, which may spoil it.
test "a map or a plan gives the same report or message with any line end" with scenarios {
  (path, good) = each(("map", sample.map), ("d/plan.txt", sample.plan))
  extra =
    each("", "# note", "oops", "row a0", "write 00", "read a", "fluence 1e6", "target 0x0 0x3")
  var rows = good.lines()
  rows.insert(each(0..=rows.size), extra)
  with_folder(sample, () => {
    write_file(path, rows.join("\n") + "\n")
    with_lf = run_command("map d")
    for end in ["\r\n", "\r"] {
      write_file(path, rows.join(end) + end)
      expect run_command("map d") == with_lf
    }
  })
}

test "a reader that goes away ends the tool with 141" with scenarios {
  with_folder(sample, () => {
    process = start_command(each("map d", "map d --csv"))
    process.close_output()
    expect process.wait_for_exit(1m) == 141
  })
}

test "a scrambled map decides each flip's cell, and which flips are neighbors" with scenarios {
  map = "size 16\nbank a3\nrow a2 a1^a2\ncolumn b2..b0 ~a0\n"
  plan = "test scrambled\nwrite 41\nread a\n"
  dumps = [("a", "GAQA@aQA@AAAAAAA")]
  printed = """
    test scrambled: 1 write, 1 read
      single in a: 0x0.1 is 1 at bank 0 row 0 column 3, wrong in 1 read
      single in a: 0x0.2 is 1 at bank 0 row 0 column 5, wrong in 1 read
      single in a: 0x4.0 is 0 at bank 0 row 3 column 1, wrong in 1 read
      single in a: 0x8.0 is 0 at bank 1 row 0 column 1, wrong in 1 read
      cluster in a: 3 bits
        0x2.4 is 1 at bank 0 row 1 column 9, wrong in 1 read
        0x6.4 is 1 at bank 0 row 2 column 9, wrong in 1 read
        0x5.5 is 1 at bank 0 row 3 column 10, wrong in 1 read
      category  events  bits  differing
      single         4     4          4
      cluster        1     3          3
      stuck          0     0          0
      readout        0     0          0
      total                           7

    differing bits in all tests: 7

    """

  expect Folder { ..byte_rows(plan, dumps), map }.run() == CommandResult { stdout: printed }
}

test "a map that uses an address bit twice gives no counts" with scenarios {
  map = "size 4\nrow a1 a1\ncolumn b2..b0\n"
  plan = "test t\nwrite 41\nread a\n"
  dumps = [("a", "AAAA")]
  expect Folder { ..byte_rows(plan, dumps), map }.run()
    == refused("map: 0x0.0 and 0x1.0 share a cell")
}

test "a last dump that's a byte short gives no counts" with scenarios {
  plan = "test t\nwrite 41\nread a\nread b\n"
  dumps = [("a", "CAAAAAAA"), ("b", "CAAAAAA")]
  expect byte_rows(plan, dumps).run() == refused("b: its size is 7, but the map's is 8")
}
