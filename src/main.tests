// These tests run the real main on a simulated machine.
import server/scenarios { CommandResult, run_command, start_command, write_file }

const map = "size 32\nrow a4..a2\ncolumn b2..b0 a1 a0\n"
const plan_text = "test beam\nwrite 55aa\nread a\nread b\nwrite-file ones\nread c\n"

// A dump of 32 bytes that repeats `unit`, apart from some bits that are inverted.
fn dump(unit: [u8], inverted: [(Int, u8)]) -> List<u8> {
  var bytes = List.filled_by(32, i => unit[i % unit.size])
  for (address, bits) in inverted { bytes[address] ^= bits }
  bytes
}

// Has a single flip at 0x0, a cluster at 0x8 and 0xd, a bit at 0x1f that's stuck at 0, and a run.
fn with_tool(scene: fn()) {
  a = dump([0x55, 0xaa], [(0x0, 0x80), (0x1f, 2)])
  b = dump([0x55, 0xaa], [(0x0, 0x80), (0x8, 1), (0xd, 1), (0x1f, 2)])
  c = dump([0xff], List.filled_by(16, i => (i, u8(0x0f))) + [(0x1f, 2)])
  ones = dump([0xff], [])
  scenarios.run(
    main,
    autostart: false,
    files: [
      ("map", map),
      ("d/plan.txt", plan_text),
      ("d/a", a),
      ("d/b", b),
      ("d/c", c),
      ("d/ones", ones),
    ],
    scene,
  )
}

const counts = """
    category  events  bits  differing
    single         1     1          2
    cluster        1     2          2
    stuck          1     1          3
    readout        1    64         64
    total                          71

  differing bits in all tests: 71

  """

const events = """
    single in a: 0x0.7 is 1 at bank 0 row 0 column 28, wrong in 2 reads
    cluster in b: 2 bits
      0x8.0 is 0 at bank 0 row 2 column 0, wrong in 1 read
      0xd.0 is 1 at bank 0 row 3 column 1, wrong in 1 read
    stuck in a: 0x1f.1 is 0 at bank 0 row 7 column 7, wrong in 3 reads
    readout in c: 0x0 to 0xf, 64 bits in 16 bytes

  """

test "each category is listed and counted" with scenarios {
  title = "test beam: 2 writes, 3 reads\n"
  with_tool(() => {
    expect run_command("map d") == CommandResult { stdout: title + events + counts }
    expect run_command("map d --counts") == CommandResult { stdout: title + counts }
  })
}

test "the options change what's a neighbor and what's a run" with scenarios {
  with_tool(() => {
    expect run_command("map d --reach 0").stdout.contains("single         3     3          4")
    expect run_command("map d --run 18").stdout.contains("readout        0     0          0")
    expect run_command("map d --gap 15").stdout.contains("readout        1    65         65")
    expect run_command("map d --run 1").exit_code == 2
    expect run_command("--help").stdout.contains("usage")
  })
}

fn refused(message: Str) -> CommandResult {
  CommandResult { exit_code: 2, stderr: "upsets: {message}\n" }
}

test "a dump or a pattern of the wrong size gives no counts" with scenarios {
  name = each("c", "ones")
  size = each(0, 31, 33)
  with_tool(() => {
    write_file("d/{name}", List.filled(size, u8(0xff)))
    expect run_command("map d") == refused("{name}: its size is {size}, but the map's is 32")
  })
}

test "a dump that's missing, a folder or outside the folder gives no counts" with scenarios {
  with_tool(() => {
    write_file("d/plan.txt", plan_text + "read lost")
    expect run_command("map d") == refused(`"d/lost": no such file or folder`)
    write_file("d/lost/a", "")
    expect run_command("map d") == refused(`"d/lost": it's a folder`)
    write_file("d/plan.txt", plan_text + "read ../map")
    expect run_command("map d")
      == refused("../map: expected a path inside the folder, with no . or ..")
  })
}

test "a mistake in the map or the plan is reported with its place" with scenarios {
  with_tool(() => {
    write_file("d/plan.txt", "\nread a")
    expect run_command("map d") == refused("plan.txt:2: a read has to be in a test")
    write_file("map", map.replace("a1", "a2"))
    expect run_command("map d") == refused("map: 0x0.0 and 0x2.0 share a cell")
  })
}

test "a reader that goes away ends the tool with 141" with scenarios {
  with_tool(() => {
    process = start_command("map d")
    process.close_output()
    expect process.wait_for_exit(1m) == 141
  })
}
