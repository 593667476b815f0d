// Runs the real program on a simulated machine, for the tests of any module.
import server/scenarios { CommandResult, run_command, write_file }
import ./main

// The program's input. The map is saved as "map", and the plan and the other files in "d".
pub data Folder { map: Text, plan: Text, files: List<(Text, List<u8>)> = [] }

pub fn upsets() -> u8 { main.main() }

// Saves the folder, and then plays a scene that can run commands such as "map d --csv".
pub fn with_folder(folder: Folder, program: concurrent fn() -> u8 = upsets, scene: fn()) {
  scenarios.run(program, autostart: false, settings: ["STET_CORES=4"], () => {
    write_file("map", folder.map)
    write_file("d/plan.txt", folder.plan)
    for (name, bytes) in folder.files { write_file("d/{name}", bytes) }
    scene()
  })
}

pub fn Folder.run(self, options: Str = "") -> CommandResult {
  var result = CommandResult {}
  with_folder(self, () => { result = run_command("map d {options}") })
  result
}

// A memory as large as the first dump, in which each byte is a row.
pub fn byte_rows(plan: Str, dumps: [(Str, Str)]) -> Folder {
  size = dumps[0].1.size
  Folder {
    map: "size {size}\nrow a{(size - 1).bit_width() - 1}..a0\ncolumn b2..b0\n",
    plan,
    files: dumps.map(((name, text)) => (Text(name), copy text.bytes)),
  }
}

pub fn expect_printed(options: Str, plan: Str, dumps: [(Str, Str)], printed: Str) {
  expect byte_rows(plan, dumps).run(options) == CommandResult { stdout: printed }
}

// Each test's singles, clusters, events, bits and stuck bits under beam.
pub fn Folder.counts_under_beam(self) -> Text {
  @run("--csv").stdout.lines()[1..].map(row => row.split(',').list()[4]).join(" ")
}

pub fn refused(message: Str) -> CommandResult {
  CommandResult { exit_code: 2, stderr: "upsets: {message}\n" }
}

// A dump of 32 bytes that repeats `unit`, apart from some bits that are inverted.
fn dump(unit: [u8], inverted: [(Int, u8)]) -> List<u8> {
  var bytes = List.filled_by(32, i => unit[i % unit.size])
  for (address, bits) in inverted { bytes[address] ^= bits }
  bytes
}

// Has a single flip at 0x0, a cluster at 0x8 and 0xd, a bit at 0x1f that's stuck at 0, and a run.
pub const sample = Folder {
  map: "size 32\nrow a4..a2\ncolumn b2..b0 a1 a0\n",
  plan: "test beam\nwrite 55aa\nread a\nread b\nwrite-file ones\nread c\n",
  files: [
    ("a", dump([0x55, 0xaa], [(0x0, 0x80), (0x1f, 2)])),
    ("b", dump([0x55, 0xaa], [(0x0, 0x80), (0x8, 1), (0xd, 1), (0x1f, 2)])),
    ("c", dump([0xff], List.filled_by(16, i => (i, u8(0x0f))) + [(0x1f, 2)])),
    ("ones", dump([0xff], [])),
  ],
}

const title = "test beam: 2 writes, 3 reads\n"

const counts = """
    category  events  bits  differing
    single         1     1          2
    cluster        1     2          2
    stuck          1     1          3
    readout        1    64         64
    total                          71

  differing bits in all tests: 71

  """

const events = """
    single in a: 0x0.7 is 1 at bank 0 row 0 column 28, wrong in 2 reads
    cluster in b: 2 bits
      0x8.0 is 0 at bank 0 row 2 column 0, wrong in 1 read
      0xd.0 is 1 at bank 0 row 3 column 1, wrong in 1 read
    stuck in a: 0x1f.1 is 0 at bank 0 row 7 column 7, wrong in 3 reads
    readout in c: 0x0 to 0xf, 64 bits in 16 bytes

  """

pub const sample_report = title + events + counts
pub const sample_counts = title + counts
