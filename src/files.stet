// Reads the map, the plan and the dumps.
import cores
import io
import system { Stat }
import unix { Process }
import ./layout { Layout }
import ./lines { Mistake }
import ./plan { Test }

// A file that could be read, but doesn't hold what it should.
pub data BadInput { message: Text }

const plan_name = "plan.txt"

pub fn load_layout(path: Path, name: Str) -> Layout {
  layout.parse(io.read_text(path)) catch Mistake(mistake) { fail locate(mistake, name) }
}

pub fn load_plan(folder: Path, memory_size: Size) -> List<Test> {
  plan.parse(io.read_text(path_in(folder, plan_name)), memory_size) catch Mistake(mistake) {
    fail locate(mistake, plan_name)
  }
}

// The standard streams and the runtime take about half of these, and others may be inherited.
const reserved_descriptors = 16

// The runtime takes two, and the core may have opened a file again.
const descriptors_per_core = 3

// Shares the limit on open files between the cores, which it may limit, and the files that stay
// open. Returns how many of those there may be.
pub fn share_descriptors() -> Int {
  :ok(limit, _) = Process.resource_limit(:files) else return 0
  max_open = limit / 4
  cores.at_most(max((limit - max_open - reserved_descriptors) / descriptors_per_core, 1))
  max_open
}

// A file that has the whole memory's contents. A plan may name more of them than a process can have
// open, so one that has no `file` is opened again for each use.
pub type Image { path: Path, stat: Stat, file: io.File? }
  claim if @file is some(file) { file.name == @path.display() }

// Every read of the file so far has agreed with `contents`.
pub spec fn Image.holds(self, contents: [u8]) -> Bool { io.holds(@path.display(), contents) }

pub spec fn Image.is_named(self, folder: Path, name: Text) -> Bool {
  name.size <= Size.max_items() and folder.inside(name) == @path
}

pub fn Image.open(folder: Path, name: Str, memory_size: Size, stays_open: Bool) -> Image {
  claim if succeeds { result.is_named(folder, name) }

  path = path_in(folder, name)
  file = io.open(path)
  stat = file.stat()
  if stat.kind is :folder { fail file.error(:is_folder) }
  if stat.kind is not :file { fail file.error(:not_file) }
  if stat.size != memory_size {
    fail BadInput { message: "{name}: its size is {stat.size}, but the map's is {memory_size}" }
  }

  Image { path, stat, file: if stays_open { file } else { none } }
}

pub fn Image.read(self, at: Size, edit into: [u8]) {
  claim every contents: List<u8> {
    if succeeds and into.size > 0 and @holds(contents) {
      at + into.size <= contents.size and into == contents[at..at + into.size]
    }
  }

  size = if @file is some(file) {
    file.read_at(at, edit into)
  } else {
    @reopen().read_at(at, edit into)
  }

  if size < into.size { fail io.error(@path, :changed) }
}

// Call this after the last read.
pub fn Image.fail_if_changed(self) {
  if @file is some(file) { @check(file) } else { _ = @reopen() }
}

fn Image.reopen(self) -> io.File {
  file = io.open(@path)
  @check(file)
  file
}

fn Image.check(self, file: io.File) {
  if file.stat() != @stat { fail file.error(:changed) }
}

fn path_in(folder: Path, name: Str) -> Path {
  folder.inside(name)
    else fail BadInput { message: "{name}: expected a path inside the folder, with no . or .." }
}

fn locate(mistake: Mistake, file_name: Str) -> BadInput {
  place = if mistake.line is some(line) { "{file_name}:{line}" } else { "{file_name}" }
  BadInput { message: "{place}: {mistake.message}" }
}
