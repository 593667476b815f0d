// Reads the map, the plan and the dumps.
import cores
import io
import ./layout { Layout }
import ./lines { Mistake }
import ./pattern { Pattern, max_window }
import ./plan { Source, Test }
import ./runs { Reading, RunRule }
import ./scan

// A file that could be read, but doesn't hold what it should.
pub data BadInput { message: Text }

const plan_name = "plan.txt"

// Each core takes this much of a dump at a time.
const piece_size = 32 * max_window

pub fn load_layout(path: Path, name: Str) -> Layout {
  layout.parse(io.read_text(path)) catch Mistake(mistake) { fail locate(mistake, name) }
}

pub fn load_plan(folder: Path) -> List<Test> {
  plan.parse(io.read_text(path_in(folder, plan_name))) catch Mistake(mistake) {
    fail locate(mistake, plan_name)
  }
}

pub fn load_pattern(folder: Path, source: Source, memory_size: Size) -> Pattern {
  match source {
    :repeat(bytes) => Pattern.repeating(bytes)
    :image(name) => {
      file = open_image(folder, name, memory_size)
      Pattern.repeating(file.fail_if_changed(() => {
        file.read_exact(0, memory_size) else fail file.error(:changed)
      }))
    }
  }
}

// Compares a dump with the pattern on every core, without keeping the dump in memory.
pub fn compare_dump(
  folder: Path,
  name: Str,
  memory_size: Size,
  pattern: Pattern,
  rule: RunRule,
) -> Reading {
  file = open_image(folder, name, memory_size)
  starts = List.filled_by(memory_size.ceil_div(piece_size), i => i * piece_size)
  file.fail_if_changed(
    () => cores.fold(
      starts,
      :in_order,
      Reading(rule),
      start => compare_piece(file, start, min(start + piece_size, memory_size), pattern, rule),
      (edit whole, take piece) => whole.append(piece),
    )
  )
}

fn compare_piece(
  file: io.File,
  start: Size,
  end: Size,
  pattern: Pattern,
  rule: RunRule,
) -> Reading {
  var reading = Reading(rule), buffer = List.filled(min(max_window, end - start), u8(0))
  for at in start..end by max_window {
    size = min(max_window, end - at)
    if file.read_at(at, edit buffer[..size]) < size { fail file.error(:changed) }
    for mark in scan.differences(buffer[..size], pattern.window(at, size), at) { reading.add(mark) }
  }

  reading
}

// Opens a file that should have the whole memory's contents.
fn open_image(folder: Path, name: Str, memory_size: Size) -> io.File {
  file = io.open(path_in(folder, name))
  stat = file.stat()
  if stat.kind is :folder { fail file.error(:is_folder) }
  if stat.kind is not :file { fail file.error(:not_file) }
  if stat.size != memory_size {
    fail BadInput { message: "{name}: its size is {stat.size}, but the map's is {memory_size}" }
  }

  file
}

fn path_in(folder: Path, name: Str) -> Path {
  folder.inside(name)
    else fail BadInput { message: "{name}: expected a path inside the folder, with no . or .." }
}

fn locate(mistake: Mistake, file_name: Str) -> BadInput {
  place = if mistake.line is some(line) { "{file_name}:{line}" } else { "{file_name}" }
  BadInput { message: "{place}: {mistake.message}" }
}
