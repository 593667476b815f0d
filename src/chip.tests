// Irradiates a simulated chip, and compares the program's whole report with a plain model's.
import codec
import random
import server/scenarios { read_file, run_command, write_file }
import ./helpers { Folder, with_folder }
import ./main { command }
import ./model

// `irradiate` saves the plan and the dumps.
const empty_folder = Folder { map: model.map, plan: "" }

// A memory in a beam. The strikes fall on only a few bits, so that they often meet earlier ones.
data Chip { rng: random.Rng, cells: List<u8> = [], stuck: Map<(Int, u8), Bool> = Map() }

fn Chip.weak_bit(edit self) -> (Int, u8) {
  (@rng.below(model.memory_size / 3) * 3, u8(1) << @rng.below(3))
}

fn Chip.read(edit self, written: [u8]) -> List<u8> {
  for _ in 0..@rng.below(6) {
    (address, bit) = @weak_bit()
    @cells[address] ^= bit
  }

  place = @weak_bit()
  if @rng.chance(0.3) { @stuck.put(place, @rng.chance(0.5)) } else { _ = @stuck.swap_remove(place) }
  for (address, bit), is_set in @stuck {
    @cells[address] = if is_set { @cells[address] | bit } else { @cells[address] & ~bit }
  }

  // A bad readout may give the pattern, which hides wrong cells without making a run.
  var bytes = copy @cells
  if @rng.chance(0.2) {
    for address in 0..@rng.below(model.memory_size) { bytes[address] = written[address] }
  }

  while @rng.chance(0.3) {
    first = @rng.below(model.memory_size)
    for address in first..min(first + @rng.below(20), model.memory_size) {
      if @rng.chance(0.7) { bytes[address] = u8(@rng.below(256)) }
    }
  }

  bytes
}

// Runs a few tests on a chip, and saves their plan and dumps. Returns each test's count of writes.
fn irradiate(
  edit chip: Chip,
  edit dumps: List<model.Dump>,
  edit shots: List<model.Shot>,
) -> List<Int> {
  units: List<List<u8>> = [[0], [0], [0xff], [0x55, 0xaa], [1, 2, 3, 4, 5]]
  var text = "", writes = List<Int>()
  for test in 0..chip.rng.between(1, 3) {
    text.add("test t{test}\n")
    writes.push(0)
    for step in 0..chip.rng.between(1, 3) {
      unit = units[chip.rng.below(units.size)]
      written = List.filled_by(model.memory_size, i => unit[i % unit.size])
      if chip.rng.chance(0.3) {
        write_file("d/{codec.hex(unit)}", written)
        text.add("write-file {codec.hex(unit)}\n")
      } else {
        text.add("write {codec.hex(unit)}\n")
      }

      chip.cells = written
      writes[test] += 1
      reads = chip.rng.between(Int(step == 0), 4)
      for done in 0..=reads {
        while chip.rng.chance(0.3) {
          // Sums of these are exact, so a tie is rounded as the model rounds it.
          fluence = F64(chip.rng.between(1, 4000)) / 4.0
          text.add("fluence {fluence}\n")
          shots.push(model.Shot { test, write: writes.sum(), fluence, dumps_before: dumps.size })
        }

        if done == reads { break }
        name = "r{dumps.size}"
        read = chip.read(written)
        text.add("read {name}\n")
        write_file("d/{name}", read)
        dumps.push(model.Dump { name, test, write: writes.sum(), written, read })
      }
    }
  }

  write_file("d/plan.txt", text)
  writes
}

// Gives most of a plan's tests a target, anywhere among their lines.
fn aim(edit rows: List<Text>, tests: Int, edit rng: random.Rng) -> List<model.Target> {
  var targets = List<model.Target>()
  for test in 0..tests {
    if rng.chance(0.2) { continue }
    first = if rng.chance(0.3) { 0 } else { rng.below(model.memory_size) }
    last = if rng.chance(0.3) {
      model.memory_size - 1
    } else {
      rng.between(first, model.memory_size - 1)
    }

    start = rows.find("test t{test}") else panic("each test has its line")
    end = rows.find("test t{test + 1}") else rows.size
    rows.insert(
      rng.between(start + 1, end),
      "target 0x{first.hex(1)} 0x{last.hex(4).upper_ascii()}",
    )
    targets.push(model.Target { test, first, last })
  }

  targets
}

fn expect_lines(command_line: Str, lines: [Text]) {
  result = run_command(command_line)
  expect result.exit_code == 0
  expect result.stdout.lines().map(line => line.words().list().join(" ")) == lines

  // Events that aren't listed have to be counted just the same.
  counted =
    result.stdout.lines().filter(line => not line.contains(" in r") and not line.contains(" at "))
  expect run_command("{command_line} --counts").stdout.lines() == counted
}

test "the whole report agrees with a plain model, with targets and fluence lines and without" (
  seed: u32,
) with scenarios {
  var rng = random.new(seed)
  piece_size: Size? = if rng.chance(0.2) { none } else { rng.between(1, model.memory_size) }
  max_open = rng.below(12)
  with_folder(
    empty_folder,
    () => command(piece_size, max_open),
    () => {
      var chip = Chip { rng }, dumps = List<model.Dump>(), shots = List<model.Shot>()
      writes = irradiate(edit chip, edit dumps, edit shots)
      (reach, run, gap) = (chip.rng.below(5), chip.rng.between(2, 8), chip.rng.below(4))
      rules = model.Rules { reach, run, gap }
      command_line = "map d --reach {reach} --run {run} --gap {gap}"
      expect_lines(command_line, model.report(dumps, writes, shots, [], rules))

      text = read_file("d/plan.txt") else panic("it was saved")
      var rows = text.lines().map(line => "{line}")
      targets = aim(edit rows, writes.size, edit chip.rng)
      write_file("d/plan.txt", rows.join("\n"))
      expect_lines(command_line, model.report(dumps, writes, shots, targets, rules))

      for plan in [text, rows.join("\n")] {
        write_file(
          "d/plan.txt",
          plan.lines().filter(line => not line.starts_with("fluence")).join("\n"),
        )
        expect_lines(command_line, model.report(dumps, writes, [], [], rules))
      }
    },
  )
}

test "a target that covers the whole memory changes no figure" (seed: u32) with scenarios {
  with_folder(empty_folder, () => {
    var chip = Chip { rng: random.new(seed) }
    var dumps = List<model.Dump>()
    var shots = List<model.Shot>()
    _ = irradiate(edit chip, edit dumps, edit shots)
    (report, csv) = (run_command("map d --run 4").stdout, run_command("map d --run 4 --csv"))

    text = read_file("d/plan.txt") else panic("it was saved")
    write_file("d/plan.txt", text.replace("\ntest", "\ntarget 0x0 0x2f\ntest") + "target 0x0 0x2f")
    expect run_command("map d --run 4").stdout.replace(", target 0x0 to 0x2f", "") == report
    expect run_command("map d --run 4 --csv") == csv
  })
}
