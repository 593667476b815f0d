import ./memory { max_memory_size }
import ./runs { Reading, RunRule }

// Compares under a rule that finds no runs, so that every differing byte is marked.
fn differences(read: [u8], written: [u8], start: Size) -> List<Mark> {
  var reading = Reading(RunRule { min_bytes: max_memory_size, max_gap: 0 })
  reading.compare(read, written, start)
  reading.marks
}

test "a single flip is found wherever it is, in a block or in the tail" {
  written = List.filled(9 * block_size + 6, u8(0x55))
  for at in 0..written.size {
    var read = copy written
    bits = u8(1) << (at % 8)
    read[at] ^= bits
    expect differences(read, written, 1000) == [Mark { address: 1000 + at, bits }]
  }
}

test "a dump that matches has no marks" {
  written = List.filled(each(0, 1, block_size, block_size + 1, max_window), u8(0xaa))
  expect differences(written, written, 0).is_empty()
}

test "every block of the largest window may differ" {
  read = List.filled_by(max_window, i => u8(i % block_size == 5))
  expect differences(read, List.filled(max_window, u8(0)), 0)
    == List.filled_by(max_blocks, i => Mark { address: block_size * i + 5, bits: 1 })
}
