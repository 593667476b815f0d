// Compares the bytes that were read with the ones that were written.
import masks

// 256 TiB, which leaves room in an Int to number every bit.
pub const max_memory_size = 1 << 48

pub type Address = Int where 0 <= it < max_memory_size

// A byte that differs. `bits` has a 1 for each of its bits that does.
pub data Mark { address: Address, bits: u8 }

pub spec fn bits_in(marks: [Mark]) -> Int { marks.sum(mark => Int(mark.bits.count_ones())) }

const block_size = 64

// Nearly all of a dump matches, so four blocks at a time are skipped with a single test.
const stride = 4 * block_size

// Marks each byte of `read` that differs from `written`, in order. Both begin at address `start`.
pub simd fn differences(read: [u8], written: [u8], start: Size) -> List<Mark> {
  require read.size == written.size, start + read.size <= max_memory_size
  tested claim same as plain_differences

  var marks = List<Mark>(), at: Size = 0
  while at + stride <= read.size {
    if not stride_matches(read, written, at) {
      for block in at..at + stride by block_size {
        var differing = block_mask(read, written, block)
        while differing != 0 {
          i = block + masks.first_set_bit(differing)
          marks.push(Mark { address: start + i, bits: read[i] ^ written[i] })
          differing = masks.clear_first_set_bit(differing)
        }
      }
    }

    at += stride
  }

  marks.append(plain_differences(read[at..], written[at..], start + at))
  marks
}

inline fn stride_matches(read: [u8], written: [u8], at: Size) -> Bool {
  require at + stride <= read.size, read.size == written.size

  var lanes = [u8(0); 32]
  for row in 0..stride / 32 {
    for k in 0..32 {
      lanes[k] |= read[at + 32 * row + k] ^ written[at + 32 * row + k]
    }
  }

  masks.bitmask_x32(k => lanes[k] != 0) == 0
}

// Has a 1 for each differing byte of the block that begins at `at`.
inline fn block_mask(read: [u8], written: [u8], at: Size) -> u64 {
  require at + block_size <= read.size, read.size == written.size

  masks.bitmask_x64(k => read[at + k] != written[at + k])
}

fn plain_differences(read: [u8], written: [u8], start: Size) -> List<Mark> {
  require read.size == written.size, start + read.size <= max_memory_size

  var marks = List<Mark>()
  for i, byte in read {
    if byte != written[i] {
      marks.push(Mark { address: start + i, bits: byte ^ written[i] })
    }
  }

  marks
}
