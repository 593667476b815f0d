// Compares the bytes that were read with the ones that were written.
import masks

// 256 TiB, which leaves room in an Int to number every bit.
pub const max_memory_size = 1 << 48

pub type Address = Int where 0 <= it < max_memory_size

// A byte that differs. `bits` has a 1 for each of its bits that does.
pub data Mark { address: Address, bits: u8 }

pub spec fn bits_in(marks: [Mark]) -> Int { marks.sum(mark => Int(mark.bits.count_ones())) }

pub const block_size = 64

// The most bytes that are compared at a time. Both sides then fit in a core's nearest cache.
pub const max_window = 16 * 1024

const max_blocks = max_window / block_size

// Calls `visit` for each whole block in which `read` differs from `written`, in order, with its
// position and a mask that has a 1 for each differing byte. Call it from a `simd fn`.
pub inline fn each_differing_block(read: [u8], written: [u8], visit: fn(Size, u64)) {
  require read.size == written.size, read.size <= max_window

  // Which blocks differ can't be predicted, so they're listed first, without a branch.
  var differing = [u8(0); max_blocks], count: Size = 0
  for block in 0..read.size / block_size {
    differing[count] = u8(block)
    count += Int(block_mask(read, written, block * block_size) != 0)
  }

  for block in differing[..count] {
    at = Int(block) * block_size
    visit(at, block_mask(read, written, at))
  }
}

inline fn block_mask(read: [u8], written: [u8], at: Size) -> u64 {
  require at + block_size <= read.size, read.size == written.size

  var lanes = [u8(0); block_size]
  for k in 0..block_size { lanes[k] = read[at + k] ^ written[at + k] }
  masks.bitmask_x64(k => lanes[k] != 0)
}

// Counts the differing bits in the block that begins at `at`.
pub inline fn block_bits(read: [u8], written: [u8], at: Size) -> Size {
  require at + block_size <= read.size, read.size == written.size

  var bits: Size = 0
  for word in 0..block_size / 8 {
    bits += (read.load_le64(at + 8 * word) ^ written.load_le64(at + 8 * word)).count_ones()
  }

  bits
}
