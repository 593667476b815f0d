// Compares the bytes that were read with the ones that were written.
part proofs/scan

import masks
import ./memory { Address }

// A byte that differs. `bits` has a 1 for each of its bits that does.
pub data Mark { address: Address, bits: u8 }

pub spec fn bits_in(marks: [Mark]) -> Int { marks.sum(mark => Int(mark.bits.count_ones())) }

// A plain comparison, which has a 1 for each bit that differs.
pub spec fn xor(read: [u8], written: [u8]) -> [u8] {
  range_list(0, min(read.size, written.size)).map(i => read[i] ^ written[i])
}

pub spec fn ones_in(bytes: [u8]) -> Int { bytes.sum(byte => Int(byte.count_ones())) }

pub const block_size = 64

// The most bytes that are compared at a time. Both sides then fit in a core's nearest cache.
pub const max_window = 16 * 1024

pub const max_blocks = max_window / block_size

// Puts the numbers of the whole blocks in which `read` differs from `written` at the start of
// `blocks`, in order, and returns their count. Call it from a `simd fn`.
pub inline fn find_differing_blocks(
  read: [u8],
  written: [u8],
  edit blocks: [u8; max_blocks],
) -> Size {
  require read.size == written.size, read.size <= max_window
  claim result <= max_blocks
    and skips_only_matches(blocks[..result], read, written, read.size / block_size)

  // Which blocks differ can't be predicted, so this has no branch.
  var count: Size = 0
  for block in 0..read.size / block_size {
    invariant count <= block and skips_only_matches(blocks[..count], read, written, block)

    blocks[count] = u8(block)
    count += Int(block_mask(read, written, block * block_size) != 0)
  }

  count
}

// Where the first `n` of the blocks end.
pub spec fn end_of(blocks: [u8], n: Int) -> Int {
  if 0 < n <= blocks.size { (Int(blocks[n - 1]) + 1) * block_size } else { 0 }
}

pub spec fn skips_only_matches(blocks: [u8], read: [u8], written: [u8], block_count: Int) -> Bool {
  (every n, block in blocks {
    matches(read, written, end_of(blocks, n), Int(block) * block_size)
  })
    and matches(read, written, end_of(blocks, blocks.size), block_count * block_size)
    and every block in blocks { block < block_count }
}

pub spec fn matches(read: [u8], written: [u8], from: Int, to: Int) -> Bool {
  0 <= from <= to <= min(read.size, written.size) and every i in from..to { read[i] == written[i] }
}

// Has a 1 for each differing byte of the block that begins at `at`.
pub inline fn block_mask(read: [u8], written: [u8], at: Size) -> u64 {
  require at + block_size <= read.size, read.size == written.size
  claim every i in at..at + block_size { has_bit(result, i - at) == (read[i] != written[i]) }

  var lanes = [u8(0); block_size]
  for k in 0..block_size { lanes[k] = read[at + k] ^ written[at + k] }
  masks.bitmask_x64(k => lanes[k] != 0)
}

// Counts the differing bits in the block that begins at `at`.
pub inline fn block_bits(read: [u8], written: [u8], at: Size) -> Size {
  require at + block_size <= read.size, read.size == written.size
  claim result == ones_in(xor(read, written)[at..at + block_size])

  var bits: Size = 0
  for word in 0..block_size / 8 {
    invariant bits == ones_in(xor(read, written)[at..at + 8 * word])

    proof word_has_its_bytes_ones(read, written, at + 8 * word)
    bits += (read.load_le64(at + 8 * word) ^ written.load_le64(at + 8 * word)).count_ones()
  }

  bits
}
