// Why counting a word's differing bits counts those of its bytes.
part of scan

spec fn byte_ones(a: u64, b: u64, k: Int) -> Int {
  require 0 <= k < 8

  (u8.wrap(a >> (8 * k)) ^ u8.wrap(b >> (8 * k))).count_ones()
}

proof fn ones_add_up_by_bytes(a: u64, b: u64) {
  claim (a ^ b).count_ones()
    == byte_ones(a, b, 0)
      + byte_ones(a, b, 1)
      + byte_ones(a, b, 2)
      + byte_ones(a, b, 3)
      + byte_ones(a, b, 4)
      + byte_ones(a, b, 5)
      + byte_ones(a, b, 6)
      + byte_ones(a, b, 7) by bits
}

proof fn word_has_its_bytes(bytes: [u8], at: Int, k: Int) {
  require 0 <= at, at + 8 <= bytes.size, 0 <= k < 8
  claim u8.wrap(bytes.load_le64(at) >> (8 * k)) == bytes[at + k]
}

proof fn word_has_its_bytes_ones(read: [u8], written: [u8], at: Int) {
  require 0 <= at, at + 8 <= read.size, read.size == written.size
  claim (read.load_le64(at) ^ written.load_le64(at)).count_ones()
    == ones_in(xor(read, written)[at..at + 8])

  (a, b) = (read.load_le64(at), written.load_le64(at))
  ones_add_up_by_bytes(a, b)
  prove every k in 0..8 {
    byte_ones(a, b, k) == xor(read, written)[at + k].count_ones()
  } by {
    word_has_its_bytes(read, at, k)
    word_has_its_bytes(written, at, k)
  }
}
