// Writes text and numbers into a buffer, eight digits at a time and with no branch on their count.
// Each call moves `at` past what it wrote, and may spoil the eight bytes after that.

pub inline fn put(edit out: [u8], edit at: Size, text: [u8]) {
  out[at..][..text.size].copy_from(text)
  at += text.size
}

pub inline fn put_decimal(edit out: [u8], edit at: Size, n: Size) {
  if n >= 100_000_000 {
    put(edit out, edit at, "{n}")
  } else {
    digits = decimal_digits(u64(n))
    put_digits(edit out, edit at, digits, digits + each_byte * '0')
  }
}

// For a number that nearly always has one digit.
pub inline fn put_small_decimal(edit out: [u8], edit at: Size, n: Size) {
  if n < 10 { put(edit out, edit at, ['0' + u8(n)]) } else { put_decimal(edit out, edit at, n) }
}

pub inline fn put_hex(edit out: [u8], edit at: Size, n: Size) {
  if n >= 1 << 32 {
    digits = hex_digits(u64(n >> 32))
    put_digits(edit out, edit at, digits, hex_chars(digits))
    put(edit out, edit at, hex_chars(hex_digits(u64(n & 0xffff_ffff))).le_bytes())
  } else {
    digits = hex_digits(u64(n))
    put_digits(edit out, edit at, digits, hex_chars(digits))
  }
}

const each_byte: u64 = 0x0101_0101_0101_0101

// Writes the `chars` that stand for eight `digits`, apart from leading zeros.
inline fn put_digits(edit out: [u8], edit at: Size, digits: u64, chars: u64) {
  zeros = (digits | (1 << 56)).trailing_zeros() / 8
  out.store_le64(at, chars >> (8 * zeros))
  at += 8 - zeros
}

// Has one of a number's last eight digits in each byte, with the first in the lowest.
spec fn spread(n: Int, base: Int) -> Int {
  require base > 0

  four_digits(n / (base * base * base * base), base)
    + (1 << 32) * four_digits(n % (base * base * base * base), base)
}

spec fn four_digits(n: Int, base: Int) -> Int {
  require base > 0

  (high, low) = (n / (base * base), n % (base * base))
  high / base + 256 * (high % base) + 65_536 * (low / base + 256 * (low % base))
}

// Each step halves every group of digits, and divides all the groups at once, by multiplying.
inline fn decimal_digits(n: u64) -> u64 {
  require n < 100_000_000
  claim result == spread(n, 10)

  (high, low) = (n / 10_000, n % 10_000)
  fours = high + (low << 32)
  hundreds = ((fours * 10_486) >> 20) & 0x0000_007f_0000_007f
  twos = hundreds + ((fours - 100 * hundreds) << 16)
  proof divides_by_10(high / 100, high % 100, low / 100, low % 100, twos)
  tens = ((twos * 103) >> 10) & 0x000f_000f_000f_000f
  tens + ((twos - 10 * tens) << 8)
}

spec fn quarters(a: Int, b: Int, c: Int, d: Int) -> Int {
  a + (1 << 16) * b + (1 << 32) * c + (1 << 48) * d
}

proof fn divides_by_10(a: Int, b: Int, c: Int, d: Int, twos: u64) {
  require 0 <= a < 100, 0 <= b < 100, 0 <= c < 100, 0 <= d < 100, twos == quarters(a, b, c, d)
  claim (((twos *% 103) >> 10) & 0x000f_000f_000f_000f) == quarters(a / 10, b / 10, c / 10, d / 10)
}

inline fn hex_digits(n: u64) -> u64 {
  require n < 1 << 32
  claim result == spread(n, 16)

  fours = (n | (n << 16)) & 0x0000_ffff_0000_ffff
  twos = (fours | (fours << 8)) & 0x00ff_00ff_00ff_00ff
  ((twos | (twos << 4)) & (each_byte * 15)).swap_bytes()
}

inline fn hex_chars(digits: u64) -> u64 {
  letters = ((digits + each_byte * 6) >> 4) & each_byte
  digits + each_byte * '0' + letters * ('a' - '0' - 10)
}
