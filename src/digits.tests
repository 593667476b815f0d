fn expect_plain_digits(n: Size) {
  var out = List.filled(64, u8(0)), at: Size = 0
  put_decimal(edit out, edit at, n)
  put(edit out, edit at, " ")
  put_small_decimal(edit out, edit at, n)
  put(edit out, edit at, " ")
  put_hex(edit out, edit at, n)
  expect out[..at].utf8() == "{n} {n} {n.hex(1)}"
}

test "a number of any length has the digits that the library gives it" (n: Size) {
  for shift in 0..56 { expect_plain_digits(n >> shift) }
}

test "numbers on each side of a change in length have the library's digits" {
  for power in 0..14 {
    for n in [10.pow(power), 16.pow(power)] {
      expect_plain_digits(n - 1)
      expect_plain_digits(n)
    }
  }
}

test "each group of four decimal digits is written rightly, in both halves of a number" {
  for group in 0..10_000 { expect_plain_digits(10_000 * group + 9999 - group) }
}
