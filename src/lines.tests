table End | text: Str {
  lf      | "\n"
  cr_lf   | "\r\n"
  cr      | "\r"
}

// Other programs end a line at some of these.
const lookalikes = "\u{0}\u{b}\u{c}\u{1a}\u{1c}\u{1d}\u{1e}\u{85}\u{2028}\u{2029}"

table Sample  | text: Str             | keyword: Str | rest: Str {
  empty       | ""                    | ""           | ""
  blank       | " \t"                 | ""           | ""
  comment     | "# size 4"            | ""           | ""
  odd_comment | "#{lookalikes}size 4" | ""           | ""
  word        | "row"                 | "row"        | ""
  words       | " read  a b "         | "read"       | "a b"
  odd_words   | "read a{lookalikes}b" | "read"       | "a{lookalikes}b"
}

test "a line ends at LF, CR LF or CR, in any mix, and nowhere else" (
  written: List<(Sample, End)>,
  is_last_ended: Bool,
) {
  var text = "", expected = List<Line>()
  for i, (sample, end) in written {
    text.add(sample.text)

    // An LF straight after a CR would be part of the same line end.
    if text.ends_with("\r") and end == :lf { text.add(" ") }
    if i < written.size - 1 or is_last_ended { text.add(end.text) }
    if sample.keyword != "" {
      expected.push(Line { number: i + 1, keyword: sample.keyword, rest: sample.rest })
    }
  }

  expect split(text) == expected
}
