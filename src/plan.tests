test "a plan lists its tests, their writes, and the reads after each" {
  text = """
    # Monday
    test low flux
    write 55AA
    read a.bin
    read day 1/b.bin
    write 00

    test high flux
    write-file noise.bin
    read c.bin
    """

  expect parse(text) == [
    Test {
      name: "low flux",
      writes: [
        Write { source: :repeat([0x55, 0xaa]), dumps: ["a.bin", "day 1/b.bin"] },
        Write { source: :repeat([0]), dumps: [] },
      ],
    },
    Test { name: "high flux", writes: [Write { source: :image("noise.bin"), dumps: ["c.bin"] }] },
  ]
}

fn refusal(text: Str) -> Text {
  _ = parse(text) catch mistake { return "{mistake.line else 0}: {mistake.message}" }
  "accepted"
}

test refusal {
  "# nothing"                                => "0: there are no tests"
  "test a\nwrite 00"                         => "0: test a has no reads"
  "test a\ntest a"                           => "2: there's already a test a"
  "test"                                     => "1: test needs a name"
  "test a\u{1b}b"                            => "1: a name can't have control characters"
  "write 00"                                 => "1: a write has to be in a test"
  "read x"                                   => "1: a read has to be in a test"
  "test a\nwrite 00\nread x\ntest b\nread y" => "5: a test has to write before it reads"
  "test a\nwrite"                            => "2: expected whole bytes in hex, such as 00 or 55aa"
  "test a\nwrite 555"                        => "2: expected whole bytes in hex, such as 00 or 55aa"
  "test a\nerase"                            => "2: expected test, write, write-file or read"
}
