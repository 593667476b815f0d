import server/scenarios
import ./helpers { expect_printed }

test "a test with fluence gets its cross-sections after its total" with scenarios {
  plan =
    "test argon\nwrite 41\nfluence 1e6\nread a.bin\nfluence 1500000\nfluence 5.0E+05\nread b.bin\n"
  dumps = [("a.bin", "ACAAGCAAAAAAAAAA"), ("b.bin", "ACAAGCAAAIAAQQAA")]
  printed = """
    test argon: 1 write, 2 reads
      single in a.bin: 0x1.1 is 1 at bank 0 row 1 column 1, wrong in 2 reads
      single in b.bin: 0x9.3 is 1 at bank 0 row 9 column 3, wrong in 1 read
      cluster in a.bin: 3 bits
        0x4.1 is 1 at bank 0 row 4 column 1, wrong in 2 reads
        0x4.2 is 1 at bank 0 row 4 column 2, wrong in 2 reads
        0x5.1 is 1 at bank 0 row 5 column 1, wrong in 2 reads
      cluster in b.bin: 2 bits
        0xc.4 is 1 at bank 0 row 12 column 4, wrong in 1 read
        0xd.4 is 1 at bank 0 row 13 column 4, wrong in 1 read
      category  events  bits  differing
      single         2     2          3
      cluster        2     5          8
      stuck          0     0          0
      readout        0     0          0
      total                          11
      fluence 3.00e+06, exposure 3.84e+08
      under beam  count   cm2/bit       low      high
      single          2  5.21e-09  6.31e-10  1.88e-08
      cluster         2  5.21e-09  6.31e-10  1.88e-08
      events          4  1.04e-08  2.84e-09  2.67e-08
      bits            7  1.82e-08         -         -
      stuck           0  0.00e+00  0.00e+00  9.61e-09
      cluster sizes: 1 of 2 bits, 1 of 3 bits
      chance pairs: 5.67e-01

    differing bits in all tests: 11

    """

  expect_printed("", plan, dumps, printed)
}

test "no exposure gives no cross-sections, and a wide reach makes every pair neighbors"
    with scenarios {
  plan =
    "test blind\nwrite 41\nread a.bin\nfluence 0.75\ntest wide\nwrite 41\nfluence 11\nread b.bin\n"
  dumps = [("a.bin", "ACAAAAAA"), ("b.bin", "AAEAAIAQ")]
  printed = """
    test blind: 1 write, 1 read
      category  events  bits  differing
      single         1     1          1
      cluster        0     0          0
      stuck          0     0          0
      readout        0     0          0
      total                           1
      fluence 7.50e-01, exposure 0.00e+00
      under beam  count  cm2/bit  low  high
      single          0        -    -     -
      cluster         0        -    -     -
      events          0        -    -     -
      bits            0        -    -     -
      stuck           0        -    -     -
      cluster sizes: none
      chance pairs: 0.00e+00

    test wide: 1 write, 1 read
      category  events  bits  differing
      single         0     0          0
      cluster        1     3          3
      stuck          0     0          0
      readout        0     0          0
      total                           3
      fluence 1.10e+01, exposure 7.04e+02
      under beam  count   cm2/bit       low      high
      single          0  0.00e+00  0.00e+00  5.24e-03
      cluster         1  1.42e-03  3.60e-05  7.91e-03
      events          1  1.42e-03  3.60e-05  7.91e-03
      bits            3  4.26e-03         -         -
      stuck           0  0.00e+00  0.00e+00  5.24e-03
      cluster sizes: 1 of 3 bits
      chance pairs: 3.00e+00

    differing bits in all tests: 4

    """

  expect_printed("--counts --reach 9", plan, dumps, printed)
}

test "--csv has five rows for each test with fluence, with or without --counts" with scenarios {
  plan = "test bench\nwrite 41\nread z.bin\ntest Xe, \"hot\"\nwrite 41\nfluence 1.2e7\nread a.bin\ntest lost\nwrite 41\nread b.bin\nfluence 40\n"
  dumps = [("z.bin", "AAAAAAAA"), ("a.bin", "CCAAAIAA"), ("b.bin", "AAAAAAAA")]
  printed = [
    `test,fluence,exposure,kind,count,cross_section,low,high`,
    `"Xe, ""hot""",1.20e+07,7.68e+08,single,1,1.30e-09,3.30e-11,7.25e-09`,
    `"Xe, ""hot""",1.20e+07,7.68e+08,cluster,1,1.30e-09,3.30e-11,7.25e-09`,
    `"Xe, ""hot""",1.20e+07,7.68e+08,events,2,2.60e-09,3.15e-10,9.41e-09`,
    `"Xe, ""hot""",1.20e+07,7.68e+08,bits,3,3.91e-09,,`,
    `"Xe, ""hot""",1.20e+07,7.68e+08,stuck,0,0.00e+00,0.00e+00,4.80e-09`,
    `lost,4.00e+01,0.00e+00,single,0,,,`,
    `lost,4.00e+01,0.00e+00,cluster,0,,,`,
    `lost,4.00e+01,0.00e+00,events,0,,,`,
    `lost,4.00e+01,0.00e+00,bits,0,,,`,
    `lost,4.00e+01,0.00e+00,stuck,0,,,`,
  ]
    .map(line => "{line}\n")
    .join("")
  expect_printed(each("--csv", "--csv --counts"), plan, dumps, printed)
}

test "with no fluence, --csv prints just its first line" with scenarios {
  expect_printed("--csv", "test t\nwrite 41\nread a", [("a", "AAAC")], csv_header)
}

test "a name is quoted just if it has a comma or a double quote" {
  expect csv_field("a,b") == `"a,b"` and csv_field(`5" wafer`) == `"5"" wafer"`
  name = each("-", "a b", "a;b", "it's", "#1", "=1", "\u{e9}")
  expect csv_rows(name, Beam { fluence: 1.0 }).starts_with("{name},1.00e+00,0.00e+00,single,0,,,\n")
}
