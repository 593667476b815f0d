import server/scenarios
import ./helpers { Folder, byte_rows, expect_printed }

test "a test with fluence gets its cross-sections after its total" with scenarios {
  plan =
    "test argon\nwrite 41\nfluence 1e6\nread a.bin\nfluence 1500000\nfluence 5.0E+05\nread b.bin\n"
  dumps = [("a.bin", "ACAAGCAAAAAAAAAA"), ("b.bin", "ACAAGCAAAIAAQQAA")]
  printed = """
    test argon: 1 write, 2 reads
      single in a.bin: 0x1.1 is 1 at bank 0 row 1 column 1, wrong in 2 reads
      single in b.bin: 0x9.3 is 1 at bank 0 row 9 column 3, wrong in 1 read
      cluster in a.bin: 3 bits
        0x4.1 is 1 at bank 0 row 4 column 1, wrong in 2 reads
        0x4.2 is 1 at bank 0 row 4 column 2, wrong in 2 reads
        0x5.1 is 1 at bank 0 row 5 column 1, wrong in 2 reads
      cluster in b.bin: 2 bits
        0xc.4 is 1 at bank 0 row 12 column 4, wrong in 1 read
        0xd.4 is 1 at bank 0 row 13 column 4, wrong in 1 read
      category  events  bits  differing
      single         2     2          3
      cluster        2     5          8
      stuck          0     0          0
      readout        0     0          0
      total                          11
      fluence 3.00e+06, exposure 3.84e+08
      under beam  count   cm2/bit       low      high
      single          2  5.21e-09  6.31e-10  1.88e-08
      cluster         2  5.21e-09  6.31e-10  1.88e-08
      events          4  1.04e-08  2.84e-09  2.67e-08
      bits            7  1.82e-08         -         -
      stuck           0  0.00e+00  0.00e+00  9.61e-09
      cluster sizes: 1 of 2 bits, 1 of 3 bits
      chance pairs: 5.67e-01

    differing bits in all tests: 11

    """

  expect_printed("", plan, dumps, printed)
}

test "events with no beam don't count, and nor does fluence that no read follows" with scenarios {
  plan = "test bench\nwrite 41\nread z.bin\ntest protons\nwrite 41\nread a.bin\nfluence 7e9\nread b.bin\nfluence 2e9\nwrite 41\nread c.bin\n"
  dumps = [
    ("z.bin", "AAAAAAAA"),
    ("a.bin", "CAAAAAAA"),
    ("b.bin", "CAAAAEAA"),
    ("c.bin", "AAAIAAAA"),
  ]
  printed = """
    test bench: 1 write, 1 read
      category  events  bits  differing
      single         0     0          0
      cluster        0     0          0
      stuck          0     0          0
      readout        0     0          0
      total                           0

    test protons: 2 writes, 3 reads
      category  events  bits  differing
      single         3     3          4
      cluster        0     0          0
      stuck          0     0          0
      readout        0     0          0
      total                           4
      fluence 9.00e+09, exposure 4.48e+11
      under beam  count   cm2/bit       low      high
      single          1  2.23e-12  5.65e-14  1.24e-11
      cluster         0  0.00e+00  0.00e+00  8.23e-12
      events          1  2.23e-12  5.65e-14  1.24e-11
      bits            1  2.23e-12         -         -
      stuck           0  0.00e+00  0.00e+00  8.23e-12
      cluster sizes: none
      chance pairs: 0.00e+00

    differing bits in all tests: 4

    """

  expect_printed("--counts", plan, dumps, printed)
}

test "the exposure leaves out what runs hid from every later read" with scenarios {
  plan = "test iron\nwrite 41\nfluence 1000\nread a.bin\nfluence 300\nread b.bin\n"
  dumps = [("a.bin", "zzzzzzAAAAAAAAAA"), ("b.bin", "CAAAzzAzzAAAAAAA")]
  printed = """
    test iron: 1 write, 2 reads
      single in b.bin: 0x0.1 is 1 at bank 0 row 0 column 1, wrong in 1 read
      readout in a.bin: 0x0 to 0x5, 30 bits in 6 bytes
      readout in b.bin: 0x4 to 0x8, 20 bits in 4 bytes
      category  events  bits  differing
      single         1     1          1
      cluster        0     0          0
      stuck          0     0          0
      readout        2    50         50
      total                          51
      fluence 1.30e+03, exposure 1.38e+05
      under beam  count   cm2/bit       low      high
      single          1  7.23e-06  1.83e-07  4.03e-05
      cluster         0  0.00e+00  0.00e+00  2.67e-05
      events          1  7.23e-06  1.83e-07  4.03e-05
      bits            1  7.23e-06         -         -
      stuck           0  0.00e+00  0.00e+00  2.67e-05
      cluster sizes: none
      chance pairs: 0.00e+00

    differing bits in all tests: 51

    """

  expect_printed("--run 3 --gap 1", plan, dumps, printed)
}

test "a stuck bit isn't counted again by a later test that sees it" with scenarios {
  plan = "test one\nwrite 41\nread a.bin\nfluence 3e4\nread b.bin\ntest two\nwrite 41\nfluence 7e4\nread c.bin\nwrite 41\nread d.bin\n"
  dumps = [
    ("a.bin", "CAAAAAAA"),
    ("b.bin", "CAAEAAAA"),
    ("c.bin", "CAAEAAIA"),
    ("d.bin", "CAAEAAIA"),
  ]
  printed = """
    test one: 1 write, 2 reads
      category  events  bits  differing
      single         0     0          0
      cluster        0     0          0
      stuck          2     2          3
      readout        0     0          0
      total                           3
      fluence 3.00e+04, exposure 1.92e+06
      under beam  count   cm2/bit       low      high
      single          0  0.00e+00  0.00e+00  1.92e-06
      cluster         0  0.00e+00  0.00e+00  1.92e-06
      events          0  0.00e+00  0.00e+00  1.92e-06
      bits            0  0.00e+00         -         -
      stuck           1  5.21e-07  1.32e-08  2.90e-06
      cluster sizes: none
      chance pairs: 0.00e+00

    test two: 2 writes, 2 reads
      category  events  bits  differing
      single         0     0          0
      cluster        0     0          0
      stuck          3     3          6
      readout        0     0          0
      total                           6
      fluence 7.00e+04, exposure 4.48e+06
      under beam  count   cm2/bit       low      high
      single          0  0.00e+00  0.00e+00  8.23e-07
      cluster         0  0.00e+00  0.00e+00  8.23e-07
      events          0  0.00e+00  0.00e+00  8.23e-07
      bits            0  0.00e+00         -         -
      stuck           1  2.23e-07  5.65e-09  1.24e-06
      cluster sizes: none
      chance pairs: 0.00e+00

    differing bits in all tests: 9

    """

  expect_printed("--counts", plan, dumps, printed)
}

test "no exposure gives no cross-sections, and a wide reach makes every pair neighbors"
    with scenarios {
  plan =
    "test blind\nwrite 41\nread a.bin\nfluence 0.75\ntest wide\nwrite 41\nfluence 11\nread b.bin\n"
  dumps = [("a.bin", "ACAAAAAA"), ("b.bin", "AAEAAIAQ")]
  printed = """
    test blind: 1 write, 1 read
      category  events  bits  differing
      single         1     1          1
      cluster        0     0          0
      stuck          0     0          0
      readout        0     0          0
      total                           1
      fluence 7.50e-01, exposure 0.00e+00
      under beam  count  cm2/bit  low  high
      single          0        -    -     -
      cluster         0        -    -     -
      events          0        -    -     -
      bits            0        -    -     -
      stuck           0        -    -     -
      cluster sizes: none
      chance pairs: 0.00e+00

    test wide: 1 write, 1 read
      category  events  bits  differing
      single         0     0          0
      cluster        1     3          3
      stuck          0     0          0
      readout        0     0          0
      total                           3
      fluence 1.10e+01, exposure 7.04e+02
      under beam  count   cm2/bit       low      high
      single          0  0.00e+00  0.00e+00  5.24e-03
      cluster         1  1.42e-03  3.60e-05  7.91e-03
      events          1  1.42e-03  3.60e-05  7.91e-03
      bits            3  4.26e-03         -         -
      stuck           0  0.00e+00  0.00e+00  5.24e-03
      cluster sizes: 1 of 3 bits
      chance pairs: 3.00e+00

    differing bits in all tests: 4

    """

  expect_printed("--counts --reach 9", plan, dumps, printed)
}

test "--csv has five rows for each test with fluence, with or without --counts" with scenarios {
  plan = "test bench\nwrite 41\nread z.bin\ntest Xe, \"hot\"\nwrite 41\nfluence 1.2e7\nread a.bin\ntest lost\nwrite 41\nread b.bin\nfluence 40\n"
  dumps = [("z.bin", "AAAAAAAA"), ("a.bin", "CCAAAIAA"), ("b.bin", "AAAAAAAA")]
  printed = [
    `test,fluence,exposure,kind,count,cross_section,low,high`,
    `"Xe, ""hot""",1.20e+07,7.68e+08,single,1,1.30e-09,3.30e-11,7.25e-09`,
    `"Xe, ""hot""",1.20e+07,7.68e+08,cluster,1,1.30e-09,3.30e-11,7.25e-09`,
    `"Xe, ""hot""",1.20e+07,7.68e+08,events,2,2.60e-09,3.15e-10,9.41e-09`,
    `"Xe, ""hot""",1.20e+07,7.68e+08,bits,3,3.91e-09,,`,
    `"Xe, ""hot""",1.20e+07,7.68e+08,stuck,0,0.00e+00,0.00e+00,4.80e-09`,
    `lost,4.00e+01,0.00e+00,single,0,,,`,
    `lost,4.00e+01,0.00e+00,cluster,0,,,`,
    `lost,4.00e+01,0.00e+00,events,0,,,`,
    `lost,4.00e+01,0.00e+00,bits,0,,,`,
    `lost,4.00e+01,0.00e+00,stuck,0,,,`,
  ]
    .map(line => "{line}\n")
    .join("")
  expect_printed(each("--csv", "--csv --counts"), plan, dumps, printed)
}

test "with no fluence, --csv prints just its first line" with scenarios {
  expect_printed("--csv", "test t\nwrite 41\nread a", [("a", "AAAC")], csv_header)
}

test "a name is quoted just if it has a comma or a double quote" {
  expect csv_field("a,b") == `"a,b"` and csv_field(`5" wafer`) == `"5"" wafer"`
  name = each("-", "a b", "a;b", "it's", "#1", "=1", "\u{e9}")
  expect csv_rows(name, Beam { fluence: 1.0 }).starts_with("{name},1.00e+00,0.00e+00,single,0,,,\n")
}

test "a target gives the exposure and the chance pairs their bits" with scenarios {
  plan = "test ions\ntarget 0x0 0x3\nwrite 41\nfluence 2.5e6\nread a.bin\n"
  dumps = [("a.bin", "CAEEAAAA")]
  printed = """
    test ions: 1 write, 1 read
      single in a.bin: 0x0.1 is 1 at bank 0 row 0 column 1, wrong in 1 read
      cluster in a.bin: 2 bits
        0x2.2 is 1 at bank 0 row 2 column 2, wrong in 1 read
        0x3.2 is 1 at bank 0 row 3 column 2, wrong in 1 read
      category  events  bits  differing
      single         1     1          1
      cluster        1     2          2
      stuck          0     0          0
      readout        0     0          0
      total                           3
      fluence 2.50e+06, exposure 8.00e+07, target 0x0 to 0x3
      under beam  count   cm2/bit       low      high
      single          1  1.25e-08  3.16e-10  6.96e-08
      cluster         1  1.25e-08  3.16e-10  6.96e-08
      events          2  2.50e-08  3.03e-09  9.03e-08
      bits            3  3.75e-08         -         -
      stuck           0  0.00e+00  0.00e+00  4.61e-08
      cluster sizes: 1 of 2 bits
      chance pairs: 7.74e-01

    differing bits in all tests: 3

    """

  expect_printed("", plan, dumps, printed)
}

test "a target covers all of its test's fluence, and none of the next test's" with scenarios {
  plan = "test ions\nwrite 41\nfluence 1e6\nread a.bin\nwrite 41\nfluence 2e6\nread b.bin\ntarget 0x4 0x7\ntest protons\nwrite 41\nfluence 3e6\nread c.bin\n"
  dumps = [("a.bin", "AAAACAAI"), ("b.bin", "AAAACAAA"), ("c.bin", "AEAAAAEA")]
  printed = """
    test ions: 2 writes, 2 reads
      category  events  bits  differing
      single         1     1          1
      cluster        0     0          0
      stuck          1     1          2
      readout        0     0          0
      total                           3
      fluence 3.00e+06, exposure 9.60e+07, target 0x4 to 0x7
      under beam  count   cm2/bit       low      high
      single          1  1.04e-08  2.64e-10  5.80e-08
      cluster         0  0.00e+00  0.00e+00  3.84e-08
      events          1  1.04e-08  2.64e-10  5.80e-08
      bits            1  1.04e-08         -         -
      stuck           1  1.04e-08  2.64e-10  5.80e-08
      cluster sizes: none
      chance pairs: 0.00e+00

    test protons: 1 write, 1 read
      category  events  bits  differing
      single         2     2          2
      cluster        0     0          0
      stuck          0     0          0
      readout        0     0          0
      total                           2
      fluence 3.00e+06, exposure 1.92e+08
      under beam  count   cm2/bit       low      high
      single          2  1.04e-08  1.26e-09  3.76e-08
      cluster         0  0.00e+00  0.00e+00  1.92e-08
      events          2  1.04e-08  1.26e-09  3.76e-08
      bits            2  1.04e-08         -         -
      stuck           0  0.00e+00  0.00e+00  1.92e-08
      cluster sizes: none
      chance pairs: 1.27e-01

    differing bits in all tests: 5

    """

  expect_printed("--counts", plan, dumps, printed)
}

test "a run comes off the exposure where it's in the target" with scenarios {
  plan = "test ions\nwrite 41\ntarget 0x0 0x5\nfluence 1e6\nread a.bin\nfluence 2e6\nread b.bin\n"
  dumps = [("a.bin", "CAAAAAAA"), ("b.bin", "CAAAzzzz")]
  printed = """
    test ions: 1 write, 2 reads
      single in a.bin: 0x0.1 is 1 at bank 0 row 0 column 1, wrong in 2 reads
      readout in b.bin: 0x4 to 0x7, 20 bits in 4 bytes
      category  events  bits  differing
      single         1     1          2
      cluster        0     0          0
      stuck          0     0          0
      readout        1    20         20
      total                          22
      fluence 3.00e+06, exposure 1.12e+08, target 0x0 to 0x5
      under beam  count   cm2/bit       low      high
      single          1  8.93e-09  2.26e-10  4.97e-08
      cluster         0  0.00e+00  0.00e+00  3.29e-08
      events          1  8.93e-09  2.26e-10  4.97e-08
      bits            1  8.93e-09         -         -
      stuck           0  0.00e+00  0.00e+00  3.29e-08
      cluster sizes: none
      chance pairs: 0.00e+00

    differing bits in all tests: 22

    """

  expect_printed("--run 3 --gap 1", plan, dumps, printed)
}

test "a target may be one byte, or be hidden by a run" with scenarios {
  plan = "test one byte\ntarget 0x7 0x7\nwrite 41\nfluence 5e5\nread a.bin\ntest hidden\ntarget 0x2 0x3\nwrite 41\nfluence 5e5\nread b.bin\n"
  dumps = [("a.bin", "AAAAAAAC"), ("b.bin", "AzzzzAAA")]
  printed = """
    test,fluence,exposure,kind,count,cross_section,low,high
    one byte,5.00e+05,4.00e+06,single,1,2.50e-07,6.33e-09,1.39e-06
    one byte,5.00e+05,4.00e+06,cluster,0,0.00e+00,0.00e+00,9.22e-07
    one byte,5.00e+05,4.00e+06,events,1,2.50e-07,6.33e-09,1.39e-06
    one byte,5.00e+05,4.00e+06,bits,1,2.50e-07,,
    one byte,5.00e+05,4.00e+06,stuck,0,0.00e+00,0.00e+00,9.22e-07
    hidden,5.00e+05,0.00e+00,single,0,,,
    hidden,5.00e+05,0.00e+00,cluster,0,,,
    hidden,5.00e+05,0.00e+00,events,0,,,
    hidden,5.00e+05,0.00e+00,bits,0,,,
    hidden,5.00e+05,0.00e+00,stuck,0,,,

    """

  expect_printed("--csv --run 3 --gap 1", plan, dumps, printed)
}

test "a target changes no figure if there's no fluence, or if it's the whole memory"
    with scenarios {
  plan = "test no beam\ntarget 0xA 0xb\nwrite 41\nread a.bin\ntest whole\ntarget 0x00 0x1F\nwrite 41\nfluence 1e7\nread b.bin\n"
  dumps = [
    ("a.bin", "AAAAAAAAAAAAAAAAAAAAAAAAAAAAAAAA"),
    ("b.bin", "CAAAAAAAAAAAAAAAAAAAAAAAAAAAAAAE"),
  ]
  printed = """
    test no beam: 1 write, 1 read
      category  events  bits  differing
      single         0     0          0
      cluster        0     0          0
      stuck          0     0          0
      readout        0     0          0
      total                           0

    test whole: 1 write, 1 read
      category  events  bits  differing
      single         2     2          2
      cluster        0     0          0
      stuck          0     0          0
      readout        0     0          0
      total                           2
      fluence 1.00e+07, exposure 2.56e+09, target 0x0 to 0x1f
      under beam  count   cm2/bit       low      high
      single          2  7.81e-10  9.46e-11  2.82e-09
      cluster         0  0.00e+00  0.00e+00  1.44e-09
      events          2  7.81e-10  9.46e-11  2.82e-09
      bits            2  7.81e-10         -         -
      stuck           0  0.00e+00  0.00e+00  1.44e-09
      cluster sizes: none
      chance pairs: 3.14e-02

    differing bits in all tests: 2

    """

  expect_printed("--counts", plan, dumps, printed)
}

test "events outside the target aren't under beam, and nor is a cluster across its edge"
    with scenarios {
  plan = "test t\ntarget 0x2 0x5\nwrite 41\nfluence 1\nread a\nwrite 41\nread b"
  expect byte_rows(plan, [("a", "GIQCAEEa"), ("b", "AIQAAAAA")]).counts_under_beam() == "1 0 1 1 1"
}

test "a stuck bit that was first seen outside a target isn't new to a later test" with scenarios {
  plan = "test t\ntarget 0x0 0x1\nwrite 41\nfluence 1\nread a\ntest u\nwrite 41\nfluence 1\nread b"
  expect byte_rows(plan, [("a", "AAAC"), ("b", "AAAC")]).counts_under_beam()
    == "0 0 0 0 0 0 0 0 0 0"
}

test "a flip that one read misses counts once" with scenarios {
  plan = "test t\nwrite 41\nfluence 7e6\nread a\nread b\nread c\n"
  dumps = [("a", "CAAA"), ("b", "AAAA"), ("c", "CAAA")]
  printed = """
    test t: 1 write, 3 reads
      single in a: 0x0.1 is 1 at bank 0 row 0 column 1, wrong in 2 reads
      category  events  bits  differing
      single         1     1          2
      cluster        0     0          0
      stuck          0     0          0
      readout        0     0          0
      total                           2
      fluence 7.00e+06, exposure 2.24e+08
      under beam  count   cm2/bit       low      high
      single          1  4.46e-09  1.13e-10  2.49e-08
      cluster         0  0.00e+00  0.00e+00  1.65e-08
      events          1  4.46e-09  1.13e-10  2.49e-08
      bits            1  4.46e-09         -         -
      stuck           0  0.00e+00  0.00e+00  1.65e-08
      cluster sizes: none
      chance pairs: 0.00e+00

    differing bits in all tests: 2

    """

  expect_printed("", plan, dumps, printed)
}

test "so does a cluster that several reads miss, whatever fluence came between" with scenarios {
  plan = "test t\nwrite 41\nfluence 7e6\nread a\nfluence 7e6\nread b\nread c\nfluence 7e6\nread d\n"
  dumps = [("a", "CCAAAAAA"), ("b", "AAAAAAAA"), ("c", "AAAAAAAA"), ("d", "CCCAAAAA")]
  printed = """
    test t: 1 write, 4 reads
      single in d: 0x2.1 is 1 at bank 0 row 2 column 1, wrong in 1 read
      cluster in a: 2 bits
        0x0.1 is 1 at bank 0 row 0 column 1, wrong in 2 reads
        0x1.1 is 1 at bank 0 row 1 column 1, wrong in 2 reads
      category  events  bits  differing
      single         1     1          1
      cluster        1     2          4
      stuck          0     0          0
      readout        0     0          0
      total                           5
      fluence 2.10e+07, exposure 1.34e+09
      under beam  count   cm2/bit       low      high
      single          1  7.44e-10  1.88e-11  4.15e-09
      cluster         1  7.44e-10  1.88e-11  4.15e-09
      events          2  1.49e-09  1.80e-10  5.38e-09
      bits            3  2.23e-09         -         -
      stuck           0  0.00e+00  0.00e+00  2.74e-09
      cluster sizes: 1 of 2 bits
      chance pairs: 1.27e-01

    differing bits in all tests: 5

    """

  expect_printed("", plan, dumps, printed)
}

test "a right read is passed over only between two wrong ones under one write" with scenarios {
  plan = "test t\nwrite 41\nread a\nread b\nread c\nwrite 41\nread d\nread e\nread f\n"
  dumps = [
    ("a", "CACACAAA"),
    ("b", "AAAACAAA"),
    ("c", "CAAACACA"),
    ("d", "CACAAACA"),
    ("e", "AAAACAAA"),
    ("f", "AAAACACA"),
  ]
  printed = """
    test t: 2 writes, 6 reads
      single in a: 0x2.1 is 1 at bank 0 row 2 column 1, wrong in 1 read
      single in a: 0x4.1 is 1 at bank 0 row 4 column 1, wrong in 3 reads
      single in d: 0x2.1 is 1 at bank 0 row 2 column 1, wrong in 1 read
      single in e: 0x4.1 is 1 at bank 0 row 4 column 1, wrong in 2 reads
      stuck in a: 0x0.1 is 1 at bank 0 row 0 column 1, wrong in 3 reads
      stuck in c: 0x6.1 is 1 at bank 0 row 6 column 1, wrong in 3 reads
      category  events  bits  differing
      single         4     4          7
      cluster        0     0          0
      stuck          2     2          6
      readout        0     0          0
      total                          13

    differing bits in all tests: 13

    """

  expect_printed("", plan, dumps, printed)
}

test "a stuck bit that the pattern hid counts in the test whose beam stuck it" with scenarios {
  plan = "test t\nwrite 41\nfluence 7e6\nread a\ntest u\nwrite 43\nread b\nwrite 43\nread c\n"
  dumps = [("a", "AAAA"), ("b", "ACCC"), ("c", "ACCC")]
  printed = """
    test t: 1 write, 1 read
      category  events  bits  differing
      single         0     0          0
      cluster        0     0          0
      stuck          0     0          0
      readout        0     0          0
      total                           0
      fluence 7.00e+06, exposure 2.24e+08
      under beam  count   cm2/bit       low      high
      single          0  0.00e+00  0.00e+00  1.65e-08
      cluster         0  0.00e+00  0.00e+00  1.65e-08
      events          0  0.00e+00  0.00e+00  1.65e-08
      bits            0  0.00e+00         -         -
      stuck           1  4.46e-09  1.13e-10  2.49e-08
      cluster sizes: none
      chance pairs: 0.00e+00

    test u: 2 writes, 2 reads
      stuck in b: 0x0.1 is 0 at bank 0 row 0 column 1, wrong in 2 reads
      category  events  bits  differing
      single         0     0          0
      cluster        0     0          0
      stuck          1     1          2
      readout        0     0          0
      total                           2

    differing bits in all tests: 2

    """

  expect_printed("", plan, dumps, printed)
}

test "but not if it was there before the beam, or worked after it" with scenarios {
  plan = "test bench\nwrite 43\nread z\ntest t\nwrite 41\nfluence 7e6\nread a\nwrite 43\nread b\nwrite 43\nread c\n"
  dumps = [("z", "ACCCCCCC"), ("a", "AAAAAAAA"), ("b", "ACACGCCC"), ("c", "ACACGCCC")]
  printed = """
    test bench: 1 write, 1 read
      stuck in z: 0x0.1 is 0 at bank 0 row 0 column 1, wrong in 1 read
      category  events  bits  differing
      single         0     0          0
      cluster        0     0          0
      stuck          1     1          1
      readout        0     0          0
      total                           1

    test t: 3 writes, 3 reads
      stuck in b: 0x0.1 is 0 at bank 0 row 0 column 1, wrong in 2 reads
      stuck in b: 0x2.1 is 0 at bank 0 row 2 column 1, wrong in 2 reads
      stuck in b: 0x4.2 is 1 at bank 0 row 4 column 2, wrong in 2 reads
      category  events  bits  differing
      single         0     0          0
      cluster        0     0          0
      stuck          3     3          6
      readout        0     0          0
      total                           6
      fluence 7.00e+06, exposure 4.48e+08
      under beam  count   cm2/bit       low      high
      single          0  0.00e+00  0.00e+00  8.23e-09
      cluster         0  0.00e+00  0.00e+00  8.23e-09
      events          0  0.00e+00  0.00e+00  8.23e-09
      bits            0  0.00e+00         -         -
      stuck           1  2.23e-09  5.65e-11  1.24e-08
      cluster sizes: none
      chance pairs: 0.00e+00

    differing bits in all tests: 7

    """

  expect_printed("", plan, dumps, printed)
}

test "it counts in the latest test whose target has it" with scenarios {
  plan = "test wide\ntarget 0x0 0x6\nwrite 41\nfluence 3e9\nread a\ntest narrow\ntarget 0x0 0x1\nwrite 41\nfluence 9e3\nread b\ntest aside\ntarget 0x2 0x3\nwrite 43\nfluence 7e6\nread c\nwrite 43\nread d\n"
  dumps = [("a", "AAAAAAAA"), ("b", "AAAAAAAA"), ("c", "ACACACAA"), ("d", "ACACACAA")]
  printed = """
    test,fluence,exposure,kind,count,cross_section,low,high
    wide,3.00e+09,1.68e+11,single,0,0.00e+00,0.00e+00,2.20e-11
    wide,3.00e+09,1.68e+11,cluster,0,0.00e+00,0.00e+00,2.20e-11
    wide,3.00e+09,1.68e+11,events,0,0.00e+00,0.00e+00,2.20e-11
    wide,3.00e+09,1.68e+11,bits,0,0.00e+00,,
    wide,3.00e+09,1.68e+11,stuck,2,1.19e-11,1.44e-12,4.30e-11
    narrow,9.00e+03,1.44e+05,single,0,0.00e+00,0.00e+00,2.56e-05
    narrow,9.00e+03,1.44e+05,cluster,0,0.00e+00,0.00e+00,2.56e-05
    narrow,9.00e+03,1.44e+05,events,0,0.00e+00,0.00e+00,2.56e-05
    narrow,9.00e+03,1.44e+05,bits,0,0.00e+00,,
    narrow,9.00e+03,1.44e+05,stuck,1,6.94e-06,1.76e-07,3.87e-05
    aside,7.00e+06,1.12e+08,single,0,0.00e+00,0.00e+00,3.29e-08
    aside,7.00e+06,1.12e+08,cluster,0,0.00e+00,0.00e+00,3.29e-08
    aside,7.00e+06,1.12e+08,events,0,0.00e+00,0.00e+00,3.29e-08
    aside,7.00e+06,1.12e+08,bits,0,0.00e+00,,
    aside,7.00e+06,1.12e+08,stuck,1,8.93e-09,2.26e-10,4.97e-08

    """

  expect_printed("--csv", plan, dumps, printed)
}

test "it doesn't count in a test whose runs hid it" with scenarios {
  plan = "test one\nwrite 41\nfluence 7e6\nread a\ntest two\nwrite 41\nfluence 3e6\nread b\ntest after\nwrite 43\nread c\nwrite 43\nread d\n"
  dumps = [("a", "AAAAAzzz"), ("b", "zzzAAzzz"), ("c", "ACACACAC"), ("d", "ACACACAC")]
  printed = """
    test,fluence,exposure,kind,count,cross_section,low,high
    one,7.00e+06,2.80e+08,single,0,0.00e+00,0.00e+00,1.32e-08
    one,7.00e+06,2.80e+08,cluster,0,0.00e+00,0.00e+00,1.32e-08
    one,7.00e+06,2.80e+08,events,0,0.00e+00,0.00e+00,1.32e-08
    one,7.00e+06,2.80e+08,bits,0,0.00e+00,,
    one,7.00e+06,2.80e+08,stuck,2,7.14e-09,8.65e-10,2.58e-08
    two,3.00e+06,4.80e+07,single,0,0.00e+00,0.00e+00,7.69e-08
    two,3.00e+06,4.80e+07,cluster,0,0.00e+00,0.00e+00,7.69e-08
    two,3.00e+06,4.80e+07,events,0,0.00e+00,0.00e+00,7.69e-08
    two,3.00e+06,4.80e+07,bits,0,0.00e+00,,
    two,3.00e+06,4.80e+07,stuck,1,2.08e-08,5.27e-10,1.16e-07

    """

  expect_printed("--csv --run 3 --gap 0", plan, dumps, printed)
}

test "nor under fluence that no read followed" with scenarios {
  plan = "test one\nwrite 41\nfluence 7e6\nread a\ntest unread\nwrite 41\nread b\nfluence 3e9\ntest after\nwrite-file p\nread c\nwrite 43\nread d\n"
  dumps = [("a", "AAAA"), ("b", "AAAA"), ("p", "CCAA"), ("c", "ACAA"), ("d", "ACAC")]
  printed = """
    test,fluence,exposure,kind,count,cross_section,low,high
    one,7.00e+06,2.24e+08,single,0,0.00e+00,0.00e+00,1.65e-08
    one,7.00e+06,2.24e+08,cluster,0,0.00e+00,0.00e+00,1.65e-08
    one,7.00e+06,2.24e+08,events,0,0.00e+00,0.00e+00,1.65e-08
    one,7.00e+06,2.24e+08,bits,0,0.00e+00,,
    one,7.00e+06,2.24e+08,stuck,1,4.46e-09,1.13e-10,2.49e-08
    unread,3.00e+09,0.00e+00,single,0,,,
    unread,3.00e+09,0.00e+00,cluster,0,,,
    unread,3.00e+09,0.00e+00,events,0,,,
    unread,3.00e+09,0.00e+00,bits,0,,,
    unread,3.00e+09,0.00e+00,stuck,0,,,

    """

  expect_printed("--csv", plan, dumps, printed)
}

// Some cells of a byte, and the values that they stick at.
data Damage { cells: u8, values: u8 }

fn Damage.read(self, written: u8) -> u8 { (written & ~@cells) | (@values & @cells) }

data Session { pattern: u8, flips: u8, damage: Damage }

fn add_read(edit folder: Folder, byte: u8) {
  name = "{folder.files.size}"
  folder.plan.add("read {name}\n")
  folder.files.push((name, [byte]))
}

fn add_check(edit folder: Folder, pattern: u8, damage: Damage) {
  for written in [~pattern, pattern, ~pattern] {
    folder.plan.add("write {written.hex(2)}\n")
    add_read(edit folder, damage.read(written))
  }
}

test "if the inverse, the pattern and the inverse follow each test, it counts just what it stuck" (
  defects: Damage,
  sessions: [Session; 3],
) with scenarios {
  var folder = Folder { map: "size 1\nbank b2..b0\nrow\ncolumn\n", plan: "test bench\n" }
  var damage = defects, counts = List<Text>()
  add_check(edit folder, sessions[0].pattern, damage)
  for i, session in sessions {
    folder.plan.add("test {i}\nwrite {session.pattern.hex(2)}\n")
    add_read(edit folder, damage.read(session.pattern))
    stuck = session.damage.cells & ~damage.cells
    damage = Damage { cells: damage.cells | stuck, values: damage.read(session.damage.values) }
    folder.plan.add("fluence 1\n")
    add_read(edit folder, damage.read(session.pattern ^ session.flips))
    add_check(edit folder, session.pattern, damage)
    flips = (session.flips & ~damage.cells).count_ones()
    counts.push("{flips} 0 {flips} {flips} {stuck.count_ones()}")
  }

  expect folder.counts_under_beam() == counts.join(" ")
}

test "going back stops at a read in which the cell was wrong with the other value" with scenarios {
  (middle, stuck) = each(("CCCC", 1), ("ACCC", 0))
  plan = "test t\nwrite 43\nfluence 1\nread a\ntest u\nwrite 43\nread b\nread c\nwrite 41\nread d\nwrite 41\nread e"
  dumps = [("a", "CCCC"), ("b", middle), ("c", "CCCC"), ("d", "CAAA"), ("e", "CAAA")]
  expect byte_rows(plan, dumps).counts_under_beam() == "0 0 0 0 {stuck}"
}

test "a cell that's seen to flip back may have stuck then" with scenarios {
  plan = "test t\nwrite 43\nread a\nfluence 1\nread b\nwrite 41\nread c\nwrite 41\nread d"
  dumps = [("a", "ACCC"), ("b", "CCCC"), ("c", "CAAA"), ("d", "CAAA")]
  expect byte_rows(plan, dumps).counts_under_beam() == "0 0 0 0 1"
}
