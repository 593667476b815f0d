import server/scenarios
import ./helpers { byte_rows, expect_printed }

test "a test with fluence gets its cross-sections after its total" with scenarios {
  plan =
    "test argon\nwrite 41\nfluence 1e6\nread a.bin\nfluence 1500000\nfluence 5.0E+05\nread b.bin\n"
  dumps = [("a.bin", "ACAAGCAAAAAAAAAA"), ("b.bin", "ACAAGCAAAIAAQQAA")]
  printed = """
    test argon: 1 write, 2 reads
      single in a.bin: 0x1.1 is 1 at bank 0 row 1 column 1, wrong in 2 reads
      single in b.bin: 0x9.3 is 1 at bank 0 row 9 column 3, wrong in 1 read
      cluster in a.bin: 3 bits
        0x4.1 is 1 at bank 0 row 4 column 1, wrong in 2 reads
        0x4.2 is 1 at bank 0 row 4 column 2, wrong in 2 reads
        0x5.1 is 1 at bank 0 row 5 column 1, wrong in 2 reads
      cluster in b.bin: 2 bits
        0xc.4 is 1 at bank 0 row 12 column 4, wrong in 1 read
        0xd.4 is 1 at bank 0 row 13 column 4, wrong in 1 read
      category  events  bits  differing
      single         2     2          3
      cluster        2     5          8
      stuck          0     0          0
      readout        0     0          0
      total                          11
      fluence 3.00e+06, exposure 3.84e+08
      under beam  count   cm2/bit       low      high
      single          2  5.21e-09  6.31e-10  1.88e-08
      cluster         2  5.21e-09  6.31e-10  1.88e-08
      events          4  1.04e-08  2.84e-09  2.67e-08
      bits            7  1.82e-08         -         -
      stuck           0  0.00e+00  0.00e+00  9.61e-09
      cluster sizes: 1 of 2 bits, 1 of 3 bits
      chance pairs: 5.67e-01

    differing bits in all tests: 11

    """

  expect_printed("", plan, dumps, printed)
}

test "events with no beam don't count, and nor does fluence that no read follows" with scenarios {
  plan = "test bench\nwrite 41\nread z.bin\ntest protons\nwrite 41\nread a.bin\nfluence 7e9\nread b.bin\nfluence 2e9\nwrite 41\nread c.bin\n"
  dumps = [
    ("z.bin", "AAAAAAAA"),
    ("a.bin", "CAAAAAAA"),
    ("b.bin", "CAAAAEAA"),
    ("c.bin", "AAAIAAAA"),
  ]
  printed = """
    test bench: 1 write, 1 read
      category  events  bits  differing
      single         0     0          0
      cluster        0     0          0
      stuck          0     0          0
      readout        0     0          0
      total                           0

    test protons: 2 writes, 3 reads
      category  events  bits  differing
      single         3     3          4
      cluster        0     0          0
      stuck          0     0          0
      readout        0     0          0
      total                           4
      fluence 9.00e+09, exposure 4.48e+11
      under beam  count   cm2/bit       low      high
      single          1  2.23e-12  5.65e-14  1.24e-11
      cluster         0  0.00e+00  0.00e+00  8.23e-12
      events          1  2.23e-12  5.65e-14  1.24e-11
      bits            1  2.23e-12         -         -
      stuck           0  0.00e+00  0.00e+00  8.23e-12
      cluster sizes: none
      chance pairs: 0.00e+00

    differing bits in all tests: 4

    """

  expect_printed("--counts", plan, dumps, printed)
}

test "the exposure leaves out what runs hid from every later read" with scenarios {
  plan = "test iron\nwrite 41\nfluence 1000\nread a.bin\nfluence 300\nread b.bin\n"
  dumps = [("a.bin", "zzzzzzAAAAAAAAAA"), ("b.bin", "CAAAzzAzzAAAAAAA")]
  printed = """
    test iron: 1 write, 2 reads
      single in b.bin: 0x0.1 is 1 at bank 0 row 0 column 1, wrong in 1 read
      readout in a.bin: 0x0 to 0x5, 30 bits in 6 bytes
      readout in b.bin: 0x4 to 0x8, 20 bits in 4 bytes
      category  events  bits  differing
      single         1     1          1
      cluster        0     0          0
      stuck          0     0          0
      readout        2    50         50
      total                          51
      fluence 1.30e+03, exposure 1.38e+05
      under beam  count   cm2/bit       low      high
      single          1  7.23e-06  1.83e-07  4.03e-05
      cluster         0  0.00e+00  0.00e+00  2.67e-05
      events          1  7.23e-06  1.83e-07  4.03e-05
      bits            1  7.23e-06         -         -
      stuck           0  0.00e+00  0.00e+00  2.67e-05
      cluster sizes: none
      chance pairs: 0.00e+00

    differing bits in all tests: 51

    """

  expect_printed("--run 3 --gap 1", plan, dumps, printed)
}

test "no exposure gives no cross-sections, and a wide reach makes every pair neighbors"
    with scenarios {
  plan =
    "test blind\nwrite 41\nread a.bin\nfluence 0.75\ntest wide\nwrite 41\nfluence 11\nread b.bin\n"
  dumps = [("a.bin", "ACAAAAAA"), ("b.bin", "AAEAAIAQ")]
  printed = """
    test blind: 1 write, 1 read
      category  events  bits  differing
      single         1     1          1
      cluster        0     0          0
      stuck          0     0          0
      readout        0     0          0
      total                           1
      fluence 7.50e-01, exposure 0.00e+00
      under beam  count  cm2/bit  low  high
      single          0        -    -     -
      cluster         0        -    -     -
      events          0        -    -     -
      bits            0        -    -     -
      stuck           0        -    -     -
      cluster sizes: none
      chance pairs: 0.00e+00

    test wide: 1 write, 1 read
      category  events  bits  differing
      single         0     0          0
      cluster        1     3          3
      stuck          0     0          0
      readout        0     0          0
      total                           3
      fluence 1.10e+01, exposure 7.04e+02
      under beam  count   cm2/bit       low      high
      single          0  0.00e+00  0.00e+00  5.24e-03
      cluster         1  1.42e-03  3.60e-05  7.91e-03
      events          1  1.42e-03  3.60e-05  7.91e-03
      bits            3  4.26e-03         -         -
      stuck           0  0.00e+00  0.00e+00  5.24e-03
      cluster sizes: 1 of 3 bits
      chance pairs: 3.00e+00

    differing bits in all tests: 4

    """

  expect_printed("--counts --reach 9", plan, dumps, printed)
}

test "--csv has five rows for each test with fluence, with or without --counts" with scenarios {
  plan = "test bench\nwrite 41\nread z.bin\ntest Xe, \"hot\"\nwrite 41\nfluence 1.2e7\nread a.bin\ntest lost\nwrite 41\nread b.bin\nfluence 40\n"
  dumps = [("z.bin", "AAAAAAAA"), ("a.bin", "CCAAAIAA"), ("b.bin", "AAAAAAAA")]
  printed = [
    `test,fluence,exposure,kind,count,cross_section,low,high`,
    `"Xe, ""hot""",1.20e+07,7.68e+08,single,1,1.30e-09,3.30e-11,7.25e-09`,
    `"Xe, ""hot""",1.20e+07,7.68e+08,cluster,1,1.30e-09,3.30e-11,7.25e-09`,
    `"Xe, ""hot""",1.20e+07,7.68e+08,events,2,2.60e-09,3.15e-10,9.41e-09`,
    `"Xe, ""hot""",1.20e+07,7.68e+08,bits,3,3.91e-09,,`,
    `"Xe, ""hot""",1.20e+07,7.68e+08,stuck,0,0.00e+00,0.00e+00,4.80e-09`,
    `lost,4.00e+01,0.00e+00,single,0,,,`,
    `lost,4.00e+01,0.00e+00,cluster,0,,,`,
    `lost,4.00e+01,0.00e+00,events,0,,,`,
    `lost,4.00e+01,0.00e+00,bits,0,,,`,
    `lost,4.00e+01,0.00e+00,stuck,0,,,`,
  ]
    .map(line => "{line}\n")
    .join("")
  expect_printed(each("--csv", "--csv --counts"), plan, dumps, printed)
}

test "with no fluence, --csv prints just its first line" with scenarios {
  expect_printed("--csv", "test t\nwrite 41\nread a", [("a", "AAAC")], csv_header)
}

test "a name is quoted just if it has a comma or a double quote" {
  expect csv_field("a,b") == `"a,b"` and csv_field(`5" wafer`) == `"5"" wafer"`
  name = each("-", "a b", "a;b", "it's", "#1", "=1", "\u{e9}")
  expect csv_rows(name, Beam { fluence: 1.0 }).starts_with("{name},1.00e+00,0.00e+00,single,0,,,\n")
}

test "a target gives the exposure and the chance pairs their bits" with scenarios {
  plan = "test ions\ntarget 0x0 0x3\nwrite 41\nfluence 2.5e6\nread a.bin\n"
  dumps = [("a.bin", "CAEEAAAA")]
  printed = """
    test ions: 1 write, 1 read
      single in a.bin: 0x0.1 is 1 at bank 0 row 0 column 1, wrong in 1 read
      cluster in a.bin: 2 bits
        0x2.2 is 1 at bank 0 row 2 column 2, wrong in 1 read
        0x3.2 is 1 at bank 0 row 3 column 2, wrong in 1 read
      category  events  bits  differing
      single         1     1          1
      cluster        1     2          2
      stuck          0     0          0
      readout        0     0          0
      total                           3
      fluence 2.50e+06, exposure 8.00e+07, target 0x0 to 0x3
      under beam  count   cm2/bit       low      high
      single          1  1.25e-08  3.16e-10  6.96e-08
      cluster         1  1.25e-08  3.16e-10  6.96e-08
      events          2  2.50e-08  3.03e-09  9.03e-08
      bits            3  3.75e-08         -         -
      stuck           0  0.00e+00  0.00e+00  4.61e-08
      cluster sizes: 1 of 2 bits
      chance pairs: 7.74e-01

    differing bits in all tests: 3

    """

  expect_printed("", plan, dumps, printed)
}

test "a target covers all of its test's fluence, and none of the next test's" with scenarios {
  plan = "test ions\nwrite 41\nfluence 1e6\nread a.bin\nwrite 41\nfluence 2e6\nread b.bin\ntarget 0x4 0x7\ntest protons\nwrite 41\nfluence 3e6\nread c.bin\n"
  dumps = [("a.bin", "AAAACAAI"), ("b.bin", "AAAACAAA"), ("c.bin", "AEAAAAEA")]
  printed = """
    test ions: 2 writes, 2 reads
      category  events  bits  differing
      single         1     1          1
      cluster        0     0          0
      stuck          1     1          2
      readout        0     0          0
      total                           3
      fluence 3.00e+06, exposure 9.60e+07, target 0x4 to 0x7
      under beam  count   cm2/bit       low      high
      single          1  1.04e-08  2.64e-10  5.80e-08
      cluster         0  0.00e+00  0.00e+00  3.84e-08
      events          1  1.04e-08  2.64e-10  5.80e-08
      bits            1  1.04e-08         -         -
      stuck           1  1.04e-08  2.64e-10  5.80e-08
      cluster sizes: none
      chance pairs: 0.00e+00

    test protons: 1 write, 1 read
      category  events  bits  differing
      single         2     2          2
      cluster        0     0          0
      stuck          0     0          0
      readout        0     0          0
      total                           2
      fluence 3.00e+06, exposure 1.92e+08
      under beam  count   cm2/bit       low      high
      single          2  1.04e-08  1.26e-09  3.76e-08
      cluster         0  0.00e+00  0.00e+00  1.92e-08
      events          2  1.04e-08  1.26e-09  3.76e-08
      bits            2  1.04e-08         -         -
      stuck           0  0.00e+00  0.00e+00  1.92e-08
      cluster sizes: none
      chance pairs: 1.27e-01

    differing bits in all tests: 5

    """

  expect_printed("--counts", plan, dumps, printed)
}

test "a run comes off the exposure where it's in the target" with scenarios {
  plan = "test ions\nwrite 41\ntarget 0x0 0x5\nfluence 1e6\nread a.bin\nfluence 2e6\nread b.bin\n"
  dumps = [("a.bin", "CAAAAAAA"), ("b.bin", "CAAAzzzz")]
  printed = """
    test ions: 1 write, 2 reads
      single in a.bin: 0x0.1 is 1 at bank 0 row 0 column 1, wrong in 2 reads
      readout in b.bin: 0x4 to 0x7, 20 bits in 4 bytes
      category  events  bits  differing
      single         1     1          2
      cluster        0     0          0
      stuck          0     0          0
      readout        1    20         20
      total                          22
      fluence 3.00e+06, exposure 1.12e+08, target 0x0 to 0x5
      under beam  count   cm2/bit       low      high
      single          1  8.93e-09  2.26e-10  4.97e-08
      cluster         0  0.00e+00  0.00e+00  3.29e-08
      events          1  8.93e-09  2.26e-10  4.97e-08
      bits            1  8.93e-09         -         -
      stuck           0  0.00e+00  0.00e+00  3.29e-08
      cluster sizes: none
      chance pairs: 0.00e+00

    differing bits in all tests: 22

    """

  expect_printed("--run 3 --gap 1", plan, dumps, printed)
}

test "a target may be one byte, or be hidden by a run" with scenarios {
  plan = "test one byte\ntarget 0x7 0x7\nwrite 41\nfluence 5e5\nread a.bin\ntest hidden\ntarget 0x2 0x3\nwrite 41\nfluence 5e5\nread b.bin\n"
  dumps = [("a.bin", "AAAAAAAC"), ("b.bin", "AzzzzAAA")]
  printed = """
    test,fluence,exposure,kind,count,cross_section,low,high
    one byte,5.00e+05,4.00e+06,single,1,2.50e-07,6.33e-09,1.39e-06
    one byte,5.00e+05,4.00e+06,cluster,0,0.00e+00,0.00e+00,9.22e-07
    one byte,5.00e+05,4.00e+06,events,1,2.50e-07,6.33e-09,1.39e-06
    one byte,5.00e+05,4.00e+06,bits,1,2.50e-07,,
    one byte,5.00e+05,4.00e+06,stuck,0,0.00e+00,0.00e+00,9.22e-07
    hidden,5.00e+05,0.00e+00,single,0,,,
    hidden,5.00e+05,0.00e+00,cluster,0,,,
    hidden,5.00e+05,0.00e+00,events,0,,,
    hidden,5.00e+05,0.00e+00,bits,0,,,
    hidden,5.00e+05,0.00e+00,stuck,0,,,

    """

  expect_printed("--csv --run 3 --gap 1", plan, dumps, printed)
}

test "a target changes no figure if there's no fluence, or if it's the whole memory"
    with scenarios {
  plan = "test no beam\ntarget 0xA 0xb\nwrite 41\nread a.bin\ntest whole\ntarget 0x00 0x1F\nwrite 41\nfluence 1e7\nread b.bin\n"
  dumps = [
    ("a.bin", "AAAAAAAAAAAAAAAAAAAAAAAAAAAAAAAA"),
    ("b.bin", "CAAAAAAAAAAAAAAAAAAAAAAAAAAAAAAE"),
  ]
  printed = """
    test no beam: 1 write, 1 read
      category  events  bits  differing
      single         0     0          0
      cluster        0     0          0
      stuck          0     0          0
      readout        0     0          0
      total                           0

    test whole: 1 write, 1 read
      category  events  bits  differing
      single         2     2          2
      cluster        0     0          0
      stuck          0     0          0
      readout        0     0          0
      total                           2
      fluence 1.00e+07, exposure 2.56e+09, target 0x0 to 0x1f
      under beam  count   cm2/bit       low      high
      single          2  7.81e-10  9.46e-11  2.82e-09
      cluster         0  0.00e+00  0.00e+00  1.44e-09
      events          2  7.81e-10  9.46e-11  2.82e-09
      bits            2  7.81e-10         -         -
      stuck           0  0.00e+00  0.00e+00  1.44e-09
      cluster sizes: none
      chance pairs: 3.14e-02

    differing bits in all tests: 2

    """

  expect_printed("--counts", plan, dumps, printed)
}

test "events outside the target aren't under beam, and nor is a cluster across its edge"
    with scenarios {
  plan = "test t\ntarget 0x2 0x5\nwrite 41\nfluence 1\nread a\nwrite 41\nread b"
  expect byte_rows(plan, [("a", "GIQCAEEa"), ("b", "AIQAAAAA")]).counts_under_beam() == "1 0 1 1 1"
}
