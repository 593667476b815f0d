import server/scenarios
import ./helpers { byte_rows, expect_printed }

test "a target gives the exposure and the chance pairs their bits" with scenarios {
  plan = "test ions\ntarget 0x0 0x3\nwrite 41\nfluence 2.5e6\nread a.bin\n"
  dumps = [("a.bin", "CAEEAAAA")]
  printed = """
    test ions: 1 write, 1 read
      single in a.bin: 0x0.1 is 1 at bank 0 row 0 column 1, wrong in 1 read
      cluster in a.bin: 2 bits
        0x2.2 is 1 at bank 0 row 2 column 2, wrong in 1 read
        0x3.2 is 1 at bank 0 row 3 column 2, wrong in 1 read
      category  events  bits  differing
      single         1     1          1
      cluster        1     2          2
      stuck          0     0          0
      readout        0     0          0
      total                           3
      fluence 2.50e+06, exposure 8.00e+07, target 0x0 to 0x3
      under beam  count   cm2/bit       low      high
      single          1  1.25e-08  3.16e-10  6.96e-08
      cluster         1  1.25e-08  3.16e-10  6.96e-08
      events          2  2.50e-08  3.03e-09  9.03e-08
      bits            3  3.75e-08         -         -
      stuck           0  0.00e+00  0.00e+00  4.61e-08
      cluster sizes: 1 of 2 bits
      chance pairs: 7.74e-01

    differing bits in all tests: 3

    """

  expect_printed("", plan, dumps, printed)
}

test "a target covers all of its test's fluence, and none of the next test's" with scenarios {
  plan = "test ions\nwrite 41\nfluence 1e6\nread a.bin\nwrite 41\nfluence 2e6\nread b.bin\ntarget 0x4 0x7\ntest protons\nwrite 41\nfluence 3e6\nread c.bin\n"
  dumps = [("a.bin", "AAAACAAI"), ("b.bin", "AAAACAAA"), ("c.bin", "AEAAAAEA")]
  printed = """
    test ions: 2 writes, 2 reads
      category  events  bits  differing
      single         1     1          1
      cluster        0     0          0
      stuck          1     1          2
      readout        0     0          0
      total                           3
      fluence 3.00e+06, exposure 9.60e+07, target 0x4 to 0x7
      under beam  count   cm2/bit       low      high
      single          1  1.04e-08  2.64e-10  5.80e-08
      cluster         0  0.00e+00  0.00e+00  3.84e-08
      events          1  1.04e-08  2.64e-10  5.80e-08
      bits            1  1.04e-08         -         -
      stuck           1  1.04e-08  2.64e-10  5.80e-08
      cluster sizes: none
      chance pairs: 0.00e+00

    test protons: 1 write, 1 read
      category  events  bits  differing
      single         2     2          2
      cluster        0     0          0
      stuck          0     0          0
      readout        0     0          0
      total                           2
      fluence 3.00e+06, exposure 1.92e+08
      under beam  count   cm2/bit       low      high
      single          2  1.04e-08  1.26e-09  3.76e-08
      cluster         0  0.00e+00  0.00e+00  1.92e-08
      events          2  1.04e-08  1.26e-09  3.76e-08
      bits            2  1.04e-08         -         -
      stuck           0  0.00e+00  0.00e+00  1.92e-08
      cluster sizes: none
      chance pairs: 1.27e-01

    differing bits in all tests: 5

    """

  expect_printed("--counts", plan, dumps, printed)
}

test "a run comes off the exposure where it's in the target" with scenarios {
  plan = "test ions\nwrite 41\ntarget 0x0 0x5\nfluence 1e6\nread a.bin\nfluence 2e6\nread b.bin\n"
  dumps = [("a.bin", "CAAAAAAA"), ("b.bin", "CAAAzzzz")]
  printed = """
    test ions: 1 write, 2 reads
      single in a.bin: 0x0.1 is 1 at bank 0 row 0 column 1, wrong in 2 reads
      readout in b.bin: 0x4 to 0x7, 20 bits in 4 bytes
      category  events  bits  differing
      single         1     1          2
      cluster        0     0          0
      stuck          0     0          0
      readout        1    20         20
      total                          22
      fluence 3.00e+06, exposure 1.12e+08, target 0x0 to 0x5
      under beam  count   cm2/bit       low      high
      single          1  8.93e-09  2.26e-10  4.97e-08
      cluster         0  0.00e+00  0.00e+00  3.29e-08
      events          1  8.93e-09  2.26e-10  4.97e-08
      bits            1  8.93e-09         -         -
      stuck           0  0.00e+00  0.00e+00  3.29e-08
      cluster sizes: none
      chance pairs: 0.00e+00

    differing bits in all tests: 22

    """

  expect_printed("--run 3 --gap 1", plan, dumps, printed)
}

test "a target may be one byte, or be hidden by a run" with scenarios {
  plan = "test one byte\ntarget 0x7 0x7\nwrite 41\nfluence 5e5\nread a.bin\ntest hidden\ntarget 0x2 0x3\nwrite 41\nfluence 5e5\nread b.bin\n"
  dumps = [("a.bin", "AAAAAAAC"), ("b.bin", "AzzzzAAA")]
  printed = """
    test,fluence,exposure,kind,count,cross_section,low,high
    one byte,5.00e+05,4.00e+06,single,1,2.50e-07,6.33e-09,1.39e-06
    one byte,5.00e+05,4.00e+06,cluster,0,0.00e+00,0.00e+00,9.22e-07
    one byte,5.00e+05,4.00e+06,events,1,2.50e-07,6.33e-09,1.39e-06
    one byte,5.00e+05,4.00e+06,bits,1,2.50e-07,,
    one byte,5.00e+05,4.00e+06,stuck,0,0.00e+00,0.00e+00,9.22e-07
    hidden,5.00e+05,0.00e+00,single,0,,,
    hidden,5.00e+05,0.00e+00,cluster,0,,,
    hidden,5.00e+05,0.00e+00,events,0,,,
    hidden,5.00e+05,0.00e+00,bits,0,,,
    hidden,5.00e+05,0.00e+00,stuck,0,,,

    """

  expect_printed("--csv --run 3 --gap 1", plan, dumps, printed)
}

test "a target changes no figure if there's no fluence, or if it's the whole memory"
    with scenarios {
  plan = "test no beam\ntarget 0xA 0xb\nwrite 41\nread a.bin\ntest whole\ntarget 0x00 0x1F\nwrite 41\nfluence 1e7\nread b.bin\n"
  dumps = [
    ("a.bin", "AAAAAAAAAAAAAAAAAAAAAAAAAAAAAAAA"),
    ("b.bin", "CAAAAAAAAAAAAAAAAAAAAAAAAAAAAAAE"),
  ]
  printed = """
    test no beam: 1 write, 1 read
      category  events  bits  differing
      single         0     0          0
      cluster        0     0          0
      stuck          0     0          0
      readout        0     0          0
      total                           0

    test whole: 1 write, 1 read
      category  events  bits  differing
      single         2     2          2
      cluster        0     0          0
      stuck          0     0          0
      readout        0     0          0
      total                           2
      fluence 1.00e+07, exposure 2.56e+09, target 0x0 to 0x1f
      under beam  count   cm2/bit       low      high
      single          2  7.81e-10  9.46e-11  2.82e-09
      cluster         0  0.00e+00  0.00e+00  1.44e-09
      events          2  7.81e-10  9.46e-11  2.82e-09
      bits            2  7.81e-10         -         -
      stuck           0  0.00e+00  0.00e+00  1.44e-09
      cluster sizes: none
      chance pairs: 3.14e-02

    differing bits in all tests: 2

    """

  expect_printed("--counts", plan, dumps, printed)
}

test "events outside the target aren't under beam, and nor is a cluster across its edge"
    with scenarios {
  plan = "test t\ntarget 0x2 0x5\nwrite 41\nfluence 1\nread a\nwrite 41\nread b"
  expect byte_rows(plan, [("a", "GIQCAEEa"), ("b", "AIQAAAAA")]).counts_under_beam() == "1 0 1 1 1"
}

test "stuck bits and clusters outside the target are listed, and aren't under beam" with scenarios {
  plan = "test edge\ntarget 0x2 0x9\nwrite 41\nfluence 7e6\nread a\nwrite 41\nread b\n"
  dumps = [("a", "ACCAACCCAAAACACA"), ("b", "AAAAAACAAAAAAACA")]
  printed = """
    test edge: 2 writes, 2 reads
      single in a: 0x5.1 is 1 at bank 0 row 5 column 1, wrong in 1 read
      single in a: 0x7.1 is 1 at bank 0 row 7 column 1, wrong in 1 read
      single in a: 0xc.1 is 1 at bank 0 row 12 column 1, wrong in 1 read
      cluster in a: 2 bits
        0x1.1 is 1 at bank 0 row 1 column 1, wrong in 1 read
        0x2.1 is 1 at bank 0 row 2 column 1, wrong in 1 read
      stuck in a: 0x6.1 is 1 at bank 0 row 6 column 1, wrong in 2 reads
      stuck in a: 0xe.1 is 1 at bank 0 row 14 column 1, wrong in 2 reads
      category  events  bits  differing
      single         3     3          3
      cluster        1     2          2
      stuck          2     2          4
      readout        0     0          0
      total                           9
      fluence 7.00e+06, exposure 4.48e+08, target 0x2 to 0x9
      under beam  count   cm2/bit       low      high
      single          2  4.46e-09  5.41e-10  1.61e-08
      cluster         0  0.00e+00  0.00e+00  8.23e-09
      events          2  4.46e-09  5.41e-10  1.61e-08
      bits            2  4.46e-09         -         -
      stuck           1  2.23e-09  5.65e-11  1.24e-08
      cluster sizes: none
      chance pairs: 1.27e-01

    differing bits in all tests: 9

    """

  expect_printed("", plan, dumps, printed)
}
