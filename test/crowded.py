#!/usr/bin/env python3
# Plants thousands of events of every category in one read, so that each list takes many blocks and
# batches, and checks every line. The counts vary, so the report's last round of batches does too.
from harness import report, save, save_map

ROW = 64
PLAN = "test crowded\nwrite 00\nread a\nwrite 00\nread b\n"


def flipped(rows, columns):
    """Returns a dump with bit 0 set in these columns of every other row."""
    return bytes(column in columns for column in range(2 * ROW)) * len(rows)


def describe(row, column, reads):
    return f"{row * ROW + column:#x}.0 is 1 at bank 0 row {row} column {column}, wrong in {reads}"


for count in range(3000, 8000, 500):
    rows, size = range(0, 2 * count, 2), 2 * count * ROW
    save_map(size, f"a{(size - 1).bit_length() - 1}..a6", "b2..b0 a5..a0")
    save("a", flipped(rows, [0, 10, 11, 20, *range(30, 46)]))
    save("b", flipped(rows, [20]))

    expected = ["test crowded: 2 writes, 2 reads"]
    expected += [f"single in a: {describe(row, 0, '1 read')}" for row in rows]
    for row in rows:
        expected += ["cluster in a: 2 bits", describe(row, 10, "1 read"), describe(row, 11, "1 read")]
    expected += [f"stuck in a: {describe(row, 20, '2 reads')}" for row in rows]
    expected += [f"readout in a: {row * ROW + 30:#x} to {row * ROW + 45:#x}, 16 bits in 16 bytes"
                 for row in rows]
    expected += ["category events bits differing",
                 f"single {count} {count} {count}",
                 f"cluster {count} {2 * count} {2 * count}",
                 f"stuck {count} {count} {2 * count}",
                 f"readout {count} {16 * count} {16 * count}",
                 f"total {21 * count}",
                 "",
                 f"differing bits in all tests: {21 * count}"]

    printed = report(PLAN).splitlines()
    assert len(printed) == len(expected), f"{len(printed)} lines, and not {len(expected)}"
    for found, wanted in zip(printed, expected):
        assert found.split() == wanted.split(), f"{found!r} should be {wanted!r}"
