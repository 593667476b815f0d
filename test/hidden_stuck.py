#!/usr/bin/env python3
# Checks the count of stuck bits that first show long after the beam: under each kind of pattern, in
# pieces of each size, and in a long plan, where going back for each bit is 13 billion steps.
import random

from harness import report, save, save_copies, save_map

CPU_SECONDS = 20


def stuck_counts(size, plan, *options):
    save_map(size, f"a{size.bit_length() - 2}..a0", "b2..b0")
    rows = report(plan, "--csv", *options, cpu_seconds=CPU_SECONDS)
    return [int(row.split(",")[4]) for row in rows.splitlines() if ",stuck," in row]


def expect_hidden_ones(size, spacing):
    """Cells this far apart stick at 1, which the beam can only have done where the pattern had a 1."""
    rng = random.Random(1)
    cells = [(address, 1 << rng.randrange(8)) for address in range(0, size, spacing)]
    damaged = bytearray(size)
    for address, mask in cells:
        damaged[address] = mask
    save("b", damaged)
    save("c", damaged)
    for period in (3, 20_000, size):
        unit = rng.randbytes(period)
        pattern = (unit * (size // period + 1))[:size]
        save("a", pattern)
        write = "write-file a" if period == size else f"write {unit.hex()}"
        plan = f"test t\n{write}\nfluence 1\nread a\nwrite 00\nread b\nwrite 00\nread c\n"
        expected = sum(pattern[address] & mask != 0 for address, mask in cells)

        # The second makes pieces that are too large to read at once.
        for options in ([], ["--run", "200", "--gap", "500"]):
            assert stuck_counts(size, plan, *options) == [expected], (spacing, period, options)


expect_hidden_ones(4 << 20, spacing=1001)

# Some of these lie exactly one read's length from the first in their piece.
expect_hidden_ones(8 << 20, spacing=64 << 10)

# Every cell sticks at 0, and 50,000 tests that are each aimed at the first byte can't show it.
SIZE, TESTS = 32 << 10, 50_000
save_copies(map(str, range(TESTS + 3)), bytes(SIZE))
plan = "test first\nwrite 00\nfluence 1\nread 0\n"
plan += "".join(f"test {n}\ntarget 0x0 0x0\nwrite 00\nfluence 1\nread {n}\n" for n in range(1, TESTS + 1))
plan += f"test last\nwrite ff\nread {TESTS + 1}\nwrite ff\nread {TESTS + 2}\n"
assert stuck_counts(SIZE, plan, "--run", str(SIZE + 1)) == [8 * SIZE - 8] + [0] * (TESTS - 1) + [8]
