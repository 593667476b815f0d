#!/usr/bin/env python3
# Checks that grouping flips doesn't take time for every pair of them. Each run needs a small part of
# a second, and would need minutes if it did.
import random

from harness import report, save, save_map

FLIPS = 1 << 18
CPU_SECONDS = 10
PLAN = "test beam\nwrite 00\nread a\n"


def plant(cells):
    """Saves a dump with a flip at each row and column, and a map that's just large enough."""
    row_width = max(row for row, _ in cells).bit_length()
    column_width = max(column for _, column in cells).bit_length()
    width = row_width + column_width
    terms = [f"a{i}" for i in reversed(range(width - 3))] + ["b2", "b1", "b0"]
    dump = bytearray(1 << width - 3)
    for row, column in cells:
        bit = row << column_width | column
        dump[bit // 8] |= 1 << bit % 8
    save("a", dump)
    save_map(len(dump), " ".join(terms[:row_width]), " ".join(terms[row_width:]))


def expect_groups(shape, reach, is_one_cluster):
    """Expects one cluster or else all singles. No chain is long enough to be a run."""
    options = ["--counts", "--run", str(FLIPS + 1), "--reach", str(reach)]
    print(f"{shape}, with --reach {reach}")  # This says which run it was, if one is too slow.
    printed = report(PLAN, *options, cpu_seconds=CPU_SECONDS)
    row = f"cluster 1 {FLIPS} {FLIPS}" if is_one_cluster else f"single {FLIPS} {FLIPS} {FLIPS}"
    assert row.split() in map(str.split, printed.splitlines()), (shape, reach, printed)


plant([divmod(n, 1 << 13) for n in random.Random(1).sample(range(1 << 26), FLIPS)])
expect_groups("scattered flips", 1 << 13, is_one_cluster=True)

# Lattices of every shape from one row to one column, solid and spaced out.
for rows in (1, 1 << 4, 1 << 9, 1 << 14, FLIPS):
    for spacing in (1, 8):
        plant([(n % rows * spacing, n // rows * spacing) for n in range(FLIPS)])
        for reach in (1, 4, 7, 8, 300, 10_000, 1 << 56):
            expect_groups(f"{rows} rows spaced by {spacing}", reach, spacing <= reach)
