#!/usr/bin/env python3
# Checks that grouping flips doesn't take time for every pair of them. Each run needs a small part of
# a second, and would need minutes if it did.
import os
import random
import resource
import subprocess

FLIPS = 1 << 18
CPU_SECONDS = 10

os.mkdir("dumps")
with open("dumps/plan.txt", "w") as file:
    file.write("test beam\nwrite 00\nread a\n")


def save(cells):
    """Saves a dump with a flip at each row and column, and a map that's just large enough."""
    row_width = max(row for row, _ in cells).bit_length()
    column_width = max(column for _, column in cells).bit_length()
    width = row_width + column_width
    terms = [f"a{i}" for i in reversed(range(width - 3))] + ["b2", "b1", "b0"]
    dump = bytearray(1 << width - 3)
    for row, column in cells:
        bit = row << column_width | column
        dump[bit // 8] |= 1 << bit % 8
    with open("dumps/a", "wb") as file:
        file.write(dump)
    with open("map", "w") as file:
        file.write(f"size {len(dump)}\nrow {' '.join(terms[:row_width])}\n"
                   f"column {' '.join(terms[row_width:])}\n")


def limit_time():
    resource.setrlimit(resource.RLIMIT_CPU, (CPU_SECONDS, CPU_SECONDS))


def expect_groups(shape, reach, is_one_cluster):
    """Expects one cluster or else all singles. No chain is long enough to be a run."""
    options = ["--counts", "--run", str(FLIPS + 1), "--reach", str(reach)]
    result = subprocess.run([os.environ["PROGRAM"], "map", "dumps", *options], text=True,
                            stdout=subprocess.PIPE, preexec_fn=limit_time)
    assert result.returncode == 0, f"{shape}, with --reach {reach}, ended with {result.returncode}"
    row = f"cluster 1 {FLIPS} {FLIPS}" if is_one_cluster else f"single {FLIPS} {FLIPS} {FLIPS}"
    assert row.split() in map(str.split, result.stdout.splitlines()), (shape, reach, result.stdout)


save([divmod(n, 1 << 13) for n in random.Random(1).sample(range(1 << 26), FLIPS)])
expect_groups("scattered flips", 1 << 13, is_one_cluster=True)

# Lattices of every shape from one row to one column, solid and spaced out.
for rows in (1, 1 << 4, 1 << 9, 1 << 14, FLIPS):
    for spacing in (1, 8):
        save([(n % rows * spacing, n // rows * spacing) for n in range(FLIPS)])
        for reach in (1, 4, 7, 8, 300, 10_000, 1 << 56):
            expect_groups(f"{rows} rows spaced by {spacing}", reach, spacing <= reach)
