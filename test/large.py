#!/usr/bin/env python3
# Plants known events in large dumps, and checks every line of the built program's report. The dumps
# are large enough to be split among the cores, and some events lie across those splits.
import itertools
import random

from harness import report, save, save_map

MIB = 1 << 20
SIZE = 48 * MIB + 77  # This ends in part of a block.
ROW = 4096
PIECE = 252 * 1024  # This is usual_size in src/pieces.stet.
PLAN = ("test beam\nwrite 55aa0f\nread a\nread b\nread c\nwrite-file image\nread d\n"
        "test dead\nwrite 00\nread e\n")

rng = random.Random(1)
save_map(SIZE, "a25..a12", "b2..b0 a11..a0")

# Sites are far enough apart that no two events touch, and they keep clear of the runs.
sites = [row * ROW + column for row in range(8, SIZE // ROW - 8, 4) for column in range(8, 4000, 64)
         if 4 < row % 1024 < 1020]
rng.shuffle(sites)
singles = sites[:100_000] + [0, 128 * 1024 - 1, 128 * 1024 + ROW * 2, SIZE - 1]
clusters = [site + step for site in sites[100_000:101_000] for step in (0, 1, ROW + 2)]
stuck = sites[101_000:101_500]

# The last of each of these lists is a byte too short to be a run. It spans two rows, so it makes two
# clusters. The second list's cross the edges of pieces.
runs = [range(4 * MIB - 8, 4 * MIB + 8), range(8 * MIB - 1, 8 * MIB + 127, 8),
        range(12 * MIB - 1000, 12 * MIB + 1), range(16 * MIB - 8, 16 * MIB + 7)]
runs += [range(65 * PIECE - 8, 65 * PIECE + 8), range(130 * PIECE - 1, 130 * PIECE + 127, 8),
         range(195 * PIECE - 8, 195 * PIECE + 7)]

pattern = (b"\x55\xaa\x0f" * (SIZE // 3 + 1))[:SIZE]
image = bytearray(rng.randbytes(SIZE))
for address in stuck:
    image[address] = pattern[address]
save("image", image)


def plant(name, written, addresses):
    """Saves a dump with bit 0 inverted at each address, and returns a plain comparison's count."""
    read = bytearray(written)
    for address in addresses:
        read[address] ^= 1
    save(name, read)
    return bin(int.from_bytes(read, "big") ^ int.from_bytes(written, "big")).count("1")


in_runs = [address for run in runs for address in run]
beam_total = (plant("a", pattern, singles + stuck)
              + plant("b", pattern, singles + stuck + clusters + in_runs)
              + plant("c", pattern, singles + stuck + clusters)
              + plant("d", image, stuck))
save("e", b"\xff" * SIZE)

expected = f"""
    test beam: 2 writes, 4 reads
    category events bits differing
    single 100004 100004 300012
    cluster 1004 3030 6030
    stuck 500 500 2000
    readout 5 1065 1065
    total {beam_total}
    test dead: 1 write, 1 read
    category events bits differing
    single 0 0 0
    cluster 0 0 0
    stuck 0 0 0
    readout 1 {8 * SIZE} {8 * SIZE}
    total {8 * SIZE}
    differing bits in all tests: {beam_total + 8 * SIZE}
"""


def describe(address, reads):
    """Words an inverted bit 0. In this map, those cells are in the order of their addresses."""
    return (f"{address:#x}.0 is {~pattern[address] & 1} at bank 0 row {address // ROW} "
            f"column {address % ROW}, wrong in {reads}")


def planted_events():
    """Yields the line that each planted event should have, in order."""
    for address in sorted(singles):
        yield f"  single in a: {describe(address, '3 reads')}"
    groups = [(clusters[i:i + 3], "2 reads") for i in range(0, len(clusters), 3)]
    groups += [(list(row), "1 read") for run in runs if len(run) < 16 for row in (run[:8], run[8:])]
    for group, reads in sorted(groups):
        yield f"  cluster in b: {len(group)} bits"
        for address in group:
            yield f"    {describe(address, reads)}"
    for address in sorted(stuck):
        yield f"  stuck in a: {describe(address, '4 reads')}"
    for run in sorted((run for run in runs if len(run) >= 16), key=min):
        yield f"  readout in b: {run[0]:#x} to {run[-1]:#x}, {len(run)} bits in {len(run)} bytes"


def expect_lines(printed, lines):
    for number, (found, wanted) in enumerate(itertools.zip_longest(printed.splitlines(), lines)):
        assert found == wanted, f"line {number + 1} is {found!r}, and should be {wanted!r}"


counts = report(PLAN, "--counts", cores=4)
assert counts.split() == expected.split(), counts

listing = []
for line in counts.splitlines():
    listing.append(line)
    if line.startswith("test beam"):
        listing += planted_events()
    elif line.startswith("test dead"):
        listing.append(f"  readout in e: 0x0 to {SIZE - 1:#x}, {8 * SIZE} bits in {SIZE} bytes")

listed = report(PLAN, cores=4)
expect_lines(listed, listing)
assert listed == report(PLAN, cores=1), "the report depends on the number of cores"

# A wide gap makes pieces that take several reads each, and chains that cross them.
for gap in ("3000", "100000"):
    wide = report(PLAN, "--counts", "--gap", gap, cores=4)
    totals = [int(line.split()[1]) for line in wide.splitlines() if line.startswith("  total")]
    assert totals == [beam_total, 8 * SIZE], wide
