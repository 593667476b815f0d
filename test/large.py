#!/usr/bin/env python3
# Plants known events in large dumps, and checks the built program's counts. The dumps are large
# enough to be split among the cores, and some events lie across those splits.
import os
import random
import subprocess

MIB = 1 << 20
SIZE = 48 * MIB + 77  # This ends in part of a block.
ROW = 4096
PIECE = 252 * 1024  # This is usual_size in src/pieces.stet.

rng = random.Random(1)
os.mkdir("dumps")
with open("map", "w") as file:
    file.write(f"size {SIZE}\nrow a25..a12\ncolumn b2..b0 a11..a0\n")
with open("dumps/plan.txt", "w") as file:
    file.write("test beam\nwrite 55aa0f\nread a\nread b\nread c\nwrite-file image\nread d\n"
               "test dead\nwrite 00\nread e\n")

# Sites are far enough apart that no two events touch, and they keep clear of the runs.
sites = [row * ROW + column for row in range(8, SIZE // ROW - 8, 4) for column in range(8, 4000, 64)
         if 4 < row % 1024 < 1020]
rng.shuffle(sites)
singles = sites[:100_000] + [0, 128 * 1024 - 1, 128 * 1024 + ROW * 2, SIZE - 1]
clusters = [site + step for site in sites[100_000:101_000] for step in (0, 1, ROW + 2)]
stuck = sites[101_000:101_500]

# The last of each of these lists is a byte too short to be a run. It spans two rows, so it makes two
# clusters. The second list's cross the edges of pieces.
runs = [range(4 * MIB - 8, 4 * MIB + 8), range(8 * MIB - 1, 8 * MIB + 127, 8),
        range(12 * MIB - 1000, 12 * MIB + 1), range(16 * MIB - 8, 16 * MIB + 7)]
runs += [range(65 * PIECE - 8, 65 * PIECE + 8), range(130 * PIECE - 1, 130 * PIECE + 127, 8),
         range(195 * PIECE - 8, 195 * PIECE + 7)]

pattern = (b"\x55\xaa\x0f" * (SIZE // 3 + 1))[:SIZE]
image = bytearray(rng.randbytes(SIZE))
for address in stuck:
    image[address] = pattern[address]
with open("dumps/image", "wb") as file:
    file.write(image)


def save(name, written, addresses):
    """Saves a dump with bit 0 inverted at each address, and returns a plain comparison's count."""
    read = bytearray(written)
    for address in addresses:
        read[address] ^= 1
    with open(f"dumps/{name}", "wb") as file:
        file.write(read)
    return bin(int.from_bytes(read, "big") ^ int.from_bytes(written, "big")).count("1")


in_runs = [address for run in runs for address in run]
beam_total = (save("a", pattern, singles + stuck)
              + save("b", pattern, singles + stuck + clusters + in_runs)
              + save("c", pattern, singles + stuck + clusters)
              + save("d", image, stuck))
with open("dumps/e", "wb") as file:
    file.write(b"\xff" * SIZE)

expected = f"""
    test beam: 2 writes, 4 reads
    category events bits differing
    single 100004 100004 300012
    cluster 1004 3030 6030
    stuck 500 500 2000
    readout 5 1065 1065
    total {beam_total}
    test dead: 1 write, 1 read
    category events bits differing
    single 0 0 0
    cluster 0 0 0
    stuck 0 0 0
    readout 1 {8 * SIZE} {8 * SIZE}
    total {8 * SIZE}
    differing bits in all tests: {beam_total + 8 * SIZE}
"""


def run(options, cores):
    return subprocess.run([os.environ["PROGRAM"], "map", "dumps", *options], check=True, text=True,
                          stdout=subprocess.PIPE, env={**os.environ, "STET_CORES": cores}).stdout


counts = run(["--counts"], "4")
assert counts.split() == expected.split(), counts
assert run([], "4") == run([], "1"), "the report depends on the number of cores"
