#!/usr/bin/env python3
# Checks the cross-sections of large campaigns: a million events, runs that cross the edges of
# pieces and of a target, and one read of many runs after a long stretch of garbage.
from harness import report, save, save_copies, save_map

MIB = 1 << 20
SIZE = 16 * MIB
BITS = 8 * SIZE

save_map(SIZE, "a23..a12", "b2..b0 a11..a0")


def flipped(*spans):
    """Returns a dump with bit 0 set at these ranges of addresses."""
    dump = bytearray(SIZE)
    for span in spans:
        dump[span.start:span.stop:span.step] = b"\x01" * len(span)
    return dump


# In this map, flips 10 addresses apart are never neighbors, even in the next row.
save("million", flipped(range(0, 10_000_000, 10)))
save("a", flipped(range(11 * MIB - 5, 14 * MIB)))
save("b", flipped(range(12 * MIB + 1, 15 * MIB)))
plan = "test t\nwrite 00\nfluence 1e6\nread million\nfluence 3e6\nread a\nfluence 5e6\nread b\n"
exposure = 1e6 * BITS + 3e6 * (BITS - 8 * (2 * MIB - 1)) + 5e6 * (BITS - 8 * (3 * MIB - 1))
low, high = 998040.98334 / exposure, 1001961.91195 / exposure
expected = f"""
    fluence 9.00e+06, exposure {exposure:.2e}
    under beam count cm2/bit low high
    single 1000000 {1e6 / exposure:.2e} {low:.2e} {high:.2e}
    cluster 0 0.00e+00 0.00e+00 {3.68888 / exposure:.2e}
    events 1000000 {1e6 / exposure:.2e} {low:.2e} {high:.2e}
    bits 1000000 {1e6 / exposure:.2e} - -
    stuck 0 0.00e+00 0.00e+00 {3.68888 / exposure:.2e}
    cluster sizes: none
    chance pairs: {1e6 * 999_999 / 2 * 8 / (BITS - 1):.2e}
    differing bits in all tests: {1_000_000 + 6 * MIB + 4}
"""
printed = report(plan, "--counts")
assert printed[printed.index("fluence"):].split() == expected.split(), printed

# This target has 400,000 of the flips, and ends inside both runs.
first, last = 6_000_000, 13 * MIB - 1
bits = 8 * (last + 1 - first)
exposure = 1e6 * bits + 8e6 * (bits - 8 * (MIB - 1))
printed = report(plan + f"target {first:#x} {last:#x}\n", "--counts")
assert f"exposure {exposure:.2e}, target 0x5b8d80 to 0xcfffff\n" in printed, printed
assert f" events 400000 {4e5 / exposure:.2e} " in " ".join(printed.split()), printed
assert f"chance pairs: {4e5 * 399_999 / 2 * 8 / (bits - 1):.2e}\n" in printed, printed

# The last read has half a million runs, and shows the other half of the memory for every fluence.
names = [f"garbage{n}" for n in range(199)]
save_copies(names, flipped(range(SIZE)))
save("striped", flipped(*(range(offset, SIZE, 32) for offset in range(16))))
plan = "test t\nwrite 00\n" + "".join(f"fluence 0.5\nread {name}\n" for name in names)
printed = report(plan + "fluence 0.5\nread striped\n", "--csv")
assert printed.splitlines()[1].startswith(f"t,1.00e+02,{100 * BITS / 2:.2e},single,0,"), printed

# A stuck address line makes every other 32 bytes a run. Some cross the edges of pieces.
names = [f"aliased{n}" for n in range(16)]
save_copies(names, flipped(*(range(offset, SIZE, 64) for offset in range(48, 80))))
plan = "test t\nwrite 00\n" + "".join(f"fluence 1\nread {name}\n" for name in names)
printed = " ".join(report(plan, "--counts").split())
assert f"readout {16 * SIZE // 64} {16 * (SIZE // 2 - 16)} " in printed, printed
assert f"exposure {16 * BITS / 2:.2e} " in printed, printed
