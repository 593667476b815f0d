#!/usr/bin/env python3
# Checks that a plan of 200,000 reads opens promptly, and that a repeat at its very end is found.
# Comparing every pair of its names would take minutes, and so would going through the later reads
# for each fluence line.
from harness import report, run, save_copies, save_map

READS = 200_000
CPU_SECONDS = 30

save_map(4, "a1 a0", "b2..b0")
save_copies((f"{n}.bin" for n in range(READS)), b"ACAA")


def plan(before_each="", ending=""):
    return "test long\nwrite 41\n" + "".join(f"{before_each}read {n}.bin\n" for n in range(READS)) + ending


lines = report(plan(), cpu_seconds=CPU_SECONDS).splitlines()
assert f"  single in 0.bin: 0x1.1 is 1 at bank 0 row 1 column 1, wrong in {READS:,} reads" in lines, lines

lines = report(plan("fluence 0.1\n"), cpu_seconds=CPU_SECONDS).splitlines()
assert "  fluence 2.00e+04, exposure 6.40e+05" in lines, lines
assert "  single          1  1.56e-06  3.96e-08  8.71e-06" in lines, lines

lines = report(plan("fluence 0.1\n", "target 0x1 0x2\n"), cpu_seconds=CPU_SECONDS).splitlines()
assert "  fluence 2.00e+04, exposure 3.20e+05, target 0x1 to 0x2" in lines, lines

result = run(plan(ending="read 0.bin\n"), cpu_seconds=CPU_SECONDS)
assert (result.returncode, result.stdout) == (2, ""), result
assert result.stderr == f"upsets: plan.txt:{READS + 3}: 0.bin was already read on line 3\n", result
