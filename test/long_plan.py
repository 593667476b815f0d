#!/usr/bin/env python3
# Checks that a plan of 200,000 reads opens promptly, and that a repeat at its very end is found.
# Comparing every pair of its names would take minutes, and so would going through the later reads
# for each fluence line.
import os
import resource
import subprocess

READS = 200_000
CPU_SECONDS = 30

os.mkdir("dumps")
with open("map", "w") as file:
    file.write("size 4\nrow a1 a0\ncolumn b2..b0\n")

# Links are quicker to make than files, but a file can only have so many.
for n in range(READS):
    if n % 1000 == 0:
        with open(f"dumps/{n}.bin", "w") as file:
            file.write("ACAA")
    else:
        os.link(f"dumps/{n - 1}.bin", f"dumps/{n}.bin")


def limit_time():
    resource.setrlimit(resource.RLIMIT_CPU, (CPU_SECONDS, CPU_SECONDS))


def run(numbers, before_each="", ending=""):
    with open("dumps/plan.txt", "w") as file:
        file.write("test long\nwrite 41\n" + "".join(f"{before_each}read {n}.bin\n" for n in numbers))
        file.write(ending)
    return subprocess.run([os.environ["PROGRAM"], "map", "dumps"], text=True, capture_output=True,
                          preexec_fn=limit_time)


result = run(range(READS))
assert result.returncode == 0, result
single = f"  single in 0.bin: 0x1.1 is 1 at bank 0 row 1 column 1, wrong in {READS:,} reads"
assert single in result.stdout.splitlines(), result

result = run(range(READS), "fluence 0.1\n")
assert result.returncode == 0, result
assert "  fluence 2.00e+04, exposure 6.40e+05" in result.stdout.splitlines(), result
assert "  single          1  1.56e-06  3.96e-08  8.71e-06" in result.stdout.splitlines(), result

result = run(range(READS), "fluence 0.1\n", "target 0x1 0x2\n")
assert result.returncode == 0, result
assert "  fluence 2.00e+04, exposure 3.20e+05, target 0x1 to 0x2" in result.stdout.splitlines(), result

result = run([*range(READS), 0])
assert (result.returncode, result.stdout) == (2, ""), result
assert result.stderr == f"upsets: plan.txt:{READS + 3}: 0.bin was already read on line 3\n", result
