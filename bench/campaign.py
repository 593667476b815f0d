#!/usr/bin/env python3
"""Writes a beam campaign to time the program on: campaign.py FOLDER [MIB [STRIKES [ROUNDS]]]

FOLDER gets chip.map, plan.txt and 32 dumps of MIB each, which has to be a power of two. With the
defaults that takes 8.25 GiB. Then run `upsets FOLDER/chip.map FOLDER`.

The plan goes through the campaign ROUNDS times. Each later round reads hard links to the same dumps,
which have names of their own, and take no more disk or page cache.
"""
import os
import pathlib
import random
import sys

folder = sys.argv[1]
size = (int(sys.argv[2]) if len(sys.argv) > 2 else 256) << 20
strikes = int(sys.argv[3]) if len(sys.argv) > 3 else 50_000
rounds = int(sys.argv[4]) if len(sys.argv) > 4 else 1
rng = random.Random(1)

# Four banks, with rows of 2 KiB whose bits are interleaved. The lowest row line is an XOR.
top = size.bit_length() - 2
COLUMNS = 8 << 11
ROWS = size // 4 >> 11
MAP = f"size {size}\nbank a{top} a{top - 1}\nrow a{top - 2}..a12 a11^a14\ncolumn a10..a3 b2..b0 a2..a0\n"


def place(bank, row, column):
    """Returns a cell's address, and the mask of its bit."""
    row ^= row >> 3 & 1
    return (bank * ROWS + row) << 11 | column >> 6 << 3 | column & 7, 1 << (column >> 3 & 7)


def any_cell():
    return rng.randrange(4), rng.randrange(ROWS), rng.randrange(COLUMNS)


def strike():
    """Returns the cells that one particle flips."""
    cells = [any_cell()]
    count = rng.randint(2, 6) if rng.random() < 0.2 else 1
    while len(cells) < count:
        bank, row, column = rng.choice(cells)
        row, column = row + rng.randint(-1, 1), column + rng.randint(-1, 1)
        if 0 <= row < ROWS and 0 <= column < COLUMNS and (bank, row, column) not in cells:
            cells.append((bank, row, column))
    return cells


def save(name, contents):
    with open(os.path.join(folder, name), "wb") as file:
        file.write(contents)


def repeat(line, round_number):
    """Returns a line of the plan as a later round has it, and makes the link that it reads."""
    keyword, name = line.split(" ", 1)
    if keyword == "test":
        return f"{line} of round {round_number}"
    if keyword == "read":
        link = pathlib.Path(folder, f"{round_number}-{name}")
        link.unlink(missing_ok=True)
        os.link(os.path.join(folder, name), link)
        return f"read {link.name}"
    return line


os.makedirs(folder, exist_ok=True)
noise = b"".join(rng.randbytes(1 << 20) for _ in range(size >> 20))
save("noise.bin", noise)
save("chip.map", MAP.encode())

plan, stuck = [], {}
for write in range(8):
    if write % 2 == 0:
        plan.append(f"test run {write // 2 + 1}")
    unit = ["55aa", "aa55", "00", None][write % 4]
    plan.append(f"write {unit}" if unit else "write-file noise.bin")
    memory = bytearray(bytes.fromhex(unit) * (2 * size // len(unit)) if unit else noise)
    for read in range(4 * write, 4 * write + 4):
        for _ in range(strikes):
            for cell in strike():
                address, mask = place(*cell)
                memory[address] ^= mask
        for _ in range(3000 // 32):
            stuck[place(*any_cell())] = rng.random() < 0.5
        for (address, mask), is_set in stuck.items():
            memory[address] = memory[address] | mask if is_set else memory[address] & ~mask

        dump = memory
        if read % 8 == 7:
            dump, start = bytearray(memory), rng.randrange(size - size // 64)
            dump[start:start + size // 64] = rng.randbytes(size // 64)
        save(f"dump{read:02}.bin", dump)
        plan.append("fluence 2.5e6")
        plan.append(f"read dump{read:02}.bin")

plan += [repeat(line, n) for n in range(2, rounds + 1) for line in plan]
save("plan.txt", "\n".join(plan + [""]).encode())
