#!/usr/bin/env python3
# Runs the built program on 10,000 files against 200 references, with some very large files too.
import os
import random
import subprocess
import textwrap
from pathlib import Path

rng = random.Random(1)
vocabulary = [f"term{n}" for n in range(800)] + ["license", "is", "not", "the", "of"] * 40


def write(path, text):
    Path(path).parent.mkdir(parents=True, exist_ok=True)
    Path(path).write_text(text)


def prose(size):
    return " ".join(rng.choices(vocabulary, k=size))


def commented(text):
    return "".join(f"// {line}\n" for line in textwrap.wrap(text, rng.randrange(40, 120)))


# The first is as long as the whole GPL.
bodies = ["Permission " + prose(size) for size in [6000] + [150] * 20 + [1000] * 179]
for n, body in enumerate(bodies):
    write(f"licenses/L{n}.txt", "Copyright {year} {holder}. " + body)
write("policy", "folder . = " + ", ".join(f"L{n}" for n in range(21)))
write("notices", "".join(f"Maker{n} Ltd\n{prose(100)}\n" for n in range(1, 1000)))

for n in range(10_000):
    header = commented(f"Copyright 2020 Maker{n % 1000} Ltd. {bodies[1 + n % 20]}")
    write(f"tree/{n % 100}/{n}.c", header + "int x;\n")

by_maker = "Copyright 2020 Maker1 Ltd. "
write("tree/COPYING", by_maker + bodies[0] + " gladly")
write("tree/LICENSE", by_maker + " ".join(bodies))
write("tree/described.c", commented(by_maker + bodies[1]) + "\n// A long description.\n" * 30_000)
write("tree/dump.sql", f"/* {by_maker}{bodies[1]} */\nINSERT INTO numbers VALUES (1);\n")
os.truncate("tree/dump.sql", 1 << 32)  # This takes no room on the disk.

command = "tree --licenses licenses --policy policy --notices notices".split()
run = subprocess.run([os.environ["PROGRAM"], *command], capture_output=True, text=True, timeout=120)
assert run.returncode == 1, run
assert run.stdout.splitlines() == [
    "COPYING: altered: closest to L0",
    f'  line 1: added "gladly" after "{" ".join(bodies[0].split()[-4:])}"',
    f'LICENSE: unrecognized: begins "{" ".join((by_maker + bodies[0]).split()[:8])}" '
    f'(expected {" or ".join(f"L{n}" for n in range(21))})',
    '0/0.c:1: not in the notices: holder "Maker0 Ltd" (and in 9 other files)',
    "",
    "Files: 10002 exact, 1 altered, 1 unrecognized.",
    "Left out of the notices: 1 holder, 0 libraries.",
], run.stdout
