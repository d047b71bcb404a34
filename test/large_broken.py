#!/usr/bin/env python3
# Runs the built program on 10,000 files with broken words against 200 references, in which some of
# those words are also hyphenated pairs.
import os
import random
import subprocess
from pathlib import Path

rng = random.Random(1)
syllables = [a + b for a in "bdfgkmprstvz" for b in ["a", "el", "ir", "on", "um"]]
pairs = [(rng.choice(syllables), rng.choice(syllables)) for _ in range(800)]
vocabulary = [a + b for a, b in pairs] + [f"{a}-{b}" for a, b in pairs[:5]] + ["license"] * 40


def write(path, text):
    Path(path).parent.mkdir(parents=True, exist_ok=True)
    Path(path).write_text(text)


def broken(text, share):
    def cut(word):
        at = word.index("-") if "-" in word else rng.randrange(1, len(word))
        gap = rng.choice(["\n", "\n", " ", ""])
        return f"{word[:at]}-{gap}{word[at:].lstrip('-')}"

    return " ".join(cut(word) if rng.random() < share else word for word in text.split())


# The first is as long as the whole GPL.
sizes = [6000] + [150] * 20 + [1000] * 179
bodies = ["Permission " + " ".join(rng.choices(vocabulary, k=size)) for size in sizes]
for n, body in enumerate(bodies):
    write(f"licenses/L{n}.txt", "Copyright {year} {holder}. " + body)
write("policy", "folder . = " + ", ".join(f"L{n}" for n in range(21)))
write("notices", "Acme")

by_acme = "Copyright 2020 Acme. "
for n in range(10_000):
    write(f"tree/{n % 100}/{n}.c", f"/* {by_acme}{broken(bodies[1 + n % 20], 0.05)} */\nint x;\n")

# This notice is below 49 lines of 1 MB, as in a database dump.
rows = f"INSERT INTO numbers VALUES {'(1),' * 250_000}(1);\n" * 49
write("tree/dump.sql", f"{rows}/* {by_acme}{broken(bodies[1], 0.05)} */\n{rows}")
write("tree/COPYING", by_acme + broken(bodies[0], 0.1))
write("tree/LICENSE", by_acme + broken(" ".join(bodies), 0.05))
write("tree/one_word.c", f"// {by_acme}{bodies[1]}\n\n" + "// ha-\n" * 30_000)

command = "tree --licenses licenses --policy policy --notices notices".split()
run = subprocess.run([os.environ["PROGRAM"], *command], capture_output=True, text=True, timeout=120)
assert run.returncode == 1, run
lines = run.stdout.splitlines()
assert lines[0].startswith("LICENSE: unrecognized: "), run.stdout
assert lines[1:] == [
    "",
    "Files: 10003 exact, 1 unrecognized.",
    "Left out of the notices: 0 holders, 0 libraries.",
], run.stdout
