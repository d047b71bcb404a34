#!/usr/bin/env python3
# Reviews 12,000 altered files and 6,000 bare ones with the built program, and pastes the result in.
import os
import subprocess
from pathlib import Path

terms = [f"term{n}" for n in range(150)]


def write(path, text):
    Path(path).parent.mkdir(parents=True, exist_ok=True)
    Path(path).write_text(text)


def check(*more):
    command = "tree --licenses licenses --policy policy --notices notices".split()
    run = subprocess.run(
        [os.environ["PROGRAM"], *command, *more], capture_output=True, text=True, timeout=120
    )
    assert run.stderr == "", run.stderr
    return run.returncode, run.stdout.splitlines()


write("licenses/Own.txt", "Copyright {year} {holder}. Permission " + " ".join(terms))
write("notices", "Acme\n" + "".join(f"lib{n}\n" for n in range(500)))
rules = "folder . = Own\n" + "".join(f"library vendor/lib{n} = Own\n" for n in range(500))
write("policy", rules)

# Every file has one change in common with the others, and two of its own.
for n in range(12_000):
    words = terms.copy()
    words[10 + n % 60] = f"other{n}"
    words.insert(80 + n % 70, f"extra{n}")
    header = "Copyright 2020 Acme. All Rights Reserved. Permission " + " ".join(words)
    write(f"tree/src/{n % 100}/{n}.c", f"/* {header} */\nint x;\n")

for n in range(500):
    write(f"tree/vendor/lib{n}/LICENSE", "Copyright 2020 Acme. Permission " + " ".join(terms))
    for file in range(12):
        write(f"tree/vendor/lib{n}/{file}.c", "int x;\n")

# This name isn't UTF-8, so no entry can spell it.
write(b"tree/odd/caf\xe9.c".decode(errors="surrogateescape"), f"/* {header} at last */\n")

code, review = check("--review")
assert code == 1 and len(review) == 2 * (1 + 24_000 + 1 + 500) + 2, (code, len(review))
assert review[:2] == [
    "# 12,001 files, first odd/caf\ufffd.c",
    'accept . = Own: added "All Rights Reserved" after "Copyright {year} {holder}"',
], review[:2]
assert 'accept odd = Own: added "at last" after "term146 term147 term148 term149"' in review

write("policy", rules + "\n".join(review))
totals = [
    "Files: 500 exact, 12001 accepted, 6000 covered.",
    "Left out of the notices: 0 holders, 0 libraries.",
]
assert check() == (0, totals)
