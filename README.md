# noticecheck

Checks that every source file and borrowed library in a tree carries its proper license notice. It strips the comment marks from each header, aligns it word by word with your reference texts, and reports missing notices, changed wording, and the copyright holders and libraries that your notices file leaves out. It compares words, and gives no legal opinion.

## Try it

Build it with `stet build -o tmp/noticecheck`, and then check the sample product:

```
tmp/noticecheck example/product --licenses example/licenses --policy example/policy.txt --notices example/NOTICES.txt
```
```text
src/query.sql: altered: closest to Apache-2.0
  line 3: missing "not" after "(the "License"); you may"
src/util.js: missing: no notice (expected Apache-2.0)
vendor/pad/pad.js: altered: closest to MIT
  line 3: "for a fee" in place of "free of charge" after "Permission is hereby granted"
vendor/pad/: not in the notices: library "pad"
vendor/pad/pad.js:1: not in the notices: holder "Bo Roe <bo@roe.example>"

Files: 3 exact, 2 altered, 1 missing.
Left out of the notices: 1 holder, 1 library.
```

It exits with 0 if all is in order, 1 if it found a problem, and 2 if it couldn't read something or an input has a mistake. `--all` also lists the files that pass or are skipped.

| Verdict | The header |
|-|-|
| exact | is an expected license, word for word. Case, punctuation and wrapping don't count |
| wrong license | is a reference word for word, but not one that's expected in its folder |
| altered | is near a reference. Each added, missing or replaced word is shown |
| unrecognized | is too far from every reference: it has more added and missing words than half of the reference's own. A single difference is never too far |
| missing | isn't there: no comment with words comes before the code |

## What you supply

**A folder of reference texts.** Each file is one license, named after the file without its `.txt`. A text may have three kinds of blanks: `{year}` for years, `{holder}` for a copyright holder, and `{name}` for any other name. If a license has several accepted wordings, such as a short header and a full text, give each a file.

**A policy,** with one entry on each line. Paths are from the top of the tree, and the deepest folder's rule applies.

```
# The licenses that are accepted in a folder and below it.
folder  . = Apache-2.0

# The same for borrowed code. The notices file has to mention the folder's name, or the one after "as".
library vendor/ring = BSD-2-Clause, BSD-3-Clause
library vendor/pad = MIT as Pad Tools

# A holder who needs no credit. Every other holder has to be in the notices file.
owner   Acme, Inc.

# What not to check, as in .gitignore.
ignore  *.min.js
```

**The notices file** that ships with the product, as text in any layout.

## Limits

A description counts as added words if it's in the notice's own comment, and is left aside if it has a comment of its own with no legal word, such as "license" or "commercial". A name ends with its sentence, or at a word that doesn't look like part of one. So:
- Restyling can change a verdict if it joins a description to the notice's comment, or splits one off. Two block comments with the same marks and no empty line between them count as one.
- An added sentence that has a comment of its own and no legal word isn't seen.
- A capitalized word right after a name can be read as part of the name.

Outside a holder's blank, a holder is only found after a copyright sign, so "Written by Ann Lee" names none. A title such as "Copyright Header" is read as a copyright line.

NOTES.md has the finer rules.

## What's proved, and what's tested

Proved, for every run that finishes:
- A header is called exact only if its words are those of an expected reference, in order, with none added or missing outside the blanks. Only whole comments that have no legal word are left aside. Splitting files and references into comments, words and blanks, and what counts as years, a name or a legal word, are only tested.
- When a header is aligned with a reference, the words ahead of its first copyright sign never fill the blank of a holder who follows the reference's sign. What counts as a sign is only tested.
- Of the policy's rules, a file gets that of the deepest folder that it's in. Reading the policy, and handing that rule to the comparison, are only tested.
- Every holder that was found, other than an owner, and every library in the policy, is either matched in the notices file or counted as left out. Finding the holders, matching a name and printing the list are only tested.
- The report's exit code is 0 just when every file that was found is exact or skipped and nothing is left out, and 2 just when something was unreadable. Walking the tree and choosing what to skip are only tested.

Only tested:
- Rewrapping and comment style don't change a verdict, within the limits above, on generated notices in ten layouts.
- A setting ahead of the header, such as `-*- coding: utf-8 -*-`, is passed over whatever marks are around it, on generated lines in every comment style.
- Each added or missing word is shown, at every position of four real licenses.
- A title above a perfect notice is shown whole as added, or makes it unrecognized, on generated titles above twelve kinds of copyright line.
- The closest reference is chosen, and a far header is unrecognized, against a search of every alignment.
- The holders in a license file, such as LICENSE or MIT-LICENSE.txt, are reported whatever its verdict, on generated file names and copyright lines.
- A tree of 10,000 files with 200 references, which takes under two seconds on four cores.

Enforced as it runs: the program reads only what its command line names, and can't write a file or use the network.
