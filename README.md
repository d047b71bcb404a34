# noticecheck

Checks that every source file and borrowed library in a tree carries its proper license notice. It strips the comment marks from each header, aligns it word by word with your reference texts, and reports missing notices, changed wording, and the copyright holders and libraries that your notices file leaves out. It compares words, and gives no legal opinion.

## Try it

Build it with `stet build -o tmp/noticecheck`, and then check the sample product:

```
tmp/noticecheck example/product --licenses example/licenses --policy example/policy.txt --notices example/NOTICES.txt
```
```text
src/options.c: altered: closest to Apache-2.0
  line 2: added "All Rights Reserved" after "2024-2026 Acme, Inc"
src/options.h: altered: closest to Apache-2.0
  line 2: added "All Rights Reserved" after "2024-2026 Acme, Inc"
src/query.sql: altered: closest to Apache-2.0
  line 3: missing "not" after "(the "License"); you may"
src/util.js: missing: no notice (expected Apache-2.0)
vendor/pad/pad.js: altered: closest to MIT
  line 3: "for a fee" in place of "free of charge" after "Permission is hereby granted"
vendor/ring/ring.c: unrecognized: begins "Steps around a ring" (expected BSD-2-Clause or BSD-3-Clause)
vendor/pad/: not in the notices: library "pad"
vendor/pad/pad.js:1: not in the notices: holder "Bo Roe <bo@roe.example>"

Files: 3 exact, 4 altered, 1 unrecognized, 1 missing.
Left out of the notices: 1 holder, 1 library.
```

It exits with 0 if all is in order, 1 if it found a problem, and 2 if it couldn't read something or an input has a mistake. `--all` also lists the files that pass or are skipped.

| Verdict | The header |
|-|-|
| exact | is an expected license, word for word. Case, punctuation and wrapping don't count, other than a plus right after a digit, as in "GPLv2+" |
| accepted | is altered from an expected license, and your policy accepts each change |
| covered | is missing or has no legal word or holder, and your policy lets its library's license files stand for it |
| wrong license | is a reference word for word, but not one that's expected in its folder |
| altered | is near a reference. Each added, missing or replaced word is shown |
| unrecognized | is too far from every reference: it has more added and missing words than half of the reference's own. A single difference is never too far |
| missing | isn't there: no comment with words comes before the code, and no notice is a little below it |

### A notice below some code

A file's header is the comments ahead of its first code. If there are none, or they have no legal word or holder, a later run of comments takes their place, such as one below an include guard or `'use strict';`. That's the first run that begins one of the file's first 50 lines, spaces aside, and has a copyright sign or `SPDX-License-Identifier`. It ends at the next code, and line numbers are still the file's.

### Broken words

If a header or a license file has a `-` right against part of a word, and goes on with the rest, the parts are read as one word. It makes no difference whether a line break, spaces or nothing follows the hyphen. So "pro-vided" and "pro- vided" are "provided", and this is word for word "provided that this notice":

```c
/* pro-                */
/* vided that this NO- */
/* TI-                 */
/* CE                  */
```

- Comment marks, the edge of a box, spaces and case don't matter. With no hyphen, a space ahead of it or an empty line after it, the parts are two words.
- A broken word is a legal word if it spells one, or if one of its parts is.
- A hyphen may be a real one too. Parts stay apart where the reference has them apart, as in "non-exclusive" or "LICENSE-2.0", and so do "2019-21" and "Jean-Luc".
- Parts that spell another word than the reference's are a change, which is quoted with its hyphen: `"cop-iers" in place of "copies"`. An entry may have either "copiers" or "cop-iers" for that. One that only excused a break is unused.
- Reference texts and the notices file are read as they're written. A holder's name keeps its hyphen, and needs it in its credit.

## What you supply

**A folder of reference texts.** Each file is one license, named after the file without its `.txt`. A text may have three kinds of blanks: `{year}` for years, `{holder}` for a copyright holder, and `{name}` for any other name. If a license has several accepted wordings, such as a short header and a full text, give each a file.

**A policy,** with one entry on each line. Paths are from the top of the tree, and the deepest folder's rule applies.

```
# The licenses that are accepted in a folder and below it.
folder  . = Apache-2.0

# The same for borrowed code. The notices file has to mention the folder's name, or the one after "as".
library vendor/ring = BSD-2-Clause, BSD-3-Clause
library vendor/pad = MIT as Pad Tools

# A holder who needs no credit. Every other holder has to be in the notices file.
owner   Acme, Inc.

# What not to check, as in .gitignore.
ignore  *.min.js

# What you've reviewed, in a file or in a folder and below it. These entries add up.
accept  src = Apache-2.0: added "All Rights Reserved" after "{holder}"
accept  src/old.c = Apache-2.0: missing "Copyright {year} {holder}" at the start
accept  vendor/pad = MIT: "must" in place of "shall" after "permission notice"
accept  vendor/ring = no notice
```

**The notices file** that ships with the product, as text in any layout.

## Reviewing

`--review` prints entries for your policy in place of the report, with the same exit code. The change with the most files comes first, and the libraries whose files have no notice come last:

```
tmp/noticecheck example/product --licenses example/licenses --policy example/policy.txt --notices example/NOTICES.txt --review
```
```text
# 2 files, first src/options.c
accept src = Apache-2.0: added "All Rights Reserved" after "Copyright {year} {holder}"
# 1 file, first src/query.sql
accept src/query.sql = Apache-2.0: missing "not" after "(the 'License'); you may"
# 1 file, first vendor/pad/pad.js
accept vendor/pad/pad.js = MIT: "for a fee" in place of "free of charge" after "Permission is hereby granted"
# 1 file, first vendor/ring/ring.c
accept vendor/ring = no notice
# Files: 3 exact, 4 altered, 1 unrecognized, 1 missing.
# Left out of the notices: 1 holder, 1 library.
```

You can paste in all of that as it is, and then every altered file that's closest to an expected license passes. But read each entry first, and keep only those that you accept. Say that you add these two to the end of example/policy.txt:

```text
accept src = Apache-2.0: added "All Rights Reserved" after "Copyright {year} {holder}"
accept vendor/ring = no notice
```

Run the check again with `--all`. Those files now pass, and the rest are still reported:

```text
src/build.py: exact: Apache-2.0
src/main.c: exact: Apache-2.0
src/options.c: accepted: Apache-2.0
  line 2: added "All Rights Reserved" after "2024-2026 Acme, Inc" (accepted)
src/options.h: accepted: Apache-2.0
  line 2: added "All Rights Reserved" after "2024-2026 Acme, Inc" (accepted)
src/query.sql: altered: closest to Apache-2.0
  line 3: missing "not" after "(the "License"); you may"
src/util.js: missing: no notice (expected Apache-2.0)
vendor/pad/pad.js: altered: closest to MIT
  line 3: "for a fee" in place of "free of charge" after "Permission is hereby granted"
vendor/ring/LICENSE: exact: BSD-2-Clause
vendor/ring/ring.c: covered: by vendor/ring/LICENSE
vendor/pad/: not in the notices: library "pad"
vendor/pad/pad.js:1: not in the notices: holder "Bo Roe <bo@roe.example>"

Files: 3 exact, 2 accepted, 1 covered, 2 altered, 1 missing.
Left out of the notices: 1 holder, 1 library.
```

**A change** is accepted only where an entry has all of its words, at the same place, in a file that's closest to that license and expected to have it. The place is the first spot in the reference that follows the words after `after`, with blanks in braces. Case and punctuation don't count, so write `'` for a `"` among the words. A file with any other change stays altered.

**A file with no notice** is bare if its header is missing, or is unrecognized and has no legal word or holder. A license file is never bare, nor is one with a holder in any comment that begins one of its first 50 lines. Under `no notice`, a bare file is covered if its deepest rule is a library's, and that library has license files directly in its folder, which all pass. **A notice that the check can't see leaves a file bare,** such as one that begins below line 50 or in comment marks that it doesn't know. So look at a library's files before you accept them.

Holders and libraries need their credits either way. An entry that matches no change and covers no file is listed as `policy line N: unused`, which doesn't fail the check. One that's malformed, or names a license, a place or missing words that your references don't have, stops it.

## Limits

A description counts as added words if it's in the notice's own comment, and is left aside if it has a comment of its own with no legal word, such as "license", "commercial" or any word that begins with GPL, LGPL or AGPL. "GNU" alone isn't one. A name ends with its sentence, or at a word that doesn't look like part of one. So:
- Restyling can change a verdict if it joins a description to the notice's comment, or splits one off. Two block comments with the same marks and no empty line between them count as one.
- An added sentence that has a comment of its own and no legal word isn't seen, unless it makes the header word for word a longer reference. X11 is MIT and one more paragraph. With that paragraph in a comment of its own, the header still passes as MIT if X11 isn't among your references, or if a word of the paragraph was changed.
- A capitalized word right after a name can be read as part of the name. If that's all that one reference has more than another, a header in one comment is word for word both, and an expected one wins.

A notice below code isn't seen if it begins after line 50, or on a line that has code ahead of it. Nor is one with no copyright sign or `SPDX-License-Identifier`, such as "Released under the GPL". A lower comment that names a holder with no sign, such as "Copyright by Bo Roe" or "SPDX-FileCopyrightText: Bo Roe", is no header, but keeps its file from being covered. Only one run is the header, so a second notice is never checked, and its holders aren't reported, if code parts it from the first or from top comments that have a legal word. The check doesn't parse the code, so a line of a string that looks like a comment is read as one. A file with no notice at its top has its first 50 lines read whole, which takes about three times their size in memory.

A holder whose line a reference writes out needs a credit too, even in prose such as "copyrighted by the Free Software Foundation". That name ends where its line of the reference does. So keep the whole name on one line there, and end the line or the sentence after it. The GPL 2's own text has "the Free" at the end of such a line, and "the Free Software Foundation" in the notices is enough for that. A second name after a `{holder}` is only seen if "and", "or" or a comma comes ahead of it, and not "&". A capitalized word that a header adds after the name is read as part of it, unless a blank that begins the next line takes that word. In an altered header, a name that the reference doesn't have can still run on into the next line.

Line breaks don't show where a `{holder}` ends and a `{name}` after it begins. So the holder runs to the end of their sentence, and if that runs on into the `{name}`, they're all of it but that blank's last word. "John Smith" above "Foobar is free software" is "John Smith", but above "GNU Emacs is free software" he's "John Smith GNU", and needs that credit. A full stop after his name avoids that. If the header has nothing for the `{name}`, that blank takes the holder's last word, so "John Smith is free software" is exact, and its holder is "John".

A hyphen may be a break or a real one, and nothing says which. It's taken for a break if the parts spell a word of any of your references, a legal word, or a word of copyright lines such as "authors". So "NON-INFRINGEMENT" is MIT's "NONINFRINGEMENT". Parts that spell any other word count as a difference each. Two hyphens in a row are a dash, unless a line ends between them.

A lone `-`, `;`, `:` or `/` that touches a line's last word is read as that word's punctuation, even if it's the edge of a box.

Outside a holder's blank, a holder is only found after a copyright sign or the word "copyright", or after the years of a list that one began. So "Written by Ann Lee" names none. A title such as "Copyright Header" is read as a copyright line.

"Evan You" and "Contributors to the X Project" don't fit a blank, so they need a reference that writes them out. Their holders are then "Evan" and "Contributors", both in the notices and as owners.

An e-mail address in the notices credits no name, so "bo@acme.example" doesn't credit Acme. It only credits a holder who goes by that address.

A library is credited by any mention of its name that isn't part of a longer library's name in your policy. So "pad.js" credits pad, and "lodash.merge" credits lodash unless lodash.merge is in the policy too. Even then, a web address that ends with "/lodash" does. Names are compared by their words, so gtk and gtk+ are one name, and "pad" on the line above "tools" is a mention of Pad Tools.

A notice in marks that src/languages.stet doesn't list for its file, such as Perl's POD or a template's `<%# %>`, is called missing, so it's bare and can be covered. "All rights reserved" has no legal word, so a header that says only that is bare too.

The words that fill a blank are no part of a change. So if you accept `missing "Copyright {year}"`, whatever looks like a name may stand in the holder's blank, and with no copyright sign it needs no credit. After a sign, a name that comes right after a change may only be reported once its file is accepted.

If a file's name can't be printed, as when it has a line break, `--review` proposes the entry for a folder above it.

NOTES.md has the finer rules.

## What's proved, and what's tested

Proved, for every run that finishes:

**Verdicts.** These start from a header's comments and words, with its broken words joined, and a reference's words and blanks. Splitting files into those, choosing which run of comments is the header, and what counts as years, a name, a copyright sign or a legal word, are only tested.
- A header is called exact only if its words are those of an expected reference, in order, with none added or missing outside the blanks. Only whole comments that have no legal word are left aside.
- An altered header's changes have every word that's added or missing, when the whole notice is lined up with the whole reference. That they have no other words, and their line numbers, are only tested.
- A header's title, the words ahead of its first copyright sign, never fills the blank of a holder who follows the reference's sign.
- A header is named after the closest reference. Matches that use its title for the reference's sign, or for anything after that, aren't counted here:
  - An altered header is near enough to its reference, and no other that's near enough has fewer differences.
  - A header is unrecognized only if it's too far from them all.
  - A true copy of an expected license is exact, unless the header has a longer copy of another.
  - A header that's word for word several references is named after one that takes in the most of its words.
- A lone "by" never fills the blank of a holder or a name.
- Joining broken words drops and moves no word, and joins parts only at a hyphen. Recognizing such a hyphen, choosing which parts to join, spelling the joined word and merging its comments are only tested. So it isn't proved that a break, or rewrapping at a hyphen, leaves the verdict alone.

**Credits.** It isn't proved that a holder's whole name is found, even in an exact header. Where a name or its blank ends is only tested, and a name that's cut short can be credited by someone else's (see REVIEWS.md).
- Whatever the verdict, the first word of each name that follows a copyright sign and its years in a header is found as a holder. With no year, that leaves out a name that begins in lower case, or with a word such as "notice" or "holders". The later holders of a list, and the other forms in NOTES.md, are only tested.
- In an exact header, every word that a `{holder}` blank takes is in the name of a holder that was found, other than years, signs and "by". That isn't proved of an accepted header.
- Every holder that was found, other than an owner, and every library in the policy, is either matched in the notices file or counted as left out. A library that has no checked file of its own is counted too, and no other library is. Matching a name to a credit or an owner, and telling which files are a library's own, are only tested.

**Accepting.** Reading an entry's path and words, what counts as a legal word or a license file, and which folder a file is directly in are only tested.
- A file is accepted just if it's altered, its closest license is expected there, and each of its changes has an entry for the file or a folder above it. An entry has to match the whole change: its reference, its place, how many words it drops and the words that it adds. Which entries match a change that has a broken word is only tested.
- A file is covered just if it's bare, a `no notice` entry applies to it, its deepest rule is a library's, and that library has license files, all of them exact or accepted.
- No license file is bare, nor a header with an unbroken legal word, a copyright sign or a holder that was found. Nor is a file in which a lower run of comments was found to have a sign, the SPDX tag or a holder. Finding those runs is only tested. It's only tested that a broken legal word, such as "propri-etary", counts too, and that the other missing and unrecognized headers are bare.
- No entry takes a holder away from a file, or changes any other verdict.
- A review collects every change that isn't marked as accepted in a file that's closest to an expected license. The words that it picks for a place mean that very spot, and the path that it picks holds all of the files. Printing the entries, so that they can be pasted in, is only tested.

**The tree**
- Every file that the walk lists gets a finding, and none is checked or skipped twice. Before the `accept` entries apply, a file's verdict is that of its top comments or of a notice that was read below them, and it has all of that header's holders, under the rule of the deepest folder that it's in. Reading the policy, which folders the walk enters, and reporting one that it can't list are only tested.
- Only these are skipped: what the policy ignores, the check's inputs and links to them, documents, files with a zero byte that aren't named as source or a license file, and whatever is neither a regular file nor a link to one. Which names are documents or license files, what a pattern ignores, and where a link leads are only tested.
- If opening or reading a file of the tree fails, it's unreadable. The program never writes a file.

**The report**
- Without `--review`, what's printed has a line for every file that fails, followed by one with the words of each of its changes, and a line for every holder and library that's left out. Control characters in them are replaced. The rest of each line's wording, including the verdict's name, the unused entries and the totals are only tested.
- With a report or a review, the exit code is 0 just when every finding is exact, accepted, covered or skipped and nothing is left out, and 2 just when something was unreadable. A check that stops early exits with 2.

Only tested:
- Wrapping and comment style change neither a verdict nor its holders, within the limits above. The generated headers have five licenses, every comment style, boxes, preambles, settings, titles, descriptions and altered words.
- Code above a notice changes nothing if the notice begins in the first 50 lines, on generated files in nine kinds of language.
- Whether a line break, a space or nothing follows a hyphen changes no verdict, change or holder, on generated parts and punctuation.
- Breaking a license's words changes neither its verdict nor its changes, on generated breaks in four real licenses, inside lines and at their ends. A copy stays exact in every comment style, and among generated references that spell the same letters as one word and as two.
- A setting ahead of the header, such as `-*- coding: utf-8 -*-`, is passed over whatever marks are around it, on generated lines in every comment style.
- One added or missing word is shown, and nothing else is, at every position of four real licenses. With clauses spliced among those licenses, the verdict and the changes agree with a plain count of the words.
- A header is named after the longer of two licenses, on generated ways to split it into comments, even where the shorter one's blank could take in the rest.
- A title above a perfect notice is shown whole as added, or makes it unrecognized, on generated titles above twelve kinds of copyright line.
- A holder who is reported with no reference still is with one, and with its changes accepted, on generated headers with fourteen kinds of line.
- A holder ahead of a `{name}` keeps their whole name, on generated lines, with and without a dropped sentence between.
- A name that a reference writes out ends before that reference's next line, on generated references and headers, rewrapped and altered.
- Every holder is found, on generated lists of copyright lines, with sixteen kinds of line in each place of a header, and in license files with generated names such as MIT-LICENSE.txt. Credits agree with a plain search of generated notices, and the name of a similar holder or library is no credit. Nor is a longer library's name, on generated policies.
- Generated trees get the lines that a simple model gives them, and the check exits with 2 if any one call to the disk fails.
- A link gets the report that a copy of its file would, on generated names and folders. If one call to the disk fails as it's followed, the check either exits with 2 or still reads that file.
- Generated trees and entries get the verdicts, unused lines and review that a simple model gives them.
- Once a review is pasted in, every altered file that's closest to an expected license passes, on generated references and changes with odd punctuation, and on odd file names.
- An accepted change doesn't hide the name after it in a copyright line, on six kinds of line.
- A tree of 10,000 files with 200 references, which takes under two seconds on four cores. So does a review of 18,000 files with 24,000 distinct changes, and the check once that's pasted in.
- 10,000 files with broken words, which take about as long. A header is read once more for each different way that references hyphenate its broken words, so a license file of 190,000 words takes 14 seconds if 200 references all disagree.

Enforced as it runs: the program reads only what its command line names, and can't write a file or use the network.
