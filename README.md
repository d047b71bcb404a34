# noticecheck

Before a release, someone has to confirm that every source file and borrowed library carries its proper license notice, and that the product credits everyone whose code it ships. noticecheck does that for a whole source tree.

You give it the texts of your licenses, a policy that says which license belongs in which folder, and your product's notices file. It compares the comment at the top of each file, its *header*, word by word with those texts. It then reports missing notices, changed wording, and the copyright holders and libraries that the notices file leaves out. It only compares words, and gives no legal opinion, so read its [limits](#limits) before you rely on a pass.

## Run a check

From the top of this project, build the program with `stet build -o tmp/noticecheck`. Then check the sample product, which has some problems on purpose:

```sh
tmp/noticecheck example/product --licenses example/licenses \
  --policy example/policy.txt --notices example/NOTICES.txt
```
```text
src/options.c: altered: closest to Apache-2.0
  line 2: added "All Rights Reserved" after "2024-2026 Acme, Inc"
src/options.h: altered: closest to Apache-2.0
  line 2: added "All Rights Reserved" after "2024-2026 Acme, Inc"
src/query.sql: altered: closest to Apache-2.0
  line 3: missing "not" after "(the "License"); you may"
src/util.js: missing: no notice (expected Apache-2.0)
vendor/pad/pad.js: altered: closest to MIT
  line 3: "for a fee" in place of "free of charge" after "Permission is hereby granted"
vendor/ring/ring.c: unrecognized: begins "Steps around a ring" (expected BSD-2-Clause or BSD-3-Clause)
vendor/pad/: not in the notices: library "pad"
vendor/pad/pad.js:1: not in the notices: holder "Bo Roe <bo@roe.example>"

Files: 3 exact, 4 altered, 1 unrecognized, 1 missing.
Left out of the notices: 1 holder, 1 library.
```

The program exits with 0 if all is in order, and with 1 if it found a problem, as it did here. It exits with 2 if it couldn't read something, or if one of your inputs has a mistake. Add `--all` to list the files that pass too, and those that are skipped, such as documents and binary files.

Each file that's checked gets one of these verdicts. The first three pass.

| Verdict | What it means |
|-|-|
| exact | The header is a license that you expect there, word for word. Case, punctuation and wrapping don't count, other than a plus right after a digit, as in "GPLv2+". |
| accepted | The header differs from an expected license, and your policy accepts each change. |
| covered | The file has no notice, and your policy lets its library's license files stand for it. |
| wrong license | The header is one of your licenses word for word, but not one that you expect in its folder. |
| altered | The header is near one of your licenses. Each added, missing or replaced word is shown. |
| unrecognized | The header is too far from all of your licenses. That takes more added and missing words than half of a license's own, and always more than one. |
| missing | No comment with words comes before the code, and there's no notice a little below it. |

## Check your own product

Name your source tree in place of example/product, and supply these three things.

**`--licenses` names a folder of license texts,** which are called *references*. Each file is one license, and is named after the file without its `.txt`. A text may have three kinds of *blanks* for what varies: `{year}` for years, `{holder}` for a copyright holder, and `{name}` for any other name. If a license has several accepted wordings, such as a short header and a full text, give each a file. There are four to start from in example/licenses.

**`--policy` names a file with one entry on each line.** Paths are from the top of the tree, and a file gets the rule of the deepest folder that it's in.

```
# The licenses that are accepted in a folder and below it.
folder  . = Apache-2.0

# The same for borrowed code. The notices file has to mention the folder's name, or the one after "as".
library vendor/ring = BSD-2-Clause, BSD-3-Clause
library vendor/pad = MIT as Pad Tools

# A holder who needs no credit. Every other holder has to be in the notices file.
owner   Acme, Inc.

# What not to check, as in .gitignore.
ignore  *.min.js

# What you've reviewed, in a file or in a folder and below it. These entries add up.
accept  src = Apache-2.0: added "All Rights Reserved" after "{holder}"
accept  src/old.c = Apache-2.0: missing "Copyright {year} {holder}" at the start
accept  vendor/pad = MIT: "must" in place of "shall" after "permission notice"
accept  vendor/ring = no notice
```

**`--notices` names the notices file** that ships with the product. It may be text in any layout. A holder or a library is credited if it has their name's words, together and in order.

## Run a review

A real tree has many harmless changes, and libraries whose files have no headers. A review helps you accept those. Add `--review`, and the program prints entries for your policy in place of the report, with the same exit code:

```sh
tmp/noticecheck example/product --licenses example/licenses \
  --policy example/policy.txt --notices example/NOTICES.txt --review
```
```text
# 2 files, first src/options.c
accept src = Apache-2.0: added "All Rights Reserved" after "Copyright {year} {holder}"
# 1 file, first src/query.sql
accept src/query.sql = Apache-2.0: missing "not" after "(the 'License'); you may"
# 1 file, first vendor/pad/pad.js
accept vendor/pad/pad.js = MIT: "for a fee" in place of "free of charge" after "Permission is hereby granted"
# 1 file, first vendor/ring/ring.c
accept vendor/ring = no notice
# Files: 3 exact, 4 altered, 1 unrecognized, 1 missing.
# Left out of the notices: 1 holder, 1 library.
```

The change with the most files comes first, and the libraries whose files have no notice come last. If you pasted all of that into the policy, every altered file that's closest to an expected license would pass. But read each entry first, and keep only those that you accept. Here the second and third change what the license allows, so add just the other two to a copy of the policy, and check again:

```sh
cat example/policy.txt - > tmp/policy.txt <<'END'
accept src = Apache-2.0: added "All Rights Reserved" after "Copyright {year} {holder}"
accept vendor/ring = no notice
END
tmp/noticecheck example/product --licenses example/licenses \
  --policy tmp/policy.txt --notices example/NOTICES.txt --all
```
```text
src/build.py: exact: Apache-2.0
src/main.c: exact: Apache-2.0
src/options.c: accepted: Apache-2.0
  line 2: added "All Rights Reserved" after "2024-2026 Acme, Inc" (accepted)
src/options.h: accepted: Apache-2.0
  line 2: added "All Rights Reserved" after "2024-2026 Acme, Inc" (accepted)
src/query.sql: altered: closest to Apache-2.0
  line 3: missing "not" after "(the "License"); you may"
src/util.js: missing: no notice (expected Apache-2.0)
vendor/pad/pad.js: altered: closest to MIT
  line 3: "for a fee" in place of "free of charge" after "Permission is hereby granted"
vendor/ring/LICENSE: exact: BSD-2-Clause
vendor/ring/ring.c: covered: by vendor/ring/LICENSE
vendor/pad/: not in the notices: library "pad"
vendor/pad/pad.js:1: not in the notices: holder "Bo Roe <bo@roe.example>"

Files: 3 exact, 2 accepted, 1 covered, 2 altered, 1 missing.
Left out of the notices: 1 holder, 1 library.
```

**An entry for a change** has to have all of its words, at the same place. It applies to the files in its path that are closest to that license and expected to have it, and a file with any other change stays altered. The place is the first spot in the reference that follows the words after `after`, with blanks in braces. Case and punctuation don't count, so write `'` for a `"` among the words.

**A `no notice` entry** covers a library's *bare* files. A file is bare if its header is missing, or is unrecognized and has no legal word or holder. A license file is never bare, and nor is a file with a holder in any comment that begins one of its first 50 lines. A bare file is only covered if its deepest rule is a library's, and that library has license files directly in its folder, which all pass. A notice that the check can't see leaves a file bare, so look at a library's files before you accept them.

Holders and libraries need their credits, whatever you accept. An entry that matches no change and covers no file is listed as `policy line N: unused`, which doesn't fail the check. One that's malformed, or names a license, a place or missing words that your references don't have, stops it.

## How a header is read

A file's header is the comments ahead of its first code. In a license file, such as LICENSE or COPYING, it's the whole text.

A *legal word* is one that's rare outside a license, such as "license", "commercial" or any word that begins with GPL, LGPL or AGPL. "GNU" alone isn't one. A comment with no legal word is taken for a description, and is left aside if it's separate from the notice's own comment.

If the top comments have no legal word or holder, or there are none, a later run of comments takes their place, such as one below an include guard or `'use strict';`. That's the first run that begins one of the file's first 50 lines, spaces aside, and has a copyright sign or `SPDX-License-Identifier`. It ends at the next code, and line numbers are still the file's.

A word that's broken with a hyphen is read as one word, whether a line break, spaces or nothing follows the hyphen. So "pro-vided" and "pro- vided" are both "provided".
- With no hyphen, a space ahead of it or an empty line after it, the parts are two words.
- Parts stay apart where the reference has them apart, as in "non-exclusive" or "LICENSE-2.0", and so do "2019-21" and "Jean-Luc".
- Parts that spell another word than the reference's are a change, such as `"cop-iers" in place of "copies"`. An entry may have either "copiers" or "cop-iers" for that.
- A broken word is a legal word if it spells one, or if one of its parts is.
- References and the notices file are read as they're written. A holder's name keeps its hyphen, and needs it in its credit.

NOTES.md has the finer rules, such as which files are skipped.

## What's proved, and what's only tested

What's proved holds for every input, on every run that finishes. What's tested held for the examples and generated cases that were tried. `stet prove` checks the proofs, and `stet test --scripts` runs the tests.

### Proved

The proofs start once a file has been split into words. Finding its comments, choosing its header, and telling what counts as years, a name, a copyright sign or a legal word are only tested.

**Verdicts**
- A header is only called exact if it has the words of an expected license, in order, with none added or missing outside the blanks. Only whole comments with no legal word are left aside.
- For an altered header, you're shown every word that's added or missing. That no other words are shown, and the line numbers, are only tested.
- An altered header is near enough to the license that's named, and no other that's near enough has fewer differences. A header is only unrecognized if it's too far from them all.
- A true copy of an expected license is exact, unless the header has a longer copy of another. A header that's word for word several licenses is named after one that takes in the most of its words.
- The words ahead of a header's first copyright sign, its title, never pass for the holder who follows the license's sign. The two points above leave out any match that would use the title for that sign, or for anything after it.
- A lone "by" never passes for a holder or a name.
- Putting broken words together loses and moves no word, and only joins parts at a hyphen. Which parts are joined, and the word that they spell, are only tested.

**Credits**
- Whatever the verdict, a name after a header's copyright sign and its years is found as a holder, at least by its first word. With no year, that leaves out a name that begins in lower case, or with a word such as "notice" or "holders". Where the name ends, the later holders of a list and other forms of copyright line are only tested.
- In an exact header, every word in a `{holder}` blank is in the name of a holder who was found, other than years, signs and "by". For an accepted header, that's only tested.
- Every holder who was found, other than an owner, and every library in your policy, is either credited or counted as left out. A library is counted as having no notice just if it has no checked file of its own. Matching a name to a credit or an owner, and telling which files are a library's own, are only tested.

**Accepting**
- A file is accepted just if it's altered, its closest license is expected there, and each of its changes has an entry for the file or a folder above it. The entry has to match the change's license, its place, how many words it drops and the words that it adds. Reading your entries, and matching one to a broken word, are only tested.
- A file is covered just if it's bare, a `no notice` entry applies to it, its deepest rule is a library's, and that library has license files, all of them exact or accepted. Telling which files those are is only tested.
- A license file is never bare. Nor is a file whose header has an unbroken legal word, a copyright sign or a holder who was found, or one in which a lower comment was found to have a sign, the SPDX tag or a holder. It's only tested that a broken legal word counts too, and that the other files with no notice are bare.
- No entry takes a holder away from a file, or changes any other verdict.
- A review collects every change that isn't yet accepted in a file that's closest to an expected license. The words that it picks for a place mean that very spot, and the path that it picks holds all of the files. That its entries can be pasted in is only tested.

**The tree**
- Every file that's listed in the tree gets a result, and none is checked or skipped twice. Before your entries apply, a file has the verdict and all the holders of its top comments or of a notice below them, under the rule of its deepest folder. Reading the policy, which folders are entered, and reporting one that can't be listed are only tested.
- Nothing is skipped but what your policy ignores, the check's inputs and links to them, documents, binary files that aren't named as source or a license file, and whatever is neither a regular file nor a link to one. Which names are documents or license files, what a pattern ignores and where a link leads are only tested.
- If opening or reading a file of the tree fails, it's called unreadable. The program never writes a file.

**The report**
- The report has a line for every file that fails, for each of its changes, and for every holder and library that's left out. Control characters in them are replaced. The rest of its wording, including each verdict's name, the unused entries and the totals, is only tested.
- For a report or a review, the exit code is 0 just when every file passes or is skipped and nothing is left out, and 2 just when something was unreadable. A check that stops early exits with 2.

As it runs, the program is also kept from reading anything that its command line doesn't name, from writing files and from using the network.

### Only tested

These are tested on generated inputs, within the limits below.

**Layout**
- Wrapping, comment style, boxes, preambles and settings change neither a verdict nor its holders, in five licenses and every comment style.
- Code above a notice changes nothing if the notice begins in the first 50 lines, in nine kinds of file.
- Breaking a license's words changes neither its verdict nor its changes, in four real licenses. It makes no difference whether a line break, a space or nothing follows the hyphen.

**Wording**
- One added or missing word is shown, and nothing else is, at every position of four real licenses. With clauses spliced among them, the verdict and the changes agree with a plain count of the words.
- A header is named after the longer of two licenses, however it's split into comments.
- A title above a perfect notice is shown whole as added, or makes it unrecognized.

**Holders and credits**
- Every holder is found, in lists of copyright lines, in sixteen kinds of line at each place of a header, and in license files with names such as MIT-LICENSE.txt.
- A holder who is reported with no reference still is with one, and once its changes are accepted.
- A holder ahead of a `{name}` keeps their whole name, and a name that a reference writes out ends before that reference's next line.
- Credits agree with a plain search of the notices. A similar holder's name is no credit, and nor is a longer library's.

**Trees and reviews**
- Trees and policies get the verdicts, unused entries and review that a simple model gives them.
- A link gets the report that a copy of its file would.
- Once a review is pasted in, every altered file that's closest to an expected license passes, even with odd punctuation and file names.

These are tested on fixed examples.
- An accepted change doesn't hide the name after it in a copyright line.
- If any one call to the disk fails, the check exits with 2. As it follows a link, it may instead still read that link's file.
- A tree of 10,000 files with 200 references takes a second or two on four cores, with broken words or without. So does a review of 18,000 files with 24,000 distinct changes, and the check once that's pasted in.

## Limits

The check compares words, and doesn't understand them or the code around them. The limits that matter most come first.

### A problem can pass with exit 0

**Some added words aren't shown, and the header is still exact.**
- A sentence in a comment of its own is left aside if it has no legal word, so "Not for military use" isn't seen there. X11 is MIT and one more paragraph, and with that paragraph in its own comment, the header passes as MIT. Giving X11 as a reference catches that, unless a word of the paragraph was changed.
- A setting other than `-*-` hides the rest of its line, as in "coding: utf-8 No commercial use". Words between two `-*-` are hidden too.
- A capitalized word right after a name can be read as more of the name, unless a full stop ends the name. If that word is all that one reference has more than another, a header in one comment is word for word both, and an expected one wins.
- In a paragraph of capitals, a `{name}` takes in added words, as in "BY THE AUTHOR FOR EVALUATION PURPOSES". It also takes "Acme or any other product". To see such words, write the name out in the reference, in place of the blank.
- A broken word can join a name. "Acme Corpo-ration alone" hides "alone". "Un-licensed under" right below "Ann Lee" is exact, and the only sign of it is a holder called "Ann Lee Un".
- A web address right after a holder is taken for part of their name, even if it leads to another license.
- A template that nobody filled in passes. "Copyright (c) 2020 \<copyright holders>" is exact, and any MIT text in the notices credits it.
- If the header has nothing for a `{name}` that follows a `{holder}`, that blank takes the holder's last word. So "John Smith is free software" is exact, and its holder is "John".

**Some notices aren't seen, and their holders aren't reported.** Such a file is bare, so `no notice` can cover it. Read a library's files before you accept that.
- A notice isn't seen if it begins after line 50, on a line that has code ahead of it, or on a setting's line. Nor is one in marks that src/languages.stet doesn't list for its file, such as Perl's POD or a template's `<%# %>`.
- A copyright line that's code, such as Python's `__copyright__`, isn't seen, and HTML's `&copy;` isn't a sign.
- Below code, a comment needs a copyright sign or `SPDX-License-Identifier`, so "Released under the GPL" isn't seen there.
- A file that says only "Do not distribute" or "All rights reserved" can be covered, since neither has a legal word.

**Some licenses are never checked.**
- A file has only one header. A second notice isn't checked, and its holders aren't reported, if code parts it from the first one, or from top comments that have a legal word.
- A license file is known by its name. One named gpl-3.0.txt, GPL-License.txt or "LICENSE (GPL).txt" is skipped as a document, and COPYINGv3 or LICENSE.html can be covered. To have it checked, rename it or link to it, with a name such as LICENSE-GPL.

**Some holders aren't found.** Add their credits by hand.
- Outside a holder's blank, a holder is only found after a copyright sign or the word "copyright", or after the years of a list that one began. So "Written by Ann Lee" names none.
- A holder who goes by an address is lost after "&", as in "Ann Lee & bo@roe.example". So is Bo Roe if a reference has "{holder} & Bo Roe". Both are found with "and" in place of "&".
- If you accept `missing "Copyright {year}"`, whatever looks like a name may stand in the holder's blank, and with no copyright sign it needs no credit.
- If a file's first comment has `#!` for its marks, as in ytt's templates, its first lines can be passed over like a script's. The copyright line is then called missing, and accepting that change loses the holder. Put a line with only `#!` above the notice.

**Some names are cut short, and what's left can be credited by someone else's.** So check the whole name whenever a short one is reported, or an added word is next to one.
- A name ends at a word that doesn't look like part of one. "The Written Word, Inc." is read as "The", "Thomson Licensing, SAS" as "Thomson", "Kim woelders" as "Kim", and "Jan (janneke) Nieuwenhuizen" as "Jan". The file is altered until you accept that, and then "Jan Kara" in the notices is enough.
- A number that begins a name is taken for a year after a comma, so the holder in "2015, 21 Inc." is "Inc". It's whole without that comma.
- An address in a longer name needs no credit, so "Unicode Consortium" credits "Folding@home Consortium".
- A name in a reference's prose, as in "copyrighted by the Free Software Foundation", ends with that line of the reference. So keep the whole name on one line there, and end the line or the sentence after it. The GPL 2's own text breaks its line after "the Free", and "the Free Software Foundation" in the notices is enough for that. The copyright line at its top asks for ", Inc." after it.

**A library can be credited by accident.**
- Any mention of its name counts, so the words of an MIT text credit libraries named express and merge, and "https://pad.sourceforge.net" credits one named net. Give such a library a longer name with `as`.
- "pad.js" credits pad, and "lodash.merge" credits lodash unless lodash.merge is in the policy too. Even then, a web address that ends with "/lodash" does.
- Names are compared by their words, so gtk and gtk+ are one name, and "pad" on the line above "tools" is a mention of Pad Tools.

**A review can propose too wide a path.** If a file's name can't be printed, as when it has a line break, the entry is for a folder above it.

### A file that's in order can fail

Unless another way is given, accept the change that `--review` proposes.

**Comments**
- A description in the notice's own comment counts as added words. So restyling can change a verdict if it joins a description to that comment, or splits one off. Put an empty line between the two, since even two block comments with the same marks count as one without it.
- A title such as "Copyright Header" is read as a copyright line.
- A lower comment that names a holder with no sign, such as "Copyright by Bo Roe" or "SPDX-FileCopyrightText: Bo Roe", is no header, but keeps its file from being covered. The file is reported without that holder. Give it a whole notice, or `ignore` it.
- A line of a string that looks like a comment is read as one. If that's taken for the header, `ignore` the file.
- A script named license-check is read as a license file, code and all. Name it license-check.sh or check-license.
- A lone `-`, `;`, `:` or `/` that touches a line's last word is that word's punctuation, even if it's the edge of a box. A `REM` at the right edge of a box is an added word.

**Broken words**
- Nothing says whether a hyphen is a break or a real one. It's taken for a break if the parts spell a word of any of your references, a legal word, or a word of copyright lines such as "authors". So "NON-INFRINGEMENT" is MIT's "NONINFRINGEMENT". Parts that spell any other word count as a difference each.
- Two hyphens in a row are a dash, unless a line ends between them.
- Some marks keep the parts apart if they touch them, such as `!>`, `//<`, `--^`, `#~` and Markdown's `>`, or a box of `;;;`, `///`, `+` or `=`. Put a space between the marks and the words.
- A break in a `{name}`, as in "No-kia" or "the lib-png library", can make some of it an added word.
- A break in an accepted change can split it, so an entry for "within any" doesn't match "with-in any".

**Names.** The way around most of these is to credit the holder, or to name them as an `owner`, just as the report spells them.
- "Evan You" and "Contributors to the X Project" don't fit a blank, so they need a reference that writes them out. Their holders are then "Evan" and "Contributors".
- Text after a copyright line can be taken for holders. certifi's cacert.pem gives eight, and needs an `ignore`.
- The end of an unusual range of years joins the name, as in "1998-9 Tim Waugh", "2015-now Ann Lee", "2015 to present Ann Lee" and "2016 and later: Unicode, Inc.".
- A holder runs on into a `{name}` that comes next, up to that blank's last word. "John Smith" above "Foobar is free software" is "John Smith", but above "GNU Emacs is free software" he's "John Smith GNU". A full stop after his name avoids that.
- A name that a reference writes out takes in a capitalized word that the header adds after it, unless a blank that begins the next line takes that word. If the name ends the reference, it can run on into the next comment, as in "Acme Package". A full stop after it avoids that, and so does `{holder}` in its place.
- In an altered header, a name that the reference doesn't have can run on into the next line. One that comes right after a change may only be reported once its file is accepted.
- In the notices, a hyphen that touches a name hides it, as in "2017- Ann Lee" or "Ann Lee- the parser". Write "2017-present", or put a space ahead of the hyphen.

### Some inputs are slow

- A very long license file takes minutes and gigabytes if it has a reference as long. One of 660 KB took 117 seconds and 10.5 GB, and half of it took a quarter of that. Split such a file by license, or `ignore` it and add its credits by hand.
- A header is read once more for each different way that your references hyphenate its broken words. A license file of 190,000 words takes 14 seconds if 200 references all disagree.
- A file with no notice at its top has its first 50 lines read whole, which takes about three times their size in memory.
