# Reviews

What has been dealt with since is marked in italics. The rest is still open.

## 2027-01-07, of commit 94597cc

### What I tried
- Real trees, against 19 references: Go's source, a Python library, C headers, Perl and Debian's copyright files, about 75,000 files in all. I compared the holders with a plain search, and pasted each review back in. Every altered file then passed, with no unused entry.
- 900 of those headers with their words broken at random, under the entries for the unbroken ones. And broken words in 45 comment styles and boxes, in names, and inside accepted changes.
- 12,000 headers with odd punctuation and Unicode spliced in. There was no panic, and each review was read back and sufficed.
- Links, a loop of links, a pipe, odd file names, files cut short, UTF-16, a header across the first read's end, a license twice, a library inside another, and a review appended to its own policy. I found nothing wrong there.
- Size: 3,000 libraries with 93,000 files take 6 s, and a license file of 17 MB takes 4 s. 500 copies of the GPL's full text take 35 s. 20,000 holders against 17 MB of notices take 87 s, which I don't think a real product has.

### Bugs, worst first
The references are those in example/licenses, unless one is given. Headers are in `//` comments, unless it says otherwise.

**1. A holder is cut to their first word if a `{name}` comes next, and the check passes without their credit.** *Mended, within the limits in README.md.* The reference is shaped like many GNU headers:
```text
Copyright {year} {holder}
{name} is free software: you can share it.
```
The policy expects it, the notices file has only "John Doe", and the header is:
```text
Copyright 2020 John Smith
Foobar is free software: you can share it.
```
- Right: `not in the notices: holder "John Smith"`, and exit 1, by rule 5.
- Got: exact, nothing left out, and exit 0. With no John in the notices, it reports the holder "John".

In the same way, any "the" in the notices credits "The Mozilla Foundation". `owner Acme` excuses "Acme Rockets", and `owner Acme Rockets` doesn't. With a second line, "Copyright 2021 Bo Roe", it asks for a credit for "Bo Roe Foobar". An empty line between the two makes no difference, but a full stop after the name avoids it.

**2. An accepted change cuts a holder short, with the same result.** *Mended, other than "Jan (janneke) Nieuwenhuizen", which is cut at an unusual word with or without a reference.* The reference is:
```text
Copyright {year} {holder}
This file is part of {name}.
{name} is free software: you can share it and change it as you like.
```
The policy has what `--review` proposes, `missing "This file is part of" after "Copyright {year} {holder}"`. The notices file has only "free software", and the header is:
```text
Copyright 2020 Free Software Foundation, Inc.
Foobar is free software: you can share it and change it as you like.
```
- Right: the Free Software Foundation is left out, and exit 1, by rule 5. Its name ends with a full stop, and the entry says nothing about it.
- Got: accepted, nothing left out, and exit 0. The holder is taken to be "Free". glibc's bits/rseq.h does this against glibc's usual header.

It also happens under MIT with "Copyright (c) 2020 Jan (janneke) Nieuwenhuizen", a name from Linux's xattr.h. `--review` proposes `added "Jan"`. With that pasted in, "Jan Kara" in the notices is enough for exit 0, and the words in the holder's blank are never asked for.

**3. A holder who goes by an address is lost after "&".** MIT, with "Copyright (c) 2020 Ann Lee & bo@roe.example", and only "Ann Lee" in the notices.
- Right: exit 1, as it is with "and" in place of "&". NOTES.md says that an address counts if someone goes by it alone.
- Got: exact, and exit 0.

Likewise, "Unicode Consortium" in the notices credits a second line's "Copyright (c) 2021 Folding@home Consortium".

**4. Breaking a word in a `{name}` blank changes the verdict, both ways.** BSD-3-Clause, with these in "Neither the name of … nor". A `/` stands for the line break.

| Name | Unbroken, which is right | Broken |
|-|-|-|
| Acme Corpo-/ration alone | altered: added "alone" | exact, so the added word isn't shown |
| No-/kia Corporation | exact | altered: added "No" |
| the lib-/png library | exact | altered: added "library" |

Rule 16 says that a break never changes the verdict, and rule 2 that an added word is shown. These aren't holders' names, which the ticket leaves as they were.

Next to a holder's blank, Apache-2.0 with "Un-/licensed under" below "Copyright 2020 Ann Lee" is exact, against rule 17. Unbroken, it's `"Unlicensed" in place of "Licensed"`. The only sign of it is a holder called "Ann Lee Un".

**5. Breaking a word of an accepted change makes the file fail.** The policy has `accept . = MIT: "within any" in place of "in all" after "shall be included"`, and the header has "with-" above "in any copies".
- Right: accepted, as it is unbroken, by rule 16.
- Got: altered, with `added "with"` and `"any" in place of "all"`.

**6. Some comment marks and box edges keep a broken word apart.** MIT with "MERCHANTABIL-" above "ITY", in a .f90 file whose lines begin with `!>` and no space. Or in a .el file, with a box whose right edge `;;;` touches the hyphen.
- Right: exact, as those styles are with no break. The ticket and README.md say that marks and edges don't matter.
- Got: altered, as in `"MERCHANTABIL->ITY" in place of "MERCHANTABILITY"`.

A box of `///`, `+` or `=` that touches the words does it too, and so do `//<`, `--^`, `#~`, and a `>` in LICENSE.md. And with no break at all, a .bat file with " REM" as its box's right edge is altered, with "REM" added on each line, against rule 1.

**7. An open range of years hides a credit.** The holder is "Ann Lee", and the notices file has "Copyright 2017- Ann Lee", a form that's in Debian's copyright files.
- Right: exit 0, since the notices have her words together and in order.
- Got: `not in the notices: holder "Ann Lee"`, and exit 1. "Ann Lee- the parser" does the same.

### Known gaps that could hurt, for the owner to decide
README.md or NOTES.md allows each of these. All but the last pass with no warning.
- **"GPL" and "GNU" aren't legal words.** *Mended for GPL, LGPL and AGPL. "GNU" alone stays none, by the owner's choice, and "Not for military use" still has none.* An Apache-2.0 header is exact with "Alternatively, this file may be used under the terms of the GNU GPL version 2." in a comment of its own, or with "Not for military use. You may not sell this." Under `no notice`, a library's MIT license covers a file that says "Released under the GNU GPL v3."
- **A notice that isn't seen is covered.** *Mended for a notice below code in the first 50 lines, but not for a setting's line or "&amp;copy;".* That includes one below an include guard or `'use strict';`, one on the line of a `vim:` setting, and "&copy; 2020 Bo Roe" in an HTML comment. Their holders aren't reported. Notices below an include guard are common in the C headers that I tried.
- **A name that's cut at an unusual word is credited by what's left.** libffi's second holder, "The Written Word, Inc.", is read as "The". Once the rest is accepted as added, any "the" in the notices credits it. "Ken Thomson" credits "Thomson Licensing, SAS" in the same way, and "Kim Davies" credits "Kim woelders".
- **In a paragraph of capitals, a `{name}` takes in added words.** BSD-3-Clause is exact with "PROVIDED BY THE AUTHOR FOR EVALUATION PURPOSES", and with "SHALL THE AUTHOR FAIL TO BE LIABLE". So it is with "the name of Acme or any other product nor". No credit is asked for, so nothing shows those words.
- **Parts that spell no known word count as a difference each,** which was NOTES.md's second question. In four rounds of breaking 557 accepted headers, one became unrecognized. *The owner has decided that they do.*

## 2027-01-07, a second review, of commit ae16710
The code is the same as in the review above, so its seven bugs are still open. None of them is repeated here.

### What I tried
- 2,643 distinct copyright lines from real files, each above MIT, alone, and written out in a reference of its own. I compared the holders among those. Five other wrappings, styles and encodings changed no verdict and no holder.
- 700 random sets of `ignore` patterns, against git. Only the odd form `a**/` differed.
- About 65 preambles, settings and comment styles, 25 layouts of a credit, and references with blanks in odd places.
- Mistakes in the policy, Unicode spaces in the paths of a pasted review, inputs through pipes and links, absolute links, a path that's too long, and a full disk for the output. I found nothing wrong there.
- Size: 30,000 files with an `accept` entry each take 6 s, and 10,000 `ignore` entries take 3 s. A comment of 200,000 lines takes up to 7 s, and 20,000 copyright lines in one header take under a second.
- I didn't try files that permissions make unreadable either, since I ran as root.

### Bugs, worst first
The references are those in example/licenses, unless one is given. Headers are in `//` comments, unless it says otherwise.

**1. A holder needs no credit once a reference writes out their copyright line.** *Mended.* The policy is `library v = X`, and the notices file has only "v". Both the reference X and v/LICENSE are:
```text
Copyright (c) npm, Inc. and Contributors
You may use this file as you like, with no warranty.
```
- Right: `not in the notices: holder "npm, Inc. and Contributors"`, and exit 1, by rules 5 and 9. That holder is reported if X isn't a reference, and the file is unrecognized.
- Got: exact, nothing left out, and exit 0.

So adding a library's own text as a reference, to make it pass, silently drops its holder. These first lines do it too, and NOTES.md names each of their forms as a holder's:

| The reference's line | Never asked for |
|-|-|
| Copyright by The HDF Group. | The HDF Group |
| Copyright libuv project contributors. | libuv project contributors |
| This software is copyrighted by the Regents of the University of California. | the Regents |
| Copyright the {name} contributors. | the Velero contributors, though they are with "The" and "Contributors" in capitals |
| Copyright {year} Ann Lee, {year} Bo Roe | Bo Roe |

**2. "GPLv2" passes as "GPLv2+".** *Mended.* The policy expects only Later, which is:
```text
Copyright {year} {holder}
Licensed under the GPLv2+, see COPYING.
```
The reference Only is the same with no plus. The header is a copy of Only, and its holder is credited.
- Right: `wrong license: Only (expected Later)`, and exit 1, as it is when they're spelled "GPL-2.0" and "GPL-2.0+". They're two licenses, and NOTES.md says that the plus in "2.0+" counts.
- Got: `exact: Later`, and exit 0.

**3. A notice in `#!` comments is lost, with its holder.** *Partly mended: the first example is now read as a lower notice, so it isn't covered. The second is still open.* That's the usual comment mark in ytt's YAML templates. A library's LICENSE is MIT, the policy has `no notice` for it, and its a.yml is:
```yaml
#! Copyright 2021 Bo Roe
#! SPDX-License-Identifier: GPL-3.0-only
a: 1
```
- Right: not covered, Bo Roe left out, and exit 1, by rules 14 and 5. These are `#` comments, and NOTES.md only lets one `#!` line come first.
- Got: covered, nothing left out, and exit 0.

A perfect Apache-2.0 header with `#! ` on each line is altered, with `missing "Copyright {year} {holder}" at the start`, and its holder isn't reported. With `# ` it's exact, so that's against rules 1 and 8. With README.md's own sample entry for that change, it exits 0 with no credit.

**4. A number that begins a name is dropped, and what's left is credited by someone else.** MIT, with "Copyright (c) 2015, 21 Inc.", and only "Acme, Inc." in the notices.
- Right: "21 Inc" is left out, and exit 1, by rule 5, as it is with no comma after the year.
- Got: exact, and exit 0. The holder is taken to be "Inc", so `owner 21 Inc.` doesn't excuse it either.

Likewise, "Acme Technology Ltd" credits "Copyright (c) 2015, 42 Technology Ltd".

**5. One long license file takes minutes and gigabytes, if it has a reference.** A library has a THIRD_PARTY_LICENSES.txt with the licenses of its 231 packages, 660 KB in all. Short of ignoring it, the way to make it pass is to give a copy as a reference.
- Right: exact, in a few seconds, since the two are the same byte for byte.
- Got: exact, after 117 s and 10.5 GB of memory. Half of that file takes 30 s and 2.6 GB, and a quarter takes 8 s and 0.7 GB.

At that rate, the license file of 190,000 words that README.md mentions would need about 36 GB. I didn't run that.

**6. The end of a range of years becomes part of the name.** MIT, with "Copyright (C) 1998-9 Tim Waugh", a line from Linux's ppdev.h, and "Tim Waugh" in the notices.
- Right: exit 0, since he's credited.
- Got: `not in the notices: holder "9 Tim Waugh"`, and exit 1.

ICU's "Copyright (C) 2016 and later: Unicode, Inc. and others." asks for "and later: Unicode, Inc. and others". "2015-now Ann Lee" and "2015 to present Ann Lee" ask for "now Ann Lee" and "to present Ann Lee".

### Known gaps that could hurt, for the owner to decide
README.md or NOTES.md allows each of these. All but the last exit 0 with no warning.
- **A second license under another name is covered or skipped.** Beside a library's MIT LICENSE, the GPL's whole text is "covered" under `no notice` if it's named COPYINGv3 or LICENSE.html. It's skipped, with no entry at all, as gpl-3.0.txt, GPL-License.txt or "LICENSE (GPL).txt". Its holder isn't reported.
- **A library with an everyday name is credited by accident.** The MIT text in the notices, for some other library, credits the libraries express and merge. "https://pad.sourceforge.net" credits one named net, as Go's golang.org/x/net would be.
- **A web address after a holder is neither shown nor asked for.** MIT is exact with "https://www.gnu.org/licenses/gpl-3.0.html" on the line below "Copyright (c) 2020 Ann Lee", and "Ann Lee" is credit enough.
- **A template that nobody filled in passes.** "Copyright (c) 2020 \<copyright holders>" is exact MIT, and any MIT text in the notices credits it, by its "COPYRIGHT HOLDERS".
- **A name that ends a reference runs on into the next comment.** The reference is "SPDX-License-Identifier: MIT" above "Copyright {year} Acme", and Acme is an owner. A Go file with "// Package pad pads strings." after an empty line is exact, but fails with the holder "Acme Package" left out. With `{holder}` in place of Acme, it passes.
