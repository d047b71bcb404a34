# Notes

## Rules that must always hold
Each exception is one of the limits in README.md, which has the details.

1. A notice's layout never changes its verdict. That goes for its wrapping, its comment style, the marks around a setting, and a hyphen that breaks a word of the license's text, wherever the hyphen falls. The exceptions are:
   - restyling that joins a description to the notice's comment, or splits one off
   - a lone `-`, `;`, `:` or `/` against a line's last word, and a few marks and box edges that touch a broken word
   - `#!` as the mark of a file's first comment, and `REM` as the right edge of a box
   - a break in a `{name}`, right after a holder's name, or in an accepted change.
2. A header with a word added or missing outside the blanks is never called exact, and I'm shown that word. That includes the parts of a broken word that spell another than the reference's. It includes words ahead of the copyright line too, and a line that's whole is never called missing on their account. The exceptions are:
   - a comment of its own that has no legal word
   - words that are passed over with a setting
   - words or an address that are taken for more of a name
   - a title such as "Copyright Header", which is read as a copyright line.
3. A header is named after the closest reference, and is unrecognized if it's too far from them all. One that's word for word a license of mine never passes as a shorter one, however it's split into comments. The exception is a longer license whose only further words could be part of a name, where an expected one wins.
4. A file passes only if it has the notice of a license that I expect in its folder, either exact or with no changes but those I've accepted, or if it's bare and I let its library's license files cover it. The exception is a license whose file name makes it a document, which is skipped.
5. I'm told of every copyright holder, in a header or a license file, and every borrowed library that the notices file leaves out. Adding a reference or accepting a change never excuses a holder. An e-mail address in the notices credits no name, and a library is never credited only by the longer name of another in my policy. The exceptions are:
   - a holder who isn't found, such as a name with no sign or year of its own outside a holder's blank, one in a notice that isn't the header, or one after "&"
   - a name that's cut short, as at an unusual word or at the end of a reference's line, and is credited by what's left
   - a credit by accident, as for a library with an everyday name.
6. A file with a legal word or a holder in its header is never covered, and code above a copyright comment never gets its file covered, if the comment begins one of the first 50 lines. The exception is a notice that the check can't see, such as one in unknown marks, on a setting's line or in code.
7. An `accept` entry never lets through other words, the same words at another place, another license, or a file outside its path. The words that fill a blank are no part of a change, so an entry doesn't limit those.
8. Once I paste in all that `--review` prints, every altered file that's closest to an expected license passes.
9. A link to a file in the tree, other than an input, gets the verdict and holders that a copy would.
10. The check never passes if it couldn't read something, and it never changes my files.

## Other rules
**Words**
- A word is a run of letters and digits, so "non-free" and "2.0" are two each. In scripts without spaces, such as Chinese, each letter is one.
- "©", "Ⓒ" and "(c)" are the same word, and leaving it out is a difference. A plus right after a digit ends its word, and is part of it. So "gtk2+" in the notices doesn't credit gtk2.
- An address ends at a space, a bracket, a comma, a semicolon, a `|`, a double quote, a backtick or a letter of a script without spaces. So "Ann Lee<ann@a.example>" is Ann Lee.
- Files may be in UTF-8, Latin-1, or UTF-16 with a byte-order mark.

**Broken words**
- The rest of a broken word has to be on the same line or the very next, with only comment marks and spaces ahead of it. The rest may begin another comment, and the two are then one. "‐" and "‑" are hyphens too.
- The known words that parts may spell include years, the forms of "copyright" and all that src/vocabulary.stet lists. They include any legal word too, unless one of its parts is legal already. So "GPL-licensed" keeps its legal words, and so does "re-liable".
- Where a reference has the parts as words of their own, as in "sub-license", they may be read that way too. If it has both spellings, the words around them decide. The reading that's closest to a reference wins, with ties settled as between references.
- Where only some parts are the reference's words, as in "un-limited", the change shows the whole word. It shows just the other parts if the hyphen is next to a digit, follows "non", is in an address or is the reference's own, or if another change is next to the word.
- A break of the reference's own word is no change. So an entry that has one among its changed words, such as `"pro-vided also" in place of "provided"`, matches nothing.
- `--review` gives one entry for a change, however its words are broken. It only keeps their hyphens if that matches all of the files.
- Comment marks, the edge of a box, spaces and case make no difference to a broken word, other than as rule 1 says. A holder's name keeps its hyphen even where a reference writes the name out.
- A change is on the line where its first added part is. Missing words are on the line where the word ahead of them ends.
- The four words that a change comes after, and the eight that an unrecognized header begins with, count each part that wasn't joined.

**Headers**
- A `#!` line, `<?xml`, `<?php` and the like may come ahead of the header. A leading `@license` tag is a comment mark.
- A lower run's sign or tag may be broken, and in any case. "SPDX-License-Identifier" needs its hyphens. No `#!` line is passed over in such a run. Triple quotes that close a string, as Python reads it, begin no comment.
- Ahead of a header's first word, a setting such as `-*- Mode: C -*-` or `encoding: utf-8` (src/preambles.stet) is passed over, whatever marks its line has. Any punctuation counts as marks there, as does a further `REM` or `dnl` in a comment of that kind.
- A `-*-` setting ends at the next `-*-` on its line, and the words after that belong to the header. With no second `-*-`, it isn't a setting.
- A comment ends at an empty line outside its marks, or where the marks change, as from `/*` to `/**` or to a pragma's `{-#`. A notice may span several comments.
- A legal word counts in any form, as in "unlicensed". A copyright sign, or an `@license` tag ahead of other words, counts as one too, so its comment isn't left aside and its file isn't bare.
- A file's extension decides its comment marks (src/languages.stet). If that's unknown, the common ones are all tried.
- A license file's name, up to any `.`, `-` or `_`, is LICENSE, COPYING or the like, in any case, and it has no extension of source or data. Or it ends with `LICENSE`, `LICENCE` or `COPYING` in capitals, which `.txt` or `.md` in any case may follow. So `check-license` is a script, and `about-license.md` a document. Either an "s" or digits may come right after the word, as in LICENSES.txt and COPYING3, and that's an "S" where the word has to be in capitals.
- Each file directly in a LICENSES or LICENCES folder below the top of the tree is a license file too, even a .gitkeep, unless it's CMakeLists.txt, it has an extension of source or data, or its name begins with README, NOTICE or AUTHORS. Case doesn't count in any of those.
- A binary file with an extension other than .txt or .md is never a license file.
- A replaced word counts as two differences.
- A header that only describes its file is unrecognized. An empty source file is missing its notice.

**Blanks**
- A blank that's left empty is a missing word. A name's or a holder's may begin with "by" only if a name comes right after that, in the same blank.
- `{year}` takes years from 1900 to 2199, with ranges and lists such as "1998, 99" and "2019-present".
- `{holder}` also takes further copyright lines that follow directly, and each of their holders needs a credit.
- A title is the words ahead of a header's first copyright sign. It never fills a `{holder}` that follows a sign in the reference, and it counts as differences like any other words. It stands for another blank or word after that sign only if that makes for fewer differences even when its words in blanks are counted, as when the copyright line was moved to the end.
- A copyright sign is "©", a "Copyright" or "(c)" that comes before the other, a year or a capitalized name, or "Copyrights", "Copyrighted" or "Copr." before a year. With no year, a "(c)" that's next after a "(b)" is a list's item, and "Holder", "Owner" or "Notice" isn't a name. If the reference has no year or "(c)" there, as in `Copyright {holder}`, the name may be in lower case.
- A name ends with its sentence, or at a word that doesn't look like part of a name, and never just at a line break of the header. One or two plain words after "and" are read as more of it. In a holder's blank, the longer name then needs its own credit.
- A name that a reference writes out, or has a `{name}` for, ends before the words of that reference's next line, in an altered header too.
- A holder in a `{name}` runs on into a `{name}` that comes next, as one in a `{holder}` does. If words are missing ahead of that blank, and a sentence ends or another `{name}` comes before the reference's next word, the holder has all of it, even if the reference writes out their first words. One in a `{holder}` also takes the few words of a dropped clause that their name has, as "Acme Software" does of "This software is ours".
- A name can't have a word such as "not", "use", "license" or "GPLHost" (src/vocabulary.stet).
- Only the references that a header isn't too far from compete for it. Among those that it has word for word, the one that can leave the fewest of its words aside wins, and then one that needn't stretch a blank over another comment to do so. In any other tie, an expected one wins, and then the first by file name.

**Credits**
- Holders are taken from every checked file, in a library or not, whatever its verdict.
- Outside a holder's blank, a holder is a name after a copyright sign or `SPDX-FileCopyrightText` and its years, if any. So is one in "copyright Ann Lee", "copyrighted by the Acme Group" or "Copyright the curl authors". One sign serves for a list, as in "© 2019 Ann Lee, 2020 Bo Roe" or "© Ann Lee 2019, Bo Roe 2020". A dated list goes on past a remark or "All rights reserved", and ends at any other sentence's end outside a name, or at a legal word. A sample such as "Copyright (C) <year> <name>" has no holder.
- That goes for a reference's own words too, other than those right after a holder's blank that ends with a year. A word in lower case after "the ©" is no holder.
- A holder's name goes on past their blank if the reference's line or sentence ends with another name after "and", "or" or a comma, as in "{holder} and Bo Roe", but not "{holder} and contributors".
- If the top comments have no legal word, and only a reference's blank finds a holder there, they stay the header. The holders of a lower notice then need their credits too.
- A name right after a change, as in "Copyright 2020. All rights reserved. Bo Roe", only needs a credit once its file is accepted. So pasting in a review can bring up a holder. That takes a name in a holder's blank, with "Copyright" or its symbol somewhere ahead of it, and not a sample such as `<name>`.
- A name is credited even inside a longer name. The name's own addresses are ignored, unless someone in it goes by an address alone, as in "Acme and bo@roe.example" or "www.roe.example, Inc.". A name inside a web address is credited, but an e-mail address only credits a holder who goes by it, and "left-pad", "left_pad" and "pad++" don't credit "pad". An owner has to match the whole name.
- A library's name that's given by "as" counts as a longer name in rule 5 too. Two libraries with the same name share their mentions.
- A library needs at least one license file or source file, other than those of a library inside it.

**Accepting**
- Each pair of quotes in an entry needs at least one word. In a place and in missing words, `{holder}` is only the blank and `holder` only the word. In added words, braces are punctuation.
- An entry for a path that isn't there is unused, and doesn't stop the check. Entries that overlap are all used, and so is one that matches a change in a file that stays altered. A `no notice` entry is only used if a file in its path is covered.
- If two references have one name, as MIT and MIT.txt do, an entry applies to each that has its place and its missing words.
- A library's license file that's skipped, such as an ignored one, neither covers files nor keeps the others from doing so. One that's unreadable doesn't pass. Those in its LICENSES folder aren't directly in its folder.
- `--review` spells a place as the reference does, and prints the same with `--all`. Its libraries are sorted by their folders with no slash at the end, so pad comes before pad-tools.
- `--review` writes `./` ahead of a path that begins with a space, and `/` after one that ends with a space. If a name in the path can't be printed, as when it has a line break or isn't UTF-8, the entry is for the deepest folder above it that can.

**The tree**
- Only these are skipped: documents and data, binary files of unknown kinds, whatever is named `.git`, `.hg` or `.svn`, what the policy ignores, the check's own inputs, and pipes, sockets and devices.
- Documents and data are .md, .markdown, .rst, .txt and .adoc files other than license files and CMakeLists.txt; .json, .jsonl, .csv, .tsv, .lock, .sum, .map, .svg and .pdf files; and README, NOTICE, AUTHORS, CONTRIBUTORS, CHANGELOG, NEWS, VERSION, PATENTS, .gitignore, .gitattributes, .gitmodules and .gitkeep. A file is binary if it has a zero byte in its first 8,192, and isn't UTF-16.
- A link to a regular file in the tree is checked under its own name and folder, even if its target is a document or ignored. One to a folder, a pipe, nothing or one of the check's inputs is skipped. One that may lead out of the tree counts as unreadable, until it's ignored.
- A file that no rule covers expects no license, so it can't pass. A rule for a folder that isn't there, or is below an ignored or unreadable one, stops the check, and so does a tree with nothing to check.
