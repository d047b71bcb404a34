# Notes

## Open questions
- **Where does a header end?** Many files have a description next to their notice, and the spec doesn't say whether its words count as added. For now they do if they're in the same comment. A separate comment is left aside, unless it has a legal word such as "license" or "commercial".
- **Where does a name end?** Line breaks can't say, since rewrapping moves them. For now a name ends with its sentence, or at a word that doesn't look like part of a name. So a capitalized word right after a name that has no full stop is read as more of the name.
- **How far is too far?** For now, more added and missing words than half of the reference's own.

## Rules that must always hold
1. Rewrapping a notice, or changing its comment style, never changes its verdict.
2. A header with a word added or missing outside the blanks is never called exact, and I'm shown that word.
3. A header is named after the closest reference, and is unrecognized if it's too far from them all.
4. A file passes only if it has the exact notice of a license that I expect in its folder.
5. I'm told of every copyright holder and every borrowed library that the notices file leaves out.
6. The check never passes if it couldn't read something, and it never changes my files.
