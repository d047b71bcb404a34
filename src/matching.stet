// Finds the reference that's closest to a header.
import ./alignment { Alignment, Bounds }
import ./blanks
import ./headers { Header }
import ./references { Reference }
import ./words { Word }

// `reference` is a position in the list that was searched.
pub data Match { reference: Size, alignment: Alignment }

// Returns none if the header is too far from every reference. Among equally close ones, a license
// that's `expected` wins, and then the first.
pub fn closest(header: Header, references: [Reference], expected: [Text]) -> Match? {
  if header.words.is_empty() { return none }
  bounds = bounds_of(header)
  var best: Match? = none
  for index, reference in references {
    found = alignment.align(reference.parts, header.words, bounds)
    if found.differences() > reference.max_differences() { continue }
    candidate = Match { reference: index, alignment: found }
    if best is some(other)
        and rank(other, references, expected) <= rank(candidate, references, expected) {
      continue
    }

    best = candidate
  }

  best
}

fn rank(found: Match, references: [Reference], expected: [Text]) -> (Size, Bool, Size) {
  is_expected = expected.has(references[found.reference].name)
  (found.alignment.differences(), not is_expected, found.reference)
}

// A notice is a run of whole comments. It has to take in every comment that has a legal word, so
// that a clause can't hide in a comment of its own. The others may just describe the file.
fn bounds_of(header: Header) -> Bounds {
  var starts: List<Size> = [0], ends = List<Size>(), start: Size = 0, has_seen_legal_word = false
  for end in header.comment_ends {
    if start > 0 and not has_seen_legal_word { starts.push(start) }
    if any at in start..end { is_legal(header.words, at) } {
      has_seen_legal_word = true
      ends.clear()
    }

    ends.push(end)
    start = end
  }

  Bounds { starts, ends }
}

fn is_legal(words: [Word], at: Size) -> Bool {
  blanks.is_legal_term(words[at]) or blanks.is_copyright_sign(words, at)
}
