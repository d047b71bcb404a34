// Finds the reference that's closest to a header.
import ./alignment { Alignment, Bounds }
import ./blanks
import ./headers { Header }
import ./references { Reference }
import ./words { Word }

// `reference` is a position in the list that was searched.
pub data Match { reference: Size, alignment: Alignment }

// Returns none if the header is too far from every reference. Among equally close ones, a license
// that's `expected` wins, and then the first.
pub fn closest(header: Header, references: [Reference], expected: [Text]) -> Match? {
  if header.words.is_empty() { return none }
  bounds = bounds_of(header)
  outline = Outline(header.words, bounds)

  // Aligning is slow, so the likeliest references go first, and rule out most of the others.
  var candidates = List<(Int, Size)>()
  for index, reference in references {
    if outline.has_enough_words_for(reference) {
      candidates.push((outline.min_differences(reference), index))
    }
  }

  candidates.sort()
  var best: Match? = none
  for (min_differences, index) in candidates {
    reference = references[index]
    if best is some(other) and min_differences > other.alignment.differences() { break }
    if min_differences > reference.max_differences() { continue }
    found = alignment.align(reference.parts, header.words, bounds)
    if found.differences() > reference.max_differences() { continue }
    candidate = Match { reference: index, alignment: found }
    if best is some(other)
        and rank(other, references, expected) <= rank(candidate, references, expected) {
      continue
    }

    best = candidate
  }

  best
}

// What can be known of a header without the order of its words.
data Outline {
  size: Size,
  counts: Map<Text, Int>,  // how often each word appears
  required: Int,           // how many words any notice has to take in
  longest_fill: Size,      // the most words that one blank could take
}

fn Outline.new(words: [Word], bounds: Bounds) -> Outline {
  var counts = Map<Text, Int>(), longest_fill = 0, run = 0
  for at, word in words {
    counts.increment(word.key)

    // A holder's blank takes whatever the other kinds do.
    run = if at > 0 and blanks.can_continue(:holder, words, at) { run + 1 } else { 1 }
    longest_fill = max(longest_fill, run)
  }

  required = bounds.ends[0] - bounds.starts[bounds.starts.size - 1]
  Outline { size: words.size, counts, required, longest_fill }
}

fn Outline.has_enough_words_for(self, reference: Reference) -> Bool {
  reference.word_count - @size <= reference.max_differences()
}

// No alignment with the reference has fewer differences than this.
fn Outline.min_differences(self, reference: Reference) -> Int {
  var shared = 0
  for key, count in @counts {
    if reference.counts.get(key) is some(in_reference) { shared += min(count, in_reference) }
  }

  blank_count = reference.parts.size - reference.word_count
  added = @required - shared - blank_count * @longest_fill
  reference.word_count - shared + max(added, 0)
}

fn rank(found: Match, references: [Reference], expected: [Text]) -> (Size, Bool, Size) {
  is_expected = expected.has(references[found.reference].name)
  (found.alignment.differences(), not is_expected, found.reference)
}

// A notice is a run of whole comments. It has to take in every comment that has a legal word, so
// that a clause can't hide in a comment of its own. The others may just describe the file.
fn bounds_of(header: Header) -> Bounds {
  var starts: List<Size> = [0], ends = List<Size>(), start: Size = 0, has_seen_legal_word = false
  for end in header.comment_ends {
    if start > 0 and not has_seen_legal_word { starts.push(start) }
    if any at in start..end { is_legal(header.words, at) } {
      has_seen_legal_word = true
      ends.clear()
    }

    ends.push(end)
    start = end
  }

  Bounds { starts, ends }
}

fn is_legal(words: [Word], at: Size) -> Bool {
  blanks.is_legal_term(words[at]) or blanks.is_copyright_sign(words, at)
}
