// Finds the reference that's closest to a header.
part proofs/matching

import ./alignment { Alignment, Bounds, Step }
import ./blanks
import ./headers { Header }
import ./references { Part, Reference }
import ./signs
import ./words { Word }

// `reference` is a position in the list that was searched.
pub data Match { reference: Size, alignment: Alignment }

// Returns whether the header holds a copy of the reference that's a run of whole comments, with no
// legal word in the comments around it.
pub spec fn carries(header: Header, reference: Reference, start: Int, end: Int) -> Bool {
  alignment.is_copy(reference.parts, header.words, start, end)
    and can_start_at(header, start)
    and can_end_at(header, end)
}

// Returns whether the header holds a copy of `ours` that has more words than one of `theirs`.
pub spec fn has_longer_copy(header: Header, ours: Reference, theirs: Reference) -> Bool {
  any start: Int, end: Int, their_start: Int, their_end: Int {
    carries(header, ours, start, end)
      and carries(header, theirs, their_start, their_end)
      and end - start > their_end - their_start
  }
}

// Returns whether `found` aligns the reference with such a run of comments.
pub spec fn is_notice(found: Alignment, header: Header, reference: Reference) -> Bool {
  alignment.is_alignment(found, reference.parts, header.words)
    and can_start_at(header, found.start)
    and can_end_at(header, found.end)
}

// Returns whether `found` shows that the header isn't too far from the reference.
pub spec fn is_near(found: Alignment, header: Header, reference: Reference) -> Bool {
  is_notice(found, header, reference)
    and found.start < header.words.size
    and alignment.keeps_title_apart(found.steps, reference, header.words)
    and (found.differences() <= 1 or 2 * found.differences() <= reference.word_count)
}

pub spec fn has_none_longer(header: Header, references: [Reference], size: Int) -> Bool {
  every reference in references, other: Alignment {
    if is_near(other, header, reference) and other.differences() == 0 {
      other.end - other.start <= size
    }
  }
}

// Returns whether `best` is as good as the reference at `index` would be, with these differences.
spec fn is_no_worse(
  best: Match?,
  index: Int,
  differences: Int,
  header: Header,
  references: [Reference],
  expected: [Text],
) -> Bool {
  found = best else return false
  ours = references.get(found.reference) else return false
  theirs = references.get(index) else return false
  if found.alignment.differences() != differences {
    return found.alignment.differences() < differences
  }

  wins_tie = if expected.has(ours.name) != expected.has(theirs.name) {
    expected.has(ours.name)
  } else {
    found.reference <= index
  }

  if differences > 0 { return wins_tie }
  our_longest = copy_size(header, ours, header.words.size)
  their_longest = copy_size(header, theirs, header.words.size)
  if our_longest != their_longest { return our_longest > their_longest }
  size = found.alignment.end - found.alignment.start
  any start: Int, end: Int {
    carries(header, theirs, start, end) and (end - start < size or end - start == size and wins_tie)
  }
}

spec fn can_start_at(header: Header, start: Int) -> Bool {
  (start == 0 or any end in header.comment_ends { end == start })
    and every at in 0..min(start, header.words.size) { not signs.marks_notice(header.words, at) }
}

spec fn can_end_at(header: Header, end: Int) -> Bool {
  (any other in header.comment_ends { other == end })
    and every at in max(end, 0)..header.words.size { not signs.marks_notice(header.words, at) }
}

// Returns none if the header is too far from every reference. Among those that it has word for
// word, the one that leaves the fewest words aside wins. In a tie, a license that's `expected`
// does, and then the first.
pub fn closest(header: Header, references: [Reference], expected: [Text]) -> Match? {
  claim if result is some(found) { is_true_match(found, header, references) }
  claim every index in 0..references.size, other: Alignment {
    if is_near(other, header, references[index]) {
      is_no_worse(result, index, other.differences(), header, references, expected)
    }
  }

  if header.words.is_empty() { return none }
  bounds = bounds_of(header)
  outline = Outline(header.words, bounds)

  prove every index in 0..references.size, other: Alignment {
    if is_near(other, header, references[index]) {
      alignment.is_within(other, bounds) and covers(outline, header.words, other, references[index])
    }
  }

  // Aligning is slow, so the likeliest references go first, and rule out most of the others.
  candidates = outline.candidates(references)
  var best: Match? = none
  for at, (min_differences, index) in candidates {
    invariant if best is some(found) { is_true_match(found, header, references) }
    invariant every done in 0..at, other: Alignment {
      if is_near(other, header, references[candidates[done].1]) {
        is_no_worse(best, candidates[done].1, other.differences(), header, references, expected)
      }
    }

    reference = references[index]
    if best is some(other) and min_differences > other.alignment.differences() { break }
    if min_differences > reference.max_differences() { continue }
    found = alignment.align(reference, header.words, bounds)
    if found.differences() > reference.max_differences() { continue }
    candidate = Match { reference: index, alignment: found }
    if best is some(other)
        and rank(other, header, references, expected)
          <= rank(candidate, header, references, expected) {
      continue
    }

    best = candidate
  }

  best
}

pub spec fn is_true_match(found: Match, header: Header, references: [Reference]) -> Bool {
  reference = references.get(found.reference) else return false
  differences = found.alignment.differences()
  is_notice(found.alignment, header, reference)
    and differences <= max(reference.word_count / 2, 1)
    and if differences == 0 {
      carries(header, reference, found.alignment.start, found.alignment.end)
    }
}

// What can be known of a header without the order of its words.
data Outline {
  size: Size,
  counts: Map<Text, Int>,  // how often each word appears
  required: Int,           // how many words any notice has to take in
  longest_fill: Size,      // the most words that one blank could take
}

fn Outline.new(words: [Word], bounds: Bounds) -> Outline {
  claim is_outline_of(result, words)
  claim bounds.ends.first() is some(end)
    and bounds.starts.last() is some(start)
    and result.required == end - start

  var counts = Map<Text, Int>(), longest_fill = 0, run = 0
  for at, word in words {
    invariant every start in 0..at {
      if blanks.goes_on(:holder, words, start, at) { at - start <= run }
    }

    invariant every start in 0..at, end in 0..=at {
      if blanks.goes_on(:holder, words, start, end) { end - start <= longest_fill }
    }

    counts.increment(word.key)

    // A holder's blank takes whatever the other kinds do.
    run = if at > 0 and blanks.can_continue(:holder, words, at) { run + 1 } else { 1 }
    longest_fill = max(longest_fill, run)
  }

  required = bounds.ends[0] - bounds.starts[bounds.starts.size - 1]
  Outline { size: words.size, counts, required, longest_fill }
}

// Returns the references that may be near, each as its fewest differences and its position.
fn Outline.candidates(self, references: [Reference]) -> List<(Int, Size)> {
  claim every candidate in result { candidate.1 < references.size }
  claim every later in 0..result.size, at in 0..later { result[at].0 <= result[later].0 }
  claim every candidate in result { is_floor(candidate.0, self, references[candidate.1]) }
  claim every index, reference in references {
    is_floor(max(reference.word_count / 2, 1) + 1, self, reference)
      or any candidate in result { candidate.1 == index }
  }

  var candidates = List<(Int, Size)>()
  for index, reference in references {
    if @has_enough_words_for(reference) { candidates.push((@min_differences(reference), index)) }
  }

  candidates.sort()
  candidates
}

fn Outline.has_enough_words_for(self, reference: Reference) -> Bool {
  claim result or is_floor(max(reference.word_count / 2, 1) + 1, self, reference)

  prove every words: List<Word>, found: Alignment {
    if covers(self, words, found, reference) { reference.word_count - @size <= found.differences() }
  } by {
    differences_have_a_floor(self, words, found, reference)
  }

  reference.word_count - @size <= reference.max_differences()
}

// No alignment with the reference has fewer differences than this.
fn Outline.min_differences(self, reference: Reference) -> Int {
  claim is_floor(result, self, reference)

  shared = count_shared(@counts, reference.counts)
  blank_count = reference.parts.size - reference.word_count
  added = @required - shared - blank_count * @longest_fill
  fewest = reference.word_count - shared + max(added, 0)
  prove every words: List<Word>, found: Alignment {
    if covers(self, words, found, reference) { fewest <= found.differences() }
  } by {
    differences_have_a_floor(self, words, found, reference)
  }

  fewest
}

fn count_shared(ours: Map<Text, Int>, theirs: Map<Text, Int>) -> Int {
  claim every keys: List<Text> {
    if is_among(keys, ours) and is_among(keys, theirs) { keys.size <= result }
  }

  var shared = 0
  for key, count in ours {
    invariant every keys: List<Text> {
      if is_among(keys, ours) and is_among(keys, theirs) {
        keys.count(each => not _rest.has(each)) <= shared
      }
    }

    if theirs.get(key) is some(their_count) { shared += min(count, their_count) }
  }

  shared
}

// How close a header is to a reference. The lowest wins, and the fields count in this order. It's
// also compared between two readings of one header, which differ in size, so it counts the words
// that are left aside and not those that are taken in.
pub data Rank {
  differences: Size,
  fewest_aside: Int = 0,  // by any copy of the reference, if there are no differences
  aside: Int = 0,         // by this copy, which stretches no blank over another comment
  is_unexpected: Bool,
  reference: Size,
}

Rank is Ordered

fn rank(found: Match, header: Header, references: [Reference], expected: [Text]) -> Rank {
  reference = references[found.reference]
  ranked = Rank {
    differences: found.alignment.differences(),
    is_unexpected: not expected.has(reference.name),
    reference: found.reference,
  }

  if ranked.differences > 0 { return ranked }
  Rank {
    ..ranked,
    fewest_aside: header.words.size - longest_copy(header, reference),
    aside: header.words.size - (found.alignment.end - found.alignment.start),
  }
}

// Returns the rank of the closest reference, if any is near enough.
pub fn closeness(header: Header, references: [Reference], expected: [Text]) -> Rank? {
  rank(try closest(header, references, expected), header, references, expected)
}

// No reference that's near has fewer differences than this. Returns none if none can be near.
pub fn min_differences(header: Header, references: [Reference]) -> Int? {
  if header.words.is_empty() { return none }
  candidates = Outline(header.words, bounds_of(header)).candidates(references)
  candidates.first_where(((floor, index)) => floor <= references[index].max_differences())?.0
}

fn longest_copy(header: Header, reference: Reference) -> Size {
  require not header.words.is_empty()

  claim result == copy_size(header, reference, header.words.size)

  alignment.longest_copy(reference.parts, header.words, bounds_of(header))
}

// A notice is a run of whole comments. It has to take in every comment that has a legal word, so
// that a clause can't hide in a comment of its own. The others may just describe the file.
fn bounds_of(header: Header) -> Bounds {
  require not header.words.is_empty()

  claim every start in result.starts { can_start_at(header, start) }
  claim every end in result.ends { can_end_at(header, end) }
  claim every start in 0..header.words.size {
    if can_start_at(header, start) { result.starts.has(start) }
  }

  claim every end in 0..=header.words.size {
    if can_end_at(header, end) { result.ends.has(end) }
  }

  claim every start in result.starts { start <= result.starts[result.starts.size - 1] }
  claim every end in result.ends { end >= result.ends[0] }

  var starts: List<Size> = [0], ends = List<Size>(), start: Size = 0, has_seen_notice = false
  for index, end in header.comment_ends {
    invariant start == if index == 0 { 0 } else { header.comment_ends[index - 1] }
    invariant if not has_seen_notice {
      every at in 0..start { not signs.marks_notice(header.words, at) }
    }

    invariant every other in ends {
      header.comment_ends.has(other)
        and every at in other..start { not signs.marks_notice(header.words, at) }
    }

    invariant if has_seen_notice {
      any at in 0..start { signs.marks_notice(header.words, at) }
    }

    invariant starts.has(0)
      and every other in starts { other <= starts[starts.size - 1] and other <= start }

    if start > 0 and not has_seen_notice { starts.push(start) }
    if any at in start..end { signs.marks_notice(header.words, at) } {
      has_seen_notice = true
      ends.clear()
    }

    ends.push(end)
    start = end
  }

  Bounds { starts, ends }
}
