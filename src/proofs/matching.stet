// Why a reference can be ruled out by counting words, without aligning it.
part of matching

spec fn count_key(words: [Word], key: Str) -> Int { words.count(word => word.key == key) }

spec fn is_outline_of(outline: Outline, words: [Word]) -> Bool {
  outline.size == words.size
    and (every key: Text { (outline.counts.get(key) else 0) == count_key(words, key) })
    and every start in 0..words.size, end in 0..=words.size {
      if blanks.goes_on(:holder, words, start, end) { end - start <= outline.longest_fill }
    }
}

// Returns whether `found` is one of the alignments that the outline speaks for.
spec fn covers(outline: Outline, words: [Word], found: Alignment, reference: Reference) -> Bool {
  is_outline_of(outline, words)
    and alignment.is_alignment(found, reference.parts, words)
    and found.start <= words.size
    and found.end - found.start >= outline.required
}

spec fn is_floor(floor: Int, outline: Outline, reference: Reference) -> Bool {
  every words: List<Word>, found: Alignment {
    if covers(outline, words, found, reference) { floor <= found.differences() }
  }
}

spec fn is_among(keys: [Text], counts: Map<Text, Int>) -> Bool {
  every key: Text { keys.count(each => each == key) <= (counts.get(key) else 0) }
}

// The words that the first `count` steps find to be the same.
spec fn same_keys(steps: [Step], words: [Word], count: Int) -> List<Text> {
  decreases count
  claim result.size <= max(count, 0)

  last = steps.get(count - 1) else return []
  before = same_keys(steps, words, count - 1)
  if last.move is :same and words.get(last.start) is some(word) {
    before + [word.key]
  } else {
    before
  }
}

proof fn differences_have_a_floor(
  outline: Outline,
  words: [Word],
  found: Alignment,
  reference: Reference,
) {
  require covers(outline, words, found, reference)

  spec keys = same_keys(found.steps, words, found.steps.size)
  spec blank_count = reference.parts.size - reference.word_count
  claim keys.size <= words.size
    and is_among(keys, outline.counts)
    and is_among(keys, reference.counts)
  claim found.differences()
    >= reference.word_count
      - keys.size
      + max(outline.required - keys.size - blank_count * outline.longest_fill, 0)

  same_keys_are_shared(found.steps, reference.parts, words, found.start, found.steps.size)
  other_words_differ(outline, found.steps, reference.parts, words, found.start, found.steps.size)

  // The lemmas' prefixes are now the whole of the steps and the parts.
  prove found.steps[..found.steps.size] == found.steps
    and reference.parts[..reference.parts.size] == reference.parts
  prove every key: Text { count_key(words[..found.end], key) <= count_key(words, key) }
}

proof fn same_keys_are_shared(
  steps: [Step],
  parts: [Part],
  words: [Word],
  start: Size,
  count: Int,
) {
  require alignment.is_walk(steps, parts, words, start),
    start <= words.size,
    0 <= count <= steps.size
  decreases count

  spec keys = same_keys(steps, words, count)
  spec part = alignment.part_after(steps, count)
  spec at = alignment.word_after(steps, count, start)
  claim part <= parts.size and keys.size <= at <= words.size
  claim every key: Text {
    keys.count(each => each == key) <= count_key(words[..at], key)
  }

  claim every key: Text {
    keys.count(each => each == key) <= references.count_word(parts[..part], key)
  }

  if count > 0 {
    same_keys_are_shared(steps, parts, words, start, count - 1)
    spec last = steps[count - 1]

    // The last step only adds to the words and the parts that are counted.
    prove words[..at] == words[..last.start] + words[last.start..at]
      and parts[..part] == parts[..last.part] + parts[last.part..part]
  }
}

// A reference's word that isn't the same is missing, and a header's is added or in a blank.
proof fn other_words_differ(
  outline: Outline,
  steps: [Step],
  parts: [Part],
  words: [Word],
  start: Size,
  count: Int,
) {
  require is_outline_of(outline, words)
  require alignment.is_walk(steps, parts, words, start),
    start <= words.size,
    0 <= count <= steps.size
  decreases count

  spec same = same_keys(steps, words, count).size
  spec part = alignment.part_after(steps, count)
  spec at = alignment.word_after(steps, count, start)
  claim part <= parts.size and {
    word_count = parts[..part].count(each => each.blank is none)
    steps[..count].count(step => step.is_difference())
      >= word_count - same + max(at - start - same - (part - word_count) * outline.longest_fill, 0)
  }

  if count > 0 {
    other_words_differ(outline, steps, parts, words, start, count - 1)
    spec last = steps[count - 1]

    // Each count grows by the last step, and by its part if it takes one.
    prove steps[..count] == steps[..count - 1] + [last]
      and if last.move is not :added { parts[..part] == parts[..last.part] + [parts[last.part]] }
    prove if last.move is :filled { blanks.goes_on(:holder, words, last.start, last.end) }
  }
}

// The size of the header's longest copy of the reference that's within the limit, or 0.
spec fn copy_size(header: Header, reference: Reference, limit: Int) -> Int {
  decreases limit
  claim result >= 0
  claim every start: Int, end: Int {
    if carries(header, reference, start, end) and end - start <= limit { end - start <= result }
  }

  claim result == 0 or any start: Int, end: Int {
    carries(header, reference, start, end) and end - start == result
  }

  if limit <= 0 { return 0 }
  is_reached = any start: Int, end: Int {
    carries(header, reference, start, end) and end - start == limit
  }

  if is_reached { limit } else { copy_size(header, reference, limit - 1) }
}

proof fn exact_notice_is_carried(found: Alignment, header: Header, reference: Reference) {
  require is_notice(found, header, reference), found.differences() == 0

  claim carries(header, reference, found.start, found.end)
  claim found.end - found.start <= copy_size(header, reference, header.words.size)

  alignment.walk_without_differences_is_a_copy(
    found.steps, reference.parts, header.words, found.start, found.steps.size,
  )
}

// What it means for a match with no differences that no reference is better.
pub proof fn best_copy_is_longest(
  best: Match,
  header: Header,
  references: [Reference],
  expected: [Text],
) {
  require is_true_match(best, header, references), best.alignment.differences() == 0
  require every index in 0..references.size, other: Alignment {
    if is_near(other, header, references[index]) {
      is_no_worse(best, index, other.differences(), header, references, expected)
    }
  }

  spec ours = references[best.reference]
  claim any start: Int, end: Int {
    carries(header, ours, start, end) and has_none_longer(header, references, end - start)
  }

  claim every theirs in references, other: Alignment {
    if is_near(other, header, theirs) and other.differences() == 0 and expected.has(theirs.name) {
      expected.has(ours.name) or has_longer_copy(header, ours, theirs)
    }
  }

  spec longest = copy_size(header, ours, header.words.size)
  exact_notice_is_carried(best.alignment, header, ours)
  prove any start: Int, end: Int { carries(header, ours, start, end) and end - start == longest }
  prove every index in 0..references.size, other: Alignment {
    if is_near(other, header, references[index]) and other.differences() == 0 {
      carries(header, references[index], other.start, other.end)
        and other.end - other.start <= copy_size(header, references[index], header.words.size)
        and other.end - other.start <= longest
    }
  } by {
    exact_notice_is_carried(other, header, references[index])
  }

  prove has_none_longer(header, references, longest)
}
