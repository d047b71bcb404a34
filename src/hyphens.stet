// Puts a header's broken words together. Rewrapping can move a break into a line, so it doesn't
// matter where a hyphen falls. Any may be a real one, as in "non-free" or "2019-21", so parts are
// only joined if they spell a word that's known.
import ./headers { Header }
import ./matching
import ./references { Reference }
import ./vocabulary
import ./words { Letters, Word }
import ./years

// One reference may have "sublicense" where another has "sub-license". So each may have its own
// reading of the header, and the one that comes closest to a reference wins.
pub fn mend(take header: Header, known: [Reference], expected: [Text]) -> Header {
  claim result == old header
    or words.is_reading(result.words, (old header).words, (old header).words.size)

  all_chains = chains_in(header.words)
  if all_chains.is_empty() { return header }
  usual = join_known(header.words, all_chains, known)

  // Most hyphens are real ones. Where no parts spell a known word, the references all agree.
  chains = all_chains.filter(chain => usual[chain.start..chain.end].has(true))
  if chains.is_empty() { return header }
  letters = Letters(header.words)
  var readings: List<List<Bool>> = [usual]
  for reference in known {
    if reference.word_count - header.words.size > reference.max_differences() { continue }
    doubtful = chains.filter(chain => may_be_apart(letters, chain, reference))
    if doubtful.is_empty() { continue }
    readings.push_unique(join_like(reference, letters, doubtful, usual))
  }

  best = if readings.size == 1 { 0 } else { find_closest(header, readings, known, expected) }
  header.joined(readings[best])
}

// Returns the header's words, with only those joined that are known even with no references.
pub fn words_without_references(header: Header) -> List<Word> { mend(header, [], []).words }

// Returns whether some parts spell a word that's known even with no references.
pub fn has_broken_keyword(header: Header) -> Bool {
  join_known(header.words, chains_in(header.words), []).has(true)
}

// Returns the position of the reading that's closest to a reference. The first wins a tie.
fn find_closest(
  header: Header,
  readings: [List<Bool>],
  known: [Reference],
  expected: [Text],
) -> Size {
  // Aligning is slow, so the likeliest readings go first, and rule out most of the others.
  var candidates = List<(Int, Size)>()
  for index, joins in readings {
    floor = matching.min_differences(header.joined(joins), known) else continue
    candidates.push((floor, index))
  }

  var best: (matching.Rank, Size)? = none
  for (floor, index) in candidates.sorted() {
    if best is some((rank, _)) and floor > rank.differences { break }
    rank = matching.closeness(header.joined(readings[index]), known, expected) else continue
    best = min(best else (rank, index), (rank, index))
  }

  best?.1 else 0
}

// The header's words from `start` up to `end`, with a hyphen between each two.
data Chain { start: Size, end: Size }

fn chains_in(found: [Word]) -> List<Chain> {
  var chains = List<Chain>(), start = 0
  for end in 1..found.size + 1 {
    if end < found.size and found[end].may_continue(found[end - 1]) { continue }
    if end > start + 1 { chains.push(Chain { start, end }) }
    start = end
  }

  chains
}

// Returns, for each word, whether it's joined to the one before. The longest known word wins.
fn join_known(found: [Word], chains: [Chain], known: [Reference]) -> List<Bool> {
  var joins = List.filled(found.size, false), longest = longest_keyword
  for reference in known { longest = max(longest, reference.longest_word) }
  for chain in chains {
    var start = chain.start
    while start < chain.end {
      end = start + count_known_parts(found[start..chain.end], known, longest)
      for at in start + 1..end { joins[at] = true }
      start = end
    }
  }

  joins
}

// Returns how many of the first parts spell a known word, or else 1.
fn count_known_parts(parts: [Word], known: [Reference], longest: Int) -> Size {
  var count = 1, size = 0, is_whole_legal_word = false
  for end in 2..parts.size + 1 {
    size += parts[end - 2].key.size
    if size >= longest { break }
    word = words.whole(parts[..end])
    if is_keyword(word) or known.any(reference => reference.counts.has(word.key)) {
      count = end
      is_whole_legal_word = vocabulary.is_legal_word(word)
    } else if vocabulary.is_legal_word(word)
        and not is_whole_legal_word
        and not parts[..end].any(vocabulary.is_legal_word) {
      // A legal word is told by how it begins, so "Copyright-Ann" and "roy-alty-free" would seem to
      // be one.
      count = end
    }
  }

  count
}

// A word that has a meaning of its own in a copyright line or a name.
fn is_keyword(word: Word) -> Bool {
  years.is_full_year(word)
    or vocabulary.is_clause_word(word)
    or vocabulary.is_generic(word)
    or vocabulary.follows_copyright_in_prose(word)
    or word.key is "copyrights" | "copyrighted" | "copr" | "filecopyrighttext" | "present"
}

// Neither a keyword nor the start that makes a word legal is longer than this.
const longest_keyword = 20

// Returns whether the reference has a word that ends at one of the chain's hyphens.
fn may_be_apart(letters: Letters, chain: Chain, reference: Reference) -> Bool {
  for end in chain.start + 1..chain.end {
    first = letters.of_words(chain.start, end)
    if first.size > reference.longest_word { break }
    if reference.counts.has(first) { return true }
  }

  false
}

// Changes the usual joins, so that each chain that the reference has is in the reference's words.
// If it has one in several places, the place with the most letters in common around it decides.
fn join_like(reference: Reference, letters: Letters, chains: [Chain], usual: [Bool]) -> List<Bool> {
  var joins = copy usual
  theirs = reference.letters
  for chain in chains {
    (start, end) = (letters.bounds[chain.start], letters.bounds[chain.end])
    var best: (Size, List<Bool>)? = none
    for first in 0..reference.parts.size {
      inner = joins_to_spell(letters, chain, theirs, first) else continue
      at = theirs.bounds[first]
      shared = count_shared_last(letters.text.bytes[..start], theirs.text.bytes[..at])
        + count_shared_first(letters.text.bytes[end..], theirs.text.bytes[at + end - start..])
      if best is some(other) and other.0 >= shared { continue }
      best = (shared, inner)
    }

    (_, chosen) = best else continue
    for at, is_joined in chosen { joins[chain.start + 1 + at] = is_joined }
  }

  joins
}

// Returns which of the chain's hyphens are breaks, if it spells some of `theirs` from `first` on.
fn joins_to_spell(ours: Letters, chain: Chain, theirs: Letters, first: Size) -> List<Bool>? {
  var joins = List<Bool>(), at = theirs.bounds[first], next = first + 1
  for index in chain.start..chain.end {
    part = ours.of_words(index, index + 1)
    end = try theirs.bounds.get(next)
    if not theirs.text.bytes[at..end].starts_with(part) { return none }
    at += part.size
    joins.push(at < end)
    if at == end { next += 1 }
  }

  if joins.pop() == true { none } else { joins }
}

fn count_shared_first(ours: [u8], theirs: [u8]) -> Size {
  var count = 0
  while count < min(ours.size, theirs.size) and ours[count] == theirs[count] { count += 1 }
  count
}

fn count_shared_last(ours: [u8], theirs: [u8]) -> Size {
  var count = 0
  while count < min(ours.size, theirs.size)
      and ours[ours.size - 1 - count] == theirs[theirs.size - 1 - count] {
    count += 1
  }

  count
}
