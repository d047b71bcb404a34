// Puts a header's broken words together. A hyphen at the end of a line may be a real one, as in
// "non-free" or "2019-21", so parts are only joined if they spell a word that's known.
import ./blanks
import ./headers { Header }
import ./references { Reference }
import ./words { Word }

pub fn mend(take header: Header, known: [Reference]) -> Header {
  chains = chains_in(header.words)
  if chains.is_empty() { return header }
  header.joined(join_known(header.words, chains, known))
}

// The header's words from `start` up to `end`, with a hyphen and a line break between each two.
data Chain { start: Size, end: Size }

fn chains_in(found: [Word]) -> List<Chain> {
  var chains = List<Chain>(), start = 0
  for end in 1..found.size + 1 {
    if end < found.size and found[end].may_continue(found[end - 1]) { continue }
    if end > start + 1 { chains.push(Chain { start, end }) }
    start = end
  }

  chains
}

// Returns, for each word, whether it's joined to the one before. The longest known word wins.
fn join_known(found: [Word], chains: [Chain], known: [Reference]) -> List<Bool> {
  var joins = List.filled(found.size, false), longest = blanks.longest_keyword
  for reference in known { longest = max(longest, reference.longest_word) }
  for chain in chains {
    var start = chain.start
    while start < chain.end {
      end = start + count_known_parts(found[start..chain.end], known, longest)
      for at in start + 1..end { joins[at] = true }
      start = end
    }
  }

  joins
}

// Returns how many of the first parts spell a known word, or else 1.
fn count_known_parts(parts: [Word], known: [Reference], longest: Int) -> Size {
  var count = 1, size = 0
  for end in 2..parts.size + 1 {
    size += parts[end - 2].key.size
    if size >= longest { break }
    if spells_known_word(parts[..end], known) { count = end }
  }

  count
}

// A legal word is told by how it begins, so "Copyright-" above "Ann" would seem to be one.
fn spells_known_word(parts: [Word], known: [Reference]) -> Bool {
  word = words.whole(parts)
  blanks.is_keyword(word)
    or blanks.is_legal_term(word) and not parts.any(blanks.is_legal_term)
    or known.any(reference => reference.counts.has(word.key))
}
