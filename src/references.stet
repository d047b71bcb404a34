// The reference texts that headers are compared with.
import ./blanks { Blank }
import ./signs
import ./words { Letters, Word }

// A word of a reference. If it stands for a blank, it's the blank's name.
pub data Part { word: Word, blank: Blank? = none }

// A copyright sign among a reference's parts. It's undated if only a name's blank makes it one, as
// in "Copyright {holder}".
pub data Sign { part: Size, is_undated: Bool }

pub type Reference {
  pub readonly name: Text,
  pub readonly parts: List<Part>,
  pub readonly word_count: Size,        // outside the blanks
  pub readonly counts: Map<Text, Int>,  // how often each of those words appears
  pub readonly longest_word: Size,      // in bytes
  pub readonly letters: Letters,
  pub readonly first_sign: Sign?,
}
  claim @word_count == @parts.count(part => part.blank is none)
  claim every key: Text { (@counts.get(key) else 0) == count_word(@parts, key) }

pub spec fn count_word(parts: [Part], key: Str) -> Int {
  parts.count(part => part.blank is none and part.word.key == key)
}

pub type BadReference = unknown_blank(line: Int, name: Text) | no_words

BadReference is Shown {
  fn text(self) -> Text {
    match self {
      :unknown_blank(line, name) =>
        "line {line}: \{{name}…} isn't a blank: write \{year}, \{holder} or \{name}"
      :no_words => "it has no words outside its blanks"
    }
  }
}

// Reads a text in which {year}, {holder} and {name} are blanks.
pub fn parse(name: Str, text: Str) -> Reference {
  found = words.split(text)
  parts = parts_of(found)
  var counts = Map<Text, Int>()
  for part in parts {
    if part.blank is none { counts.increment(part.word.key) }
  }

  if counts.is_empty() { fail BadReference.no_words }
  word_count = parts.count(part => part.blank is none)
  first_sign = find_first_sign(parts, found)
  longest_word = found.map(word => word.key.size).max() else panic("it has a word")
  Reference { name, parts, word_count, counts, longest_word, letters: Letters(found), first_sign }
}

pub fn parts_of(found: [Word]) -> List<Part> {
  var parts = List<Part>()
  for at, word in found {
    is_attached_to_brace = word.is_joined and at > 0 and found[at - 1].trail.ends_with("\{")
    if not word.lead.ends_with("\{") and not is_attached_to_brace {
      parts.push(Part { word })
    } else if Blank.from_name(word.key) is some(blank) and word.trail.starts_with("}") {
      parts.push(Part { word, blank })
    } else {
      fail BadReference.unknown_blank(word.line, word.text)
    }
  }

  parts
}

// Returns the parts on one line, with each blank in its braces. Where a blank touches the word
// before it, as in "(c){year}", its opening brace is that word's punctuation.
pub fn phrase(parts: [Part]) -> Text {
  first = parts.first() else return ""
  brace = if first.blank is none or first.word.lead.ends_with("\{") { "" } else { "\{" }
  var found = parts.map(part => part.word)
  found[found.size - 1].trail = parts[parts.size - 1].word.trail.trim_suffix("\{")
  "{brace}{words.phrase(found)}"
}

// `found` has the word of each part.
fn find_first_sign(parts: [Part], found: [Word]) -> Sign? {
  for at, word in found {
    if signs.is_copyright_sign(found, at) { return Sign { part: at, is_undated: false } }
    if not signs.is_sign_word(word) { continue }
    next = parts[at + 1..].first_where(part => part.word.key != "by")
    if next?.blank is some(blank) { return Sign { part: at, is_undated: blank is not :year } }
  }

  none
}

// A header with more added and missing words than this is too far from the reference.
pub fn Reference.max_differences(self) -> Size { max(@word_count / 2, 1) }

// A blank is only the same as a blank, so "{holder}" isn't the word in "the copyright holder".
fn Part.is_same_as(self, other: Part) -> Bool {
  @blank == other.blank and @word.key == other.word.key
}

pub fn Reference.has_at(self, wanted: [Part], start: Size) -> Bool {
  start + wanted.size <= @parts.size
    and every at, part in wanted { part.is_same_as(@parts[start + at]) }
}

// Returns the first spot that follows these parts, as the number of parts ahead of it.
pub fn Reference.spot_after(self, wanted: [Part]) -> Size? {
  claim if result is some(spot) { spot >= wanted.size and @has_at(wanted, spot - wanted.size) }
  claim every start in 0..=@parts.size {
    if @has_at(wanted, start) { result is some(spot) and spot <= start + wanted.size }
  }

  for start in 0..=@parts.size {
    if @has_at(wanted, start) { return start + wanted.size }
  }

  none
}
