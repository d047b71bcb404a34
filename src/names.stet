// Tells which words look like part of a name, whether it's a holder's or any other.
import ./vocabulary
import ./words { Word }
import ./years

pub fn can_begin_holder(words: [Word], at: Size) -> Bool {
  can_be_in_name(words, at) and not vocabulary.follows_copyright_in_prose(words[at])
}

pub fn can_be_in_name(words: [Word], at: Size) -> Bool {
  word = words[at]
  if word.is_address { return true }

  // Many licenses put "the copyright holder" where a name could be.
  if word.key == "copyright" {
    return words.get(at + 1) is some(next) and vocabulary.is_role(next)
  }

  not years.is_year(words, at)
    and not word.is_circled_c()
    and not vocabulary.is_legal_word(word)
    and not vocabulary.is_clause_word(word)
}

// Returns whether a name that has reached the word before may go on with this one.
pub fn continues_name(words: [Word], at: Size) -> Bool {
  require 0 < at < words.size

  before = words[at - 1]
  word = words[at]
  if not can_be_in_name(words, at) { return false }
  if word.is_address or vocabulary.is_company_form(word) { return true }
  if before.trail.contains("。") { return false }
  if word.is_joined and not word.needs_no_space() { return true }
  if word.key == "the" {
    return vocabulary.is_connector(before) or before.trail.has(',')
  }

  if before.ends_sentence() {
    return word.is_lower_case() and vocabulary.is_connector(word)
  }

  // A label such as "Author:" begins something else.
  if vocabulary.is_role(word) and word.punctuation().has(':') { return false }
  if not is_plain_word(word) { return true }

  // This allows "the curl authors" and "jane doe", but not "Jane Doe grudgingly", nor a clause.
  if vocabulary.is_connector(before) { return true }
  is_third_in_a_row =
    is_plain_word(before) and words.get(at - 2) is some(first) and is_plain_word(first)
  not before.has_capital() and not before.is_address and not is_third_in_a_row
}

// A word in lower case that has no usual place in a name.
fn is_plain_word(word: Word) -> Bool {
  word.is_lower_case()
    and not vocabulary.is_connector(word)
    and not vocabulary.is_role(word)
    and not word.is_circled_c()
}
