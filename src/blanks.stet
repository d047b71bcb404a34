// Decides which words may fill a reference's blanks. A blank that took anything would hide a clause
// that was added next to it, so each takes only what looks like years or a name.
import ./words { Word }
import ./vocabulary

pub type Blank =
  | year    // years, such as "2019-21, 2024"
  | name    // any name, such as a product's
  | holder  // a copyright holder's name, which further copyright lines may follow

// Returns whether `words[start..end]` may fill the blank.
pub spec fn fits(blank: Blank, words: [Word], start: Int, end: Int) -> Bool {
  goes_on(blank, words, start, end)
    and can_begin(blank, words, start)
    and (end > start + 1 or not is_by(words[start]))
}

// Returns whether the blank, once it has taken the word at `start`, may take the rest up to `end`.
pub spec fn goes_on(blank: Blank, words: [Word], start: Int, end: Int) -> Bool {
  0 <= start < end <= words.size and every at in start + 1..end { can_continue(blank, words, at) }
}

pub fn can_begin(blank: Blank, words: [Word], at: Size) -> Bool {
  require at < words.size

  if blank is :year { return is_full_year(words[at]) }
  if not is_by(words[at]) { return can_be_in_name(words, at) }
  words.get(at + 1) is some(next) and not is_by(next) and continues_name(words, at + 1)
}

// A "by" names nobody, so a blank that begins with one has to take the name after it too.
pub fn is_by(word: Word) -> Bool { word.key == "by" and not word.is_address }

pub fn can_continue(blank: Blank, words: [Word], at: Size) -> Bool {
  require 0 < at < words.size

  match blank {
    :year => is_year(words, at)
    :name => continues_name(words, at)
    :holder => continues_name(words, at)
      or is_year(words, at)
      or is_copyright_sign(words, at)
      or can_be_in_name(words, at) and is_after_years_or_sign(words, at)
  }
}

fn is_full_year(word: Word) -> Bool {
  word.key.size == 4 and word.key.parse_digits(10) is some(year) and 1900 <= year < 2200
}

// Includes the ends of ranges and lists, as in "2019-21", "1998, 99" and "2019-present".
pub fn is_year(words: [Word], at: Size) -> Bool {
  word = words[at]
  if word.is_address { return false }
  if is_full_year(word) { return true }
  before = words.get(at - 1) else return false
  if word.key == "present" { return is_full_year(before) }
  is_two_digits(word)
    and (is_full_year(before) or is_two_digits(before))
    and (word.is_joined or not before.punctuation().is_empty())
}

fn is_two_digits(word: Word) -> Bool {
  word.key.size == 2 and word.key.parse_digits(10) is not none
}

// Returns whether this is "©", "(c)" or a "Copyright" that introduces a holder, as opposed to those
// in "the above copyright notice" and "(c) You must retain".
pub fn is_copyright_sign(words: [Word], at: Size) -> Bool {
  word = words[at]
  if word.is_copyright_symbol() { return true }
  if not word.is_circled_c() { return is_spelled_sign(words, at) }
  if words.get(at - 1) is some(before) and before.key == "copyright" { return true }
  next = words.get(at + 1) else return false
  if is_full_year(next) { return true }

  // With no year, it may also be part of "f(c)", or a list's third item.
  (word.lead.ends_with("(") or word.lead.ends_with("（"))
    and (is_spelled_sign(words, at + 1) or next.has_capital() and can_begin_holder(words, at + 1))
    and not follows_item_b(words, at)
}

fn is_spelled_sign(words: [Word], at: Size) -> Bool {
  word = words[at]
  next = words.get(at + 1) else return false
  if word.key is "copyrights" | "copyrighted" | "copr" { return is_full_year(next) }
  if word.key != "copyright" { return false }
  next.is_circled_c()
    or is_full_year(next)
    or word.has_capital()
      and not next.is_lower_case()
      and not word.ends_sentence()
      and can_begin_holder(words, at + 1)
}

pub fn can_begin_holder(words: [Word], at: Size) -> Bool {
  can_be_in_name(words, at) and not vocabulary.follows_copyright_in_prose(words[at])
}

// Returns whether a list has reached its "(b)" ahead of this word, and not yet its "(c)".
fn follows_item_b(words: [Word], at: Size) -> Bool {
  item = words[..at].last_where(word => word.key is "b" | "c" and word.closes_bracket())
  item?.key == "b"
}

// Returns whether a name of any kind follows a sign's word, as in "Copyright the curl authors".
// That could be prose too, so it only makes a sign where one with no year is expected.
pub fn may_be_undated_sign(words: [Word], at: Size) -> Bool {
  next = words.get(at + 1) else return false
  is_sign_word(words[at])
    and can_be_in_name(words, at + 1)
    and (vocabulary.is_role(next) or not vocabulary.follows_copyright_in_prose(next))
}

// Returns whether this is "Copyright", "©" or "(c)", whatever follows it.
pub fn is_sign_word(word: Word) -> Bool { word.key == "copyright" or word.is_circled_c() }

fn is_after_years_or_sign(words: [Word], at: Size) -> Bool {
  at > 0 and (is_year(words, at - 1) or is_copyright_sign(words, at - 1))
}

fn can_be_in_name(words: [Word], at: Size) -> Bool {
  word = words[at]
  if word.is_address { return true }

  // Many licenses put "the copyright holder" where a name could be.
  if word.key == "copyright" {
    return words.get(at + 1) is some(next) and vocabulary.is_role(next)
  }

  not is_year(words, at)
    and not word.is_circled_c()
    and not vocabulary.is_legal_word(word)
    and not vocabulary.is_clause_word(word)
}

// Returns whether a name that has reached the word before may go on with this one.
pub fn continues_name(words: [Word], at: Size) -> Bool {
  require 0 < at < words.size

  before = words[at - 1]
  word = words[at]
  if not can_be_in_name(words, at) { return false }
  if word.is_address or vocabulary.is_company_form(word) { return true }
  if before.trail.contains("。") { return false }
  if word.is_joined and not word.needs_no_space() { return true }
  if word.key == "the" {
    return vocabulary.is_connector(before) or before.trail.has(',')
  }

  if before.ends_sentence() {
    return word.is_lower_case() and vocabulary.is_connector(word)
  }

  // as in "Author: Jane Doe"
  if vocabulary.is_role(word) and word.punctuation().has(':') { return false }
  if not is_plain_word(word) { return true }

  // This allows "the curl authors" and "jane doe", but not "Jane Doe grudgingly", nor a clause.
  if vocabulary.is_connector(before) { return true }
  is_third_in_a_row =
    is_plain_word(before) and words.get(at - 2) is some(first) and is_plain_word(first)
  not before.has_capital() and not before.is_address and not is_third_in_a_row
}

// A word in lower case that has no usual place in a name.
fn is_plain_word(word: Word) -> Bool {
  word.is_lower_case()
    and not vocabulary.is_connector(word)
    and not vocabulary.is_role(word)
    and not word.is_circled_c()
}

// A word that has a meaning of its own in a copyright line or a name.
pub fn is_keyword(word: Word) -> Bool {
  is_full_year(word)
    or vocabulary.is_clause_word(word)
    or vocabulary.is_generic(word)
    or vocabulary.follows_copyright_in_prose(word)
    or word.key is "copyrights" | "copyrighted" | "copr" | "filecopyrighttext" | "present"
}

// Neither a keyword nor the start that makes a word legal is longer than this.
pub const longest_keyword = 20
