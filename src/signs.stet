// Tells a copyright sign from the same words in prose, such as "the above copyright notice".
import ./names
import ./vocabulary
import ./words { Word }
import ./years

// Returns whether this is "©", "(c)" or a "Copyright" that introduces a holder, as opposed to those
// in "the above copyright notice" and "(c) You must retain".
pub fn is_copyright_sign(words: [Word], at: Size) -> Bool {
  word = words[at]
  if word.is_copyright_symbol() { return true }
  if not word.is_circled_c() { return is_spelled_sign(words, at) }
  if words.get(at - 1) is some(before) and before.key == "copyright" { return true }
  next = words.get(at + 1) else return false
  if years.is_full_year(next) { return true }

  // With no year, it may also be part of "f(c)", or a list's third item.
  (word.lead.ends_with("(") or word.lead.ends_with("（"))
    and (is_spelled_sign(words, at + 1)
      or next.has_capital() and names.can_begin_holder(words, at + 1))
    and not follows_item_b(words, at)
}

fn is_spelled_sign(words: [Word], at: Size) -> Bool {
  word = words[at]
  next = words.get(at + 1) else return false
  if word.key is "copyrights" | "copyrighted" | "copr" { return years.is_full_year(next) }
  if word.key != "copyright" { return false }
  next.is_circled_c()
    or years.is_full_year(next)
    or word.has_capital()
      and not next.is_lower_case()
      and not word.ends_sentence()
      and names.can_begin_holder(words, at + 1)
}

// Returns whether a list has reached its "(b)" ahead of this word, and not yet its "(c)".
fn follows_item_b(words: [Word], at: Size) -> Bool {
  item = words[..at].last_where(word => word.key is "b" | "c" and word.closes_bracket())
  item?.key == "b"
}

// Returns whether a name of any kind follows a sign's word, as in "Copyright the curl authors".
// That could be prose too, so it only makes a sign where one with no year is expected.
pub fn may_be_undated_sign(words: [Word], at: Size) -> Bool {
  next = words.get(at + 1) else return false
  is_sign_word(words[at])
    and names.can_be_in_name(words, at + 1)
    and (vocabulary.is_role(next) or not vocabulary.follows_copyright_in_prose(next))
}

// Returns whether this is "Copyright", "©" or "(c)", whatever follows it.
pub fn is_sign_word(word: Word) -> Bool { word.key == "copyright" or word.is_circled_c() }

// Returns whether the word shows that its comment is part of a notice, and no mere description.
pub fn marks_notice(words: [Word], at: Size) -> Bool {
  require at < words.size

  vocabulary.is_legal_word(words[at])
    or is_copyright_sign(words, at)
    or words[at].follows_license_tag
}

// SPDX's tag is no sign, but holders follow it as they do one.
pub fn introduces_holders(words: [Word], at: Size) -> Bool {
  is_copyright_sign(words, at) or words[at].key == "filecopyrighttext"
}
