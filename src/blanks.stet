// Decides which words may fill a reference's blanks. A blank that took anything would hide a clause
// that was added next to it, so each takes only what looks like years or a name.
import ./names
import ./signs
import ./words { Word }
import ./years

pub type Blank =
  | year    // years, such as "2019-21, 2024"
  | name    // any name, such as a product's
  | holder  // a copyright holder's name, which further copyright lines may follow

// Returns whether `words[start..end]` may fill the blank.
pub spec fn fits(blank: Blank, words: [Word], start: Int, end: Int) -> Bool {
  goes_on(blank, words, start, end)
    and can_begin(blank, words, start)
    and (end > start + 1 or not is_by(words[start]))
}

// Returns whether the blank, once it has taken the word at `start`, may take the rest up to `end`.
pub spec fn goes_on(blank: Blank, words: [Word], start: Int, end: Int) -> Bool {
  0 <= start < end <= words.size and every at in start + 1..end { can_continue(blank, words, at) }
}

pub fn can_begin(blank: Blank, words: [Word], at: Size) -> Bool {
  require at < words.size

  if blank is :year { return years.is_full_year(words[at]) }
  if not is_by(words[at]) { return names.can_be_in_name(words, at) }
  words.get(at + 1) is some(next) and not is_by(next) and names.continues_name(words, at + 1)
}

// A "by" names nobody, so a blank that begins with one has to take the name after it too.
pub fn is_by(word: Word) -> Bool { word.key == "by" and not word.is_address }

pub fn can_continue(blank: Blank, words: [Word], at: Size) -> Bool {
  require 0 < at < words.size

  match blank {
    :year => years.is_year(words, at)
    :name => names.continues_name(words, at)
    :holder => names.continues_name(words, at)
      or years.is_year(words, at)
      or signs.is_copyright_sign(words, at)
      or names.can_be_in_name(words, at) and is_after_years_or_sign(words, at)
  }
}

fn is_after_years_or_sign(words: [Word], at: Size) -> Bool {
  at > 0 and (years.is_year(words, at - 1) or signs.is_copyright_sign(words, at - 1))
}
