// Tells the years of a copyright line from other numbers.
import ./words { Word }

pub fn is_full_year(word: Word) -> Bool {
  word.key.size == 4 and word.key.parse_digits(10) is some(year) and 1900 <= year < 2200
}

// Includes the ends of ranges and lists, as in "2019-21", "1998, 99" and "2019-present".
pub fn is_year(words: [Word], at: Size) -> Bool {
  word = words[at]
  if word.is_address { return false }
  if is_full_year(word) { return true }
  before = words.get(at - 1) else return false
  if word.key == "present" { return is_full_year(before) }
  is_two_digits(word)
    and (is_full_year(before) or is_two_digits(before))
    and (word.is_joined or not before.punctuation().is_empty())
}

fn is_two_digits(word: Word) -> Bool {
  word.key.size == 2 and word.key.parse_digits(10) is not none
}
