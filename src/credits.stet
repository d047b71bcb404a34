// Looks up names in the product's notices file.
import ./blanks
import ./words { Word }

// A name as it's compared, with a space on each side of each word, so that only whole words match.
pub type Key = Text

// Leaves out the addresses, which notices often do too, unless someone is known by theirs alone.
pub fn key_of(name: [Word]) -> Key {
  parties = name.split_where(word => word.key is "and" | "or" and not word.is_address)
  spaced(if parties.any(goes_by_address) { name } else { without_addresses(name) })
}

// As in "bo@roe.example" or "www.roe.example, Inc.", but not "bo@roe.example (Bo Roe)".
fn goes_by_address(party: [Word]) -> Bool {
  party.first()?.is_address == true
    and party.all(word => word.is_address or blanks.is_generic(word))
}

fn without_addresses(words: [Word]) -> List<Word> { words.filter(word => not word.is_address) }

// A compound word stays whole, so that neither "left-pad" nor "pad++" credits "pad". An e-mail
// address does too, so that "bo@acme.example" doesn't credit Acme.
fn spaced(words: [Word]) -> Text {
  var text = ""
  for at, word in words {
    text.add(if at > 0 and belongs_with(word, words[at - 1]) { "-" } else { " " })
    text.add(word.key)
    if word.trail.starts_with("++") { text.add("++") }
  }

  text + " "
}

fn belongs_with(word: Word, before: Word) -> Bool {
  if word.is_email and word.may_share_address(before) { return true }
  if word.key[0].is_digit() { return false }  // a version, as in "zlib-1.3"
  before.ends_with_hyphen() or before.trail == "_" and word.is_joined
}

pub type Credits { with_addresses: Text, without_addresses: Text }

pub fn Credits.new(notices: Str) -> Credits {
  found = words.split(notices)
  Credits { with_addresses: spaced(found), without_addresses: spaced(without_addresses(found)) }
}

// Returns whether the notices have the name's words, together and in order.
pub fn Credits.mention(self, name: Str) -> Bool {
  not name.is_blank() and (@without_addresses.contains(name) or @with_addresses.contains(name))
}
