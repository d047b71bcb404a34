// Looks up names in the product's notices file.
import ./blanks
import ./words { Word }

// A name as it's compared, with a space on each side of each word, so that only whole words match.
pub type Key = Text

// Leaves out the addresses, which notices often do too, unless someone is known by theirs alone.
pub fn key_of(name: [Word]) -> Key {
  parties = name.split_where(word => word.key is "and" | "or" and not word.is_address)
  spaced(if parties.any(goes_by_address) { name } else { without_addresses(name) })
}

// As in "bo@roe.example" or "www.roe.example, Inc.", but not "bo@roe.example (Bo Roe)".
fn goes_by_address(party: [Word]) -> Bool {
  party.first()?.is_address == true
    and party.all(word => word.is_address or blanks.is_generic(word))
}

fn without_addresses(words: [Word]) -> List<Word> { words.filter(word => not word.is_address) }

// A hyphenated word stays whole, so that "left-pad" doesn't credit "pad". A version may follow one,
// as in "zlib-1.3". An e-mail address stays whole too, so that "bo@acme.example" doesn't credit
// Acme.
fn spaced(words: [Word]) -> Text {
  var text = ""
  for at, word in words {
    is_second_half = at > 0 and words[at - 1].punctuation() == "-" and not word.key[0].is_digit()
    is_in_email = at > 0 and word.is_email and word.may_share_address(words[at - 1])
    text.add(if is_second_half or is_in_email { "-" } else { " " })
    text.add(word.key)
  }

  text + " "
}

pub type Credits { with_addresses: Text, without_addresses: Text }

pub fn Credits.new(notices: Str) -> Credits {
  found = words.split(notices)
  Credits { with_addresses: spaced(found), without_addresses: spaced(without_addresses(found)) }
}

// Returns whether the notices have the name's words, together and in order.
pub fn Credits.mention(self, name: Str) -> Bool {
  not name.is_blank() and (@without_addresses.contains(name) or @with_addresses.contains(name))
}
