// Looks up names in the product's notices file.
import ./vocabulary
import ./words { Word }

// A name as it's compared, with a space on each side of each word, so that only whole words match.
pub type Key = Text

// Leaves out the addresses, which notices often do too, unless someone is known by theirs alone. A
// broken word's hyphen stays in the name.
pub fn key_of(name: [Word]) -> Key {
  parts = name.flat_map(word => word.parts())
  parties = parts.split_where(word => word.key is "and" | "or" and not word.is_address)
  spaced(parts, keeps_addresses: parties.any(goes_by_address)).text
}

// As in "bo@roe.example" or "www.roe.example, Inc.", but not "bo@roe.example (Bo Roe)".
fn goes_by_address(party: [Word]) -> Bool {
  party.first()?.is_address == true
    and party.all(word => word.is_address or vocabulary.is_generic(word))
}

// `starts` has the size that `text` had when each word was reached, even one that was left out.
data Spaced { text: Text, starts: List<Size> }

// A compound word stays whole, so that neither "left-pad" nor "pad++" credits "pad". An e-mail
// address does too, so that "bo@acme.example" doesn't credit Acme.
fn spaced(words: [Word], keeps_addresses: Bool) -> Spaced {
  var text = "", starts = List<Size>(), last_kept: Size? = none
  for at, word in words {
    starts.push(text.size)
    if word.is_address and not keeps_addresses { continue }
    text.add(
      if last_kept is some(before) and belongs_with(word, words[before]) { "-" } else { " " }
    )
    text.add(word.key)
    if word.trail.starts_with("++") { text.add("++") }
    last_kept = at
  }

  Spaced { text: text + " ", starts }
}

fn belongs_with(word: Word, before: Word) -> Bool {
  if word.is_email and word.may_share_address(before) { return true }
  if word.key[0].is_digit() { return false }  // a version, as in "zlib-1.3"
  before.ends_with_hyphen() or before.trail == "_" and word.is_joined
}

pub type Credits { with_addresses: Spaced, without_addresses: Spaced }

pub fn Credits.new(notices: Str) -> Credits {
  found = words.split(notices)
  Credits {
    with_addresses: spaced(found, keeps_addresses: true),
    without_addresses: spaced(found, keeps_addresses: false),
  }
}

// Returns whether the notices have the name's words, together and in order.
pub fn Credits.mention(self, name: Str) -> Bool {
  not name.is_blank()
    and (@without_addresses.text.contains(name) or @with_addresses.text.contains(name))
}

// Returns whether the name has a mention that's no part of a mention of a longer one of `others`.
pub fn Credits.mention_apart(self, name: Str, others: [Key]) -> Bool {
  if not @mention(name) { return false }
  longer = others.filter(other => other.size > name.size and other.contains(name))
  if longer.is_empty() { return true }
  taken = Set.of(longer.flat_map(other => @places(name, within: other)))
  @places(name, within: name).any(place => not taken.has(place))
}

// Returns where the name begins in each mention of `within`. Those are positions among all the
// words of the notices, so that a mention is the same one whether addresses are passed over or not.
fn Credits.places(self, name: Str, within: Str) -> List<Int> {
  @with_addresses.places(name, within) + @without_addresses.places(name, within)
}

fn Spaced.places(self, name: Str, within: Str) -> List<Int> {
  offsets = find_all(within, name)
  find_all(@text, within).flat_map(
    at => offsets.map(offset => @starts.partition_point(start => start <= at + offset) - 1)
  )
}

// Includes those that overlap, as two keys in a row do by a space.
fn find_all(text: [u8], key: [u8]) -> List<Size> {
  var found = List<Size>(), from = 0
  while text[from..].find_bytes(key) is some(offset) {
    found.push(from + offset)
    from += offset + 1
  }

  found
}
