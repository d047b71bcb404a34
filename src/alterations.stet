// Changes to a reference, as the policy's entries name them.
import ./references { Part, Reference }
import ./words { Word }

// Where a change is. `reference` is a position in the list of references. The change has `spot` of
// its parts ahead of it, and drops the next `missing_count`.
pub data Site { reference: Size, spot: Size, missing_count: Size }

// What tells one change from another, in any header. `added` has the keys of the words that it puts
// at its site.
pub data Alteration { site: Site, added: List<Text> }

// A change that has hyphens among its added words. Each may be a break or a real hyphen, so it can
// be read as several alterations. For "other cop-iers", `chains` is [["other"], ["cop", "iers"]].
pub data Hyphenated { site: Site, chains: List<List<Text>> }

// Returns none if there's no hyphen among the added words.
pub fn hyphenated(site: Site, added: [Word]) -> Hyphenated? {
  var chains = List<List<Text>>()
  for at, word in added {
    keys = words.keys(word.parts())
    if at > 0 and word.may_continue(added[at - 1]) {
      chains[chains.size - 1].append(keys)
    } else {
      chains.push(keys)
    }
  }

  if chains.all(chain => chain.size == 1) { none } else { Hyphenated { site, chains } }
}

// Returns whether `other` is the same, once each hyphen is either closed up or made a space.
pub fn Hyphenated.can_be_read_as(self, other: Alteration) -> Bool {
  if @site != other.site { return false }
  wanted = "{other.added.join(" ")} "
  var rest = wanted[..]
  for chain in @chains {
    for part in chain {
      rest = rest.trim_prefix(" ").strip_prefix(part) else return false
    }

    rest = rest.strip_prefix(" ") else return false
  }

  rest.is_empty()
}

// Takes each hyphen for a break.
pub fn Hyphenated.closed_up(self) -> Alteration {
  Alteration { site: @site, added: @chains.map(chain => chain.join("")) }
}

// Some alterations, to be looked up by a hyphenated change. The key has their added words run
// together.
pub type Index { by_letters: Map<(Site, Text), List<Alteration>> = Map() }

pub fn Index.new() -> Index { Index {} }

fn Alteration.letters(self) -> (Site, Text) { (@site, @added.join("")) }

pub fn Index.add(edit self, alteration: Alteration) {
  @by_letters.get_or_insert(alteration.letters(), []).push_unique(alteration)
}

pub fn Index.has(self, alteration: Alteration) -> Bool {
  @by_letters.get(alteration.letters()) is some(alike) and alike.has(alteration)
}

pub fn Index.readings_of(self, written: Hyphenated) -> List<Alteration> {
  claim every other in result { written.can_be_read_as(other) }

  alike = @by_letters.get(written.closed_up().letters()) else return []
  alike.filter(other => written.can_be_read_as(other))
}

// An entry's words. Those that it doesn't give are empty, as `after` is at the start.
pub data Wording { added: List<Text>, missing: List<Part>, after: List<Part> }

pub type BadWording = malformed | no_words

BadWording is Shown {
  fn text(self) -> Text {
    match self {
      :malformed => `expected PATH = no notice, or PATH = LICENSE: with added "WORDS", `
        + `missing "WORDS" or "WORDS" in place of "WORDS", and then at the start or after "WORDS". `
        + `Inside the words, write ' for "`
      :no_words => "there are no words between a pair of quotes"
    }
  }
}

// Puts a change into words, as the report and an entry both do.
pub fn describe(added: Str, missing: Str, after: Str) -> Text {
  claim result.contains(added) and result.contains(missing)

  place = if after.is_empty() { "at the start" } else { "after \"{after}\"" }
  if missing.is_empty() { return "added \"{added}\" {place}" }
  if added.is_empty() { return "missing \"{missing}\" {place}" }
  "\"{added}\" in place of \"{missing}\" {place}"
}

// Returns the change as an entry has it. `added` is how to spell its added words.
pub fn write(site: Site, added: Str, reference: Reference) -> Text {
  missing = reference.parts[site.spot..][..site.missing_count]
  after = place_of(site.spot, reference)
  describe(
    quotable(added),
    quotable(references.phrase(missing)),
    quotable(references.phrase(after)),
  )
}

fn quotable(phrase: Str) -> Text { phrase.replace("\"", "'") }

const place_words = 4

// Returns the parts ahead of the spot, with enough of them that no earlier spot follows the same.
fn place_of(spot: Size, reference: Reference) -> [Part] {
  require spot <= reference.parts.size

  claim reference.spot_after(result) == spot

  var start = max(spot - place_words, 0)
  while reference.spot_after(reference.parts[start..spot]) != spot { start -= 1 }
  reference.parts[start..spot]
}

// Reads the change at the end of an entry, and returns what's ahead of it too. It goes from right
// to left, since a path may have any punctuation, and the words may have any but a double quote.
pub fn cut_wording(entry: Str) -> (Str, Wording) {
  var rest = entry, wording = Wording { added: [], missing: [], after: [] }
  if not cut_keyword(edit rest, "at the start") {
    wording.after = references.parts_of(cut_quoted(edit rest))
    if not cut_keyword(edit rest, "after") { fail BadWording.malformed }
  }

  quoted = cut_quoted(edit rest)
  if cut_keyword(edit rest, "added") {
    wording.added = words.keys(quoted)
  } else if cut_keyword(edit rest, "missing") {
    wording.missing = references.parts_of(quoted)
  } else if cut_keyword(edit rest, "in place of") {
    wording.missing = references.parts_of(quoted)
    wording.added = words.keys(cut_quoted(edit rest))
  } else {
    fail BadWording.malformed
  }

  if not cut_keyword(edit rest, ":") { fail BadWording.malformed }
  (rest, wording)
}

fn cut_keyword(edit text: Str, keyword: Str) -> Bool {
  text = text.trim_end().strip_suffix(keyword) else return false
  true
}

fn cut_quoted(edit text: Str) -> List<Word> {
  if not cut_keyword(edit text, "\"") { fail BadWording.malformed }
  (before, some(inside)) = text.cut_last('"') else fail BadWording.malformed
  found = words.split(inside)
  if found.is_empty() { fail BadWording.no_words }
  text = before
  found
}
