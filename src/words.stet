// Splits text into words. Spaces and line breaks leave no trace but each word's line number. A
// header's are only used for reports and to notice an empty line after a hyphen, so nothing that's
// decided can depend on how it's wrapped.
import unicode

// A run of letters and digits, or several that are the parts of a broken word.
pub data Word {
  text: Text,                   // as it was written, with a "-" at each break
  key: Text,                    // what's compared, which ignores case
  line: Int,                    // where it begins
  broken: Box<Broken>? = none,  // only if it has several parts
  lead: Text = "",              // the punctuation between the last space or hyphen and the word
  trail: Text = "",             // the punctuation from the word to the next word or space
  is_joined: Bool = false,      // whether it's attached to the word before, as in "non-free"
  is_address: Bool = false,     // whether it's part of a web or e-mail address
  is_email: Bool = false,
  follows_license_tag: Bool = false,  // whether an "@license" was stripped from ahead of it
}

// What a broken word remembers of its parts.
pub data Broken { parts: List<Spelling>, last_line: Int }
pub data Spelling { text: Text, key: Text }

const box_edges = ascii_set("*#|%!'\"")
const doubled_edges: List<Text> = ["//", "--", ";;", "::"]

// The word's trail, without the edge of a boxed comment, which may touch a line's last word.
pub fn Word.punctuation(self) -> Str {
  if @trail.is_empty() { return "" }
  edge_size = if doubled_edges.any(edge => @trail.ends_with(edge)) { 2 } else { 0 }
  @trail[..@trail.size - edge_size].trim_end_chars(box_edges)
}

fn is_hyphen(marks: Str) -> Bool { marks is "-" | "\u{2010}" | "\u{2011}" }

pub fn Word.ends_with_hyphen(self) -> Bool { is_hyphen(@punctuation()) }

// Returns whether a hyphen is right against `before`, with no more after it than this word's lead.
fn Word.follows_hyphen(self, before: Word) -> Bool {
  before.ends_with_hyphen() or @is_joined and is_hyphen(before.trail.trim_suffix(@lead))
}

const comment_marks = ascii_set("*#|%!'\"/-;:")

// Returns whether something other than a comment's marks touches the word's start, as in "<name>".
pub fn Word.has_opening(self) -> Bool { not @lead.trim_chars(comment_marks).is_empty() }

pub fn Word.last_line(self) -> Int { @broken?.last_line else @line }

// Returns whether this may be the rest of a word that was broken after `before`, whether or not
// a line ends there. The hyphen may also be a real one, as in "non-free".
pub fn Word.may_continue(self, before: Word) -> Bool {
  @follows_hyphen(before)
    and @line <= before.last_line() + 1
    and not @has_opening()
    and not before.needs_no_space()
    and not @needs_no_space()
}

// Returns the one word that these parts spell. None of them is broken itself.
pub fn whole(parts: [Word]) -> Word {
  require not parts.is_empty()

  if parts.size == 1 { return parts[0] }
  last = parts[parts.size - 1]
  spellings = parts.map(part => Spelling { text: part.text, key: part.key })
  Word {
    ..parts[0],
    text: parts.map(part => part.text[..]).join("-"),
    key: parts.map(part => part.key[..]).join(""),
    broken: Box.of(Broken { parts: spellings, last_line: last.line }),
    trail: last.trail,
  }
}

// Returns whether `read` is the first `count` of the written words, with none lost or changed, and
// none joined but at a hyphen.
pub spec fn is_reading(read: [Word], written: [Word], count: Int) -> Bool {
  last = read.last() else return count == 0
  count <= written.size and any start in 0..count {
    is_reading(read[..read.size - 1], written, start)
      and last == whole(written[start..count])
      and every at in start + 1..count { written[at].may_continue(written[at - 1]) }
  }
}

// Takes a broken word apart again. Any other word is its own only part.
pub fn Word.parts(self) -> List<Word> {
  spellings = @broken?.parts else return [self]
  List.filled_by(spellings.size, at => Word {
    ..self,
    text: spellings[at].text,
    key: spellings[at].key,
    broken: none,
    trail: if at + 1 < spellings.size { "-" } else { @trail },
    is_joined: at > 0 or @is_joined,
  })
}

// The word's line and first part, which are the same however its parts are joined.
pub fn Word.place(self) -> (Int, Text) {
  (@line, if @broken is some(broken) { broken.parts[0].text } else { @text })
}

type CharKind =
  | space
  | punctuation
  | letter  // or a digit
  | accent  // belongs to the letter before it
  | alone   // a word by itself
  | invisible

fn kind_of(c: Char) -> CharKind {
  if c is 'a'..='z' | 'A'..='Z' | '0'..='9' { return :letter }
  if c.is_space() { return :space }
  if Int(c) < 128 { return :punctuation }
  if c is '│' | '┃' | '║' { return :space }  // the side of a drawn box
  if c is '©' | 'Ⓒ' | 'ⓒ' { return :alone }
  if unicode.is_default_ignorable(c) { return :invisible }
  if unicode.category(c) is :nonspacing_mark | :spacing_mark { return :accent }
  if not unicode.is_letter(c) and not unicode.is_digit(c) { return :punctuation }
  if is_written_without_spaces(c) { :alone } else { :letter }
}

// A line may be broken between any two of these letters. The two marks lengthen a Japanese vowel.
fn is_written_without_spaces(c: Char) -> Bool {
  c is 'ー' | 'ｰ'
    or unicode.script(c) is :han | :hiragana | :katakana | :thai | :lao | :khmer | :myanmar
}

fn key_of(text: Str) -> Text {
  if text.bytes.is_ascii() { return text.lower_ascii() }
  if is_copyright_symbol(text) { "c" } else { unicode.nfc(unicode.fold_full(text)) }
}

fn is_copyright_symbol(text: Str) -> Bool { text is "©" | "Ⓒ" | "ⓒ" }

pub fn Word.is_copyright_symbol(self) -> Bool { is_copyright_symbol(@text) }

// Returns whether this is "©" or the "c" of "(c)".
pub fn Word.is_circled_c(self) -> Bool {
  @is_copyright_symbol() or @key == "c" and @closes_bracket()
}

pub fn Word.closes_bracket(self) -> Bool { @trail.starts_with(")") or @trail.starts_with("）") }

pub fn Word.has_capital(self) -> Bool { @text.chars.any(c => unicode.is_upper(c)) }

// A word of digits, or of a script that has no case, isn't in lower case.
pub fn Word.is_lower_case(self) -> Bool {
  not @has_capital() and @text.chars.any(c => unicode.is_lower(c))
}

pub fn Word.ends_sentence(self) -> Bool {
  is_abbreviation = @text.char_count() == 1 and @has_capital()
    or @key is "dr" | "prof" | "mr" | "mrs" | "ms" | "st" | "univ" | "dept"
  @trail.has('.') and not @trail.has(',') and not is_abbreviation
}

pub fn split(text: Str, first_line: Int = 1) -> List<Word> {
  var words = runs_of_letters(text, first_line)
  for at in 0..words.size {
    words[at].take_plus()
    words[at].key = key_of(words[at].text)
    if at > 0 { words[at].settle_hyphen_after(words[at - 1]) }
  }

  mark_addresses(edit words)
  words
}

// Returns the words with the punctuation that touches them. They have no keys yet.
fn runs_of_letters(text: Str, first_line: Int) -> List<Word> {
  var words = List<Word>(), line = first_line, lead = ""
  var previous = CharKind.space
  var is_joined = false  // whether there's been a word since the last space
  for c in text.chars {
    kind = kind_of(c)
    match kind {
      :invisible => continue
      :space => {
        if c == '\n' { line += 1 }
        is_joined = false
        lead.clear()
      }
      :punctuation => if is_joined {
        words[words.size - 1].trail.push_char(c)
      } else {
        lead.push_char(c)
      }
      :accent => {
        if previous is :letter | :alone { words[words.size - 1].text.push_char(c) }
        continue
      }
      :letter | :alone => {
        if kind is :alone or previous is not :letter {
          words.push(Word { text: "", key: "", line, lead: replace(edit lead, ""), is_joined })
          is_joined = true
        }

        words[words.size - 1].text.push_char(c)
      }
    }

    previous = kind
  }

  words
}

// "GPLv2+" is another license than "GPLv2", so a plus after a digit is the last letter of its word.
fn Word.take_plus(edit self) {
  if @trail.get(0) != '+' or not @text[@text.size - 1].is_digit() { return }
  @text.push('+')
  @trail = copy @trail[1..]
}

// Some editors wrap after a hyphen, so the next word is read alike with a space there or without.
fn Word.settle_hyphen_after(edit self, before: Word) {
  if before.trail.is_empty() { return }
  if @is_joined {
    if after_last_hyphen(before.trail) is some(marks) { @lead = marks }
  } else {
    @is_joined = after_last_hyphen(before.punctuation()) == ""
  }
}

fn after_last_hyphen(marks: Str) -> Str? {
  var found: Str? = none, at = 0
  for c in marks.chars {
    end = at + c.utf8_size()
    if is_hyphen(marks[at..end]) { found = marks[end..] }
    at = end
  }

  found
}

fn mark_addresses(edit words: [Word]) {
  var start = 0
  for end in 1..=words.size {
    if end < words.size and words[end].may_share_address(words[end - 1]) { continue }
    if words[start].key == "www" or words[start..end - 1].any(has_address_sign) {
      is_email = is_email_address(words[start..end])
      for edit word in words[start..end] { (word.is_address, word.is_email) = (true, is_email) }
    }

    start = end
  }
}

const address_ends = ascii_set("<>()[],;|\"`")

// A name or a clause may touch an address, as in "Ann Lee<ann@a.example>", and is no part of it.
pub fn Word.may_share_address(self, before: Word) -> Bool {
  @is_joined
    and before.trail.is_ascii()
    and (@follows_hyphen(before) or before.trail.find_in(address_ends) is none)
    and @lead.trim_chars(comment_marks).find_in(address_ends) is none
    and not before.needs_no_space()
    and not @needs_no_space()
}

// Returns whether the word is one letter of a script such as Chinese, or "©". A line may be broken
// next to it, so whether it's joined to its neighbors means nothing.
pub fn Word.needs_no_space(self) -> Bool { @text.chars.first() is some(c) and kind_of(c) is :alone }

// Tells "ann@a.example" from a package and its version, such as "pad@1.3-beta" or "pad@latest".
fn is_email_address(words: [Word]) -> Bool {
  sign = words.find_where(word => word.trail == "@") else return false
  domain = words[sign + 1..]
  domain.size > 1
    and not domain[0].key[0].is_digit()
    and not domain[domain.size - 1].key[0].is_digit()
}

fn has_address_sign(word: Word) -> Bool { word.trail == "@" or word.trail == "://" }

// Splits the text of a comment, without a tag that begins it.
pub fn split_comment(text: Str, first_line: Int = 1) -> List<Word> {
  var found = split(text, first_line)
  if found.first() is some(first) and is_keep_tag(first) {
    tag = found.remove(0)
    if not found.is_empty() { found[0].follows_license_tag = tag.key == "license" }
  }

  found
}

// These tags belong to the comment's marks: they tell a minifier to keep it.
fn is_keep_tag(word: Word) -> Bool {
  word.lead.ends_with("@") and word.key is "license" | "preserve"
}

pub fn keys(words: [Word]) -> List<Text> { words.map(word => word.key) }

// The keys of some words, run together. `bounds` has where each begins, and where the last ends.
pub data Letters { text: Text, bounds: List<Size> }

pub fn Letters.new(words: [Word]) -> Letters {
  var text = "", bounds: List<Size> = [0]
  for word in words {
    text.add(word.key)
    bounds.push(text.size)
  }

  Letters { text, bounds }
}

pub fn Letters.of_words(self, start: Size, end: Size) -> Str { @text[@bounds[start]..@bounds[end]] }

const loose_ends = ascii_set(".,;:-/*#|")

// A comment's first word may be joined to a tag that was stripped, as in "@license:MIT". It mustn't
// run together with the last word of the comment before.
fn Word.touches(self, before: Word) -> Bool {
  has_mark = not before.trail.is_empty() or before.text.ends_with("+")
  @is_joined and (has_mark or before.needs_no_space() or @needs_no_space())
}

// Returns the words on one line, for a person to read.
pub fn phrase(words: [Word]) -> Text {
  claim every word in words { result.contains(word.text) }

  var text = ""
  for at, word in words {
    invariant every done in words[..at] { text.contains(done.text) }

    touches = at > 0 and word.touches(words[at - 1])
    if at > 0 and not touches { text.push(' ') }
    var lead = if at == 0 { word.lead.trim_start_chars(loose_ends) } else { word.lead }
    if touches and words[at - 1].trail.ends_with(lead) { lead = "" }
    trail = if at == words.size - 1 { word.trail.trim_end_chars(loose_ends) } else { word.trail }
    text.add("{lead}{word.text}{trail}")
  }

  text
}
