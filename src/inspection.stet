// Chooses a file's header among its comments, and judges it.
import ./headers { Header }
import ./holders
import ./hyphens
import ./matching
import ./references { Reference }
import ./signs
import ./verdicts { Judgment }
import ./vocabulary
import ./words { Word }

// `top` is ahead of the first code, and `runs` begin the file's first lines. They're only needed if
// `top` has no notice.
pub data Comments { top: Header, runs: List<Header> = [] }

pub fn Comments.judge(self, references: [Reference], expected: [Text]) -> Judgment {
  // The verdict and the holders are those of the top comments, or of a notice that's below them.
  claim any header: Header {
    own = verdicts.judge(hyphens.mend(header, references, expected), references, expected)
    (header == @top or lacks_notice(@top) and @runs.has(header) and is_lower_notice(header))
      and result.verdict == own.verdict
      and every name in own.holders { result.holders.has(name) }
  }

  top = judge_header(@top, references, expected)
  lower = @runs.first_where(is_lower_notice) else return top
  if not lacks_notice(@top) { return top }
  if top.holders.is_empty() { return judge_header(lower, references, expected) }

  // Only a reference's blank found a holder at the top, and that mustn't excuse the lower ones.
  Judgment { ..top, holders: top.holders + plain_holders(lower) }
}

fn judge_header(header: Header, references: [Reference], expected: [Text]) -> Judgment {
  mended = hyphens.mend(header, references, expected)
  judgment = verdicts.judge(mended, references, expected)
  if not hyphens.has_broken_keyword(header) { return judgment }

  // A reference that has "Copy-right" keeps those parts apart, which mustn't hide the holder.
  found = judgment.holders + holders.find_without_reference(mended.words)
  known = Set.of(found.flat_map(name => name.map(Word.place)))
  hidden = plain_holders(header).filter(name => not known.has(name[0].place()))
  Judgment { ..judgment, holders: judgment.holders + hidden }
}

// Returns whether nothing in the comments speaks of terms or of a holder. `judgment` is theirs.
pub fn Comments.are_bare(self, judgment: Judgment) -> Bool {
  claim if result {
    judgment.holders.is_empty() and every at, word in @top.words {
      not vocabulary.is_legal_word(word) and not signs.is_copyright_sign(@top.words, at)
    }
  }

  claim if result {
    every run in @runs { not is_lower_notice(run) and plain_holders(run).is_empty() }
  }

  judgment.verdict is :missing | :unrecognized(_)
    and judgment.holders.is_empty()
    and lacks_notice(@top)
    and @runs.all(run => not is_lower_notice(run) and plain_holders(run).is_empty())
}

// Returns whether the header has no legal word, broken or not, and names no holder by itself.
pub fn lacks_notice(header: Header) -> Bool {
  claim if result {
    every at in 0..header.words.size { not signs.marks_notice(header.words, at) }
  }

  not has_notice_mark(header.words)
    and not has_notice_mark(plain_words(header))
    and plain_holders(header).is_empty()
}

fn has_notice_mark(found: [Word]) -> Bool {
  any at in 0..found.size { signs.marks_notice(found, at) }
}

fn is_lower_notice(run: Header) -> Bool {
  found = plain_words(run)
  (any at in 0..found.size { signs.is_copyright_sign(found, at) }) or has_license_tag(run.words)
}

// The tag may be broken anywhere, but "the SPDX license identifier" is prose.
fn has_license_tag(found: [Word]) -> Bool {
  var letters = ""
  for word in found {
    letters.add(word.key)
    if not word.ends_with_hyphen() { letters.push(' ') }
  }

  letters.contains("spdxlicenseidentifier")
}

// The header's words, as they're read with no references.
fn plain_words(header: Header) -> List<Word> { hyphens.mend(header, [], []).words }

fn plain_holders(header: Header) -> List<holders.Name> {
  holders.find_without_reference(plain_words(header))
}
