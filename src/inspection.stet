// Chooses a file's header among its comments, and judges it.
import ./file_holders { Holders }
import ./headers { Header }
import ./holders
import ./hyphens
import ./judged_headers { JudgedHeader }
import ./references { Reference }
import ./signs
import ./verdicts { Verdict }
import ./vocabulary
import ./words { Word }

// `top` is ahead of the first code, and `runs` begin the file's first lines. They're only needed if
// `top` has no notice.
pub data Comments { top: Header, runs: List<Header> = [] }

pub data Inspection { verdict: Verdict, holders: Holders }

pub fn Comments.inspect(self, references: [Reference], expected: [Text]) -> Inspection {
  // The verdict and the holders are those of the top comments, or of a notice that's below them.
  claim any header: Header {
    judged = JudgedHeader(header, references, expected)
    (header == @top or lacks_notice(@top) and @runs.has(header) and is_lower_notice(header))
      and result.verdict == judged.judgment.verdict
      and every name in file_holders.in_header(judged) { result.holders.sure.has(name) }
  }

  top = JudgedHeader(@top, references, expected)
  lower = @lower_notice()

  // Top comments that lack a notice still stay the header if a reference's blank finds a holder.
  if lower is some(notice) and file_holders.in_header(top).is_empty() {
    return inspection_of(JudgedHeader(notice, references, expected), lower_notice: none)
  }

  inspection_of(top, lower)
}

fn inspection_of(take header: JudgedHeader, lower_notice: Header?) -> Inspection {
  Inspection {
    verdict: header.judgment.verdict,
    holders: file_holders.gather(header, lower_notice),
  }
}

// Returns the first notice below the top comments, if they lack one.
fn Comments.lower_notice(self) -> read Header? {
  lower = try @runs.first_where(is_lower_notice)
  if lacks_notice(@top) { lower } else { none }
}

// Returns whether nothing in the comments speaks of terms or of a holder. `inspected` is theirs.
pub fn Comments.are_bare(self, inspected: Inspection) -> Bool {
  claim if result {
    inspected.holders.sure.is_empty() and every at, word in @top.words {
      not vocabulary.is_legal_word(word) and not signs.is_copyright_sign(@top.words, at)
    }
  }

  claim if result {
    every run in @runs {
      not is_lower_notice(run) and file_holders.without_references(run).is_empty()
    }
  }

  inspected.verdict is :missing | :unrecognized(_)
    and inspected.holders.sure.is_empty()
    and lacks_notice(@top)
    and @runs.all(
      run => not is_lower_notice(run) and file_holders.without_references(run).is_empty()
    )
}

// Returns whether the header has no legal word, broken or not, and names no holder by itself.
pub fn lacks_notice(header: Header) -> Bool {
  claim if result {
    every at in 0..header.words.size { not signs.marks_notice(header.words, at) }
  }

  if has_notice_mark(header.words) { return false }
  mended = hyphens.words_without_references(header)
  not has_notice_mark(mended) and holders.find_without_reference(mended).is_empty()
}

fn has_notice_mark(found: [Word]) -> Bool {
  claim result or every at in 0..found.size { not signs.marks_notice(found, at) }

  any at in 0..found.size { signs.marks_notice(found, at) }
}

fn is_lower_notice(run: Header) -> Bool {
  found = hyphens.words_without_references(run)
  (any at in 0..found.size { signs.is_copyright_sign(found, at) }) or has_license_tag(run.words)
}

// The tag may be broken anywhere, but "the SPDX license identifier" is prose.
fn has_license_tag(found: [Word]) -> Bool {
  var letters = ""
  for word in found {
    letters.add(word.key)
    if not word.ends_with_hyphen() { letters.push(' ') }
  }

  letters.contains("spdxlicenseidentifier")
}
