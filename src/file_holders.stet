// Says who a file's holders are. No reference may excuse one, so those that it would hide are
// looked for without it.
import ./alignment { Alignment }
import ./headers { Header }
import ./holders { Name }
import ./hyphens
import ./judged_headers { JudgedHeader }
import ./lineups { Lineup }
import ./matching
import ./words { Word }

// The `doubtful` ones only count if the header's changes are accepted.
pub data Holders { sure: List<Name> = [], doubtful: List<Name> = [] }

// `lower_notice` is one that stayed below the header, since only a reference's blank found a holder
// at the top.
pub fn gather(take header: JudgedHeader, lower_notice: Header?) -> Holders {
  claim every name in in_header(old header) { result.sure.has(name) }

  own = in_header(header)
  doubtful = header.lineup().map(lineup => holders.find_doubtful(lineup, own)) else []
  hidden = hidden_by_broken_sign(header, own)
  lower = lower_notice.map(without_references) else []
  Holders { sure: own + hidden + lower, doubtful }
}

// Returns the names in the header's copyright lines, and in its closest reference's blanks.
pub fn in_header(header: JudgedHeader) -> List<Name> {
  // Whatever the verdict, a name after a copyright sign is a holder. And no name gets through in a
  // holder's blank of a header that passes.
  claim holders.has_signed_names(result, header.mended.words)
  claim if header.judgment.verdict is :exact(license) {
    any reference in header.references, found: Alignment {
      lineup = Lineup { words: header.mended.words, steps: found.steps, parts: reference.parts }
      reference.name == license
        and matching.is_notice(found, header.mended, reference)
        and found.differences() == 0
        and holders.has_filled_names(result, lineup)
    }
  }

  lineup = header.lineup() else return holders.find_without_reference(header.mended.words)
  holders.find(lineup)
}

// A reference that has "Copy-right" keeps those parts apart, so the name after them isn't among the
// header's `own`.
fn hidden_by_broken_sign(take header: JudgedHeader, own: [Name]) -> List<Name> {
  if not hyphens.has_broken_keyword(header.written) { return [] }
  seen = own + holders.find_without_reference(header.mended.words)
  places = Set.of(seen.flat_map(name => name.map(Word.place)))

  // The mended words of a long license file are let go before it's mended again.
  written = header.written
  _ = take header
  without_references(written).filter(name => not places.has(name[0].place()))
}

// Returns the holders whom the comments name by themselves.
pub fn without_references(comments: Header) -> List<Name> {
  holders.find_without_reference(hyphens.words_without_references(comments))
}
