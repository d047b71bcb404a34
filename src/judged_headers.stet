// Mends a header's broken words and judges it, and keeps all that its holders are found from.
import ./headers { Header }
import ./hyphens
import ./lineups { Lineup }
import ./references { Reference }
import ./verdicts { Judgment }

pub data JudgedHeader {
  written: read Header,
  mended: Header,
  judgment: Judgment,
  references: [Reference],
}

pub fn JudgedHeader.new(
  written: Header,
  references: [Reference],
  expected: [Text],
) -> JudgedHeader {
  from written, references

  mended = hyphens.mend(written, references, expected)
  judgment = verdicts.judge(mended, references, expected)
  JudgedHeader { written, mended, judgment, references }
}

// Returns none if the header is too far from every reference.
pub fn JudgedHeader.lineup(self) -> Lineup? {
  some(found) = @judgment.closest else return none
  Lineup {
    words: @mended.words,
    steps: found.alignment.steps,
    parts: @references[found.reference].parts,
  }
}
