// Mends a header's broken words and judges it, and keeps all that its holders are found from.
import ./headers { Header }
import ./hyphens
import ./lineups { Lineup }
import ./references { Reference }
import ./verdicts { Judgment }

pub type JudgedHeader {
  pub readonly written: read Header,
  pub readonly mended: Header,
  pub readonly judgment: Judgment,
  pub readonly references: [Reference],
}
  claim verdicts.keeps_exact_match(@judgment, @mended, @references)

pub fn JudgedHeader.new(
  written: Header,
  references: [Reference],
  expected: [Text],
) -> JudgedHeader {
  from written, references

  claim result.mended == hyphens.mend(written, references, expected)
  claim result.judgment == verdicts.judge(result.mended, references, expected)
  claim result.references == references

  mended = hyphens.mend(written, references, expected)
  judgment = verdicts.judge(mended, references, expected)
  JudgedHeader { written, mended, judgment, references }
}

// Returns none if the header is too far from every reference.
pub fn JudgedHeader.lineup(self) -> Lineup? {
  some(found) = @judgment.closest else return none
  Lineup {
    words: @mended.words,
    steps: found.alignment.steps,
    parts: @references[found.reference].parts,
  }
}
