// Judges one file's header against the references and its folder's rule.
import ./alignment { Step }
import ./headers { Header }
import ./holders
import ./matching
import ./references { Part, Reference }
import ./words { Word }

pub type Verdict =
  | exact(license: Text)
  | wrong_license(license: Text)  // word for word, but not expected in this folder
  | altered(license: Text, changes: List<Change>)
  | unrecognized(opening: Text)
  | missing

// A run of differences, which comes `after` these words of the header. Any text may be empty.
pub data Change { line: Int, missing: Text, added: Text, after: Text }

const opening_words = 8
const context_words = 4

pub data Judgment { verdict: Verdict, holders: List<holders.Name> }

pub fn judge(header: Header, references: [Reference], expected: [Text]) -> Judgment {
  claim (result.verdict is :missing) == header.words.is_empty()
  claim if result.verdict is :exact(license) {
    expected.has(license) and has_notice(header, references, license)
  }

  claim if result.verdict is :wrong_license(license) {
    not expected.has(license) and has_notice(header, references, license)
  }

  if header.words.is_empty() { return Judgment { verdict: :missing, holders: [] } }
  found = matching.closest(header, references, expected) else {
    opening = words.phrase(header.words.first_items(opening_words))
    return Judgment { verdict: :unrecognized(opening), holders: holders.find(header.words, [], []) }
  }

  reference = references[found.reference]
  steps = found.alignment.steps
  verdict: Verdict = if found.alignment.differences() > 0 {
    :altered(reference.name, changes(steps, reference.parts, header.words))
  } else if expected.has(reference.name) {
    :exact(reference.name)
  } else {
    :wrong_license(reference.name)
  }

  Judgment { verdict, holders: holders.find(header.words, steps, reference.parts) }
}

spec fn has_notice(header: Header, references: [Reference], license: Str) -> Bool {
  any reference in references {
    reference.name == license
      and any start: Int, end: Int { matching.carries(header, reference, start, end) }
  }
}

fn changes(steps: [Step], parts: [Part], found: [Word]) -> List<Change> {
  var changes = List<Change>()
  for run in steps.chunks_by(step => step.is_difference()) {
    if not run[0].is_difference() { continue }
    start = run[0].start
    added = found[start..run[run.size - 1].end]
    missing = run.filter(step => step.move is :missing).map(step => parts[step.part].word)
    before = found[steps[0].start..start].last_items(context_words)
    changes.push(Change {
      line: (added.first() else before.last() else found[min(start, found.size - 1)]).line,
      missing: words.phrase(missing),
      added: words.phrase(added),
      after: words.phrase(before),
    })
  }

  changes
}
