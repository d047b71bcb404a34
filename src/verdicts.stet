// Judges one file's header against the references and its folder's rule.
import ./alignment { Step }
import ./headers { Header }
import ./matching { Match }
import ./references { Part, Reference }
import ./words { Word }

pub type Verdict =
  | exact(license: Text)
  | wrong_license(license: Text)  // word for word, but not expected in this folder
  | altered(license: Text, changes: List<Change>)
  | unrecognized(opening: Text)
  | missing

// A run of differences, which comes `after` these words of the header. Any text may be empty.
pub data Change { line: Int, missing: Text, added: Text, after: Text }

const opening_words = 8
const context_words = 4

pub fn judge(
  header: Header,
  closest: Match?,
  references: [Reference],
  expected: [Text],
) -> Verdict {
  if header.words.is_empty() { return :missing }
  found = closest else return :unrecognized(words.phrase(header.words.first_items(opening_words)))
  reference = references[found.reference]
  if found.alignment.differences() > 0 {
    return :altered(reference.name, changes(found.alignment.steps, reference.parts, header.words))
  }

  if expected.has(reference.name) { :exact(reference.name) } else { :wrong_license(reference.name) }
}

fn changes(steps: [Step], parts: [Part], found: [Word]) -> List<Change> {
  var changes = List<Change>()
  for run in steps.chunks_by(step => step.is_difference()) {
    if not run[0].is_difference() { continue }
    start = run[0].start
    added = found[start..run[run.size - 1].end]
    missing = run.filter(step => step.move is :missing).map(step => parts[step.part].word)
    before = found[steps[0].start..start].last_items(context_words)
    changes.push(Change {
      line: (added.first() else before.last() else found[min(start, found.size - 1)]).line,
      missing: words.phrase(missing),
      added: words.phrase(added),
      after: words.phrase(before),
    })
  }

  changes
}
