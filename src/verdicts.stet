// Judges one file's header against the references and its folder's rule.
import ./alignment { Alignment, Step }
import ./alterations { Alteration, Hyphenated }
import ./headers { Header }
import ./holders
import ./matching
import ./references { Part, Reference }
import ./words { Word }

// Only the policy's entries make a file accepted or covered, after it's been judged
// (src/acceptance.stet).
pub type Verdict =
  | exact(license: Text)
  | accepted(license: Text, changes: List<Change>)
  | covered(license_file: Text)
  | wrong_license(license: Text)  // word for word, but not expected in this folder
  | altered(license: Text, changes: List<Change>)
  | unrecognized(opening: Text)
  | missing

// A run of differences, which comes `after` these words of the header. Any text may be empty. If
// the run has part of a broken word, the texts and `hyphenated` have all of that word.
pub data Change {
  line: Int,
  missing: Text,
  added: Text,
  after: Text,
  alteration: Alteration,
  hyphenated: Hyphenated? = none,
  is_accepted: Bool = false,
}

// Returns the change's own alteration, and any others of `known` that it can be read as.
pub fn Change.readings(self, known: alterations.Index) -> List<Alteration> {
  var readings: List<Alteration> = [@alteration]
  if @hyphenated is some(written) { readings.append(known.readings_of(written)) }
  readings
}

const opening_words = 8
const context_words = 4

// `doubtful_holders` only count if the header's changes are accepted.
pub data Judgment {
  verdict: Verdict,
  holders: List<holders.Name>,
  doubtful_holders: List<holders.Name> = [],
}

pub fn judge(header: Header, references: [Reference], expected: [Text]) -> Judgment {
  claim result.verdict is not :accepted(_, _) | :covered(_)
  claim (result.verdict is :missing) == header.words.is_empty()
  claim if result.verdict is :exact(license) {
    expected.has(license) and has_notice(header, references, license)
  }

  claim if result.verdict is :wrong_license(license) {
    not expected.has(license) and has_notice(header, references, license)
  }

  // A header never goes for a shorter license than one that it has word for word.
  claim if result.verdict is :exact(license) | :wrong_license(license) {
    any reference in references, start: Int, end: Int {
      reference.name == license
        and matching.carries(header, reference, start, end)
        and matching.has_none_longer(header, references, end - start)
    }
  }

  // The changes show every difference of a true alignment with the license that's named, which is
  // near enough, and no reference has an alignment with fewer.
  claim if result.verdict is :altered(license, changes) {
    any reference in references, found: Alignment {
      reference.name == license
        and matching.is_notice(found, header, reference)
        and 1 <= found.differences() <= max(reference.word_count / 2, 1)
        and shows_all(changes, found.steps, reference.parts, header.words)
        and has_none_closer(header, references, found.differences())
    }
  }

  // What an entry has to match is all of a run of differences, at its own place in that reference.
  claim if result.verdict is :altered(license, changes) {
    any index in 0..references.size, found: Alignment {
      references[index].name == license
        and matching.is_notice(found, header, references[index])
        and has_all_runs(changes, index, found.steps, found.steps.size, header.words)
    }
  }

  claim if result.verdict is :unrecognized(_) {
    every reference in references, other: Alignment {
      not matching.is_near(other, header, reference)
    }
  }

  // A true copy of an expected license is only refused for a longer copy of another.
  claim every reference in references, other: Alignment {
    if matching.is_near(other, header, reference)
        and other.differences() == 0
        and expected.has(reference.name) {
      result.verdict is :exact(_)
        or result.verdict is :wrong_license(license) and any longer in references {
          longer.name == license and matching.has_longer_copy(header, longer, reference)
        }
    }
  }

  // Whatever the verdict, a name after a copyright sign is a holder. And no name gets through in a
  // holder's blank of a header that passes.
  claim holders.has_signed_names(result.holders, header.words)
  claim if result.verdict is :exact(license) {
    any reference in references, found: Alignment {
      reference.name == license
        and matching.is_notice(found, header, reference)
        and found.differences() == 0
        and holders.has_filled_names(result.holders, header.words, found.steps, reference.parts)
    }
  }

  if header.words.is_empty() { return Judgment { verdict: :missing, holders: [] } }
  found = matching.closest(header, references, expected) else {
    opening = words.phrase(header.words.first_items(opening_words))
    return Judgment { verdict: :unrecognized(opening), holders: holders.find(header.words, [], []) }
  }

  reference = references[found.reference]
  if found.alignment.differences() == 0 {
    proof matching.best_copy_is_longest(found, header, references, expected)
  }

  steps = found.alignment.steps
  verdict: Verdict = if found.alignment.differences() > 0 {
    :altered(reference.name, changes(steps, found.reference, reference.parts, header.words))
  } else if expected.has(reference.name) {
    :exact(reference.name)
  } else {
    :wrong_license(reference.name)
  }

  names = holders.find(header.words, steps, reference.parts)
  doubtful_holders = holders.find_doubtful(header.words, steps, reference.parts, names)
  Judgment { verdict, holders: names, doubtful_holders }
}

spec fn has_notice(header: Header, references: [Reference], license: Str) -> Bool {
  any reference in references {
    reference.name == license
      and any start: Int, end: Int { matching.carries(header, reference, start, end) }
  }
}

spec fn has_none_closer(header: Header, references: [Reference], differences: Int) -> Bool {
  every reference in references, other: Alignment {
    if matching.is_near(other, header, reference) { differences <= other.differences() }
  }
}

// Returns whether the change has the word that the step adds or misses.
spec fn shows(change: Change, step: Step, parts: [Part], found: [Word]) -> Bool {
  if step.move is :added {
    found.get(step.start) is some(word) and change.added.contains(word.text)
  } else {
    parts.get(step.part) is some(part) and change.missing.contains(part.word.text)
  }
}

spec fn shows_all(changes: [Change], steps: [Step], parts: [Part], found: [Word]) -> Bool {
  every step in steps {
    if step.is_difference() {
      any change in changes { shows(change, step, parts, found) }
    }
  }
}

// Returns whether the steps from `first` up to `end` are all of a run of differences, and the
// alteration has just their place and their words.
spec fn is_run(alteration: Alteration, steps: [Step], first: Int, end: Int, found: [Word]) -> Bool {
  0 <= first < end <= steps.size
    and (first == 0 or not steps[first - 1].is_difference())
    and (end == steps.size or not steps[end].is_difference())
    and (every at in first..end { steps[at].is_difference() })
    and has_words_of(alteration, steps[first..end], found)
}

spec fn has_words_of(alteration: Alteration, run: [Step], found: [Word]) -> Bool {
  added = run.filter(step => step.move is :added)
  run.first()?.part == alteration.spot
    and alteration.missing_count == run.count(step => step.move is :missing)
    and alteration.added.size == added.size
    and every at, step in added {
      found.get(step.start) is some(word) and word.key == alteration.added[at]
    }
}

// Returns whether each difference among the first `count` steps is in the run of some change.
spec fn has_all_runs(
  changes: [Change],
  reference: Int,
  steps: [Step],
  count: Int,
  found: [Word],
) -> Bool {
  every at in 0..min(count, steps.size) {
    if steps[at].is_difference() {
      any change in changes, first: Int, end: Int {
        first <= at < end
          and change.alteration.reference == reference
          and is_run(change.alteration, steps, first, end, found)
      }
    }
  }
}

// `reference` is the position of the one that has these parts.
fn changes(steps: [Step], reference: Size, parts: [Part], found: [Word]) -> List<Change> {
  claim shows_all(result, steps, parts, found)
  claim has_all_runs(result, reference, steps, steps.size, found)

  var changes = List<Change>(), first: Size = 0  // of the run of differences
  for at, step in steps {
    invariant first <= at and shows_all(changes, steps[..first], parts, found)
    invariant first == at or steps.get(at) is some(next) and next.is_difference()
    invariant has_all_runs(changes, reference, steps, first, found)
    invariant first == 0
      or not steps[first - 1].is_difference()
      or steps.get(first)?.is_difference() != true
    invariant every other in first..at { steps[other].is_difference() }

    if not step.is_difference() {
      first = at + 1
    } else if at + 1 == steps.size or not steps[at + 1].is_difference() {
      changes.push(change_in_whole_words(steps, first, at + 1, reference, parts, found))
      first = at + 1
    }
  }

  changes
}

// The steps from `first` up to `end` are a run of differences. It may have just the "un-" of
// "un-limited", and that whole word is then shown in place of the reference's "limited".
fn change_in_whole_words(
  steps: [Step],
  first: Size,
  end: Size,
  reference: Size,
  parts: [Part],
  found: [Word],
) -> Change {
  require first < end <= steps.size
  proved require every step in steps[first..end] { step.is_difference() }

  claim every step in steps[first..end] { shows(result, step, parts, found) }
  claim result.alteration.reference == reference
    and has_words_of(result.alteration, steps[first..end], found)

  change = change_of(steps[first..end], reference, parts, found, steps[0].start)
  if change.added.is_empty() { return change }
  (wide_first, wide_end) = widen(steps, first, end, parts, found)
  if wide_first == first and wide_end == end { return change }
  wide = change_of(steps[wide_first..wide_end], reference, parts, found, steps[0].start)
  Change { ..wide, alteration: change.alteration }
}

// Takes in the steps on each side that match other parts of the run's broken words, unless that
// would reach another run.
fn widen(steps: [Step], first: Size, end: Size, parts: [Part], found: [Word]) -> (Size, Size) {
  require first < end <= steps.size

  claim result.0 <= first and end <= result.1 <= steps.size

  var before = first, after = end
  while before > 0
      and steps[before - 1].move is :same
      and is_inside_word(steps[before], parts, found) {
    before -= 1
  }

  while after < steps.size
      and steps[after].move is :same
      and is_inside_word(steps[after], parts, found) {
    after += 1
  }

  if steps.get(before - 1)?.is_difference() == true { before = first }
  if steps.get(after)?.is_difference() == true { after = end }
  (before, after)
}

// Returns whether the step begins after a break, with no sign that the hyphen is a real one.
fn is_inside_word(step: Step, parts: [Part], found: [Word]) -> Bool {
  (before, word) = (found[step.start - 1], found[step.start])
  word.may_continue(before)
    and not word.is_address
    and before.key != "non"
    and not before.key[before.key.size - 1].is_digit()
    and not word.key[0].is_digit()
    and parts.get(step.part - 1)?.word.ends_with_hyphen() != true
}

// `run` is a run of differences, in a notice that begins at the word `notice_start`. Any matching
// words at its ends count as replaced.
fn change_of(
  run: [Step],
  reference: Size,
  parts: [Part],
  found: [Word],
  notice_start: Size,
) -> Change {
  claim every step in run {
    if step.is_difference() { shows(result, step, parts, found) }
  }

  claim if run.all(step => step.is_difference()) {
    result.alteration.reference == reference and has_words_of(result.alteration, run, found)
  }

  start = run[0].start
  added = run.filter(step => step.move is :added | :same).map(step => found[step.start])
  missing = run.filter(step => step.move is :missing | :same).map(step => parts[step.part].word)
  before = found[notice_start..start].last_items(context_words)
  alteration = Alteration {
    reference,
    spot: run[0].part,
    missing_count: missing.size,
    added: words.keys(added),
  }

  Change {
    line: added.first()?.line
      else before.last()?.last_line()
      else found[min(start, found.size - 1)].line,
    missing: words.phrase(missing),
    added: words.phrase(added),
    after: words.phrase(before),
    alteration,
    hyphenated: alteration.hyphenated(added),
  }
}
