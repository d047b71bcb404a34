// Turns the differences of an alignment into the changes that are shown and accepted.
import ./alignment { Step }
import ./alterations { Alteration, Hyphenated, Site }
import ./references { Part }
import ./words { Word }

// A run of differences, which comes `after` these words of the header. Any text may be empty. If
// the run has part of a broken word, the texts and `hyphenated` have all of that word.
pub data Change {
  line: Int,
  missing: Text,
  added: Text,
  after: Text,
  alteration: Alteration,
  hyphenated: Hyphenated? = none,
  is_accepted: Bool = false,
}

// Returns the change's own alteration, and any others of `known` that it can be read as.
pub fn Change.readings(self, known: alterations.Index) -> List<Alteration> {
  var readings: List<Alteration> = [@alteration]
  if @hyphenated is some(written) { readings.append(known.readings_of(written)) }
  readings
}

// Returns whether the change has the word that the step adds or misses.
spec fn shows(change: Change, step: Step, parts: [Part], found: [Word]) -> Bool {
  if step.move is :added {
    found.get(step.start) is some(word) and change.added.contains(word.text)
  } else {
    parts.get(step.part) is some(part) and change.missing.contains(part.word.text)
  }
}

pub spec fn shows_all(changes: [Change], steps: [Step], parts: [Part], found: [Word]) -> Bool {
  every step in steps {
    if step.is_difference() {
      any change in changes { shows(change, step, parts, found) }
    }
  }
}

// Returns whether the steps from `first` up to `end` are all of a run of differences, and the
// alteration has just their place and their words.
spec fn is_run(alteration: Alteration, steps: [Step], first: Int, end: Int, found: [Word]) -> Bool {
  0 <= first < end <= steps.size
    and (first == 0 or not steps[first - 1].is_difference())
    and (end == steps.size or not steps[end].is_difference())
    and (every at in first..end { steps[at].is_difference() })
    and has_words_of(alteration, steps[first..end], found)
}

spec fn has_words_of(alteration: Alteration, run: [Step], found: [Word]) -> Bool {
  added = run.filter(step => step.move is :added)
  run.first()?.part == alteration.site.spot
    and alteration.site.missing_count == run.count(step => step.move is :missing)
    and alteration.added.size == added.size
    and every at, step in added {
      found.get(step.start) is some(word) and word.key == alteration.added[at]
    }
}

// Returns whether each difference among the first `count` steps is in the run of some change.
pub spec fn has_all_runs(
  changes: [Change],
  reference: Int,
  steps: [Step],
  count: Int,
  found: [Word],
) -> Bool {
  every at in 0..min(count, steps.size) {
    if steps[at].is_difference() {
      any change in changes, first: Int, end: Int {
        first <= at < end
          and change.alteration.site.reference == reference
          and is_run(change.alteration, steps, first, end, found)
      }
    }
  }
}

// Returns a change for each run of differences. `reference` is the position of the one that has
// these parts.
pub fn changes_in(steps: [Step], reference: Size, parts: [Part], found: [Word]) -> List<Change> {
  claim shows_all(result, steps, parts, found)
  claim has_all_runs(result, reference, steps, steps.size, found)

  var changes = List<Change>(), first: Size = 0  // of the run of differences
  for at, step in steps {
    invariant first <= at and shows_all(changes, steps[..first], parts, found)
    invariant first == at or steps.get(at) is some(next) and next.is_difference()
    invariant has_all_runs(changes, reference, steps, first, found)
    invariant first == 0
      or not steps[first - 1].is_difference()
      or steps.get(first)?.is_difference() != true
    invariant every other in first..at { steps[other].is_difference() }

    if not step.is_difference() {
      first = at + 1
    } else if at + 1 == steps.size or not steps[at + 1].is_difference() {
      changes.push(change_in_whole_words(steps, first, at + 1, reference, parts, found))
      first = at + 1
    }
  }

  changes
}

// The steps from `first` up to `end` are a run of differences. It may have just the "un-" of
// "un-limited", and that whole word is then shown in place of the reference's "limited".
fn change_in_whole_words(
  steps: [Step],
  first: Size,
  end: Size,
  reference: Size,
  parts: [Part],
  found: [Word],
) -> Change {
  require first < end <= steps.size
  proved require every step in steps[first..end] { step.is_difference() }

  claim every step in steps[first..end] { shows(result, step, parts, found) }
  claim result.alteration.site.reference == reference
    and has_words_of(result.alteration, steps[first..end], found)

  change = change_of(steps[first..end], reference, parts, found, steps[0].start)
  if change.added.is_empty() { return change }
  (wide_first, wide_end) = widen(steps, first, end, parts, found)
  if wide_first == first and wide_end == end { return change }
  wide = change_of(steps[wide_first..wide_end], reference, parts, found, steps[0].start)
  Change { ..wide, alteration: change.alteration }
}

// Takes in the steps on each side that match other parts of the run's broken words, unless that
// would reach another run.
fn widen(steps: [Step], first: Size, end: Size, parts: [Part], found: [Word]) -> (Size, Size) {
  require first < end <= steps.size

  claim result.0 <= first and end <= result.1 <= steps.size

  var before = first, after = end
  while before > 0
      and steps[before - 1].move is :same
      and is_inside_word(steps[before], parts, found) {
    before -= 1
  }

  while after < steps.size
      and steps[after].move is :same
      and is_inside_word(steps[after], parts, found) {
    after += 1
  }

  if steps.get(before - 1)?.is_difference() == true { before = first }
  if steps.get(after)?.is_difference() == true { after = end }
  (before, after)
}

// Returns whether the step begins after a break, with no sign that the hyphen is a real one.
fn is_inside_word(step: Step, parts: [Part], found: [Word]) -> Bool {
  (before, word) = (found[step.start - 1], found[step.start])
  word.may_continue(before)
    and not word.is_address
    and before.key != "non"
    and not before.key[before.key.size - 1].is_digit()
    and not word.key[0].is_digit()
    and parts.get(step.part - 1)?.word.ends_with_hyphen() != true
}

const context_words = 4

// `run` is a run of differences, in a notice that begins at the word `notice_start`. Any matching
// words at its ends count as replaced.
fn change_of(
  run: [Step],
  reference: Size,
  parts: [Part],
  found: [Word],
  notice_start: Size,
) -> Change {
  claim every step in run {
    if step.is_difference() { shows(result, step, parts, found) }
  }

  claim if run.all(step => step.is_difference()) {
    result.alteration.site.reference == reference and has_words_of(result.alteration, run, found)
  }

  start = run[0].start
  added = run.filter(step => step.move is :added | :same).map(step => found[step.start])
  missing = run.filter(step => step.move is :missing | :same).map(step => parts[step.part].word)
  before = found[notice_start..start].last_items(context_words)
  site = Site { reference, spot: run[0].part, missing_count: missing.size }
  Change {
    line: added.first()?.line
      else before.last()?.last_line()
      else found[min(start, found.size - 1)].line,
    missing: words.phrase(missing),
    added: words.phrase(added),
    after: words.phrase(before),
    alteration: Alteration { site, added: words.keys(added) },
    hyphenated: alterations.hyphenated(site, added),
  }
}
