// Decides where a holder's name ends. Its own words say how far it could run, and a reference may
// then cut it shorter, where a blank or one of the reference's lines ends.
import ./alignment { Step }
import ./lineups { Fill, Lineup }
import ./names
import ./signs
import ./vocabulary
import ./words { Word }

// The words from `start` up to `end` all look like one name.
pub data UncutName { start: Size, end: Size }

pub fn uncut(words: [Word], start: Size) -> UncutName {
  claim result.start == start and result.end > start and every at in start + 1..result.end {
    at < words.size and not signs.introduces_holders(words, at)
  }

  var end = start + 1
  while end < words.size
      and names.continues_name(words, end)
      and not signs.introduces_holders(words, end) {
    end += 1
  }

  UncutName { start, end }
}

// Returns where the reference makes the name end. `fill` is the holder's blank that it begins in,
// if any. It `is_introduced` if it would be a holder's name with no reference too.
pub fn cut(name: UncutName, lineup: Lineup, fill: Fill?, is_introduced: Bool) -> Size {
  claim result <= name.end
  claim if fill is some(blank) { result >= min(blank.end, name.end) }

  blank = fill else return min(end_outside_blank(name, lineup), name.end)
  if name.end <= blank.end { return name.end }
  end_past_blank(name, lineup, blank, is_introduced).clamp(blank.end, name.end)
}

// A name that could run past its holder's blank takes a partner from the reference's own words, or
// else runs on.
fn end_past_blank(name: UncutName, lineup: Lineup, blank: Fill, is_introduced: Bool) -> Size {
  if is_introduced and blank.meets_terms {
    line_end = lineup.next_line_start(blank.start) else lineup.words.size
    if has_partner(lineup.words, blank, line_end) { return line_end }
  }

  run_on(name, lineup, blank.end)
}

// Returns whether the reference's line or sentence ends with another name after the blank, as
// "{holder} and Bo Roe" does, but not "{holder} and contributors" or "{holder}, MIT License".
fn has_partner(words: [Word], blank: Fill, line_end: Size) -> Bool {
  end = min(uncut(words, blank.end - 1).end, line_end)
  (end == line_end or words[end - 1].ends_sentence()) and any at in blank.end..end {
    (words[at - 1].key is "and" | "or" | "the" or words[at - 1].trail.has(','))
      and words[at].has_capital()
      and not vocabulary.is_generic(words[at])
  }
}

// A name that's in no holder's blank ends with its line of the reference, unless it runs on.
fn end_outside_blank(name: UncutName, lineup: Lineup) -> Size {
  // A holder's blank may have taken just the sign and the years of a further copyright line, and
  // left this name to a {name}. It then ends as if it had begun in the holder's blank.
  if holder_end_before(name.start, lineup) is some(blank_end) {
    end = run_on(name, lineup, blank_end)
    if end > name.start { return end }
  }

  line_end = lineup.next_line_start(name.start) else return name.end
  run_on(name, lineup, line_end)
}

// Returns where a holder's blank ends, if there are only {name} blanks from there to `start`.
fn holder_end_before(start: Size, lineup: Lineup) -> Size? {
  step = try lineup.steps_before(start)
    .last_where(step => step.move is not :missing and lineup.blank_filled_by(step) != :name)
  if lineup.blank_filled_by(step) == :holder { step.end } else { none }
}

// Returns where the name ends, if its blank or its line ends at `boundary`. A blank ends as early
// as it can, so what comes next in the reference may have taken the rest of the name.
fn run_on(name: UncutName, lineup: Lineup, boundary: Size) -> Size {
  if name.end <= boundary { return name.end }
  last =
    lineup.steps_before(boundary).last_where(step => not step.is_difference()) else return boundary
  own_blank = lineup.blank_filled_by(last)
  var end = boundary, is_altered = false, has_met_name_blank = false
  for step in lineup.steps_from(boundary) {
    if step.start > name.end or step.start == name.end and step.move is not :missing { break }
    if step.is_difference() {
      // A holder keeps the words that are added right after their blank.
      is_altered = true
      if own_blank == :holder and not has_met_name_blank { end = step.end }
    } else if lineup.blank_filled_by(step) == :name {
      // A {name} keeps only its last word for itself, and not even that if it's stray.
      has_met_name_blank = true
      if is_altered and step.end == name.end and is_stray(step, lineup) { return name.end }
      if own_blank is some(:holder | :name) { end = step.end - 1 }
    } else {
      // The reference's own word ends the name, unless it may only match by chance in a clause
      // that was dropped, as the "of" of "part of {name}" does in "University of Cambridge".
      is_in_dropped_clause = step.move is :same and is_altered and not has_met_name_blank
      may_be_theirs = own_blank == :holder or vocabulary.is_generic(lineup.words[step.start])
      if not is_in_dropped_clause or not may_be_theirs { break }
    }
  }

  end
}

// Returns whether a sentence's end or another name parts a filled blank from the reference's next
// word. After a difference, it then has nothing but the end of the holder's name.
fn is_stray(filled: Step, lineup: Lineup) -> Bool {
  next = lineup.steps_from(filled.end).first_where(step => not step.is_difference())
    else return lineup.words[filled.end - 1].ends_sentence()
  lineup.blank_filled_by(next) == :name
    or lineup.words[filled.end - 1..next.start].any(Word.ends_sentence)
}
