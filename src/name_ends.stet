// Decides where a holder's name ends.
part of holders

import ./names
import ./vocabulary

fn name_end(words: [Word], start: Size, limit: Size) -> Size {
  claim result > start and every at in start + 1..result {
    at < words.size and not signs.introduces_holders(words, at)
  }

  var end = start + 1
  while end < limit
      and names.continues_name(words, end)
      and not signs.introduces_holders(words, end) {
    end += 1
  }

  end
}

// Returns where the reference makes the name at `start` end. `fill` is the holder's blank that it's
// in, if any.
fn name_limit(
  words: [Word],
  start: Size,
  fill: Fill?,
  is_introduced: Bool,
  steps: [Step],
  parts: [Part],
) -> Size {
  claim if fill is some(blank) { result >= blank.end }

  end = name_end(words, start, words.size)
  blank = fill else {
    if holder_end_before(start, steps, parts) is some(limit) {
      reach = run_on(words, limit, end, steps, parts)
      if reach > start { return reach }
    }

    return run_on(words, next_line_start(start, steps, parts) else end, end, steps, parts)
  }

  if end <= blank.end { return blank.end }
  line_end = next_line_start(blank.start, steps, parts) else words.size
  goes_on = is_introduced
    and steps.any(step => step.move is :same and step.start == blank.end)
    and has_partner(words, blank, line_end)
  max(blank.end, if goes_on { line_end } else { run_on(words, blank.end, end, steps, parts) })
}

// Returns where a holder's blank ends, if there are only names' blanks from there to `start`. It
// may have taken no more of a further copyright line than its sign and years.
fn holder_end_before(start: Size, steps: [Step], parts: [Part]) -> Size? {
  step = try steps.last_where(
    step => step.start < start and step.move is not :missing and filled_by(step, parts) != :name
  )
  if filled_by(step, parts) == :holder { step.end } else { none }
}

fn filled_by(step: Step, parts: [Part]) -> Blank? {
  if step.move is :filled { parts[step.part].blank } else { none }
}

// Returns how far a name goes past `limit`, if it could reach `end`. A blank ends as early as it
// can, so a {name} after it takes the rest of the name. So may the words of a clause that was
// dropped, as the "of" of "part of {name}" does in "University of Cambridge".
fn run_on(words: [Word], limit: Size, end: Size, steps: [Step], parts: [Part]) -> Size {
  if end <= limit { return limit }
  last = steps.last_where(step => step.start < limit and not step.is_difference()) else return limit
  own_blank = filled_by(last, parts)
  var reach = limit, is_altered = false, is_past_name = false
  for step in steps {
    if step.start < limit { continue }
    if step.start > end or step.start == end and step.move is not :missing { break }
    if step.is_difference() {
      is_altered = true
      if own_blank == :holder and not is_past_name { reach = step.end }
    } else if filled_by(step, parts) == :name {
      is_past_name = true
      if is_altered and step.end == end and is_stray(step, words, steps, parts) { return end }
      if own_blank is some(:holder | :name) { reach = step.end - 1 }
    } else {
      may_be_theirs = own_blank == :holder or vocabulary.is_generic(words[step.start])
      if step.move is :filled or not is_altered or is_past_name or not may_be_theirs { break }
    }
  }

  reach
}

// Returns whether a sentence's end or another name parts a filled blank from the reference's next
// word. After a difference, it then has nothing but the end of the holder's name.
fn is_stray(filled: Step, words: [Word], steps: [Step], parts: [Part]) -> Bool {
  next = steps.first_where(step => step.start >= filled.end and not step.is_difference())
    else return words[filled.end - 1].ends_sentence()
  filled_by(next, parts) == :name or words[filled.end - 1..next.start].any(Word.ends_sentence)
}

// Returns where the header reaches a later line of the reference than that of the name at `start`.
// The name's line is that of its first word that the reference has, since words may be added to it.
fn next_line_start(start: Size, steps: [Step], parts: [Part]) -> Size? {
  shared = steps.filter(step => step.start >= start and not step.is_difference())
  first = try shared.first()
  shared.first_where(step => parts[step.part].word.line > parts[first.part].word.line)?.start
}

// Returns whether the reference's line or sentence ends with another name after the blank, as
// "{holder} and Bo Roe" does, but not "{holder} and contributors" or "{holder}, MIT License".
fn has_partner(words: [Word], fill: Fill, line_end: Size) -> Bool {
  end = name_end(words, fill.end - 1, line_end)
  (end == line_end or words[end - 1].ends_sentence()) and any at in fill.end..end {
    (words[at - 1].key is "and" | "or" | "the" or words[at - 1].trail.has(','))
      and words[at].has_capital()
      and not vocabulary.is_generic(words[at])
  }
}
