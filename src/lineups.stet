// A header's words as they line up with its closest reference, for finding the holders among them.
import ./alignment { Step }
import ./blanks { Blank }
import ./references { Part }
import ./words { Word }

// The steps align the words with the reference's parts, so they're in order of both.
pub data Lineup { words: [Word], steps: [Step], parts: [Part] }

// These divide the steps by whether they begin ahead of the word at `at`.
pub fn Lineup.steps_before(self, at: Size) -> [Step] {
  @steps[..@steps.partition_point(step => step.start < at)]
}

pub fn Lineup.steps_from(self, at: Size) -> [Step] { @steps[@steps_before(at).size..] }

pub fn Lineup.blank_filled_by(self, step: Step) -> Blank? {
  if step.move is :filled { @parts[step.part].blank } else { none }
}

// Returns where the header reaches a later line of the reference than that of the words at `start`.
// Their line is that of the first that the reference has, since others may have been added.
pub fn Lineup.next_line_start(self, start: Size) -> Size? {
  steps = @steps_from(start)
  first = try steps.first_where(step => not step.is_difference())
  line = @parts[first.part].word.line
  steps.first_where(step => not step.is_difference() and @parts[step.part].word.line > line)?.start
}

// The words in a {holder} blank. One that comes right after a difference isn't sure to be a name.
// It may be a description, in a header that has no copyright line.
pub data Fill {
  start: Size,
  end: Size,
  is_sure: Bool,
  meets_terms: Bool,  // whether the header's next word is one of the reference's own
}

pub spec fn Lineup.fills_holder(self, step: Step) -> Bool {
  step.move is :filled and @parts.get(step.part) is some(part) and part.blank is some(:holder)
}

pub fn Lineup.holder_fills(self) -> List<Fill> {
  claim @steps.any(step => step.is_difference()) or result.all(fill => fill.is_sure)
  claim every step in @steps {
    if @fills_holder(step) {
      any fill in result { fill.start == step.start and fill.end == step.end }
    }
  }

  var fills = List<Fill>()
  for at, step in @steps {
    if @blank_filled_by(step) != :holder { continue }
    is_sure = at == 0 or not @steps[at - 1].is_difference()
    next = @steps[at + 1..].first_where(other => other.move is not :missing)
    fills.push(Fill { start: step.start, end: step.end, is_sure, meets_terms: next?.move == :same })
  }

  fills
}
