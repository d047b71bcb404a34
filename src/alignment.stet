// Aligns a header with a reference, word by word, with as few differences as it can without hiding
// a title.
part proofs/alignment

import ./blanks { Blank }
import ./references { Part, Reference }
import ./titles
import ./words { Word }

pub type Move =
  | same     // the header has the reference's word
  | filled   // some of the header's words fill a blank
  | missing  // the header lacks a word, or leaves a blank empty
  | added    // the header has a word that the reference lacks

// A move at the reference's `part`, which takes the header's words from `start` up to `end`.
pub data Step { move: Move, part: Size, start: Size, end: Size }

pub fn Step.is_difference(self) -> Bool { @move is :missing | :added }

// The steps cover the header's words from `start` up to `end`.
pub data Alignment { steps: List<Step>, start: Size, end: Size }

pub fn Alignment.differences(self) -> Size { @steps.count(step => step.is_difference()) }

// Where among the header's words the notice may start, and where it may end. The words outside of
// those that are chosen cost nothing.
pub data Bounds { starts: List<Size>, ends: List<Size> }

// Returns whether `words[start..end]` is the reference's word, or fills its blank.
spec fn stands_for(part: Part, words: [Word], start: Int, end: Int) -> Bool {
  match part.blank {
    none => 0 <= start < words.size and end == start + 1 and words[start].key == part.word.key
    some(blank) => blanks.fits(blank, words, start, end)
  }
}

// Returns whether `words[start..end]` is the reference word for word, with each blank filled.
pub spec fn is_copy(parts: [Part], words: [Word], start: Int, end: Int) -> Bool {
  last = parts.last() else return start == end
  any middle in start..end {
    is_copy(parts[..parts.size - 1], words, start, middle) and stands_for(last, words, middle, end)
  }
}

// Returns whether the step's move is what really happens at its place.
pub spec fn is_true(step: Step, parts: [Part], words: [Word]) -> Bool {
  step.end <= words.size and match step.move {
    :added => step.part <= parts.size and step.end == step.start + 1
    :missing => step.part < parts.size and step.end == step.start
    :same | :filled => parts.get(step.part) is some(part)
      and (part.blank is none) == (step.move is :same)
      and stands_for(part, words, step.start, step.end)
  }
}

// The part that's next after the first `count` steps.
pub spec fn part_after(steps: [Step], count: Int) -> Int {
  last = steps.get(count - 1) else return 0
  if last.move is :added { last.part } else { last.part + 1 }
}

// The header's word that's next after the first `count` steps.
pub spec fn word_after(steps: [Step], count: Int, start: Int) -> Int {
  last = steps.get(count - 1) else return start
  last.end
}

// Returns whether each step is true, and begins where the one before it ended.
pub spec fn is_walk(steps: [Step], parts: [Part], words: [Word], start: Int) -> Bool {
  every at, step in steps {
    is_true(step, parts, words)
      and step.part == part_after(steps, at)
      and step.start == word_after(steps, at, start)
  }
}

// Returns whether the steps account for every part, and for every word from the start to the end.
pub spec fn is_alignment(found: Alignment, parts: [Part], words: [Word]) -> Bool {
  is_walk(found.steps, parts, words, found.start)
    and part_after(found.steps, found.steps.size) == parts.size
    and word_after(found.steps, found.steps.size, found.start) == found.end
}

// Returns whether no word of the header's title stands for a part from the reference's sign on.
pub spec fn keeps_title_apart(steps: [Step], reference: Reference, words: [Word]) -> Bool {
  sign = reference.first_sign else return true
  every step in steps {
    step.is_difference() or step.part < sign.part or not titles.is_in_title(words, step.start, sign)
  }
}

pub spec fn is_within(found: Alignment, bounds: Bounds) -> Bool {
  bounds.starts.has(found.start) and bounds.ends.has(found.end)
}

pub fn align(reference: Reference, words: [Word], bounds: Bounds) -> Alignment {
  require bounds.starts.has(0), every start in bounds.starts { start <= words.size }
  require bounds.ends.has(words.size), every end in bounds.ends { end <= words.size }

  claim is_within(result, bounds)
  claim is_alignment(result, reference.parts, words)
  claim if result.differences() == 0 { is_copy(reference.parts, words, result.start, result.end) }

  // No alignment has fewer differences, unless it makes use of the title.
  claim every other: Alignment {
    if is_alignment(other, reference.parts, words)
        and is_within(other, bounds)
        and keeps_title_apart(other.steps, reference, words) {
      result.differences() <= other.differences()
    }
  }

  // A "by" is never all that stands for a name.
  claim every step in result.steps {
    if step.move is :filled and reference.parts[step.part].blank is some(:holder | :name) {
      any at in step.start..step.end { words[at].key != "by" or words[at].is_address }
    }
  }

  // A title never fills the blank of a holder who follows a copyright sign.
  claim if reference.first_sign is some(sign) {
    every step in result.steps {
      if step.move is :filled
          and step.part >= sign.part
          and reference.parts[step.part].blank is some(:holder) {
        not titles.is_in_title(words, step.start, sign)
      }
    }
  }

  parts = reference.parts
  var earliest = List.filled(parts.size, Size(0))
  sign = reference.first_sign else return align_from(earliest, parts, words, bounds)
  title_size = titles.size(words, sign)
  for index in sign.part..parts.size {
    if parts[index].blank is some(:holder) { earliest[index] = title_size }
  }

  found = align_from(earliest, parts, words, bounds)

  // The title may still stand for other parts from the sign on. That's right if the copyright line
  // was moved down, but not if there are only fewer differences because the sign or a blank hides
  // some of its words.
  in_title = found.steps.filter(
    step => not step.is_difference() and step.part >= sign.part and step.start < title_size
  )
  if in_title.is_empty() { return found }
  hidden = in_title
    .filter(step => step.move is :filled or step.part == sign.part)
    .sum(step => step.end - step.start)
  for index in sign.part..parts.size { earliest[index] = title_size }
  apart = align_from(earliest, parts, words, bounds)
  if apart.differences() <= found.differences() + hidden { apart } else { found }
}

// Returns the most words that a copy of the parts can take in, or 0 if there's no copy. That may be
// more than `align` takes, which keeps blanks out of the comments beside a notice.
pub fn longest_copy(parts: [Part], words: [Word], bounds: Bounds) -> Size {
  require every start in bounds.starts { start <= words.size }
  require every end in bounds.ends { end <= words.size }

  claim every start in bounds.starts, end in bounds.ends {
    if is_copy(parts, words, start, end) { end - start <= result }
  }

  claim result == 0 or any start in bounds.starts, end in bounds.ends {
    is_copy(parts, words, start, end) and end - start == result
  }

  // Each word that's left after the end costs one, and a difference costs more than all of them.
  difference_cost = words.size + 1
  var costs = List.filled(words.size + 1, difference_cost)
  for end in bounds.ends { costs[end] = words.size - end }
  prove parts[..parts.size] == parts
  prove every end in bounds.ends { costs[end] == words.size - end }
  for index in reverse 0..parts.size {
    invariant costs.size == words.size + 1 and every cost in costs { cost >= 0 }
    invariant copies_are_cheap(costs, index, parts, words, bounds.ends)
    invariant cheap_are_copies(costs, index, parts, words, bounds.ends)

    spec next = costs
    row = find_row(parts[index], words, 0, difference_cost, edit costs)
    prove every at in 0..costs.size { costs[at] >= 0 } by {
      no_cost_is_negative(row, parts[index], costs, next, difference_cost, at)
    }
  }

  prove every start in bounds.starts { is_copy(parts[..0], words, start, start) }
  start = bounds.starts.min_by(start => start + costs[start]) else panic("there is a start")
  if costs[start] >= difference_cost { 0 } else { words.size - start - costs[start] }
}

// `earliest` has, for each part, the first of the header's words that it may take.
fn align_from(earliest: [Size], parts: [Part], words: [Word], bounds: Bounds) -> Alignment {
  require earliest.size == parts.size
  proved require bounds.ends.has(words.size)

  claim is_within(result, bounds)
  claim is_alignment(result, parts, words)
  claim if result.differences() == 0 { is_copy(parts, words, result.start, result.end) }
  claim every step in result.steps {
    if step.move is :filled { step.part < parts.size and step.start >= earliest[step.part] }
  }

  claim every other: Alignment {
    if is_alignment(other, parts, words)
        and is_within(other, bounds)
        and obeys(other.steps, earliest) {
      result.differences() <= other.differences()
    }
  }

  routes = find_routes(earliest, parts, words, bounds)
  found = follow(routes, parts, words)
  prove every other: Alignment {
    if is_alignment(other, parts, words)
        and is_within(other, bounds)
        and obeys(other.steps, earliest) {
      found.differences() <= other.differences()
    }
  } by {
    costs_bound_a_walk(
      routes.costs, earliest, parts, words, other.steps, other.start, other.steps.size,
    )
    prove (parts.size + 1) * found.differences() < (parts.size + 1) * (other.differences() + 1)
  }

  found
}

// The moves that begin a cheapest way on from one place, as bits. A place with none is an end.
type Choices = u8

const can_match: Choices = 1
const can_miss: Choices = 2
const can_add: Choices = 4

// The best ways on from one part of the reference, for each place in the header. For a blank,
// `fill_ends` says where its words end.
data Row { choices: List<Choices>, fill_ends: List<Size> = [] }

// Returns whether the row only offers true matches, and no word beyond the header's last.
spec fn is_sound(row: Row, part: Part, words: [Word]) -> Bool {
  row.choices.size == words.size + 1
    and row.choices[words.size] == can_miss
    and every at, choices in row.choices {
      if (choices & can_match) != 0 {
        stands_for(
          part,
          words,
          at,
          if part.blank is none { at + 1 } else { row.fill_ends.get(at) else 0 },
        )
      }
    }
}

spec fn offers_match(row: Row, at: Int) -> Bool {
  row.choices.get(at) is some(choices) and (choices & can_match) != 0
}

// There's a row for each part, and `last` is for what follows them all. `costs` has the cost of
// finishing from each part and word.
data Routes { rows: List<Row>, last: List<Choices>, start: Size, costs: ProofOnly<List<List<Int>>> }

// Works out the cheapest way to finish from each place, beginning with the reference's end.
fn find_routes(earliest: [Size], parts: [Part], words: [Word], bounds: Bounds) -> Routes {
  require earliest.size == parts.size
  proved require bounds.ends.has(words.size)

  claim bounds.starts.has(result.start)
  claim result.rows.size == parts.size
  claim every index, row in result.rows { is_sound(row, parts[index], words) }
  claim every index, row in result.rows {
    every at in 0..earliest[index] { not offers_match(row, at) }
  }

  claim result.last.size == words.size + 1
  claim every at, choices in result.last {
    if choices == 0 { bounds.ends.has(at) }
  }

  claim are_paid(result, parts, words) and are_least(result.costs, earliest, parts, words)
  claim every end in bounds.ends { result.costs[parts.size].get(end) == 0 }
  claim every start in bounds.starts {
    start <= words.size
      and result.start <= words.size
      and result.costs[0][result.start] <= result.costs[0][start]
  }

  var last = List.filled(words.size + 1, can_add)
  for end in bounds.ends { last[end] = 0 }
  prove every choices in last { choices == 0 or choices == can_add }
  prove every end in bounds.ends { last.get(end) == 0 }

  difference_cost = parts.size + 1
  var costs = List.filled(words.size + 1, 0)
  for at in reverse 0..words.size {
    invariant every other, cost in costs {
      cost >= 0 and (cost == 0 or other >= at and last[other] != 0)
    }

    invariant every other in at..words.size {
      last[other] != can_add or costs[other] == costs[other + 1] + difference_cost
    }

    if last[at] == can_add { costs[at] = costs[at + 1] + difference_cost }
  }

  var rows = List.filled(parts.size, Row { choices: [] })
  spec last_costs = costs
  prove is_last_paid(last, last_costs, difference_cost)
    and is_add_least(last_costs, difference_cost)
  spec var table = range_list(0, parts.size + 1).map(_ => last_costs)
  for index in reverse 0..parts.size {
    invariant table.size == parts.size + 1
      and table[index] == costs
      and table[parts.size] == last_costs
    invariant every row in table { row.size == words.size + 1 }
    invariant every done in index..parts.size {
      is_paid(rows[done], parts[done], table[done], table[done + 1], difference_cost)
    }

    invariant every done in index..parts.size {
      is_least(table[done], table[done + 1], parts[done], words, earliest[done], difference_cost)
    }

    rows[index] = find_row(parts[index], words, earliest[index], difference_cost, edit costs)
    spec table = table.with_item_at(index, costs)
  }

  // The latest start wins a tie, so that a blank doesn't take in the comment before the notice.
  start = bounds.starts.min_by(start => (costs[start], -start)) else panic("there is a start")
  Routes { rows, last, start, costs: proof_only(table) }
}

// Turns the costs of finishing from the next part into those from this one.
fn find_row(
  part: Part,
  words: [Word],
  earliest: Size,
  difference_cost: Int,
  edit costs: [Int],
) -> Row {
  proved require costs.size == words.size + 1

  claim is_sound(result, part, words)
  claim is_paid(result, part, costs, old costs, difference_cost)
  claim is_least(costs, old costs, part, words, earliest, difference_cost)
  claim every at in 0..earliest { not offers_match(result, at) }

  if part.blank is some(blank) {
    // A blank that begins with "by" ends where it would if it began with the name after that.
    best_ends = find_fill_ends(blank, words, costs)
    fill_ends = List.filled_by(
      words.size,
      at => best_ends[if blanks.is_by(words[at]) and at + 1 < words.size { at + 1 } else { at }],
    )
    fill_costs: List<Int?> = List.filled_by(
      words.size,
      at => if at >= earliest and blanks.can_begin(blank, words, at) {
        costs[fill_ends[at]]
      } else {
        none
      },
    )
    return Row {
      choices: choose_moves(fill_costs, difference_cost, difference_cost, edit costs),
      fill_ends,
    }
  }

  // A missing word costs a little extra, which only breaks ties. Otherwise an empty blank could
  // take the word after it, and that word would be reported as missing.
  match_costs: List<Int?> = List.filled_by(
    words.size,
    at => if at >= earliest and words[at].key == part.word.key { costs[at + 1] } else { none },
  )

  Row { choices: choose_moves(match_costs, difference_cost + 1, difference_cost, edit costs) }
}

// For each word, returns where the blank's words should end if they begin there. The earliest end
// wins a tie, so that a blank doesn't take in the next comment.
fn find_fill_ends(blank: Blank, words: [Word], costs_after: [Int]) -> List<Size> {
  proved require costs_after.size == words.size + 1

  claim result.size == words.size
  claim every start, end in result { is_best_end(blank, words, costs_after, start, end) }

  var ends = List.filled(words.size, Size(0))
  for at in reverse 0..words.size {
    can_go_on = at + 1 < words.size and blanks.can_continue(blank, words, at + 1)
    ends[at] = if can_go_on and costs_after[ends[at + 1]] < costs_after[at + 1] {
      ends[at + 1]
    } else {
      at + 1
    }
  }

  ends
}

// `match_costs` has the cost of finishing after a match at each word, if there can be one.
fn choose_moves(
  match_costs: [Int?],
  miss_cost: Int,
  add_cost: Int,
  edit costs: [Int],
) -> List<Choices> {
  require costs.size == match_costs.size + 1

  claim result.size == costs.size and result[match_costs.size] == can_miss
  claim every at, choices in result {
    if (choices & can_match) != 0 { at < match_costs.size and match_costs[at] is not none }
  }

  claim every at, choices in result {
    is_best_move(choices, at, match_costs, miss_cost, add_cost, costs, old costs)
  }

  var choices = List.filled(costs.size, can_miss)
  costs[match_costs.size] += miss_cost
  for at in reverse 0..match_costs.size {
    // Ahead of `at` the costs are still the next part's.
    invariant every other in 0..at { costs[other] == (old costs)[other] }

    // From there on they're this one's.
    invariant every other in at..costs.size {
      is_best_move(choices[other], other, match_costs, miss_cost, add_cost, costs, old costs)
    }

    if_missing = costs[at] + miss_cost
    if_added = costs[at + 1] + add_cost
    if_different = min(if_missing, if_added)
    best = min(match_costs[at] else if_different, if_different)
    costs[at] = best
    choices[at] = (if match_costs[at] == best { can_match } else { 0 })
      + (if if_missing == best { can_miss } else { 0 })
      + (if if_added == best { can_add } else { 0 })
  }

  choices
}

// Among equally cheap moves, this goes on with a run of missing or added words. Otherwise a common
// word such as "the" would split a dropped clause into pieces.
fn choose(choices: Choices, previous: Move) -> Choices {
  if previous is :missing and (choices & can_miss) != 0 { return can_miss }
  if previous is :added and (choices & can_add) != 0 { return can_add }
  if (choices & can_match) != 0 { return can_match }
  if (choices & can_miss) != 0 { can_miss } else { can_add }
}

fn follow(routes: Routes, parts: [Part], words: [Word]) -> Alignment {
  proved require routes.rows.size == parts.size and routes.last.size == words.size + 1
  proved require every index, row in routes.rows { is_sound(row, parts[index], words) }
  proved require are_paid(routes, parts, words) and routes.start <= words.size

  claim (parts.size + 1) * result.differences() <= routes.costs[0][routes.start]
  claim result.start == routes.start and routes.last.get(result.end) == 0
  claim is_alignment(result, parts, words)
  claim if result.differences() == 0 { is_copy(parts, words, result.start, result.end) }
  claim every step in result.steps {
    if step.move is :filled {
      step.part < parts.size and offers_match(routes.rows[step.part], step.start)
    }
  }

  var steps = List<Step>(), part = 0, at = routes.start, previous = Move.same
  while part < parts.size {
    invariant is_walk(steps, parts, words, routes.start) and part <= parts.size
    invariant at <= words.size
      and (parts.size + 1) * steps.count(step => step.is_difference()) + routes.costs[part][at]
        <= routes.costs[0][routes.start]
    invariant part == part_after(steps, steps.size)
      and at == word_after(steps, steps.size, routes.start)
    invariant if steps.count(step => step.is_difference()) == 0 {
      is_copy(parts[..part], words, routes.start, at)
    }

    row = routes.rows[part]
    choice = choose(row.choices[at], previous)
    step = if choice == can_add {
      Step { move: :added, part, start: at, end: at + 1 }
    } else if choice == can_miss {
      Step { move: :missing, part, start: at, end: at }
    } else if parts[part].blank is none {
      Step { move: :same, part, start: at, end: at + 1 }
    } else {
      Step { move: :filled, part, start: at, end: row.fill_ends[at] }
    }

    steps.push(step)
    if step.move is not :added { part += 1 }
    at = step.end
    previous = step.move
  }

  while routes.last[at] != 0 {
    invariant is_walk(steps, parts, words, routes.start)
    invariant at <= words.size
      and (parts.size + 1) * steps.count(step => step.is_difference()) + routes.costs[part][at]
        <= routes.costs[0][routes.start]
    invariant part == part_after(steps, steps.size)
      and at == word_after(steps, steps.size, routes.start)

    steps.push(Step { move: :added, part, start: at, end: at + 1 })
    at += 1
  }

  Alignment { steps, start: routes.start, end: at }
}
