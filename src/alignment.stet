// Aligns a header with a reference, word by word, with as few differences as possible.
import ./blanks { Blank }
import ./references { Part }
import ./words { Word }

pub type Move =
  | same     // the header has the reference's word
  | filled   // some of the header's words fill a blank
  | missing  // the header lacks a word, or leaves a blank empty
  | added    // the header has a word that the reference lacks

// A move at the reference's `part`, which takes the header's words from `start` up to `end`.
pub data Step { move: Move, part: Size, start: Size, end: Size }

pub fn Step.is_difference(self) -> Bool { @move is :missing | :added }

// The steps cover the header's words from `start` up to `end`.
pub data Alignment { steps: List<Step>, start: Size, end: Size }

pub fn Alignment.differences(self) -> Size { @steps.count(step => step.is_difference()) }

// Where among the header's words the notice may start, and where it may end. The words outside of
// those that are chosen cost nothing.
pub data Bounds { starts: List<Size>, ends: List<Size> }

pub fn align(parts: [Part], words: [Word], bounds: Bounds) -> Alignment {
  require bounds.starts.has(0), every start in bounds.starts { start <= words.size }
  require bounds.ends.has(words.size), every end in bounds.ends { end <= words.size }

  follow(find_routes(parts, words, bounds), parts)
}

// The moves that begin a cheapest way on from one place, as bits. A place with none is an end.
type Choices = u8

const can_match: Choices = 1
const can_miss: Choices = 2
const can_add: Choices = 4

// The best ways on from one part of the reference, for each place in the header. For a blank,
// `fill_ends` says where its words end.
data Row { choices: List<Choices>, fill_ends: List<Size> = [] }

data Routes { rows: List<Row>, start: Size }

// More than any alignment costs.
const impossible = 1 << 58

// Works out the cheapest way to finish from each place, beginning with the reference's end.
fn find_routes(parts: [Part], words: [Word], bounds: Bounds) -> Routes {
  // A missing word costs a little extra, which only breaks ties. Otherwise an empty blank could
  // take the word after it, and that word would be reported as missing.
  difference_cost = parts.size + 1
  var costs = List.filled(words.size + 1, impossible)
  for end in bounds.ends { costs[end] = 0 }
  var last_choices = List.filled(words.size + 1, Choices(0))
  for at in reverse 0..words.size {
    if costs[at] == 0 { continue }
    costs[at] = costs[at + 1] + difference_cost
    last_choices[at] = can_add
  }

  var rows: List<Row> = [Row { choices: last_choices }]
  var match_costs = List.filled(words.size, impossible)
  for part in reverse parts {
    var fill_ends = List<Size>()
    if part.blank is some(blank) {
      fill_ends = price_fills(blank, words, costs, edit match_costs)
    } else {
      for at, word in words {
        match_costs[at] = if word.key == part.word.key { costs[at + 1] } else { impossible }
      }
    }

    miss_cost = difference_cost + Int(part.blank is none)
    choices = choose_moves(match_costs, miss_cost, difference_cost, edit costs)
    rows.push(Row { choices, fill_ends })
  }

  rows.reverse()

  // The latest start wins a tie, so that a blank doesn't take in the comment before the notice.
  start = bounds.starts.min_by(start => (costs[start], -start)) else panic("there is a start")
  Routes { rows, start }
}

// For each word, finds the cost of finishing if the blank's words begin there, and returns where
// they end. The earliest end wins a tie, so that a blank doesn't take in the next comment.
fn price_fills(blank: Blank, words: [Word], costs_after: [Int], edit costs: [Int]) -> List<Size> {
  var ends = List.filled(words.size, Size(0)), best_end = words.size
  for at in reverse 0..words.size {
    can_go_on = at + 1 < words.size and blanks.can_continue(blank, words, at + 1)
    if not can_go_on or costs_after[at + 1] <= costs_after[best_end] { best_end = at + 1 }
    costs[at] = if blanks.can_begin(blank, words, at) { costs_after[best_end] } else { impossible }
    ends[at] = best_end
  }

  ends
}

// Turns the costs of finishing from the next part into those from this one.
fn choose_moves(
  match_costs: [Int],
  miss_cost: Int,
  add_cost: Int,
  edit costs: [Int],
) -> List<Choices> {
  require costs.size == match_costs.size + 1

  var choices = List.filled(costs.size, can_miss)
  costs[match_costs.size] += miss_cost
  for at in reverse 0..match_costs.size {
    if_missing = costs[at] + miss_cost
    if_added = costs[at + 1] + add_cost
    best = min(match_costs[at], min(if_missing, if_added))
    costs[at] = best
    choices[at] = (if match_costs[at] == best { can_match } else { 0 })
      | (if if_missing == best { can_miss } else { 0 })
      | (if if_added == best { can_add } else { 0 })
  }

  choices
}

// Among equally cheap moves, this goes on with a run of missing or added words. Otherwise a common
// word such as "the" would split a dropped clause into pieces.
fn choose(choices: Choices, previous: Move) -> Choices {
  if previous is :missing and (choices & can_miss) != 0 { return can_miss }
  if previous is :added and (choices & can_add) != 0 { return can_add }
  if (choices & can_match) != 0 { return can_match }
  if (choices & can_miss) != 0 { can_miss } else { choices }
}

fn follow(routes: Routes, parts: [Part]) -> Alignment {
  var steps = List<Step>(), part = 0, at = routes.start, previous = Move.same
  while routes.rows[part].choices[at] != 0 {
    row = routes.rows[part]
    choice = choose(row.choices[at], previous)
    step = if choice == can_add {
      Step { move: :added, part, start: at, end: at + 1 }
    } else if choice == can_miss {
      Step { move: :missing, part, start: at, end: at }
    } else if parts[part].blank is none {
      Step { move: :same, part, start: at, end: at + 1 }
    } else {
      Step { move: :filled, part, start: at, end: row.fill_ends[at] }
    }

    steps.push(step)
    if step.move is not :added { part += 1 }
    at = step.end
    previous = step.move
  }

  Alignment { steps, start: routes.start, end: at }
}
