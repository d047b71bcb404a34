// Why an alignment has the fewest differences. The table of costs says too little for no walk, and
// the moves that are offered pay no more than it says. In these functions, `costs` are those of
// finishing from a part, and `next` those from the part after it.
part of alignment

spec fn obeys(steps: [Step], earliest: [Size]) -> Bool {
  every step in steps {
    step.is_difference() or earliest.get(step.part) is some(first) and step.start >= first
  }
}

spec fn is_best_end(blank: Blank, words: [Word], next: [Int], start: Int, end: Int) -> Bool {
  next.size == words.size + 1
    and blanks.goes_on(blank, words, start, end)
    and every other in 0..next.size {
      if blanks.goes_on(blank, words, start, other) { next[end] <= next[other] }
    }
}

// Returns whether no move from `at` costs less than `costs[at]`, and those that are chosen cost
// just that.
spec fn is_best_move(
  choices: Choices,
  at: Int,
  match_costs: [Int?],
  miss_cost: Int,
  add_cost: Int,
  costs: [Int],
  next: [Int],
) -> Bool {
  if not (0 <= at < costs.size) or costs.size != next.size or costs.size != match_costs.size + 1 {
    return false
  }

  if at == match_costs.size {
    return choices == can_miss and costs[at] == next[at] + miss_cost
  }

  costs[at] <= next[at] + miss_cost
    and costs[at] <= costs[at + 1] + add_cost
    and (if match_costs[at] is some(cost) { costs[at] <= cost })
    and (if (choices & can_match) != 0 { match_costs[at] is some(cost) and cost == costs[at] })
    and (if (choices & can_miss) != 0 { costs[at] == next[at] + miss_cost })
    and (if (choices & can_add) != 0 { costs[at] == costs[at + 1] + add_cost })
    and ((choices & can_match) != 0 or (choices & can_miss) != 0 or (choices & can_add) != 0)
}

spec fn is_add_least(costs: [Int], difference_cost: Int) -> Bool {
  every at in 0..costs.size - 1 { costs[at] <= costs[at + 1] + difference_cost }
}

// Returns whether no move at this part is cheaper than the costs say.
spec fn is_least(
  costs: [Int],
  next: [Int],
  part: Part,
  words: [Word],
  earliest: Int,
  difference_cost: Int,
) -> Bool {
  costs.size == words.size + 1
    and next.size == costs.size
    and is_add_least(costs, difference_cost)
    and (every at, cost in costs { cost <= next[at] + difference_cost + 1 })
    and every at in 0..costs.size, end in 0..costs.size {
      if at >= earliest and stands_for(part, words, at, end) { costs[at] <= next[end] }
    }
}

spec fn are_least(table: [List<Int>], earliest: [Size], parts: [Part], words: [Word]) -> Bool {
  table.size == parts.size + 1
    and earliest.size == parts.size
    and (every costs in table { costs.size == words.size + 1 })
    and is_add_least(table[parts.size], parts.size + 1)
    and every index, part in parts {
      is_least(table[index], table[index + 1], part, words, earliest[index], parts.size + 1)
    }
}

// Returns whether the row offers a move at each place, and its costs pay for each that it offers.
spec fn is_paid(row: Row, part: Part, costs: [Int], next: [Int], difference_cost: Int) -> Bool {
  costs.size == row.choices.size and next.size == costs.size and every at, choices in row.choices {
    end = if part.blank is none { at + 1 } else { row.fill_ends.get(at) else 0 }
    (if (choices & can_match) != 0 { end < next.size and costs[at] >= next[end] })
      and (if (choices & can_miss) != 0 { costs[at] >= next[at] + difference_cost })
      and (if (choices & can_add) != 0 {
        at + 1 < costs.size and costs[at] >= costs[at + 1] + difference_cost
      })
      and ((choices & can_match) != 0 or (choices & can_miss) != 0 or (choices & can_add) != 0)
  }
}

spec fn is_last_paid(last: [Choices], costs: [Int], difference_cost: Int) -> Bool {
  costs.size == last.size and every at, choices in last {
    costs[at] >= 0
      and (choices == 0 or at + 1 < costs.size and costs[at] >= costs[at + 1] + difference_cost)
  }
}

spec fn are_paid(routes: Routes, parts: [Part], words: [Word]) -> Bool {
  routes.costs.size == parts.size + 1
    and routes.rows.size == parts.size
    and (every costs in routes.costs { costs.size == words.size + 1 })
    and is_last_paid(routes.last, routes.costs[parts.size], parts.size + 1)
    and every index, row in routes.rows {
      is_paid(row, parts[index], routes.costs[index], routes.costs[index + 1], parts.size + 1)
    }
}

// Each part can add one to a walk's cost, for breaking ties. Together that's less than a
// difference.
proof fn costs_bound_a_walk(
  table: [List<Int>],
  earliest: [Size],
  parts: [Part],
  words: [Word],
  steps: [Step],
  start: Size,
  count: Int,
) {
  require are_least(table, earliest, parts, words), start <= words.size
  require is_walk(steps, parts, words, start), obeys(steps, earliest), 0 <= count <= steps.size
  decreases count

  spec part = part_after(steps, count)
  spec at = word_after(steps, count, start)
  claim part <= parts.size
    and at <= words.size
    and table[0][start]
      <= (parts.size + 1) * steps[..count].count(step => step.is_difference())
        + part
        + table[part][at]

  if count > 0 {
    costs_bound_a_walk(table, earliest, parts, words, steps, start, count - 1)
  }
}

// Returns whether each whole copy gets past the first `count` parts at a place that costs no more
// than the words that it leaves after it.
spec fn copies_are_cheap(
  costs: [Int],
  count: Int,
  parts: [Part],
  words: [Word],
  ends: [Size],
) -> Bool {
  0 <= count <= parts.size and every start in 0..=words.size, end in ends {
    if is_copy(parts, words, start, end) {
      any at in 0..costs.size {
        is_copy(parts[..count], words, start, at) and costs[at] <= words.size - end
      }
    }
  }
}

// Returns whether a copy of the first `count` parts can be finished from each place that costs less
// than a difference, leaving no more words than that cost.
spec fn cheap_are_copies(
  costs: [Int],
  count: Int,
  parts: [Part],
  words: [Word],
  ends: [Size],
) -> Bool {
  0 <= count <= parts.size and every start in 0..=words.size, at in 0..costs.size {
    if is_copy(parts[..count], words, start, at) and costs[at] <= words.size {
      any end in ends {
        is_copy(parts, words, start, end) and words.size - end <= costs[at]
      }
    }
  }
}

proof fn no_cost_is_negative(
  row: Row,
  part: Part,
  costs: [Int],
  next: [Int],
  difference_cost: Int,
  at: Int,
) {
  require is_paid(row, part, costs, next, difference_cost), every cost in next { cost >= 0 }
  require difference_cost >= 0, 0 <= at < costs.size
  decreases costs.size - at
  claim costs[at] >= 0

  if at + 1 < costs.size {
    no_cost_is_negative(row, part, costs, next, difference_cost, at + 1)
  }
}

pub proof fn walk_without_differences_is_a_copy(
  steps: [Step],
  parts: [Part],
  words: [Word],
  start: Int,
  count: Int,
) {
  require is_walk(steps, parts, words, start), 0 <= count <= steps.size
  require every step in steps { not step.is_difference() }
  decreases count

  spec part = part_after(steps, count)
  claim part <= parts.size and is_copy(parts[..part], words, start, word_after(steps, count, start))

  if count > 0 {
    walk_without_differences_is_a_copy(steps, parts, words, start, count - 1)
  }
}
