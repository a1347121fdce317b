// The proof that no route is shorter than the solver's, and that it finds one if there's any.
//
// Take any rival route that leads to the target. Each lane's list has the outcome that the rival
// gives it, at no greater cost. So one branch of the search keeps up with the rival to the last
// row, unless it's cut off by a route that's already as short, or has been searched before.
part of solver

spec fn is_within(best: List<Edge>?, limit: Int) -> Bool {
  best is some(found) and found.size <= limit
}

spec fn offers(outcomes: [Frozen<Outcome>], bends: [Bend], limit: Int) -> Bool {
  any outcome in outcomes { outcome.bends == bends and outcome.presses.size <= limit }
}

spec fn is_cheapest_first(outcomes: [Frozen<Outcome>]) -> Bool {
  every later in 0..outcomes.size {
    every earlier in 0..later {
      outcomes[earlier].presses.size <= outcomes[later].presses.size
    }
  }
}

// The list has what comes of pressing each of the first `count` edges of `from`.
spec fn is_explored(outcomes: [Frozen<Outcome>], from: Outcome, count: Int) -> Bool {
  every at in 0..count {
    if route.can_press(from.bends, at) {
      offers(outcomes, lane.pushed(from.bends, at), from.presses.size + 1)
    }
  }
}

// The breadth-first search has explored the first `done` outcomes.
spec fn is_searched(outcomes: [Frozen<Outcome>], start: [Bend], done: Int) -> Bool {
  is_cheapest_first(outcomes)
    and offers(outcomes, start, 0)
    and 0 <= done <= outcomes.size
    and every i in 0..done { is_explored(outcomes, outcomes[i], start.size) }
}

spec fn are_complete(lanes: [Outcomes], ground: Floor, axis: Axis) -> Bool {
  every index in 0..lanes.size {
    is_searched(lanes[index], bends_of(ground, axis, index), lanes[index].size)
  }
}

proof fn adding_keeps_offers(
  outcomes: [Frozen<Outcome>],
  longer: [Frozen<Outcome>],
  from: Outcome,
  count: Int,
) {
  require outcomes.is_prefix_of(longer) and is_explored(outcomes, from, count)
  claim is_explored(longer, from, count)
}

proof fn misses_nothing(outcomes: [Frozen<Outcome>], start: [Bend], presses: [Edge]) {
  require is_searched(outcomes, start, outcomes.size) and takes(start, presses)
  claim offers(outcomes, played(start, presses), presses.size)

  if presses.size > 0 { misses_nothing(outcomes, start, presses[..presses.size - 1]) }
}

// The list has what the rival makes of this lane, for no more presses than the rival spends on it.
spec fn can_copy(
  outcomes: [Frozen<Outcome>],
  ground: Floor,
  rival: [Edge],
  axis: Axis,
  index: Int,
) -> Bool {
  offers(outcomes, lane_after(ground, rival, axis, index), in_lane(rival, axis, index).size)
}

// How many presses the rival makes in the first few rows or columns.
spec fn spent(rival: [Edge], axis: Axis, lanes: Int) -> Int {
  rival.count(edge => edge.axis == axis and 0 <= edge.lane < lanes)
}

proof fn spent_on_one_more(rival: [Edge], axis: Axis, index: Int) {
  require index >= 0
  claim spent(rival, axis, index + 1)
    == spent(rival, axis, index) + in_lane(rival, axis, index).size
}

// The rival leads to the target, and this branch of the search can still do as well.
spec fn keeps_up(
  ground: Floor,
  target: Spread,
  rival: [Edge],
  row: Int,
  cost: Int,
  columns: [Outcomes],
) -> Bool {
  opaque

  leads_to(ground, rival, target)
    and cost <= spent(rival, :row, row)
    and every column in 0..columns.size {
      can_copy(columns[column], ground, rival, :column, column)
    }
}

// No branch that has been searched leads to a shorter route than `best`.
spec fn has_no_better(
  ground: Floor,
  target: Spread,
  searched: Searched,
  best: List<Edge>?,
) -> Bool {
  every branch, cost in searched {
    every rival: List<Edge> {
      if keeps_up(ground, target, rival, branch.row, cost, branch.columns) {
        is_within(best, rival.size)
      }
    }
  }
}

proof fn starts_level(ground: Floor, target: Spread, columns: [Outcomes]) {
  require are_complete(columns, ground, :column)
  claim every rival: List<Edge> {
    if leads_to(ground, rival, target) { keeps_up(ground, target, rival, 0, 0, columns) }
  } by {
    prove every i in 0..columns.size { can_copy(columns[i], ground, rival, :column, i) } by {
      misses_nothing(columns[i], bends_of(ground, :column, i), in_lane(rival, :column, i))
    }
  }
}

spec fn least_cost(columns: [Outcomes]) -> Int {
  columns.sum(outcomes => if outcomes.is_empty() { 0 } else { outcomes[0].presses.size })
}

proof fn columns_cost_no_more(ground: Floor, rival: [Edge], columns: [Outcomes]) {
  require every column in 0..columns.size {
    is_cheapest_first(columns[column]) and can_copy(columns[column], ground, rival, :column, column)
  }

  claim least_cost(columns) <= spent(rival, :column, columns.size)

  if columns.size > 0 {
    spec last = columns.size - 1
    columns_cost_no_more(ground, rival, columns[..last])
    spent_on_one_more(rival, :column, last)
  }
}

// So the search never cuts off a branch that could have done better.
proof fn estimate_is_never_high(
  ground: Floor,
  target: Spread,
  row: Int,
  cost: Int,
  columns: [Outcomes],
) {
  require every outcomes in columns { is_cheapest_first(outcomes) }
  claim cheapest_presses(columns).size == least_cost(columns)
  claim every rival: List<Edge> {
    if keeps_up(ground, target, rival, row, cost, columns) {
      cost + least_cost(columns) <= rival.size
    }
  } by {
    columns_cost_no_more(ground, rival, columns)
  }
}

proof fn narrowing_keeps_order(
  outcomes: [Frozen<Outcome>],
  target: Spread,
  row: Int,
  column: Int,
  across: [Bend],
) {
  require is_cheapest_first(outcomes)
  claim is_cheapest_first(suiting(outcomes, target, row, column, across))
}

spec fn copies(outcome: Outcome, ground: Floor, rival: [Edge], row: Int) -> Bool {
  outcome.bends == lane_after(ground, rival, :row, row)
    and outcome.presses.size <= in_lane(rival, :row, row).size
}

// Picking the rival's own outcome for a row rules out none of its outcomes for the columns.
proof fn copying_keeps_up(
  ground: Floor,
  target: Spread,
  rival: [Edge],
  row: Int,
  cost: Int,
  columns: [Outcomes],
  outcome: Outcome,
  narrowed: List<Outcomes>?,
) {
  require keeps_up(ground, target, rival, row, cost, columns)
    and copies(outcome, ground, rival, row)
  require 0 <= row < ground.height() and columns.size == ground.width()
  require match narrowed {
    some(kept) =>
      kept.size == columns.size and is_narrowed(kept, columns, target, row, outcome.bends)
    none => any column in 0..columns.size {
      suiting(columns[column], target, row, column, outcome.bends).is_empty()
    }
  }

  claim narrowed is some(kept)
    and keeps_up(ground, target, rival, row + 1, cost + outcome.presses.size, kept)

  spent_on_one_more(rival, :row, row)
  prove every column in 0..columns.size {
    can_copy(
      suiting(columns[column], target, row, column, outcome.bends),
      ground,
      rival,
      :column,
      column,
    )
  }
}
