// The proof that the solver's presses reach the target.
part of solver

// An outcome's presses are all in its lane, can be made, and do leave its bends.
spec fn is_true(outcome: Outcome, start: [Bend], axis: Axis, index: Int) -> Bool {
  takes(start, outcome.presses)
    and outcome.bends == played(start, outcome.presses)
    and every edge in outcome.presses { edge.axis == axis and edge.lane == index }
}

spec fn are_true(lanes: [Outcomes], ground: Floor, axis: Axis) -> Bool {
  lanes.size == ground.lanes(axis).size and every index in 0..lanes.size {
    every outcome in lanes[index] { is_true(outcome, bends_of(ground, axis, index), axis, index) }
  }
}

// `presses` is all in the rows above `row`, which then suit any of the outcomes in `columns`.
spec fn is_settled(
  ground: Floor,
  target: Spread,
  row: Int,
  presses: [Edge],
  columns: [Outcomes],
) -> Bool {
  0 <= row <= ground.height()
    and are_true(columns, ground, :column)
    and (every edge in presses { edge.axis == :row and 0 <= edge.lane < row })
    and every above in 0..row {
      takes(bends_of(ground, :row, above), in_lane(presses, :row, above))
        and all_suit(target, above, lane_after(ground, presses, :row, above), columns)
    }
}

spec fn all_suit(target: Spread, row: Int, across: [Bend], columns: [Outcomes]) -> Bool {
  every column in 0..columns.size {
    every outcome in columns[column] { suits(target, row, column, across, outcome.bends) }
  }
}

spec fn is_narrowed(
  remaining: [Outcomes],
  columns: [Outcomes],
  target: Spread,
  row: Int,
  across: [Bend],
) -> Bool {
  remaining.size <= columns.size and every column in 0..remaining.size {
    remaining[column] == suiting(columns[column], target, row, column, across)
  }
}

spec fn suiting(
  outcomes: [Frozen<Outcome>],
  target: Spread,
  row: Int,
  column: Int,
  across: [Bend],
) -> [Frozen<Outcome>] {
  outcomes.filter(outcome => suits(target, row, column, across, outcome.bends))
}

spec fn cheapest_presses(columns: [Outcomes]) -> [Edge] {
  columns.flat_map(outcomes => if outcomes.is_empty() { [] } else { outcomes[0].presses })
}

proof fn settles_one_more(
  ground: Floor,
  target: Spread,
  row: Int,
  presses: [Edge],
  columns: [Outcomes],
  outcome: Outcome,
  remaining: [Outcomes],
) {
  require is_settled(ground, target, row, presses, columns) and row < ground.height()
  require is_true(outcome, bends_of(ground, :row, row), :row, row)
  require remaining.size == columns.size
    and is_narrowed(remaining, columns, target, row, outcome.bends)
  claim is_settled(ground, target, row + 1, presses + outcome.presses, remaining)

  prove in_lane(presses + outcome.presses, :row, row) == outcome.presses
  prove every above in 0..row {
    in_lane(presses + outcome.presses, :row, above) == in_lane(presses, :row, above)
  }

  prove every column in 0..columns.size {
    every kept in remaining[column] { columns[column].has(kept) }
  }
}

proof fn cheapest_by_lane(columns: [Outcomes], axis: Axis, index: Int) {
  require every column in 0..columns.size {
    columns[column].size > 0
      and every edge in columns[column][0].presses { edge.axis == :column and edge.lane == column }
  }

  claim in_lane(cheapest_presses(columns), axis, index)
    == if axis == :column and 0 <= index < columns.size {
      columns[index][0].presses[..]
    } else {
      []
    }

  if columns.size > 0 {
    spec last = columns.size - 1
    cheapest_by_lane(columns[..last], axis, index)
  }
}

proof fn settles_all(ground: Floor, target: Spread, presses: [Edge], columns: [Outcomes]) {
  require is_settled(ground, target, ground.height(), presses, columns)
  require every outcomes in columns { outcomes.size > 0 }
  claim leads_to(ground, presses + cheapest_presses(columns), target)

  spec whole = presses + cheapest_presses(columns)
  prove every index: Int { in_lane(whole, :row, index) == in_lane(presses, :row, index) } by {
    cheapest_by_lane(columns, :row, index)
  }

  prove every index: Int {
    in_lane(whole, :column, index)
      == if 0 <= index < columns.size { columns[index][0].presses[..] } else { [] }
  } by {
    cheapest_by_lane(columns, :column, index)
  }
}
