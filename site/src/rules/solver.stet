// Finds the fewest presses that reach a target.
//
// A press changes only its own lane, so each lane's possibilities can be listed separately. The
// search then picks one for each row, from the top down. Each pick rules out some of every column's
// possibilities, and once the rows are settled, each column takes the cheapest that it has left.
import ./chart { Kind }
import ./floor { Floor }
import ./grid { Axis, Edge, Sides }
import ./lane { Bend }
import ./route { bends_of, in_lane, is_target_for, lane_after, leads_to, played, suits, takes }
import ./spread { Spread }

part proofs/solver_reaches

// A way that a lane can end up, and the fewest presses that leave it so.
data Outcome { bends: List<Bend>, presses: List<Edge> }

// One lane's outcomes, cheapest first.
type Outcomes = List<Frozen<Outcome>>

// Returns none if no presses lead from `ground` to the target. They can be made in the order given.
pub fn solve(ground: Floor, target: Spread) -> List<Edge>? {
  require is_target_for(ground, target)
  claim if result is some(found) { leads_to(ground, found, target) }

  search = Search { ground: proof_only(ground), target, rows: outcomes_along(ground, :row) }
  var best: List<Edge>? = none
  search.settle_rows(0, [], outcomes_along(ground, :column), edit best)
  best
}

fn outcomes_along(ground: Floor, axis: Axis) -> List<Outcomes> {
  claim are_true(result, ground, axis)

  lanes = ground.lanes(axis)
  List.filled_by(lanes.size, index => outcomes_of(lanes[index], axis, index))
}

// This is a breadth-first search, in which the list of outcomes is also the queue.
fn outcomes_of(start: List<Bend>, axis: Axis, index: Int) -> Outcomes {
  claim every outcome in result { is_true(outcome, start, axis, index) }

  var found: Outcomes = [Frozen.of(Outcome { bends: start, presses: [] })]
  var seen = Set.of([start]), next = 0
  while next < found.size {
    invariant every outcome in found { is_true(outcome, start, axis, index) }

    from = found[next]
    next += 1
    for at in 0..start.size {
      invariant every outcome in found { is_true(outcome, start, axis, index) }

      if not lane.is_bump(from.bends, at) { continue }
      var bends = from.bends
      lane.push(edit bends, at)
      if seen.has(bends) { continue }
      seen.add(bends)
      presses = from.presses + [Edge { axis, lane: index, at }]
      proof route.one_more_in_lane(start, from.presses, Edge { axis, lane: index, at })
      found.push(Frozen.of(Outcome { bends, presses }))
    }
  }

  found
}

type Search { ground: ProofOnly<Floor>, target: Spread, rows: List<Outcomes> }
  claim is_target_for(@ground, @target) and are_true(@rows, @ground, :row)

// `presses` has settled the rows above `row`, and `columns` has the outcomes that suit those rows.
fn Search.settle_rows(
  self,
  row: Int,
  presses: List<Edge>,
  columns: [Outcomes],
  edit best: List<Edge>?,
) {
  proved require is_settled(@ground, @target, row, presses, columns)
  proved require if best is some(found) { leads_to(@ground, found, @target) }
  claim if best is some(found) { leads_to(@ground, found, @target) }

  least = presses.size + columns.sum(outcomes => outcomes[0].presses.size)
  if best is some(known) and known.size <= least { return }
  if row == @rows.size {
    best = presses + columns.flat_map(outcomes => outcomes[0].presses)
    proof settles_all(@ground, @target, presses, columns)
    return
  }

  for outcome in @rows[row] {
    if @narrow(columns, row, outcome.bends) is some(remaining) {
      proof settles_one_more(@ground, @target, row, presses, columns, outcome, remaining)
      @settle_rows(row + 1, copy presses + outcome.presses, remaining, edit best)
    }
  }
}

// Keeps the columns' outcomes that give `row` its target. Returns none if a column has none left.
fn Search.narrow(self, columns: [Outcomes], row: Int, across: [Bend]) -> List<Outcomes>? {
  proved require 0 <= row < @rows.size and are_true(columns, @ground, :column)
  claim if result is some(kept) {
    kept.size == columns.size and is_narrowed(kept, columns, @target, row, across)
  }

  tiles_below = @rows.size - 1 - row
  var remaining = List<Outcomes>()
  for column, outcomes in columns {
    invariant remaining.size == column and is_narrowed(remaining, columns, @target, row, across)

    (left, right) = (across[column], across[column + 1])
    fitting = outcomes.filter(outcome => {
      (bottom, top) = (outcome.bends[tiles_below], outcome.bends[tiles_below + 1])
      chart.kind_of(Sides { left, right, top, bottom }) == @target[row][column]
    })

    if fitting.is_empty() { return none }
    remaining.push(fitting)
  }

  remaining
}
