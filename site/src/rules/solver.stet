// Finds the fewest presses that reach a target.
//
// A press changes only its own lane, so each lane's possibilities can be listed separately. The
// search then picks one for each row, from the top down. Each pick rules out some of every column's
// possibilities, and once the rows are settled, each column takes the cheapest that it has left.
// Many picks leave the columns the same possibilities, so the search remembers where it has been.
import ./chart { Kind }
import ./floor { Floor }
import ./grid { Axis, Edge, Sides }
import ./lane { Bend }
import ./route { bends_of, in_lane, is_target_for, lane_after, leads_to, played, suits, takes }
import ./spread { Spread }

part proofs/solver_fewest
part proofs/solver_reaches

// A way that a lane can end up, and the fewest presses that leave it so.
data Outcome { bends: List<Bend>, presses: List<Edge> }

// One lane's outcomes, cheapest first.
type Outcomes = List<Frozen<Outcome>>

// Returns none if no presses lead from `ground` to the target. They can be made in the order given.
pub fn solve(ground: Floor, target: Spread) -> List<Edge>? {
  require is_target_for(ground, target)
  claim if result is some(found) { leads_to(ground, found, target) }

  // Par can't be beaten, and nobody who could still win is told that the target is out of reach.
  claim every rival: List<Edge> {
    if leads_to(ground, rival, target) { result is some(found) and found.size <= rival.size }
  }

  search = Search { ground: proof_only(ground), target, rows: outcomes_along(ground, :row) }
  var best: List<Edge>? = none, searched = Searched()
  columns = outcomes_along(ground, :column)
  proof starts_level(ground, target, columns)
  search.settle_rows(0, [], columns, edit best, edit searched)
  best
}

fn outcomes_along(ground: Floor, axis: Axis) -> List<Outcomes> {
  claim are_true(result, ground, axis) and are_complete(result, ground, axis)

  lanes = ground.lanes(axis)
  List.filled_by(lanes.size, index => outcomes_of(lanes[index], axis, index))
}

// This is a breadth-first search, in which the list of outcomes is also the queue.
fn outcomes_of(start: List<Bend>, axis: Axis, index: Int) -> Outcomes {
  claim every outcome in result { is_true(outcome, start, axis, index) }
  claim is_searched(result, start, result.size)

  var found: Outcomes = [Frozen.of(Outcome { bends: start, presses: [] })]
  var seen = Set.of([start]), next = 0
  while next < found.size {
    // Every press has been tried on the outcomes before `next`.
    invariant is_searched(found, start, next)
    invariant every known in seen {
      any outcome in found { outcome.bends == known }
    }

    invariant if next < found.size {
      every outcome in found { outcome.presses.size <= found[next].presses.size + 1 }
    }

    from = found[next]
    next += 1
    for at in 0..start.size {
      invariant every outcome in found { is_true(outcome, start, axis, index) }
      invariant is_searched(found, start, next - 1) and is_explored(found, from, at)
      invariant next <= found.size and found[next - 1] == from
      invariant every known in seen {
        any outcome in found { outcome.bends == known }
      }

      invariant every outcome in found { outcome.presses.size <= from.presses.size + 1 }

      if not lane.is_bump(from.bends, at) { continue }
      var bends = from.bends
      lane.push(edit bends, at)
      if seen.has(bends) { continue }
      seen.add(bends)
      presses = from.presses + [Edge { axis, lane: index, at }]
      spec before = found
      found.push(Frozen.of(Outcome { bends, presses }))
      proof adding_keeps_offers(before, found, from, at)
    }
  }

  found
}

// The rows below `row` depend on those above only through the outcomes that `columns` has left.
data Branch { row: Int, columns: List<Outcomes> }

// Each branch that has been searched, and the fewest presses with which it was reached.
type Searched = Map<Branch, Int>

type Search { ground: ProofOnly<Floor>, target: Spread, rows: List<Outcomes> }
  claim is_target_for(@ground, @target) and are_true(@rows, @ground, :row)
  claim are_complete(@rows, @ground, :row)

// `presses` has settled the rows above `row`, and `columns` has the outcomes that suit those rows.
fn Search.settle_rows(
  self,
  row: Int,
  presses: List<Edge>,
  take columns: List<Outcomes>,
  edit best: List<Edge>?,
  edit searched: Searched,
) {
  proved require is_settled(@ground, @target, row, presses, columns)
  proved require if best is some(found) { leads_to(@ground, found, @target) }
  proved require every outcomes in columns { is_cheapest_first(outcomes) }
  proved require has_no_better(@ground, @target, searched, best)
  claim has_no_better(@ground, @target, searched, best)
  claim if best is some(found) { leads_to(@ground, found, @target) }
  claim if old best is some(known) { is_within(best, known.size) }
  claim every rival: List<Edge> {
    if keeps_up(@ground, @target, rival, row, presses.size, columns) { is_within(best, rival.size) }
  }

  proof estimate_is_never_high(@ground, @target, row, presses.size, columns)
  least = presses.size + columns.sum(outcomes => outcomes[0].presses.size)
  if best is some(known) and known.size <= least { return }
  if row == @rows.size {
    best = presses + columns.flat_map(outcomes => outcomes[0].presses)
    proof settles_all(@ground, @target, presses, columns)
    return
  }

  branch = Branch { row, columns }
  if searched.get(branch) is some(cost) and cost <= presses.size { return }
  for tried, outcome in @rows[row] {
    invariant has_no_better(@ground, @target, searched, best)
    invariant every rival: List<Edge> {
      every i in 0..tried {
        if keeps_up(@ground, @target, rival, row, presses.size, columns)
            and copies(@rows[row][i], @ground, rival, row) {
          is_within(best, rival.size)
        }
      }
    }

    narrowed = @narrow(columns, row, outcome.bends)
    prove every rival: List<Edge> {
      if keeps_up(@ground, @target, rival, row, presses.size, columns)
          and copies(outcome, @ground, rival, row) {
        narrowed is some(kept)
          and keeps_up(@ground, @target, rival, row + 1, presses.size + outcome.presses.size, kept)
      }
    } by {
      copying_keeps_up(@ground, @target, rival, row, presses.size, columns, outcome, narrowed)
    }

    if narrowed is some(remaining) {
      prove every column in 0..columns.size { is_cheapest_first(remaining[column]) } by {
        narrowing_keeps_order(columns[column], @target, row, column, outcome.bends)
      }

      proof settles_one_more(@ground, @target, row, presses, columns, outcome, remaining)
      @settle_rows(row + 1, copy presses + outcome.presses, remaining, edit best, edit searched)
    }
  }

  prove every rival: List<Edge> {
    if keeps_up(@ground, @target, rival, row, presses.size, columns) {
      can_copy(@rows[row], @ground, rival, :row, row)
    }
  } by {
    misses_nothing(@rows[row], bends_of(@ground, :row, row), in_lane(rival, :row, row))
  }

  searched[branch] = presses.size
}

// Keeps the columns' outcomes that give `row` its target. Returns none if a column has none left.
fn Search.narrow(self, columns: [Outcomes], row: Int, across: [Bend]) -> List<Outcomes>? {
  proved require 0 <= row < @rows.size and are_true(columns, @ground, :column)
  claim if result is some(kept) {
    kept.size == columns.size and is_narrowed(kept, columns, @target, row, across)
  }

  claim if result is none {
    any column in 0..columns.size {
      suiting(columns[column], @target, row, column, across).is_empty()
    }
  }

  tiles_below = @rows.size - 1 - row
  var remaining = List<Outcomes>()
  for column, outcomes in columns {
    invariant remaining.size == column and is_narrowed(remaining, columns, @target, row, across)

    (left, right) = (across[column], across[column + 1])
    fitting = outcomes.filter(outcome => {
      (bottom, top) = (outcome.bends[tiles_below], outcome.bends[tiles_below + 1])
      chart.kind_of(Sides { left, right, top, bottom }) == @target[row][column]
    })

    if fitting.is_empty() { return none }
    remaining.push(fitting)
  }

  remaining
}
