// A route is a list of presses. This says where one leads, a lane at a time, which is how the
// solver's claims speak of it. `plays_out` proves that to be the same as playing it on the floor.
import ./chart
import ./floor { Floor }
import ./grid { Axis, Edge, Sides }
import ./lane { Bend }
import ./spread { Spread }

// Every press finds a bump, and afterward every tile has the target's kind.
pub spec fn leads_to(ground: Floor, route: [Edge], target: Spread) -> Bool {
  can_play(ground, route) and every row in 0..ground.height() {
    every column in 0..ground.width() {
      across = lane_after(ground, route, :row, row)
      suits(target, row, column, across, lane_after(ground, route, :column, column))
    }
  }
}

pub fn plays_out(start: Floor, route: [Edge], target: Spread) -> Bool {
  require is_target_for(start, target)
  claim result == leads_to(start, route, target)

  var ground = start
  for done, edge in route {
    invariant ground.width() == start.width() and ground.height() == start.height()
    invariant can_play(start, route[..done]) and leaves(start, route[..done], ground)

    proof one_more(start, route[..done], edge)
    prove route[..done + 1] == route[..done] + [edge]
    prove floor.is_bump(ground, edge) == can_press(bends_of(ground, edge.axis, edge.lane), edge.at)
    if not floor.is_bump(ground, edge) {
      proof stays_refused(start, route, done + 1)
      return false
    }

    floor.press(edit ground, edge)
  }

  proof suits_means_matches(ground, target)
  spread.matches(ground, target)
}

pub fn is_target_for(ground: Floor, target: Spread) -> Bool {
  target.size == ground.height() and target.all(row => row.size == ground.width())
}

// Whether the tile at which a row's lane crosses a column's has the target's kind.
pub spec fn suits(target: Spread, row: Int, column: Int, across: [Bend], upward: [Bend]) -> Bool {
  below = target.size - 1 - row
  0 <= row < target.size
    and 0 <= column < target[row].size
    and column + 1 < across.size
    and below + 1 < upward.size
    and target[row][column] == chart.kind_of(Sides {
      left: across[column],
      right: across[column + 1],
      top: upward[below + 1],
      bottom: upward[below],
    })
}

// A lane that's off the floor has no edges.
pub spec fn bends_of(ground: Floor, axis: Axis, index: Int) -> [Bend] {
  if 0 <= index < ground.lanes(axis).size { ground.lanes(axis)[index] } else { [] }
}

pub spec fn in_lane(route: [Edge], axis: Axis, index: Int) -> [Edge] {
  route.filter(edge => edge.axis == axis and edge.lane == index)
}

pub spec fn lane_after(ground: Floor, route: [Edge], axis: Axis, index: Int) -> [Bend] {
  played(bends_of(ground, axis, index), in_lane(route, axis, index))
}

pub spec fn can_play(ground: Floor, route: [Edge]) -> Bool {
  every axis: Axis {
    every index: Int {
      takes(bends_of(ground, axis, index), in_lane(route, axis, index))
    }
  }
}

spec fn leaves(start: Floor, route: [Edge], end: Floor) -> Bool {
  every axis: Axis {
    every index: Int {
      bends_of(end, axis, index) == lane_after(start, route, axis, index)
    }
  }
}

// One lane, as its own presses leave it.
pub spec fn played(start: [Bend], presses: [Edge]) -> [Bend] {
  claim result.size == start.size

  last = presses.last() else return start
  lane.pushed(played(start, presses[..presses.size - 1]), last.at)
}

// Whether each of a lane's presses finds a bump when its turn comes.
pub spec fn takes(start: [Bend], presses: [Edge]) -> Bool {
  last = presses.last() else return true
  earlier = presses[..presses.size - 1]
  takes(start, earlier) and can_press(played(start, earlier), last.at)
}

pub spec fn can_press(bends: [Bend], at: Int) -> Bool {
  0 <= at < bends.size and if bends[at] == :sea { at < bends.size - 1 } else { at > 0 }
}

proof fn one_more(start: Floor, route: [Edge], edge: Edge) {
  spec pressed = lane_after(start, route, edge.axis, edge.lane)
  claim can_play(start, route + [edge]) == (can_play(start, route) and can_press(pressed, edge.at))
  claim every axis: Axis {
    every index: Int {
      lane_after(start, route + [edge], axis, index)
        == if axis == edge.axis and index == edge.lane {
          lane.pushed(pressed, edge.at)
        } else {
          lane_after(start, route, axis, index)
        }
    }
  }

  prove every axis: Axis {
    every index: Int {
      if axis != edge.axis or index != edge.lane {
        in_lane(route + [edge], axis, index) == in_lane(route, axis, index)
      }
    }
  }
}

proof fn stays_refused(start: Floor, route: [Edge], count: Int) {
  require 0 <= count <= route.size and not can_play(start, route[..count])
  claim not can_play(start, route)
  decreases route.size - count

  if count < route.size { stays_refused(start, route, count + 1) }
}

proof fn suits_means_matches(ground: Floor, target: Spread) {
  require is_target_for(ground, target)
  claim every row in 0..ground.height() {
    every column in 0..ground.width() {
      suits(target, row, column, bends_of(ground, :row, row), bends_of(ground, :column, column))
        == (target[row][column] == chart.kind_at(ground, grid.Tile { row, column }))
    }
  }
}
