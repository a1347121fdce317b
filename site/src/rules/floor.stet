// The floor, and what a press does to it.
import ./grid { Edge, Grid, Tile }
import ./lane { Bend }

pub type Floor = Grid<Bend>

// Whether an edge is one of this tile's, and bulges out of it.
pub spec fn bulges_from(floor: Floor, edge: Edge, tile: Tile) -> Bool {
  side = grid.is_side(edge, tile, floor.height())
  floor.has_tile(tile) and floor.has_edge(edge) and match floor.get(edge) {
    :sea => side.left or side.bottom
    :sky => side.right or side.top
  }
}

// Every tile's bump is its neighbor's dent, and every dent is the neighbor's bump.
pub proof fn a_bump_is_a_dent(floor: Floor, edge: Edge, tile: Tile, neighbor: Tile) {
  require floor.has_tile(tile) and floor.has_tile(neighbor)

  spec own = grid.is_side(edge, tile, floor.height())
  spec theirs = grid.is_side(edge, neighbor, floor.height())
  claim if (own.right and theirs.left) or (own.bottom and theirs.top) {
    bulges_from(floor, edge, tile) != bulges_from(floor, edge, neighbor)
  }
}

pub fn is_bump(floor: Floor, edge: Edge) -> Bool {
  claim result == any tile: Tile { bulges_from(floor, edge, tile) }

  // This is the only tile that it could bulge from.
  spec position = if floor.has_edge(edge) and floor.get(edge) == :sky {
    edge.at - 1
  } else {
    edge.at
  }

  prove if floor.has_edge(edge) and lane.is_bump(floor.lane_of(edge), edge.at) {
    bulges_from(floor, edge, match edge.axis {
      :row => Tile { row: edge.lane, column: position }
      :column => Tile { row: floor.height() - 1 - position, column: edge.lane }
    })
  }

  floor.has_edge(edge) and lane.is_bump(floor.lane_of(edge), edge.at)
}

pub fn press(edit floor: Floor, pressed: Edge) {
  require is_bump(floor, pressed)
  claim floor.width() == old floor.width() and floor.height() == old floor.height()
  claim every edge: Edge {
    if floor.has_edge(edge) {
      (floor.get(edge) != (old floor).get(edge)) == is_moved(old floor, pressed, edge)
    }
  }

  claim floor.lane_of(pressed) == lane.pushed((old floor).lane_of(pressed), pressed.at)

  var bends: List<Bend> = floor.lane_of(pressed)
  lane.push(edit bends, pressed.at)
  floor.set_lane(pressed.axis, pressed.lane, bends)
}

pub spec fn is_moved(floor: Floor, pressed: Edge, edge: Edge) -> Bool {
  floor.has_edge(pressed)
    and edge.axis == pressed.axis
    and edge.lane == pressed.lane
    and lane.reaches(floor.lane_of(pressed), pressed.at, edge.at)
}

// The edges that a press would move.
pub fn moved_by(floor: Floor, pressed: Edge) -> List<Edge> {
  require is_bump(floor, pressed)
  claim every edge: Edge {
    result.has(edge) == (floor.has_edge(edge) and is_moved(floor, pressed, edge))
  }

  (first, last) = lane.reach(floor.lane_of(pressed), pressed.at)
  var moved = List<Edge>()
  for at in first..=last {
    invariant every edge: Edge {
      moved.has(edge)
        == (edge.axis == pressed.axis and edge.lane == pressed.lane and first <= edge.at < at)
    }

    moved.push(Edge { ..pressed, at })
  }

  moved
}

// The edge that would stop a press. It's none if the push would run off the floor.
pub fn stopped_by(floor: Floor, pressed: Edge) -> Edge? {
  require is_bump(floor, pressed)

  // It's the edge just past the last that moves, and is already bent the way that the push goes.
  spec way = if floor.get(pressed) == :sea { 1 } else { -1 }
  claim every edge: Edge {
    (result == edge)
      == (floor.has_edge(edge)
        and edge.axis == pressed.axis
        and edge.lane == pressed.lane
        and floor.get(edge) != floor.get(pressed)
        and lane.reaches(floor.lane_of(pressed), pressed.at, edge.at - way))
  }

  stop = Edge { ..pressed, at: lane.stop(floor.lane_of(pressed), pressed.at) }
  if floor.has_edge(stop) { stop } else { none }
}

// Reads a picture in which each edge is an arrow that points the way that it bulges. This one is a
// row of two tiles:
//
//       ^   v
//     <   <   >
//       v   v
pub fn parse(picture: Str) -> Floor? {
  var rows = List<List<Bend>>(), levels = List<List<Bend>>()
  for index, line in picture.lines() {
    if index % 2 == 0 {
      levels.push(try parse_arrows(line, "v", "^"))
    } else {
      rows.push(try parse_arrows(line, "<", ">"))
    }
  }

  width = (try levels.first()).size
  if levels.any(level => level.size != width) { return none }
  levels.reverse()
  Grid.of(rows, List.filled_by(width, column => levels.map(level => level[column])))
}

fn parse_arrows(line: Str, sea: Str, sky: Str) -> List<Bend>? {
  var bends = List<Bend>()
  for arrow in line.words() {
    if arrow != sea and arrow != sky { return none }
    bends.push(if arrow == sea { :sea } else { :sky })
  }

  bends
}

// A school of plain fish, with every edge bent to the sea.
pub fn calm(width: Size, height: Size) -> Floor {
  rows = List.filled(height, List.filled(width + 1, Bend.sea))
  columns = List.filled(width, List.filled(height + 1, Bend.sea))
  Grid.of(rows, columns) else panic("each lane has one more edge than tiles")
}
