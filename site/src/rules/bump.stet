// Bumps as a player thinks of them: as the nose, beak, fin or wing of one creature.
import ./floor { Floor }
import ./grid { Axis, Edge, Sides, Tile }
import ./lane { Bend }

// `push` is the way that a press on that part travels.
pub table Part | title: Str | push: Str {
  nose         | "Nose"     | "right"
  fin          | "Fin"      | "up"
  beak         | "Beak"     | "left"
  wing         | "Wing"     | "down"
}

pub data Bump { part: Part, owner: Tile }

pub table part_for(axis: Axis, bend: Bend) -> Part {
  :row    | :sea => :nose
  :row    | :sky => :beak
  :column | :sea => :fin
  :column | :sky => :wing
}

// Returns none for a dent in the rim.
pub fn at(ground: Floor, edge: Edge) -> Bump? {
  claim (result is not none) == floor.is_bump(ground, edge)
  claim if result is some(found) { ground.has_tile(found.owner) }

  // It's named for the creature that it bulges from, and for the side that it's on.
  claim if result is some(found) {
    floor.bulges_from(ground, edge, found.owner)
      and grid.is_side(edge, found.owner, ground.height()) == Sides {
        left: found.part == :nose,
        right: found.part == :beak,
        top: found.part == :wing,
        bottom: found.part == :fin,
      }
  }

  if not floor.is_bump(ground, edge) { return none }
  bend = ground.get(edge)
  position = if bend == :sea { edge.at } else { edge.at - 1 }
  owner = match edge.axis {
    :row => Tile { row: edge.lane, column: position }
    :column => Tile { row: ground.height() - 1 - position, column: edge.lane }
  }

  Bump { part: part_for(edge.axis, bend), owner }
}

pub fn Bump.label(self) -> Text { "{@part.title} in {@place()}" }

pub fn Bump.place(self) -> Text { @owner.place() }

// The edges that share a corner with this one: the four across its ends, and the two in line.
pub fn touching(ground: Floor, edge: Edge) -> List<Edge> {
  (axis, lane, at) = match edge.axis {
    :row => (Axis.column, edge.at - 1, ground.height() - 1 - edge.lane)
    :column => (Axis.row, ground.height() - 1 - edge.at, edge.lane)
  }

  nearby = [
    Edge { axis, lane, at },
    Edge { axis, lane, at: at + 1 },
    Edge { axis, lane: lane + 1, at },
    Edge { axis, lane: lane + 1, at: at + 1 },
    Edge { ..edge, lane: edge.lane - 1 },
    Edge { ..edge, lane: edge.lane + 1 },
  ]
  nearby.filter(other => ground.has_edge(other))
}

// The edge that an arrow key moves to, which stops at the rim. Going down, it takes turns between
// the edges along the tiles' tops and those down their sides, as the lines of a floor's picture do.
pub fn beside(ground: Floor, edge: Edge, right: Int, down: Int) -> Edge {
  (width, height) = (ground.width(), ground.height())
  (line, place) = match edge.axis {
    :row => (2 * edge.lane + 1, edge.at)
    :column => (2 * (height - edge.at), edge.lane)
  }

  next_line = (line + down).clamp(0, 2 * height)
  if next_line % 2 == 1 {
    Edge { axis: :row, lane: next_line / 2, at: (place + right).clamp(0, width) }
  } else {
    Edge { axis: :column, lane: (place + right).clamp(0, width - 1), at: height - next_line / 2 }
  }
}
