// The creatures that the player has pinned. They're no part of a Game, so nothing that scores,
// solves, saves or prints one can see them.
import ./bump
import ./floor { Floor }
import ./game { Game }
import ./grid { Edge, Sides, Tile }

pub type Pins { tiles: List<Tile> }

pub fn Pins.new() -> Pins {
  claim every tile: Tile { not result.has(tile) }

  Pins { tiles: [] }
}

pub fn Pins.has(self, tile: Tile) -> Bool { @tiles.has(tile) }

pub fn Pins.toggle(edit self, chosen: Tile) {
  claim every tile: Tile { (@has(tile) != (old self).has(tile)) == (tile == chosen) }

  if @has(chosen) { @tiles.retain(tile => tile != chosen) } else { @tiles.push(chosen) }
}

// Whether a press would move one of a creature's four edges.
spec fn reshapes(ground: Floor, pressed: Edge, tile: Tile) -> Bool {
  floor.is_bump(ground, pressed) and ground.has_tile(tile) and any edge: Edge {
    side = grid.is_side(edge, tile, ground.height())
    (side.left or side.right or side.top or side.bottom) and floor.is_moved(ground, pressed, edge)
  }
}

// A pinned creature that a press would reshape. The one whose bump it is comes before any other.
pub fn Pins.in_the_way(self, ground: Floor, pressed: Edge) -> Tile? {
  claim (result is none) == every tile in @tiles { not reshapes(ground, pressed, tile) }
  claim if result is some(tile) { @has(tile) and reshapes(ground, pressed, tile) }
  claim every tile in @tiles {
    if floor.bulges_from(ground, pressed, tile) { result == tile }
  }

  owner = (try bump.at(ground, pressed)).owner
  if @has(owner) { return owner }
  var after = copy ground
  floor.press(edit after, pressed)
  prove every tile in @tiles {
    differs(ground, after, tile) == reshapes(ground, pressed, tile)
  } by {
    only_a_moved_edge_reshapes(ground, after, pressed, tile)
  }

  @tiles.first_where(tile => differs(ground, after, tile))
}

// A push can't stop short of a pin, by rule 3, so one that would reach a pin is refused whole.
pub fn Pins.press(self, edit played: Game, pressed: Edge) -> Bool {
  spec before = old played.floor

  // No press changes the shape of a pinned creature.
  claim every tile in @tiles {
    if before.has_tile(tile) { played.floor.sides(tile) == before.sides(tile) }
  }

  // Pins refuse no other press, and change nothing about one that's taken.
  claim result
    == (floor.is_bump(before, pressed)
      and not (old played).is_won()
      and every tile in @tiles { not reshapes(before, pressed, tile) })
  claim if not result { identical(played, old played) }
  claim if result { played.presses == (old played).presses + [pressed] }
  claim every edge: Edge {
    if result and before.has_edge(edge) {
      (played.floor.get(edge) != before.get(edge)) == floor.is_moved(before, pressed, edge)
    }
  }

  @in_the_way(played.floor, pressed) is none and played.press(pressed)
}

pub fn Pins.drop_reshaped(edit self, before: Floor, after: Floor) {
  claim every tile: Tile {
    if before.has_tile(tile) and after.has_tile(tile) {
      @has(tile) == ((old self).has(tile) and before.sides(tile) == after.sides(tile))
    }
  }

  @tiles.retain(tile => not differs(before, after, tile))
}

fn differs(before: Floor, after: Floor, tile: Tile) -> Bool {
  before.has_tile(tile) and after.has_tile(tile) and before.sides(tile) != after.sides(tile)
}

proof fn only_a_moved_edge_reshapes(before: Floor, after: Floor, pressed: Edge, tile: Tile) {
  require floor.is_bump(before, pressed)
  require after.width() == before.width() and after.height() == before.height()
  require every edge: Edge {
    if before.has_edge(edge) {
      (after.get(edge) != before.get(edge)) == floor.is_moved(before, pressed, edge)
    }
  }

  claim differs(before, after, tile) == reshapes(before, pressed, tile)

  if not before.has_tile(tile) { return }
  (was, now) = (before.sides(tile), after.sides(tile))
  left = Edge { axis: :row, lane: tile.row, at: tile.column }
  right = Edge { axis: :row, lane: tile.row, at: tile.column + 1 }
  top = Edge { axis: :column, lane: tile.column, at: before.height() - tile.row }
  bottom = Edge { axis: :column, lane: tile.column, at: before.height() - tile.row - 1 }
  prove (was.left != now.left) == floor.is_moved(before, pressed, left)
  prove (was.right != now.right) == floor.is_moved(before, pressed, right)
  prove (was.top != now.top) == floor.is_moved(before, pressed, top)
  prove (was.bottom != now.bottom) == floor.is_moved(before, pressed, bottom)
}
