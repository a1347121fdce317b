// What the player is pointing at.
import ../rules/floor
import ../rules/grid { Edge, Tile }
import ./pinning
import ./play

var tile: Tile? = none
var edge: Edge? = none

// The pointer may have been left over a tile of the last puzzle, which this floor doesn't have.
pub live shape = if @tile is some(tile) and play.current.floor.has_tile(tile) {
  some(play.current.floor.sides(tile))
} else {
  none
}

// The bump whose push is worth showing ahead of time.
pub live bump = if @edge is some(edge) and can_forecast(edge) { some(edge) } else { none }

fn can_forecast(pointed: Edge) -> Bool {
  floor.is_bump(play.current.floor, pointed)
    and not play.is_moving
    and not play.current.is_won()
    and not pinning.is_on
    and pinning.pinned.in_the_way(play.current.floor, pointed) is none
}

pub fn point_at_edge(pointed: Edge?) { @edge = pointed }
pub fn point_at_tile(pointed: Tile?) { @tile = pointed }
