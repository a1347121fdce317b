// What the player is pointing at.
import ../rules/grid { Tile }
import ./play

var tile: Tile? = none

// The pointer may have been left over a tile of the last puzzle, which this floor doesn't have.
pub live pattern = if @tile is some(tile) and play.current.floor.has_tile(tile) {
  some(play.current.floor.sides(tile))
} else {
  none
}

pub fn point_at_tile(pointed: Tile?) { @tile = pointed }
