// The pins on this tab's floor. This file doesn't import the game, so pinning can't change it.
import ../rules/bump
import ../rules/floor { Floor }
import ../rules/grid { Edge, Tile }
import ../rules/pins { Pins }

// While this is on, the floor takes pins in place of presses.
pub var is_on = false
pub var pinned = Pins()

// Why the last press was refused. It's numbered, so that the page can say the same thing again.
pub data Refusal { number: Int, tile: Tile, is_own_bump: Bool }

pub var refusal: Refusal? = none

pub fn switch() { @is_on = not @is_on }

pub fn toggle(tile: Tile) {
  claim never uses Storage

  @pinned.toggle(tile)
  @refusal = none
}

// Says why a press wasn't taken, if that was for a pin.
pub fn explain(ground: Floor, pressed: Edge) {
  @refusal = @pinned.in_the_way(ground, pressed).map(tile => Refusal {
    number: (@refusal?.number else 0) + 1,
    tile,
    is_own_bump: bump.at(ground, pressed)?.owner == tile,
  })
}

// This follows every move. Only an Undo, a Redo or a Restart can have reshaped a pinned creature.
pub fn follow(before: Floor, after: Floor) {
  @pinned.drop_reshaped(before, after)
  @refusal = none
}

pub fn clear() {
  @is_on = false
  @pinned = Pins()
  @refusal = none
}
