// The pins on this tab's floor. This file doesn't import the game, so pinning can't change it.
import ../rules/grid { Tile }
import ../rules/pins { Pins }

// While this is on, the floor takes pins in place of presses.
pub var is_on = false
pub var pinned = Pins()

pub fn switch() { @is_on = not @is_on }

pub fn toggle(tile: Tile) {
  claim never uses Storage

  @pinned.toggle(tile)
}

pub fn clear() {
  @is_on = false
  @pinned = Pins()
}
