// Keeps the picture of the floor moving toward the game.
import ../art/relief
import ./play

const milliseconds_to_bend = 420.0

pub var shown = relief.of(play.current.floor)
pub live is_moving = @shown != relief.of(play.current.floor)

// Shows the game as it is, at once.
pub fn jump() { @shown = relief.of(play.current.floor) }

task follow_game {
  run while @is_moving

  if Window.matches_media("(prefers-reduced-motion: reduce)") {
    jump()
    return
  }

  var last_frame = await Window.next_frame()
  loop {
    now = await Window.next_frame()
    stride = ((now - last_frame) * 100.0 / milliseconds_to_bend).round().to_int_clamped(1, 100)
    last_frame = now
    @shown = relief.advanced(@shown, play.current.floor, stride)
  }
}
