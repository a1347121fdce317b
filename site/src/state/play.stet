// The game that's being played, and the picture of its floor.
import extra/undo
import ../art/relief
import ../rules/choice { Choice }
import ../rules/game { Game }
import ../rules/grid { Edge }

const milliseconds_to_bend = 420.0

pub var chosen = Choice.journey(0)
pub var posed = @chosen.puzzle()
pub var current = @posed.new_game()
pub var shown = relief.of(@current.floor)
pub var history = undo.History<Game>.new()

pub live is_moving = @shown != relief.of(@current.floor)

// The celebration waits for the winning push to arrive.
pub live shows_win = @current.is_won() and not @is_moving

pub fn open(wanted: Choice) {
  @chosen = wanted
  @posed = wanted.puzzle()
  @current = @posed.new_game()
  @shown = relief.of(@current.floor)
  @history.clear()
}

pub fn open_next() { open(@chosen.next(new_seed())) }

pub fn new_seed() -> Int { Random.below(1_000_000_000) }

pub fn press(edge: Edge) {
  @history.change(edit @current, it => { _ = it.press(edge) })
}

pub fn step_back() { @history.undo(edit @current) }
pub fn step_forward() { @history.redo(edit @current) }

// This is a step like any other, so a slip of the finger can be undone.
pub fn start_over() {
  fresh = @posed.new_game()
  @history.change(edit @current, it => it = fresh)
}

task follow_game {
  run while @is_moving

  if Window.matches_media("(prefers-reduced-motion: reduce)") {
    @shown = relief.of(@current.floor)
    return
  }

  var last_frame = await Window.next_frame()
  loop {
    now = await Window.next_frame()
    stride = ((now - last_frame) * 100.0 / milliseconds_to_bend).round().to_int_clamped(1, 100)
    last_frame = now
    @shown = relief.advanced(@shown, @current.floor, stride)
  }
}
