// The game that's being played, and the picture of its floor.
import extra/undo
import ../art/relief
import ../rules/bookmark { Bookmark }
import ../rules/game { Game }
import ../rules/grid { Edge }
import ../rules/pins { Pins }
import ../rules/step { Cause }
import ./dialogs
import ./pinning
import ./progress
import ./sound

const milliseconds_to_bend = 420.0

pub var chosen = progress.last_in_any_tab.chosen
pub var posed = @chosen.puzzle()
pub var current = @posed.new_game()
pub var shown = relief.of(@current.floor)
pub var history = undo.History<Game>.new()

pub live is_moving = @shown != relief.of(@current.floor)

// The celebration waits for the winning push to arrive.
pub live shows_win = @current.is_won() and not @is_moving

// This tab's game, in the form that's saved.
pub live on_floor = Bookmark { chosen: @chosen, presses: @current.presses }

pub fn open_and_save(game: Bookmark) {
  from = copy @on_floor
  open_without_saving(game)
  save(:opening, from)
}

// The game that's already on the floor keeps its Undo, Redo and pins. Any other starts with no pins
// and no Redo.
pub fn open_without_saving(game: Bookmark) {
  if game == @on_floor { return }
  pinning.clear()
  replay_from_start(game)
}

// The pins stay, and Undo goes back through the game's presses.
pub fn forget_redo() { replay_from_start(copy @on_floor) }

fn replay_from_start(game: Bookmark) {
  @chosen = game.chosen
  @posed = game.chosen.puzzle()
  @current = @posed.new_game()
  @shown = relief.of(@current.floor)
  @history.clear()
  replay(game.presses)
}

pub fn open_next() {
  match @chosen.next(new_seed()) {
    some(next) => open_and_save(progress.game_for(next))
    none => dialogs.open(:puzzles)
  }
}

pub fn new_seed() -> Int { Random.below(1_000_000_000) }

pub fn press(edge: Edge) {
  before = copy @current
  if not try_press(edge, pinning.pinned) {
    pinning.explain(before.floor, edge)
    return
  }

  finish_move(:move, before)
  sound.play_push(before.floor, edge)
}

fn try_press(edge: Edge, pinned: Pins) -> Bool {
  var pressed = @current
  if not pinned.press(edit pressed, edge) { return false }
  @history.record(replace(edit @current, pressed))
  true
}

fn replay(presses: [Edge]) {
  for edge in presses { _ = try_press(edge, Pins()) }
}

pub fn step_back() {
  before = copy @current
  if @history.undo(edit @current) { finish_move(:undo, before) }
}

pub fn step_forward() {
  before = copy @current
  if @history.redo(edit @current) { finish_move(:move, before) }
}

// This is a step like any other, so a slip of the finger can be undone.
pub fn start_over() {
  before = copy @current
  @history.record(replace(edit @current, @posed.new_game()))
  finish_move(:move, before)
}

fn finish_move(cause: Cause, before: Game) {
  pinning.follow(before.floor, @current.floor)
  save(cause, Bookmark { chosen: @chosen, presses: before.presses })
}

fn save(cause: Cause, from: Bookmark) {
  progress.save_step(step.Step { cause, from, to: @on_floor }, @current)
}

task resume { replay(progress.last_in_any_tab.presses) }

task follow_game {
  run while @is_moving

  if Window.matches_media("(prefers-reduced-motion: reduce)") {
    @shown = relief.of(@current.floor)
    return
  }

  var last_frame = await Window.next_frame()
  loop {
    now = await Window.next_frame()
    stride = ((now - last_frame) * 100.0 / milliseconds_to_bend).round().to_int_clamped(1, 100)
    last_frame = now
    @shown = relief.advanced(@shown, @current.floor, stride)
  }
}
