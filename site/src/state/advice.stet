// What the solver can tell the player about the game as it stands.
import ../rules/game { Game }
import ../rules/grid { Edge }
import ../rules/solver
import ./play

// A hint belongs to the position that it was asked for in, so any change to the game hides it.
var hinted_position: Game? = none
pub live was_asked = @hinted_position == play.current

// The very first press is given away, to show a newcomer what a bump is.
live is_first_press = play.chosen == :journey(0) and play.current.presses.is_empty()

pub live solution = solve(play.current)

// Some pushes can't be pushed back, since they wipe out an edge that another push had to stop at.
pub live is_out_of_reach = play.current.goal is not none and @solution is none

pub live hint = if @was_asked or @is_first_press { @solution?.first() } else { none }

pub fn ask_for_hint() { @hinted_position = play.current }

fn solve(position: Game) -> List<Edge>? { solver.solve(position.floor, (try position.goal).target) }
