// A game in progress, and how it's scored.
import ./floor { Floor }
import ./grid { Edge }
import ./spread { Spread }

// `par` is the fewest presses that reach the target.
pub data Goal { target: Spread, par: Int }

// A game without a goal is free play, which never ends.
pub type Game {
  pub readonly floor: Floor,
  pub readonly goal: Goal?,
  pub readonly presses: List<Edge>,
}

pub fn Game.new(take floor: Floor, take goal: Goal?) -> Game { Game { floor, goal, presses: [] } }

pub fn Game.is_won(self) -> Bool {
  // Nothing but the match decides it, however many presses that took.
  claim result == (@goal is some(wanted) and spread.matches(@floor, wanted.target))

  @goal is some(goal) and spread.matches(@floor, goal.target)
}

// Returns false if the edge isn't a bump, or the game is over.
pub fn Game.press(edit self, pressed: Edge) -> Bool {
  claim result == (floor.is_bump(old @floor, pressed) and not old @is_won())
  claim if result { @presses == old @presses + [pressed] } else { identical(self, old self) }
  claim @goal == old @goal
  claim @floor.width() == (old @floor).width() and @floor.height() == (old @floor).height()
  claim every edge: Edge {
    if result and (old @floor).has_edge(edge) {
      (@floor.get(edge) != (old @floor).get(edge)) == floor.is_moved(old @floor, pressed, edge)
    }
  }

  // A stray press can't spoil a finished pattern.
  claim if old @is_won() { @is_won() }

  if @is_won() or not floor.is_bump(@floor, pressed) { return false }
  floor.press(edit @floor, pressed)
  @presses.push(pressed)
  true
}

pub type Stars = Int where 1 <= it <= 3

// How many presses over par still earn two stars.
pub const leeway = 2

pub fn stars(presses: Int, par: Int) -> Stars {
  if presses <= par { 3 } else if presses <= par + leeway { 2 } else { 1 }
}
