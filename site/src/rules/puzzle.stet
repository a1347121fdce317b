import ./floor { Floor }
import ./game { Game, Goal }

// `note` is shown until the first press.
pub data Puzzle { title: Text, note: Text, start: Floor, goal: Goal? }

pub fn Puzzle.new_game(self) -> Game { Game(@start, @goal) }
