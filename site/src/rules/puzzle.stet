import ./floor { Floor }
import ./game { Game, Goal }

// `note` is a word of advice, shown under the floor.
pub data Puzzle { title: Text, note: Text, start: Floor, goal: Goal? }

pub fn Puzzle.new_game(self) -> Game { Game(@start, @goal) }
