// A puzzle that a player made. It comes from the album, from a link or from a saved game, and is
// checked in the same way each time.
import ./floor { Floor }
import ./game { Goal }
import ./grid { Edge }
import ./link
import ./name { Name }
import ./puzzle { Puzzle }
import ./route { is_target_for, leads_to }
import ./solver
import ./spread { Spread }

// A floor that a game can start on.
pub type School = Floor
  where 4 <= it.width() <= 7 and 3 <= it.height() <= 5 and spread.is_all_fish(spread.of(it))

pub type Challenge {
  pub readonly name: Name,
  pub readonly start: School,
  pub readonly target: Spread,
  pub readonly par: Int,
}
  claim not spread.matches(@start, @target)
  claim any best: List<Edge> { leads_to(@start, best, @target) and best.size == @par }
  claim every rival: List<Edge> {
    if leads_to(@start, rival, @target) { rival.size >= @par }
  }

// It's saved as its link, so its par is never taken on trust.
pub Challenge is Shown, FromText {
  fn text(self) -> Text { link.write(self) }
  fn read(text: Str) -> Challenge? { link.read(text) }
}

pub fn of(title: Str, start: Floor, target: Spread) -> Challenge? {
  claim result is not some(made)
    or (made.name == title and made.start == start and made.target == target)

  // It's refused for the reasons that README.md gives, and for no other.
  claim (result is not none)
    == (Name.of(title) is not none
      and 4 <= start.width() <= 7
      and 3 <= start.height() <= 5
      and spread.is_all_fish(spread.of(start))
      and is_target_for(start, target)
      and not spread.is_all_fish(target)
      and any presses: List<Edge> { leads_to(start, presses, target) })

  (checked_name, school) = (try Name.of(title), try School.of(start))
  if not is_target_for(school, target) or spread.is_all_fish(target) { return none }
  par = (try solver.solve(school, target)).size
  Challenge { name: checked_name, start: school, target, par }
}

pub fn Challenge.puzzle(self) -> Puzzle {
  claim result.title == @name and result.start == @start
  claim result.goal is some(goal) and goal.target == @target

  // Wherever it came from, it starts unwon, can be won in par, and can't be won in fewer.
  claim not result.new_game().is_won()
  claim result.goal is some(goal) and any best: List<Edge> {
    leads_to(result.start, best, goal.target) and best.size == goal.par
  }

  claim result.goal is some(goal) and every rival: List<Edge> {
    if leads_to(result.start, rival, goal.target) { rival.size >= goal.par }
  }

  note = "This pattern was made by hand. Can you match it in {@par.with_noun("press", "presses")}?"
  Puzzle { title: @name, note, start: @start, goal: Goal { target: @target, par: @par } }
}
