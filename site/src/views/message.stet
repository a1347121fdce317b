// The line under the floor, which says what to do next.
import ../rules/bump
import ../state/advice
import ../state/play
import ./score { Victory }

pub view Message() {
  <div class="message" role="status" tabindex="-1">
    if play.shows_win and play.current.goal is some(goal) {
      <Victory goal={goal}/>
    } else if advice.is_out_of_reach {
      <p class="advice stuck">
        "The target is out of reach from here. Undo until this note goes, or restart."
      </p>
    } else if hint_text() is some(text) {
      <p class="advice">{text}</p>
    } else {
      <p class="advice">{play.posed.note}</p>
    }
  </div>
}

fn hint_text() -> Text? {
  if not advice.was_asked { return none }
  found = try bump.at(play.current.floor, try advice.hint)
  left = (try advice.solution).size.with_noun("press", "presses")
  "Push {found.part.push} from {found.place()}, at the green bump. The target is {left} away."
}
