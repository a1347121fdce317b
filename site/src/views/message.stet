// The line under the floor, which says what to do next.
import ../rules/bump
import ../state/advice
import ../state/pinning { Refusal }
import ../state/play
import ./victory { Victory }

pub view Message() {
  <div class="message" role="status" tabindex="-1">
    // This takes the place of the puzzle's note, but hides no result, warning or hint.
    if pinning.refusal is some(refusal) {
      <p key={refusal.number} class="advice refusal">{refusal_text(refusal)}</p>
    }
    if play.shows_win and play.current.goal is some(goal) {
      <Victory goal={goal}/>
    } else if advice.is_out_of_reach {
      <p class="advice stuck">
        "The target is out of reach from here. Undo until this note goes, or restart."
      </p>
    } else if hint_text() is some(text) {
      <p class="advice">{text}</p>
    } else if pinning.refusal is none {
      <p class="advice">{play.posed.note}</p>
    }
  </div>
}

fn refusal_text(refusal: Refusal) -> Text {
  if refusal.is_own_bump { return "That creature is pinned." }
  "That push would reshape the pinned creature in {refusal.tile.place()}."
}

fn hint_text() -> Text? {
  if not advice.was_asked { return none }
  found = try bump.at(play.current.floor, try advice.hint)
  left = (try advice.solution).size.with_noun("press", "presses")
  "Push {found.part.push} from {found.place()}, at the green bump. The target is {left} away."
}
