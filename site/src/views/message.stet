// The line under the floor, which says what to do next.
import ../state/play
import ./score { Victory }

pub view Message() {
  <div class="message" role="status" tabindex="-1">
    if play.shows_win and play.current.goal is some(goal) {
      <Victory goal={goal}/>
    } else {
      <p class="advice">{play.posed.note}</p>
    }
  </div>
}
