// What the browser remembers between visits.
import storage
import ../rules/bookmark { Bookmark }
import ../rules/choice { Choice, Place }
import ../rules/game { Game }
import ../rules/journey
import ../rules/last_game { LastGame }
import ../rules/pattern { TakenBack }
import ../rules/scores { Scores }
import ../rules/shelf { Shelf }
import ../rules/step { Step }
import ./album

live saved_last = storage.slot("bookmark", LastGame {})
live saved_pattern = storage.slot("pattern", Bookmark {})
live saved_scores = storage.slot("scores", Scores {})
live saved_shared = storage.slot("shared", Bookmark {})
live saved_shelf = storage.slot("shelf", Shelf())

var taken_back = TakenBack()

// A reload opens this, whichever tab it came from.
pub live last_in_any_tab = @saved_last.value.bookmark()

pub live best = @saved_scores.value.best

// The free-play pattern that was left last.
pub live left_pattern = @saved_pattern.found

// The shared puzzle that was played last, until it's won.
pub live shared_game = if @saved_shared.value.chosen is :shared(_) {
  @saved_shared.value.unfinished()
} else {
  none
}

// A game from before the shelf counts as kept at once, though only the next save puts it there.
pub live games = with_adopted(@saved_shelf.value, @saved_last.value)

fn with_adopted(take saved: Shelf, last: LastGame) -> Shelf {
  saved.adopt(last)
  saved
}

// A puzzle that can be asked for again opens on its kept game, and anything else at its start.
pub fn game_for(wanted: Choice) -> Bookmark {
  kept = match wanted {
    :journey(place) => @games.kept(:journey(place))
    :shared(_) if @shared_game?.chosen == wanted => @shared_game
    :entry(id, _) => album.standing_of(id).kept(wanted)
    else => none
  }

  kept else Bookmark { chosen: wanted }
}

// This is all that a step saves. `played` is the game that it ends on.
pub fn save_step(step: Step, played: Game) {
  // Read the last game before replacing it. It may be the only copy of another tab's pattern, or of
  // a game from before the shelf.
  @saved_last.read_again()
  replaced = copy @saved_last.value
  keep_left_pattern(step, replaced.bookmark())
  @saved_last.set(LastGame { chosen: step.to.chosen, presses: step.to.presses, knows_shelf: true })

  // These three also try again where a save has failed, since there may be room by now.
  save_shelf(step, replaced)
  save_shared(step)
  album.retry_failed_saves()

  if not step.is_play() { return }
  match step.to.chosen {
    :entry(id, _) => album.record(id, played)
    :journey(place) => save_score(place, played)
    else => {}
  }
}

fn keep_left_pattern(step: Step, replaced: Bookmark) {
  @saved_pattern.read_again()
  if pattern.to_keep(step, replaced, @saved_pattern.value, @taken_back) is some(left) {
    @saved_pattern.set(left)
  }

  // `to_keep` asks what had been taken back before this step.
  @taken_back.follow(step)
}

fn save_shelf(step: Step, replaced: LastGame) {
  @saved_shelf.change(it => {
    // The two may share a berth, and then the step's game is the later one.
    it.adopt(replaced)
    if step.is_play() { it.record(step.to) }
  })
}

fn save_shared(step: Step) {
  if step.is_play() and step.to.chosen is :shared(_) {
    @saved_shared.set(step.to)
  } else if @saved_shared.has_failed {
    retry_shared()
  }
}

// A slot has no call for this, but any change saves its newest value, even one that alters nothing.
fn retry_shared() {
  @saved_shared.change(_ => {})
}

fn save_score(place: Place, played: Game) {
  if played.is_won() and played.goal is some(goal) {
    title = journey.puzzles[place].title
    @saved_scores.change(it => it.record(title, played.presses.size, goal.par))
  }
}
