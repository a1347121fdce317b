// What the browser remembers between visits.
import storage
import ../rules/bookmark { Bookmark }
import ../rules/choice { Choice }
import ../rules/pattern { Step, TakenBack }
import ../rules/scores { Scores }
import ../rules/shelf { Shelf }
import ./album

live saved_bookmark = storage.slot("bookmark", Bookmark {})
live saved_pattern = storage.slot("pattern", Bookmark {})
live saved_scores = storage.slot("scores", Scores {})
live saved_shared = storage.slot("shared", Bookmark {})
live saved_shelf = storage.slot("shelf", Shelf())

var taken_back = TakenBack()

pub live bookmark = @saved_bookmark.value
pub live best = @saved_scores.value.best

// The free-play pattern that was left last.
pub live left_pattern = @saved_pattern.found

// The shared puzzle that was played last, until it's won.
pub live shared_game = if @saved_shared.value.chosen is :shared(_) {
  @saved_shared.value.unfinished()
} else {
  none
}

// An earlier version's game counts as kept even before the next save has put it on the shelf.
pub live games = with_adopted(@saved_shelf.value, @bookmark)

fn with_adopted(take saved: Shelf, last_played: Bookmark) -> Shelf {
  saved.adopt(last_played)
  saved
}

// A puzzle that can be asked for again opens on its kept game, and anything else at its start.
pub fn opening(wanted: Choice) -> Bookmark {
  kept = match wanted {
    :journey(place) => @games.kept(:journey(place))
    :shared(_) if @shared_game?.chosen == wanted => @shared_game
    :entry(id, _) => album.standing_of(id).kept(wanted)
    else => none
  }

  kept else Bookmark { chosen: wanted }
}

// Every tab saves through here, so the game that's replaced may be another tab's.
// Merely opening a game changes no puzzle's kept game.
pub fn record_step(step: Step) {
  @saved_bookmark.read_again()
  @saved_pattern.read_again()
  (replaced, latest, is_move) = (copy @bookmark, step.to, step.cause != :opening)
  if pattern.to_keep(step, replaced, @saved_pattern.value, @taken_back) is some(left) {
    @saved_pattern.set(left)
  }

  @taken_back.follow(step)
  @saved_bookmark.set(Bookmark { ..latest, knows_shelf: true })
  @saved_shelf.change(it => {
    it.adopt(replaced)
    if is_move { it.record(latest) }
  })

  if is_move and latest.chosen is :shared(_) {
    @saved_shared.set(latest)
  } else if @saved_shared.has_failed {
    // There may be room by now.
    @saved_shared.change(_ => {})
  }

  album.save_held()
}

pub fn record_win(title: Str, presses: Int, par: Int) {
  @saved_scores.change(it => it.record(title, presses, par))
}
