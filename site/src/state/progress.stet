// What the browser remembers between visits.
import storage
import ../rules/bookmark { Bookmark }
import ../rules/scores { Scores }
import ../rules/shelf { Shelf }

live saved_bookmark = storage.slot("bookmark", Bookmark {})
live saved_pattern = storage.slot("pattern", Bookmark {})
live saved_scores = storage.slot("scores", Scores {})
live saved_shelf = storage.slot("shelf", Shelf())

pub live bookmark = @saved_bookmark.value
pub live best = @saved_scores.value.best

// The free-play pattern that was left last.
pub live left_pattern = @saved_pattern.found

// An earlier version's game counts as kept even before the next save has put it on the shelf.
pub live games = with_adopted(@saved_shelf.value, @bookmark)

fn with_adopted(take saved: Shelf, last_played: Bookmark) -> Shelf {
  saved.adopt(last_played)
  saved
}

// Every tab saves through here, so the game that's replaced may be another tab's.
// A move is a press, an Undo, a Redo or a Restart. Merely opening a game changes none that's kept.
pub fn set_bookmark(latest: Bookmark, is_move: Bool = false) {
  @saved_bookmark.read_again()
  replaced = copy @bookmark
  if replaced.is_lost_under(latest) and not @saved_pattern.value.includes(replaced) {
    @saved_pattern.set(replaced)
  }

  @saved_bookmark.set(Bookmark { ..latest, knows_shelf: true })
  @saved_shelf.change(it => {
    it.adopt(replaced)
    if is_move { it.record(latest) }
  })
}

pub fn record_win(title: Str, presses: Int) {
  @saved_scores.change(it => it.record(title, presses))
}
