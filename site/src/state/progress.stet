// What the browser remembers between visits.
import storage
import ../rules/bookmark { Bookmark }
import ../rules/scores { Scores }
import ../rules/shelf { Berth, Shelf }

live saved_bookmark = storage.slot("bookmark", Bookmark {})
live saved_pattern = storage.slot("pattern", Bookmark {})
live saved_scores = storage.slot("scores", Scores {})
live saved_shelf = storage.slot("shelf", Shelf())

pub live bookmark = @saved_bookmark.value
pub live best = @saved_scores.value.best

// The free-play pattern that was left last.
pub live left_pattern = @saved_pattern.found

pub fn kept(berth: Berth) -> Bookmark? { @saved_shelf.value.kept(berth) }

// Every tab saves through here, so the game that's replaced may be another tab's.
pub fn set_bookmark(latest: Bookmark) {
  if @bookmark.is_lost_under(latest) and not @saved_pattern.value.includes(@bookmark) {
    @saved_pattern.set(@bookmark)
  }

  @saved_bookmark.set(latest)
}

pub fn record_move(played: Bookmark) { @saved_shelf.change(it => it.record(played)) }

pub fn record_win(title: Str, presses: Int) {
  @saved_scores.change(it => it.record(title, presses))
}
