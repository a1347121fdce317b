// What the browser remembers between visits.
import json { Json }
import storage
import ../rules/choice { Choice }
import ../rules/grid { Edge }
import ../rules/scores { Scores }

// The game is kept as its presses and not its floor, so resuming goes through the rules again.
pub data Bookmark { chosen: Choice = :journey(0), presses: List<Edge> = [] }
Bookmark is Json

// Whether this is the other's game or a later stage of it, so that Undo leads there.
pub fn Bookmark.includes(self, other: Bookmark) -> Bool {
  @chosen == other.chosen and @presses.starts_with(other.presses)
}

// Whether this is a pattern of the player's own, and saving `latest` over it would lose more than
// the one press that an Undo takes back.
fn Bookmark.is_lost_under(self, latest: Bookmark) -> Bool {
  if @chosen is not :free_play(_) or @presses.is_empty() { return false }
  is_undo = @includes(latest) and latest.presses.size == @presses.size - 1
  not is_undo and not latest.includes(self)
}

live saved_bookmark = storage.slot("bookmark", Bookmark {})
live saved_pattern = storage.slot("pattern", Bookmark {})
live saved_scores = storage.slot("scores", Scores {})

pub live bookmark = @saved_bookmark.value
pub live best = @saved_scores.value.best

// The free-play pattern that was left last.
pub live left_pattern = @saved_pattern.found

// Every tab saves through here, so the game that's replaced may be another tab's.
pub fn set_bookmark(latest: Bookmark) {
  if @bookmark.is_lost_under(latest) and not @saved_pattern.value.includes(@bookmark) {
    @saved_pattern.set(@bookmark)
  }

  @saved_bookmark.set(latest)
}

pub fn record_win(title: Str, presses: Int) {
  @saved_scores.change(it => it.record(title, presses))
}
