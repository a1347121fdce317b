// What the browser remembers between visits.
import json { Json }
import storage
import ../rules/choice { Choice }
import ../rules/grid { Edge }
import ../rules/scores { Scores }

// The game is kept as its presses and not its floor, so resuming goes through the rules again.
pub data Bookmark { chosen: Choice = :journey(0), presses: List<Edge> = [] }
Bookmark is Json

live saved_bookmark = storage.slot("bookmark", Bookmark {})
live saved_scores = storage.slot("scores", Scores {})

pub live bookmark = @saved_bookmark.value
pub live best = @saved_scores.value.best

pub fn set_bookmark(latest: Bookmark) { @saved_bookmark.set(latest) }

pub fn record_win(title: Str, presses: Int) {
  @saved_scores.change(it => it.record(title, presses))
}
