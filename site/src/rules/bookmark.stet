// A game as it's saved.
import json { Json }
import ./choice { Choice }
import ./grid { Edge }

// The game is kept as its presses and not its floor, so resuming goes through the rules again.
pub data Bookmark { chosen: Choice = :journey(0), presses: List<Edge> = [] }
pub Bookmark is Json

// Whether this is the other's game or a later stage of it, so that Undo leads there.
pub fn Bookmark.includes(self, other: Bookmark) -> Bool {
  @chosen == other.chosen and @presses.starts_with(other.presses)
}

// Whether this is a pattern of the player's own, and saving `latest` over it would lose more than
// the one press that an Undo takes back.
pub fn Bookmark.is_lost_under(self, latest: Bookmark) -> Bool {
  if @chosen is not :free_play(_) or @presses.is_empty() { return false }
  is_undo = @includes(latest) and latest.presses.size == @presses.size - 1
  not is_undo and not latest.includes(self)
}
