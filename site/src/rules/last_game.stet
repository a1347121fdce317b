// The game that any tab played or opened last, as it's saved under the key "bookmark".
import json { Json }
import ./bookmark { Bookmark }
import ./choice { Choice }
import ./grid { Edge }

pub data LastGame {
  chosen: Choice = :journey(0),
  presses: List<Edge> = [],

  // The versions before the shelf leave this out. They keep their one game here alone.
  knows_shelf: Bool = false,
}

pub LastGame is Json

pub fn LastGame.bookmark(self) -> Bookmark { Bookmark { chosen: @chosen, presses: @presses } }
