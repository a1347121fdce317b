// Something that the player does in one tab, after which the page saves.
import ./bookmark { Bookmark }

// A move is a press, a Redo or a Restart.
pub type Cause = opening | move | undo

// That tab's game, before and after.
pub data Step { cause: Cause, from: Bookmark, to: Bookmark }

// Merely opening a game isn't playing it.
pub fn Step.is_play(self) -> Bool { @cause != :opening }
