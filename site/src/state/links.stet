// Links to puzzles, which may come as the page loads or while it's open.
import browser
import router
import ../rules/bookmark { Bookmark }
import ../rules/challenge { Challenge }
import ../rules/link
import ./dialogs
import ./play
import ./progress

// The game that was opened in place of a link that held no puzzle, until the player goes on.
var fallback: Bookmark? = none
pub live was_refused = @fallback is not none

pub fn address_of(sent: Challenge) -> Text { "{window.origin}/#{link.write(sent)}" }

task follow {
  restart on router.fragment()

  text = router.fragment()
  if text.is_empty() { return }
  dialogs.close()
  if link.read(text) is some(sent) {
    @fallback = none
    open_shared(sent)
  } else {
    play.open_without_saving(progress.last_in_any_tab)
    @fallback = play.on_floor
  }

  // Otherwise a reload would follow the link again.
  router.replace("/")
}

fn open_shared(sent: Challenge) {
  game = progress.game_for(:shared(sent))

  // A link gives the same Undo and Redo here as it would in a new tab.
  if game == play.on_floor { play.forget_redo() }
  play.open_and_save(game)
}

task forget_refusal {
  run while @was_refused and @fallback != play.on_floor

  @fallback = none
}
