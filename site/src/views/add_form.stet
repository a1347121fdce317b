// Adds the game that's on the floor to the album.
import icons { Icon }
import ../art/inks { Scheme }
import ../rules/entry { Refusal }
import ../rules/name
import ../state/album { Unsaved }
import ../state/play

pub view AddForm(scheme: Scheme) {
  var typed_name = play.posed.title
  var outcome = ""
  live has_press = not play.current.presses.is_empty()

  fn add() {
    added = album.add(@typed_name, scheme, play.posed.start, play.current.presses) catch error {
      @outcome = match error {
        Refusal(refusal) => reason(refusal)
        Unsaved(_) => "This browser couldn't save it, so it wasn't added."
      }

      return
    }

    @outcome = "Added “{name.shown(added.name)}” to your album."
  }

  <form on.submit={add()}>
    <label>
      "Name" <input autocomplete="off" value={edit @typed_name} on.input={@outcome = ""}/>
    </label>
    <button disabled={not @has_press}><Icon name={icons.book_plus}/>"Add to album"</button>
    <p class="outcome given-name" role="status">
      if @has_press { {@outcome} } else { {reason(:no_press)} }
    </p>
  </form>
}

fn reason(refusal: Refusal) -> Text {
  match refusal {
    :no_press => "A game needs a press before it can be added."
    :bad_name => "A name needs 1 to {name.most_characters} characters."
    :repeats(twin) => "Your album already has this pattern, as “{name.shown(twin)}”."
    :full => "Your album is full, at {entry.most_entries}. Remove an entry to make room."
  }
}
