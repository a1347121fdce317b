// The dialog that shows the album.
import storage
import widgets/dialog
import ../art/print
import ../rules/bookmark { Bookmark }
import ../rules/challenge { Challenge }
import ../rules/chart { Kind }
import ../rules/entry { Entry }
import ../rules/name
import ../state/album
import ../state/links
import ../state/play
import ../state/prints
import ../state/progress
import ./card_status { CardStatus }
import ./picture { Picture }
import ./titled_dialog { TitledDialog }

pub view AlbumDialog(on.close) {
  var entries = album.entries()
  live other_tabs = storage.watch(album.entry_prefix, on.outside_change: @entries = album.entries())

  action ask_to_remove(listed: Entry) {
    skip if running

    detail = "Its unfinished game and its best score go with it."
    question = "Remove “{name.shown(listed.name)}”?"
    if await dialog.confirm(question, detail: detail, accept: "Remove", is_destructive: true) {
      album.remove(listed.id)
      @entries = album.entries()
    }
  }

  <TitledDialog title="Album" on.close={on.close()}>
    <p class="muted tally">
      if @entries.is_empty() {
        "Your album is empty. Make a pattern, choose Save, and then Add to album."
      } else {
        "{@entries.size} of {entry.most_entries} patterns"
      }
    </p>
    <ul tabindex="-1">
      for listed in @entries {
        <Card listed={listed} on.leave={on.close()} on.remove={ask_to_remove(listed)}/>
      }
    </ul>
  </TitledDialog>
}

view Card(listed: Entry, on.leave, on.remove) {
  var address: Text? = none
  var copy_note = ""
  var standing = album.standing_of(listed.id)
  live other_tabs = storage.watch(
    album.standing_key(listed.id),
    on.outside_change: @standing = album.standing_of(listed.id),
  )

  live title = name.shown(listed.name)
  live challenge = listed.challenge()
  live finish = listed.finish()
  live census = Kind.all.map(kind => chart.count(@finish, kind).with_noun(kind.noun, kind.plural))

  fn save_print() {
    prints.download(@finish, listed.scheme, print.caption_for(listed.name, listed.presses.size))
  }

  fn open(game: Bookmark) {
    play.open_and_save(game)
    on.leave()
  }

  fn pose(made: Challenge) { open(progress.game_for(:entry(listed.id, made))) }

  fn keep_shaping() {
    open(Bookmark { chosen: :reshaping(listed.start, play.new_seed()), presses: listed.presses })
  }

  action copy_link(sent: Challenge) {
    restart if running

    text = links.address_of(sent)
    @address = text
    @copy_note = ""
    @copy_note = if await Clipboard.write(text) { "Copied." } else { "Copy it from here." }
  }

  <li class="entry">
    <h3 class="given-name">{@title}</h3>
    <Picture
      ground={@finish}
      palette={listed.scheme.inks()}
      label="{@census.join(", ")}, in {listed.scheme.title}"
    />
    if @challenge is some(made) {
      <div class="row standing">
        <CardStatus
          par={made.par}
          best={@standing.best}
          kept={@standing.kept(:entry(listed.id, made))}
        />
      </div>
    } else {
      <p class="muted standing">"It's all fish, so there's no puzzle to play or send."</p>
    }
    <div class="row actions" role="group" aria-label={@title}>
      if @challenge is some(made) {
        <button class="small primary" on.click={pose(made)}>"Play"</button>
        <button class="small" on.click={copy_link(made)}>"Copy link"</button>
      }
      <button class="small" on.click={save_print()}>"Print"</button>
      <button class="small" on.click={keep_shaping()}>"Keep shaping"</button>
      <button class="small ghost" on.click={on.remove()}>"Remove"</button>
    </div>
    if @address is some(text) {
      <textarea
        class="address"
        aria-label="Link to {@title}"
        readonly
        autofocus
        value={text}
      ></textarea>
      <p class="muted copied" role="status">{@copy_note}</p>
    }
  </li>
}
