// The dialog that shows the album.
import storage
import ../rules/chart { Kind }
import ../rules/entry { Entry }
import ../state/album
import ./picture { Picture }
import ./titled_dialog { TitledDialog }

pub view AlbumDialog(on.close) {
  var entries = album.entries()
  live other_tabs = storage.watch(album.entry_prefix, on.outside_change: @entries = album.entries())

  <TitledDialog title="Album" on.close={on.close()}>
    <p class="muted tally">
      if @entries.is_empty() {
        "Your album is empty. Make a pattern, choose Save, and then Add to album."
      } else {
        "{@entries.size} of {entry.most_entries} patterns"
      }
    </p>
    <ul>
      for listed in @entries { <Card listed={listed}/> }
    </ul>
  </TitledDialog>
}

view Card(listed: Entry) {
  live finish = listed.finish()
  live census = Kind.all.map(kind => chart.count(@finish, kind).with_noun(kind.noun, kind.plural))

  <li class="entry">
    <h3 class="given-name">{listed.name}</h3>
    <Picture
      ground={@finish}
      palette={listed.scheme.inks()}
      label="{@census.join(", ")}, in {listed.scheme.title}"
    />
  </li>
}
