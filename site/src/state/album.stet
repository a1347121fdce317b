// The album, as the browser has saved it. Each entry has a key of its own, which is written once.
// So damage to one loses no other, and no tab can save an old copy of the album over a newer one.
import json
import page
import ../art/inks { Scheme }
import ../rules/challenge { School }
import ../rules/entry { Entry }
import ../rules/grid { Edge }

pub const entry_prefix = "album/"

pub data Unsaved {}

fn entry_key(id: Str) -> Text { "{entry_prefix}{id}" }

// The newest comes first.
pub fn entries() -> List<Entry> {
  var found = List<Entry>()
  for key in Storage.keys(:local) {
    if not key.starts_with(entry_prefix) { continue }
    saved = json.try_decode<Entry>(Storage.get(:local, key) else continue) else continue
    if key == entry_key(saved.id) { found.push(saved) }
  }

  found.sorted_by(saved => saved.number).reversed()
}

pub fn add(typed_name: Str, scheme: Scheme, start: School, presses: [Edge]) -> Entry {
  added = entry.for_game(entries(), page.uuid(), typed_name, scheme, start, presses)
  if not Storage.set_if_unchanged(:local, entry_key(added.id), none, json.encode(added)) {
    fail Unsaved {}
  }

  added
}

pub fn remove(id: Str) { _ = Storage.set(:local, entry_key(id), none) }
