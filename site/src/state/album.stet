// The album, as the browser has saved it. Each entry has a key of its own, which is written once.
// So damage to one loses no other, and no tab can save an old copy of the album over a newer one.
// Its game and score have another key, so playing it never writes the entry.
import json
import page
import ../art/inks { Scheme }
import ../rules/challenge { School }
import ../rules/entry { Entry }
import ../rules/game { Game }
import ../rules/grid { Edge }
import ../rules/standing { Standing }

pub const entry_prefix = "album/"

pub data Unsaved {}

// A standing that the browser wouldn't save. It counts until another tab replaces `saved_text`.
data Held { standing: Standing, saved_text: Text? }

var held = Map<Text, Held>()
pub live has_failed = not @held.is_empty()

fn entry_key(id: Str) -> Text { "{entry_prefix}{id}" }
pub fn standing_key(id: Str) -> Text { "standing/{id}" }

// The newest comes first.
pub fn entries() -> List<Entry> {
  var found = List<Entry>()
  for key in Storage.keys(:local) {
    if not key.starts_with(entry_prefix) { continue }
    saved = json.try_decode<Entry>(Storage.get(:local, key) else continue) else continue
    if key == entry_key(saved.id) { found.push(saved) }
  }

  found.sorted_by(saved => saved.number).reversed()
}

pub fn add(typed_name: Str, scheme: Scheme, start: School, presses: [Edge]) -> Entry {
  added = entry.for_game(entries(), page.uuid(), typed_name, scheme, start, presses)
  if not Storage.set_if_unchanged(:local, entry_key(added.id), none, json.encode(added)) {
    fail Unsaved {}
  }

  added
}

pub fn remove(id: Str) {
  for key in [entry_key(id), standing_key(id)] { _ = Storage.set(:local, key, none) }
  _ = @held.swap_remove(id)
}

pub fn standing_of(id: Str) -> Standing {
  saved_text = Storage.get(:local, standing_key(id))
  if @held.get(id) is some(unsaved) and unsaved.saved_text == saved_text { return unsaved.standing }
  json.try_decode<Standing>(saved_text else return Standing {}) else Standing {}
}

pub fn record(id: Str, played: Game) {
  // Playing an entry writes its own game and score, and nothing else.
  claim before Storage.set(_, key, _) { key == standing_key(id) }

  var latest = standing_of(id)
  latest.record(played)
  save_standing(id, latest)
}

pub fn retry_failed_saves() {
  for id in @held.keys() { save_standing(id, standing_of(id)) }
}

fn save_standing(id: Str, latest: Standing) {
  is_removed = Storage.get(:local, entry_key(id)) is none
  if is_removed or Storage.set(:local, standing_key(id), json.encode(latest)) {
    _ = @held.swap_remove(id)
  } else {
    @held[id] = Held { standing: latest, saved_text: Storage.get(:local, standing_key(id)) }
  }
}
