// A pattern in the album, and the rules for adding one.
import json { Json }
import ../art/inks { Scheme }
import ./bookmark
import ./challenge { Challenge, School }
import ./floor { Floor }
import ./game { Game }
import ./grid { Edge }
import ./name { Name }
import ./spread

pub const most_entries = 30

// Names may repeat, so an entry is known by its id. A newer one has a higher `number`.
pub data Entry {
  key id: Text,
  number: Int,
  name: Name,
  scheme: Scheme,
  start: School,
  presses: List<Edge>,
} where not presses.is_empty() and shaped(start, presses).presses == presses

pub Entry is Json { is_saved = true }

fn shaped(start: Floor, presses: [Edge]) -> Game { bookmark.replayed(Game(start, none), presses) }

pub fn Entry.finish(self) -> Floor { shaped(@start, @presses).floor }

// One that's all fish has none, since it would start out won.
pub fn Entry.challenge(self) -> Challenge? {
  claim (result is none) == spread.is_all_fish(spread.of(@finish()))
  claim result is not some(made)
    or (made.name == @name and made.start == @start and spread.matches(@finish(), made.target))

  target = spread.of(@finish())
  if spread.is_all_fish(target) { return none }
  challenge.of(@name, @start, target) else panic("its own presses led to this target")
}

pub type Refusal = no_press | bad_name | repeats(Name) | full

// The entry to add to `album` for a game that began on `start`.
pub fn for_game(
  album: [Entry],
  id: Str,
  typed_name: Str,
  scheme: Scheme,
  start: School,
  presses: [Edge],
) -> Entry {
  claim succeeds
    == (not presses.is_empty()
      and name.from_typed(typed_name) is not none
      and album.size < 30
      and every other in album {
        other.start != start or other.finish() != shaped(start, presses).floor
      })

  claim if succeeds {
    result.id == id
      and result.name == name.from_typed(typed_name)
      and result.scheme == scheme
      and result.start == start
      and result.presses == presses
      and every other in album { other.number < result.number }
  }

  if presses.is_empty() { fail Refusal.no_press }
  given = name.from_typed(typed_name) else fail Refusal.bad_name
  finish = shaped(start, presses).floor
  if album.first_where(other => other.start == start and other.finish() == finish) is some(twin) {
    fail Refusal.repeats(twin.name)
  }

  if album.size >= most_entries { fail Refusal.full }
  number = (album.map(other => other.number).max() else 0) + 1
  Entry { id, number, name: given, scheme, start, presses }
}
