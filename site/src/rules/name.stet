// What a player may call a pattern.
import unicode

pub const most_characters = 40

pub type Name = Text
  where unicode.trim(it) == it and 1 <= unicode.grapheme_count(it) <= most_characters

pub fn from_typed(typed: Str) -> Name? { Name.of(unicode.trim(typed)) }

expect from_typed("\u{a0} Sea  Wall\t") == "Sea  Wall"
expect from_typed(each("", "   ", "\u{3000}")) is none

test "a name has up to 40 characters, however many bytes each one takes" {
  character = each("W", "é", "e\u{301}", "鳥", "🐟", "🇳🇱", "👩‍👩‍👧")
  expect from_typed(character) == character
  expect from_typed(" {character.repeat(40)} ") == character.repeat(40)
  expect from_typed(character.repeat(41)) is none
}
