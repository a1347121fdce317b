// What a player may call a pattern.
import unicode

pub const most_characters = 40

// One character can carry any number of accents. A link with a few hundred thousand of them hangs
// the browser that draws its name, and would again at each reload. The longest emoji has 35 bytes.
const most_bytes = 100 * most_characters

pub type Name = Text
  where it.size <= most_bytes
    and unicode.trim(it) == it
    and 1 <= unicode.grapheme_count(it) <= most_characters

pub fn from_typed(typed: Str) -> Name? { Name.of(unicode.trim(typed)) }

// A name as the page and its prints show it. It's saved and sent as it is.
pub fn shown(given: Str) -> Text {
  if given.char_list().all(is_invisible) { "Untitled" } else { given }
}

fn is_invisible(character: Char) -> Bool {
  character.is_space()
    or unicode.category(character) == :control
    or unicode.is_default_ignorable(character)
    // The blank Braille cell, and the marks for annotations and objects, are drawn as nothing too.
    or character is '\u{2800}' | '\u{fff9}'..='\u{fffc}'
}

expect from_typed("\u{a0} Sea  Wall\t") == "Sea  Wall"
expect from_typed(each("", "   ", "\u{3000}")) is none

test "a name has up to 40 characters, however many bytes each one takes" {
  character = each("W", "é", "e\u{301}", "鳥", "🐟", "🇳🇱", "👩‍👩‍👧")
  expect from_typed(character) == character
  expect from_typed(" {character.repeat(40)} ") == character.repeat(40)
  expect from_typed(character.repeat(41)) is none
}

expect from_typed("e" + "\u{301}".repeat(2_000)) is none

test "a name with anything to see is shown as it is" {
  given = each("Sea Wall", "...", "\u{200b}a\u{200b}", "\u{301}", "\u{2801}", "❤️", "👩‍👩‍👧")
  expect shown(given) == given
}
