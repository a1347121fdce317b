import html { Tag }
import random
import ../rules/lane { Bend }
import ./curve { Point }
import ./helpers { offset_of, points_of }
import ./inks { Scheme }

const words = Caption { title: "Title", detail: "Detail" }

// These are the sizes that the page has, and one that's taller than it's wide.
const sizes = [(4, 3), (5, 3), (5, 4), (6, 4), (5, 5), (6, 5), (7, 5), (2, 5)]

fn rough(width: Size, height: Size) -> Floor {
  var rng = random.new(width * height)
  floor.calm(width, height).map(_ => Bend.all[rng.below(2)])
}

fn tags_of(file: Str) -> List<Tag> {
  html.tokens(file).filter_map(token => if token is :start(tag) { some(tag) } else { none })
}

fn text(tag: Tag, name: Str) -> Text { tag.get(name) else panic("an attribute is missing") }
fn number(tag: Tag, name: Str) -> F64 { text(tag, name).to_float() else panic("not a number") }

test "a floor of four by three is printed on a sheet of 680 by 498" {
  tags = tags_of(svg(floor.calm(4, 3), inks.tide, words))
  expect text(tags[0], "xmlns") == "http://www.w3.org/2000/svg"
  expect (number(tags[0], "width"), number(tags[0], "height")) == (680.0, 498.0)
}

test "the sheet holds the whole floor in the middle of its plate, and the caption below" {
  (columns, rows) = sizes[each(0..sizes.size)]
  tags = tags_of(svg(rough(columns, rows), inks.tide, words))
  (width, height) = (number(tags[0], "width"), number(tags[0], "height"))
  expect text(tags[0], "viewbox") == "0 0 {width} {height}"

  [paper, plate] = tags.filter(tag => tag.name == "rect") else panic("there should be two")
  expect (number(paper, "width"), number(paper, "height")) == (width, height)
  (left, top) = (number(plate, "x"), number(plate, "y"))
  (right, bottom) = (left + number(plate, "width"), top + number(plate, "height"))
  expect left > 0.0 and top == left and width - right == left

  [title, detail] = tags.filter(tag => tag.name == "text") else panic("there should be two")
  expect (number(title, "x"), number(detail, "x")) == (left, right)
  expect [title, detail].all(it => bottom + number(it, "font-size") < number(it, "y") < height)

  first = tags.find_where(tag => tag.get("transform") is not none) else panic("no floor")
  origin = offset_of(text(tags[first], "transform"))
  expect origin.x - left == right - (origin.x + 120.0 * F64(columns))
  expect origin.y - top == bottom - (origin.y + 96.0 * F64(rows))
  for at, tag in tags {
    if tag.name != "clippath" { continue }
    placed =
      curve.moved(points_of(text(tags[at + 1], "d")), offset_of(text(tags[at - 1], "transform")))
    expect curve.moved(placed, origin).all(it => left < it.x < right and top < it.y < bottom)
  }
}

test "the longest name gets a line of its own, which it fits" {
  tags = tags_of(svg(floor.calm(4, 3), inks.tide, Caption { ..words, title: "W".repeat(40) }))
  [title, detail] = tags.filter(tag => tag.name == "text") else panic("there should be two")
  expect [title, detail].map(it => (number(it, "y"), number(it, "font-size")))
    == [(460.0, 12.4), (480.0, 12.0)]
}

test "no name can break the file" {
  file = svg(floor.calm(4, 3), inks.tide, Caption { ..words, title: "<b> & \u{1}\u{ffff}é" })
  expect file.contains(">&lt;b&gt; &amp; \u{fffd}\u{fffd}é<")
}

// A viewer follows an id to the first element that has it.
test "each creature's markings are cut off at its own outline" {
  (columns, rows) = sizes[each(0..sizes.size)]
  tags = tags_of(svg(rough(columns, rows), inks.tide, words))
  ids = tags.filter_map(tag => tag.get("id").map(id => "{id}"))
  expect Set.of(ids).size == ids.size
  expect tags.count(tag => tag.get("clip-path") is not none) == columns * rows
  for at, tag in tags {
    link = tag.get("clip-path") else continue
    clip = tags.find_where(it => it.get("id") is some(id) and link == "url(#{id})")
      else panic("the link leads nowhere")
    expect clip == at - 3 and text(tags[clip + 1], "d") == text(tags[at - 1], "d")
  }
}

// What a path or a circle paints, as its shape, its fill and its stroke.
fn paint_of(tag: Tag) -> Text {
  shape = if tag.name == "path" {
    text(tag, "d")
  } else {
    "{text(tag, "cx")},{text(tag, "cy")} by {text(tag, "r")}"
  }

  "{shape} | {tag.get("fill") else "none"} | {tag.get("stroke") else "none"}"
}

test "each creature is printed in its place, with its body, markings, eye and outline" {
  (ground, palette) = (rough(7, 5), Scheme.all[each(0..4)].inks())
  creatures = svg(ground, palette, words).split_text(`<g transform="`).list()[2..]
  expect creatures.size == 35
  for index, source in creatures {
    tile = Tile { row: index / 7, column: index % 7 }
    expect source.starts_with("translate({120 * tile.column} {96 * tile.row})")

    drawn = figure.of(figure.resting_pose(ground.sides(tile)), palette.on(tile))
    parts = tags_of(source).filter(tag => tag.name is "path" | "circle").map(paint_of)
    [_, body, .., white, pupil, line] = parts else panic("a part is missing")
    expect body == "{drawn.outline} | {drawn.body} | none"
    expect line == "{drawn.outline} | none | {palette.line}"
    expect parts[2..parts.size - 3] == drawn.marks.filter(mark => mark.opacity == 1.0).map(mark => {
      if mark.is_filled {
        "{mark.path} | {mark.color} | none"
      } else {
        "{mark.path} | none | {mark.color}"
      }
    })

    Point { x, y } = drawn.eye.center
    expect white == "{x},{y} by {drawn.eye.radius} | white | none"
    expect pupil == "{x},{y} by 3.8 | {palette.line} | none"
  }
}

test "the plate is washed from the sky down to the sea" {
  tags = tags_of(svg(floor.calm(4, 3), inks.tide, words))
  expect tags[1].get("id") == "backdrop" and tags.any(tag => tag.get("fill") == "url(#backdrop)")
  expect tags[2..5].map(stop => "{text(stop, "offset")} {text(stop, "stop-color")}")
    == ["0 #f6d9ac", "0.45 #86bfc4", "1 #12405a"]
}

// A viewer shows nothing of an SVG file whose tags don't pair up.
test "every tag is closed, whatever the caption says" {
  var open = List<Text>()
  for token in html.tokens(svg(rough(4, 3), inks.tide, Caption { title: "<b>", detail: "</g>" })) {
    match token {
      :start(tag) => if not tag.is_self_closing { open.push(tag.name) }
      :end(name) => expect open.pop() == name
      else => {}
    }
  }

  expect open.is_empty()
}

test "each color scheme gives a different print" {
  expect Set.of(Scheme.all.map(scheme => svg(rough(4, 3), scheme.inks(), words))).size == 4
}

test "a file keeps an ordinary name, and only an awkward one is shortened or replaced" {
  (title, file) = each(
    ("Sea Wall", "sea-wall.svg"),
    ("Wait...", "wait....svg"),
    ("鳥".repeat(40)[..], "{"鳥".repeat(40)}.svg"[..]),
    ("🇳🇱".repeat(32)[..], "{"🇳🇱".repeat(25)}.svg"[..]),
    (".hidden", "hidden.svg"),
    ("...", "pattern.svg"),
  )
  expect caption_for(title, 1).file_name() == file
}
