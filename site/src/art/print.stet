// A floor as an SVG file, with a paper border and a caption.
import markup
import unicode
import ../rules/floor { Floor }
import ../rules/grid { Tile }
import ../rules/name
import ./figure { Mark }
import ./inks { Inks }
import ./outline { margin, tile_height, tile_width }

const border = 30.0
const breathing_room = 16.0
const caption_height = 34.0
const title_size = 20.0

// No font is at hand to measure with, so these allow for the longest detail, and for a title whose
// every character is as wide as an emoji, in ems.
const detail_width = 220.0
const widest_character = 1.25

pub data Caption { title: Text, detail: Text }

pub fn caption_for(title: Str, presses: Int, is_won: Bool = false) -> Caption {
  count = presses.with_noun("press", "presses")
  detail = if is_won { "matched in {count}" } else { "after {count}" }
  Caption { title: name.shown(title), detail: "Fish Into Birds, {detail}" }
}

// A file's name has at most 255 bytes, and a browser adds some of its own as it saves.
const most_stem_bytes = 200

// A browser drops the dots that a name begins with. If that's all there is, it takes the one in
// ".svg" too.
pub fn Caption.file_name(self) -> Text {
  claim result.ends_with(".svg") and result.size <= 204

  spelled = @title.lower_ascii().replace(" ", "-")
  stem = spelled.trim_start_chars(ascii_set(".")).first_bytes(most_stem_bytes)
  if stem.is_empty() { "pattern.svg" } else { "{stem}.svg" }
}

pub fn svg(ground: Floor, palette: Inks, caption: Caption) -> Text {
  (inset_x, inset_y) = (margin.x + breathing_room, margin.y + breathing_room)
  plate_width = F64(ground.width()) * tile_width + 2.0 * inset_x
  plate_height = F64(ground.height()) * tile_height + 2.0 * inset_y
  (width, height) = (plate_width + 2.0 * border, plate_height + 2.0 * border + caption_height)
  baseline = height - border + 4.0

  // A long title gets a line of its own, and shrinks to fit that.
  title_ems = F64(max(1, unicode.grapheme_count(caption.title))) * widest_character
  is_crowded = title_ems * title_size > plate_width - detail_width
  (title_y, detail_y) = if is_crowded {
    (baseline - 12.0, baseline + 8.0)
  } else {
    (baseline, baseline)
  }

  font_size = min(title_size, plate_width / title_ems)
  creatures = ground.tiles().map(tile => creature(ground, tile, palette.on(tile)))

  sheet: Html = """
    <svg xmlns="http://www.w3.org/2000/svg" width="{width}" height="{height}"
        viewBox="0 0 {width} {height}">
      <linearGradient id="backdrop" x2="0" y2="1">
        <stop offset="0" stop-color="{palette.backdrop.sky}"/>
        <stop offset="0.45" stop-color="{palette.backdrop.horizon}"/>
        <stop offset="1" stop-color="{palette.backdrop.sea}"/>
      </linearGradient>
      <rect width="{width}" height="{height}" fill="#fbf6ea"/>
      <rect x="{border}" y="{border}" width="{plate_width}" height="{plate_height}"
          fill="url(#backdrop)"/>
      <g transform="translate({border + inset_x} {border + inset_y})"
          stroke-linecap="round" stroke-linejoin="round">{creatures}</g>
      <g font-family="Georgia, serif" fill="{palette.line}">
        <text x="{border}" y="{title_y}" font-size="{font_size}"
            font-style="italic">{caption.title}</text>
        <text x="{width - border}" y="{detail_y}" font-size="12"
            text-anchor="end">{caption.detail}</text>
      </g>
    </svg>
    """
  sheet.xml()
}

fn creature(ground: Floor, tile: Tile, palette: Inks) -> Html {
  drawn = figure.of(figure.resting_pose(ground.sides(tile)), palette)
  corner = outline.corner(tile)
  eye = drawn.eye.center
  number = tile.row * ground.width() + tile.column
  """
    <g transform="translate({corner.x} {corner.y})">
      <clipPath id="tile-{number}"><path d="{drawn.outline}"/></clipPath>
      <path d="{drawn.outline}" fill="{drawn.body}"/>
      <g clip-path="url(#tile-{number})" stroke-width="1.6">
        {drawn.marks.map(painted)}
        <circle cx="{eye.x}" cy="{eye.y}" r="{drawn.eye.radius}" fill="white"/>
        <circle cx="{eye.x}" cy="{eye.y}" r="{figure.pupil_radius}" fill="{palette.line}"/>
      </g>
      <path d="{drawn.outline}" fill="none" stroke="{palette.line}" stroke-width="2"/>
    </g>
    """
}

fn painted(mark: Mark) -> Html {
  if mark.opacity == 0.0 { return "" }
  if mark.is_filled { return "<path d='{mark.path}' fill='{mark.color}'/>" }
  "<path d='{mark.path}' fill='none' stroke='{mark.color}'/>"
}
