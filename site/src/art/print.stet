// A floor as an SVG file, with a paper border and a caption.
import markup
import ../rules/floor { Floor }
import ../rules/grid { Tile }
import ./figure { Mark }
import ./inks { Inks }
import ./outline { margin, tile_height, tile_width }

const border = 30.0
const breathing_room = 16.0
const caption_height = 34.0

pub data Caption { title: Text, detail: Text }

pub fn svg(ground: Floor, palette: Inks, caption: Caption) -> Text {
  (inset_x, inset_y) = (margin.x + breathing_room, margin.y + breathing_room)
  plate_width = F64(ground.width()) * tile_width + 2.0 * inset_x
  plate_height = F64(ground.height()) * tile_height + 2.0 * inset_y
  (width, height) = (plate_width + 2.0 * border, plate_height + 2.0 * border + caption_height)
  baseline = height - border + 4.0
  creatures = ground.tiles().map(tile => creature(ground, tile, palette.on(tile)))

  sheet: Html = """
    <svg xmlns="http://www.w3.org/2000/svg" width="{width}" height="{height}"
        viewBox="0 0 {width} {height}">
      <linearGradient id="backdrop" x2="0" y2="1">
        <stop offset="0" stop-color="{palette.backdrop.sky}"/>
        <stop offset="0.45" stop-color="{palette.backdrop.horizon}"/>
        <stop offset="1" stop-color="{palette.backdrop.sea}"/>
      </linearGradient>
      <rect width="{width}" height="{height}" fill="#fbf6ea"/>
      <rect x="{border}" y="{border}" width="{plate_width}" height="{plate_height}"
          fill="url(#backdrop)"/>
      <g transform="translate({border + inset_x} {border + inset_y})"
          stroke-linecap="round" stroke-linejoin="round">{creatures}</g>
      <g font-family="Georgia, serif" fill="{palette.line}">
        <text x="{border}" y="{baseline}" font-size="20" font-style="italic">{caption.title}</text>
        <text x="{width - border}" y="{baseline}" font-size="12"
            text-anchor="end">{caption.detail}</text>
      </g>
    </svg>
    """
  sheet.text()
}

fn creature(ground: Floor, tile: Tile, palette: Inks) -> Html {
  drawn = figure.of(figure.resting_pose(ground.sides(tile)), palette)
  corner = outline.corner(tile)
  eye = drawn.eye.center
  number = tile.row * ground.width() + tile.column
  """
    <g transform="translate({corner.x} {corner.y})">
      <clipPath id="tile-{number}"><path d="{drawn.outline}"/></clipPath>
      <path d="{drawn.outline}" fill="{drawn.body}"/>
      <g clip-path="url(#tile-{number})" stroke-width="1.6">
        {drawn.marks.map(painted)}
        <circle cx="{eye.x}" cy="{eye.y}" r="{drawn.eye.radius}" fill="white"/>
        <circle cx="{eye.x}" cy="{eye.y}" r="{figure.pupil_radius}" fill="{palette.line}"/>
      </g>
      <path d="{drawn.outline}" fill="none" stroke="{palette.line}" stroke-width="2"/>
    </g>
    """
}

fn painted(mark: Mark) -> Html {
  if mark.opacity == 0.0 { return "" }
  if mark.is_filled { return "<path d='{mark.path}' fill='{mark.color}'/>" }
  "<path d='{mark.path}' fill='none' stroke='{mark.color}'/>"
}
