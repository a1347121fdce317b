import ../art/figure
import ../art/inks { Inks }
import ../art/outline
import ../rules/floor { Floor }
import ./creature { Creature }

// A floor at rest, as it would be printed.
pub view Picture(ground: Floor, palette: Inks, label: Str) {
  live wash = palette.backdrop

  <svg
    viewBox={outline.view_box(ground.width(), ground.height())}
    style.background="linear-gradient({@wash.sky}, {@wash.horizon} 45%, {@wash.sea})"
    role="img"
    aria-label={label}
  >
    for i, tile in ground.tiles() key i {
      corner = outline.corner(tile)
      <g transform="translate({corner.x} {corner.y})">
        <Creature pose={figure.resting_pose(ground.sides(tile))} palette={palette.on(tile)}/>
      </g>
    }
  </svg>
}
