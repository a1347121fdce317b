// The floor that the player presses.
import ../art/inks
import ../art/outline { margin, tile_height, tile_width }
import ../art/relief
import ../rules/chart
import ../state/motion
import ../state/play
import ./bumps { Bumps }
import ./creature { Creature }

pub view Board() {
  live ground = play.current.floor
  live shown = relief.eased(motion.shown)
  live width = F64(@ground.width()) * tile_width + 2.0 * margin.x
  live height = F64(@ground.height()) * tile_height + 2.0 * margin.y

  <svg
    class="board"
    viewBox="{-margin.x} {-margin.y} {@width} {@height}"
    role="group"
    aria-label="The floor"
  >
    for i, tile in @ground.tiles() key i {
      corner = outline.corner(tile)
      kind = chart.kind_at(@ground, tile)
      <g
        class="tile"
        transform="translate({corner.x} {corner.y})"
        role="img"
        aria-label="Row {tile.row + 1}, column {tile.column + 1}: {kind.noun}"
      >
        <Creature pose={@shown.sides(tile)} palette={inks.tide.on(tile)}/>
      </g>
    }
    <Bumps ground={@ground}/>
  </svg>
}
