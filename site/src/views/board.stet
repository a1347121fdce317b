// The floor that the player presses.
import icons { Icon }
import ../art/inks
import ../art/outline
import ../art/relief
import ../rules/chart
import ../rules/floor { Floor }
import ../rules/spread { Spread }
import ../state/advice
import ../state/attention
import ../state/pinning
import ../state/play
import ./bumps { Bumps }
import ./creature { Creature }
import ./overlays { Forecast, Hint }
import ./token { Token }

pub view Board() {
  live ground = play.current.floor
  live shown = relief.eased(play.shown)

  <svg
    class="board"
    class.won={play.shows_win}
    class.pinning={pinning.is_on}
    viewBox={outline.view_box(@ground.width(), @ground.height())}
    role="group"
    aria-label="The floor"
  >
    for i, tile in @ground.tiles() key i {
      corner = outline.corner(tile)
      kind = chart.kind_at(@ground, tile)
      status = if pinning.pinned.has(tile) { ", pinned" } else { "" }
      <g
        class="tile"
        transform="translate({corner.x} {corner.y})"
        style.--wave={tile.column + @ground.height() - tile.row}
        role="img"
        aria-label="Row {tile.row + 1}, column {tile.column + 1}: {kind.noun}{status}"
        on.pointerenter={attention.point_at_tile(tile)}
        on.pointerleave={if not event.touch { attention.point_at_tile(none) }}
      >
        // A keyboard or a screen reader pins a creature by one of its bumps.
        <g
          role="presentation"
          on.click={if pinning.is_on and event.click_count <= 1 { pinning.toggle(tile) }}
        >
          <Creature pose={@shown.sides(tile)} palette={inks.tide.on(tile)}/>
        </g>
      </g>
    }
    if play.current.goal is some(goal) { <Wishes ground={@ground} target={goal.target}/> }
    <PinMarks ground={@ground}/>
    if advice.hint is some(edge) and not play.is_moving { <Hint ground={@ground} edge={edge}/> }
    if attention.bump is some(edge) { <Forecast ground={@ground} pressed={edge}/> }
    <Bumps ground={@ground} shown={@shown}/>
  </svg>
}

// Puts a token on each creature that isn't yet what the target wants.
view Wishes(ground: Floor, target: Spread) {
  <g class="wishes" aria-hidden="true">
    for i, tile in ground.tiles() key i {
      wanted = target[tile.row][tile.column]
      if chart.kind_at(ground, tile) == wanted { continue }
      middle = outline.middle(tile, ground.sides(tile))
      <g class="wish" transform="translate({middle.x} {middle.y})">
        <Token kind={wanted}/>
      </g>
    }
  </g>
}

view PinMarks(ground: Floor) {
  <g class="pins" aria-hidden="true">
    for i, tile in ground.tiles() if pinning.pinned.has(tile) key i {
      place = outline.pin_place(tile, ground.sides(tile))
      <g class="pin" transform="translate({place.x} {place.y})">
        <circle r="12"/>
        <g transform="rotate(35) translate(-9 -9)">
          <Icon name={icons.pin} width="18" height="18"/>
        </g>
      </g>
    }
  </g>
}
