// The invisible buttons that lie over the floor's bumps. Tab stops at just one of them, and the
// arrow keys go to the others.
import ../art/figure
import ../art/outline
import ../art/relief { Relief }
import ../rules/bump { Bump }
import ../rules/floor { Floor }
import ../rules/grid { Edge, Grid }
import ../state/attention
import ../state/pinning
import ../state/play

// The buttons are named by `ground`, and shaped by `shown`, which is the floor as it's drawn.
pub view Bumps(ground: Floor, shown: Relief) {
  var tab_stop = Edge { axis: :row, lane: 0, at: 0 }
  live shapes = shown.map(edge => outline.edge_path(edge, shown.get(edge), shown.height()))

  <g class="bumps">
    for i, edge in ground.edges() key i {
      found = bump.at(ground, edge)

      // While Pin is on, a button covers no creature but its own, so a click pins what's under it.
      room = if pinning.is_on and found is some(own) {
        outline.tile_path(own.owner, shown.sides(own.owner))
      } else {
        room_for(ground, @shapes, edge)
      }

      <clipPath id="room-{i}"><path d={room} clip-rule="evenodd"/></clipPath>
      <path
        id={id_of(edge)}
        class="bump"
        class.moving={shown.get(edge) != figure.at_rest(ground.get(edge))}
        class.idle={pinning.is_on and found is none}
        d={@shapes.get(edge)}
        clip-path="url(#room-{i})"
        role="button"
        tabindex={if edge == @tab_stop { 0 } else { -1 }}
        aria-label={found?.label() else "Dent in the rim"}
        aria-description={found.map(it => describe(it))}
        aria-pressed={
          if pinning.is_on { found.map(it => pinning.pinned.has(it.owner)) } else { none }
        }
        aria-disabled={found is none or (play.shows_win and not pinning.is_on)}
        on.click={
          attention.point_at_edge(none)

          // The rest of a double click would only push the new bump back.
          if event.click_count <= 1 { activate(ground, edge) }
        }
        on.keydown={hear_key(event, ground, edge)}
        on.pointermove={if not event.touch { attention.point_at_edge(edge) }}
        on.pointerleave={attention.point_at_edge(none)}
        on.focus={
          @tab_stop = edge
          attention.point_at_edge(edge)
        }
        on.blur={attention.point_at_edge(none)}
      />
    }
  </g>
}

// A button is wider than its bump, to suit a finger, but mustn't cover another bump. So it's kept
// inside a large square, which has a hole for each edge that it touches.
fn room_for(ground: Floor, shapes: Grid<Text>, edge: Edge) -> Text {
  start = outline.edge_start(edge, ground.height())
  holes = bump.touching(ground, edge).map(other => "{shapes.get(other)} Z")
  "M {start.x - 100.0},{start.y - 100.0} h 300 v 300 h -300 Z {holes.join(" ")}"
}

fn id_of(edge: Edge) -> HtmlName { "edge-{edge.axis.name}-{edge.lane}-{edge.at}" }

fn describe(found: Bump) -> Text {
  if pinning.pinned.has(found.owner) { return "Its creature is pinned" }
  if pinning.is_on { "Pins its creature" } else { "Pushes {found.part.push}" }
}

fn activate(ground: Floor, edge: Edge) {
  if not pinning.is_on {
    play.press(edge)
  } else if bump.at(ground, edge) is some(found) {
    pinning.toggle(found.owner)
  }
}

fn hear_key(event: KeyEvent, ground: Floor, edge: Edge) {
  if event.alt or event.ctrl or event.meta { return }
  match event.key {
    "Enter" | " " => if not event.repeat { activate(ground, edge) }
    "ArrowLeft" => Window.focus(id_of(bump.beside(ground, edge, -1, 0)))
    "ArrowRight" => Window.focus(id_of(bump.beside(ground, edge, 1, 0)))
    "ArrowUp" => Window.focus(id_of(bump.beside(ground, edge, 0, -1)))
    "ArrowDown" => Window.focus(id_of(bump.beside(ground, edge, 0, 1)))
    else => return
  }

  event.prevent_default()
}
