// What's drawn over the floor to help the player, and takes no presses.
import ../art/figure
import ../art/outline
import ../rules/bump { Part }
import ../rules/floor { Floor }
import ../rules/grid { Edge }

// Shows which edges a press would move, and the one that would stop it.
pub view Forecast(ground: Floor, pressed: Edge) {
  <g class="forecast" aria-hidden="true">
    for i, edge in floor.moved_by(ground, pressed) key i {
      <g class="moves">
        <Glow ground={ground} edge={edge}/>
        <Sign ground={ground} edge={edge} symbol={arrow}/>
      </g>
    }
    if floor.stopped_by(ground, pressed) is some(edge) {
      <g class="stops">
        <Glow ground={ground} edge={edge}/>
        <Sign ground={ground} edge={edge} symbol={bar}/>
      </g>
    }
  </g>
}

pub view Hint(ground: Floor, edge: Edge) {
  <g class="hint" aria-hidden="true">
    <Glow ground={ground} edge={edge}/>
    <Sign ground={ground} edge={edge} symbol={arrow} is_ringed={true}/>
  </g>
}

const arrow = "M -4.5 0 H 4.5 M 0.5 -4 L 4.5 0 L 0.5 4"
const bar = "M 0 -5 V 5"

view Glow(ground: Floor, edge: Edge) {
  live path = outline.edge_path(edge, figure.at_rest(ground.get(edge)), ground.height())

  <path class="halo" d={@path}/>
  <path class="glow" d={@path}/>
}

// A small disk at the tip of a bump, turned the way that a press there would go.
view Sign(ground: Floor, edge: Edge, symbol: Str, is_ringed: Bool = false) {
  live start = outline.edge_start(edge, ground.height())
  live tip = tip_of(bump.part_for(edge.axis, ground.get(edge)))

  <g
    class="sign"
    transform="translate({@start.x + @tip.x} {@start.y + @tip.y}) rotate({@tip.degrees})"
  >
    if is_ringed { <circle class="ring" r="16"/> }
    <circle class="disk" r="9"/>
    <path d={symbol}/>
  </g>
}

data Tip { x: F64, y: F64, degrees: Int }

table tip_of(part: Part) -> Tip {
  :nose => Tip { x: -38.0, y: 55.0, degrees: 0 }
  :fin  => Tip { x: 72.0, y: 27.0, degrees: -90 }
  :beak => Tip { x: 42.0, y: 32.0, degrees: 180 }
  :wing => Tip { x: 52.0, y: -31.0, degrees: 90 }
}
