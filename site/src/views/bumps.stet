// The invisible buttons that lie over the floor's bumps.
import ../art/curve
import ../art/figure
import ../art/outline
import ../rules/bump
import ../rules/floor { Floor }
import ../rules/grid { Edge }
import ../state/play

pub view Bumps(ground: Floor) {
  <g class="bumps">
    for i, edge in ground.edges() key i {
      found = bump.at(ground, edge)
      <path
        class="bump"
        d={edge_path(ground, edge)}
        role="button"
        aria-label={found?.label() else "Dent in the rim"}
        aria-disabled={found is none}
        on.click={play.press(edge)}
      />
    }
  </g>
}

fn edge_path(ground: Floor, edge: Edge) -> Text {
  shape = outline.edge_curve(edge.axis, figure.at_rest(ground.get(edge)))
  curve.path(curve.moved(shape, outline.edge_start(edge, ground.height())))
}
