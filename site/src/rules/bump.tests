import ../art/curve { Point }
import ../art/outline

fn ends_of(ground: Floor, edge: Edge) -> List<Point> {
  drawn = curve.moved(outline.edge_curve(edge.axis, 0), outline.edge_start(edge, ground.height()))
  [drawn[0], drawn[drawn.size - 1]]
}

test "an edge touches just those that are drawn from one of its corners" {
  ground = floor.calm(4, 3)
  for edge in ground.edges() {
    expected = ground.edges().filter(other => {
      other != edge and ends_of(ground, other).any(end => ends_of(ground, edge).has(end))
    })

    found = touching(ground, edge)
    expect Set.of(found) == Set.of(expected) and found.size == expected.size
  }
}
