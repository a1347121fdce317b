// A creature's outline. There are only four curves, and each is both one creature's bump and its
// neighbor's dent: a fish's nose is the fork of the next fish's tail.
import ../rules/chart { Shape }
import ../rules/grid { Axis, Edge, Grid, Sides, Tile }
import ./curve { Curve, Percent, Point }

pub const tile_width = 120.0
pub const tile_height = 96.0

// No bump sticks out of its tile by more than this.
pub const margin = Point { x: 54.0, y: 42.0 }

// These run down a tile's side, from its top corner.
const nose = curve.of("""
  0,0  -2,6 -5,12 -9,17  -22,25 -34,38 -40,54  -39,57 -36,59 -33,60
  -35,61 -36,63 -36,65  -29,80 -15,92 0,96
  """)
const beak = curve.of("""
  0,0  5,0 10,1 14,3  23,7 29,14 31,22  37,24 43,27 48,32
  42,35 35,37 29,38  24,54 26,80 0,96
  """)

// These run along a tile's top or bottom, from its left corner.
const fin = curve.of("""
  0,0  12,-7 28,-8 40,-3  46,12 56,26 76,31  73,23 71,14 72,6
  73,-2 78,-8 86,-12  95,-4 107,0 120,0
  """)
const wing = curve.of("""
  0,0  14,-4 32,2 50,5  49,0 47,-5 47,-11  41,-17 38,-26 38,-35
  70,-35 89,-18 95,8  103,7 109,0 120,0
  """)

// How far each of a tile's edges has gone from the sea to the sky. It's 0 or 100 for an edge at
// rest, and in between while a push passes.
pub type Pose = Sides<Percent>

// Each of the four curves has this many points after its first.
const span = 15

spec fn top_left() -> Point { Point { x: 0.0, y: 0.0 } }
spec fn top_right() -> Point { Point { x: tile_width, y: 0.0 } }
spec fn bottom_left() -> Point { Point { x: 0.0, y: tile_height } }
spec fn bottom_right() -> Point { Point { x: tile_width, y: tile_height } }

spec fn runs(side: [Point], from: Point, to: Point) -> Bool {
  side.size == span + 1 and identical(side[0], from) and identical(side[span], to)
}

pub fn edge_curve(axis: Axis, position: Percent) -> Curve {
  // However far it has moved, an edge runs from one corner of its tile to the next.
  claim result.size == span + 1
  claim identical(result[0], Point { x: 0.0, y: 0.0 })
  claim if axis == :row { identical(result[span], Point { x: 0.0, y: tile_height }) }
  claim if axis == :column { identical(result[span], Point { x: tile_width, y: 0.0 }) }

  match axis {
    :row => curve.blend(nose, beak, position)
    :column => curve.blend(fin, wing, position)
  }
}

// The four curves round a tile, measured from its top left corner.
pub fn sides(pose: Pose) -> Sides<Curve> {
  claim runs(result.left, top_left(), bottom_left())
    and runs(result.right, top_right(), bottom_right())
  claim runs(result.top, top_left(), top_right())
    and runs(result.bottom, bottom_left(), bottom_right())

  Sides {
    left: edge_curve(:row, pose.left),
    right: one_tile_right(edge_curve(:row, pose.right)),
    top: edge_curve(:column, pose.top),
    bottom: one_tile_down(edge_curve(:column, pose.bottom)),
  }
}

fn one_tile_right(side: Curve) -> Curve {
  claim if runs(side, top_left(), bottom_left()) { runs(result, top_right(), bottom_right()) }

  curve.moved(side, Point { x: tile_width, y: 0.0 })
}

fn one_tile_down(side: Curve) -> Curve {
  claim if runs(side, top_left(), top_right()) { runs(result, bottom_left(), bottom_right()) }

  curve.moved(side, Point { x: 0.0, y: tile_height })
}

// Neighbors are bounded by the very same curve, however far each edge on the floor has moved.
pub proof fn neighbors_share_a_side(relief: Grid<Percent>, tile: Tile, neighbor: Tile) {
  require relief.has_tile(tile) and relief.has_tile(neighbor)

  spec own = sides(relief.sides(tile))
  spec theirs = sides(relief.sides(neighbor))
  claim if neighbor.row == tile.row and neighbor.column == tile.column + 1 {
    identical(own.right, one_tile_right(theirs.left))
  }

  claim if neighbor.column == tile.column and neighbor.row == tile.row + 1 {
    identical(own.bottom, one_tile_down(theirs.top))
  }
}

// The whole outline, clockwise from the top left corner.
pub fn of(pose: Pose) -> Curve {
  // It's the four sides and nothing else, and each starts where the one before it ends.
  claim result.size == 4 * span + 1
  claim every i in 0..=span {
    identical(result[i], sides(pose).top[i])
      and identical(result[span + i], sides(pose).right[i])
      and identical(result[3 * span - i], sides(pose).bottom[i])
      and identical(result[4 * span - i], sides(pose).left[i])
  }

  Sides { left, right, top, bottom } = sides(pose)
  top + right[1..] + bottom.reversed()[1..] + left.reversed()[1..]
}

// The outlines that are drawn for two neighbors pass through the same points between them, in
// opposite directions.
pub proof fn neighbors_share_an_outline(relief: Grid<Percent>, tile: Tile, neighbor: Tile, i: Int) {
  require relief.has_tile(tile) and relief.has_tile(neighbor) and 0 <= i <= span

  spec own = of(relief.sides(tile))
  spec theirs = of(relief.sides(neighbor))
  claim if neighbor.row == tile.row and neighbor.column == tile.column + 1 {
    identical(own[span + i], one_tile_right(theirs)[4 * span - i])
  }

  claim if neighbor.column == tile.column and neighbor.row == tile.row + 1 {
    identical(own[3 * span - i], one_tile_down(theirs)[i])
  }

  neighbors_share_a_side(relief, tile, neighbor)
}

pub fn corner(tile: Tile) -> Point {
  Point { x: F64(tile.column) * tile_width, y: F64(tile.row) * tile_height }
}

// The middle of a creature's body, which shifts the way that its edges bend.
pub fn middle(tile: Tile, shape: Shape) -> Point {
  rightward = F64(Int(shape.left) + Int(shape.right))
  upward = F64(Int(shape.top) + Int(shape.bottom))
  Point { x: corner(tile).x + 42.0 + 21.0 * rightward, y: corner(tile).y + 54.0 - 6.0 * upward }
}

// A place on a creature's body that's clear of its eye, and of a token at its middle.
pub fn pin_place(tile: Tile, shape: Shape) -> Point {
  (right, down) = match (shape.left, shape.right) {
    (_, :sky) => (32.0, 4.0)
    (:sea, :sea) => (-24.0, -16.0)
    (:sky, :sea) => (-26.0, 4.0)
  }

  Point { x: middle(tile, shape).x + right, y: middle(tile, shape).y + down }
}

// Where an edge's curve begins on a floor that's `height` tiles high.
pub fn edge_start(edge: Edge, height: Int) -> Point {
  match edge.axis {
    :row => corner(Tile { row: edge.lane, column: edge.at })
    :column => corner(Tile { row: height - edge.at, column: edge.lane })
  }
}

// An edge as an SVG path, in its place on such a floor.
pub fn edge_path(edge: Edge, position: Percent, height: Int) -> Text {
  curve.path(curve.moved(edge_curve(edge.axis, position), edge_start(edge, height)))
}

// A creature's outline as an SVG path, in its place on the floor.
pub fn tile_path(tile: Tile, pose: Pose) -> Text {
  "{curve.path(curve.moved(of(pose), corner(tile)))} Z"
}

// An SVG viewBox that holds a floor of this many tiles, with every bump on its rim.
pub fn view_box(columns: Int, rows: Int) -> Text {
  far = corner(Tile { row: rows, column: columns })
  "{-margin.x} {-margin.y} {far.x + 2.0 * margin.x} {far.y + 2.0 * margin.y}"
}
