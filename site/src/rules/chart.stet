// The chart, which says what kind of creature each shape is.
import ./floor { Floor }
import ./grid { Sides, Tile }
import ./lane { Bend }

// One creature's four edges.
pub type Shape = Sides<Bend>

pub table Kind | noun: Str    | plural: Str   | letter: Str {
  fish         | "fish"       | "fish"        | "F"
  changeling   | "changeling" | "changelings" | "c"
  bird         | "bird"       | "birds"       | "B"
}

pub fn sky_edges(shape: Shape) -> Int {
  Int(shape.left) + Int(shape.right) + Int(shape.top) + Int(shape.bottom)
}

pub table kind_with(sky_edges: Int) -> Kind {
  0..=1 => :fish
  2     => :changeling
  else  => :bird
}

pub fn kind_of(shape: Shape) -> Kind {
  // The majority of the edges decides, and a tie makes a changeling.
  spec edges = [shape.left, shape.right, shape.top, shape.bottom]
  claim (result == :fish) == (edges.count(bend => bend == :sea) >= 3)
  claim (result == :bird) == (edges.count(bend => bend == :sky) >= 3)

  kind_with(sky_edges(shape))
}

pub fn kind_at(floor: Floor, tile: Tile) -> Kind { kind_of(floor.sides(tile)) }

// Nothing else has a say: not the tile's place, its neighbors, or the floor that it's on.
pub proof fn only_edges_decide(floor: Floor, tile: Tile, other_floor: Floor, other_tile: Tile) {
  require floor.has_tile(tile) and other_floor.has_tile(other_tile)
  require floor.sides(tile) == other_floor.sides(other_tile)
  claim kind_at(floor, tile) == kind_at(other_floor, other_tile)
}

pub fn count(floor: Floor, kind: Kind) -> Size {
  floor.tiles().count(tile => kind_at(floor, tile) == kind)
}

// The shapes that make `kind`, from the most fishlike to the most birdlike.
pub fn shapes_of(kind: Kind) -> List<Shape> {
  var shapes = List<Shape>()
  for left in Bend.all {
    for right in Bend.all {
      for bottom in Bend.all {
        for top in Bend.all { shapes.push(Sides { left, right, top, bottom }) }
      }
    }
  }

  shapes.filter(shape => kind_of(shape) == kind).sorted_by(sky_edges)
}
