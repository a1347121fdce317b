// The chart, which says what creature each pattern of four edges makes.
import ./floor { Floor }
import ./grid { Sides, Tile }
import ./lane { Bend }

pub type Pattern = Sides<Bend>

pub table Kind | noun: Str    | plural: Str   | letter: Str {
  fish         | "fish"       | "fish"        | "F"
  changeling   | "changeling" | "changelings" | "c"
  bird         | "bird"       | "birds"       | "B"
}

pub fn sky_edges(pattern: Pattern) -> Int {
  Int(pattern.left) + Int(pattern.right) + Int(pattern.top) + Int(pattern.bottom)
}

pub table kind_with(sky_edges: Int) -> Kind {
  0..=1 => :fish
  2     => :changeling
  else  => :bird
}

pub fn kind_of(pattern: Pattern) -> Kind {
  // The majority of the edges decides, and a tie makes a changeling.
  spec edges = [pattern.left, pattern.right, pattern.top, pattern.bottom]
  claim (result == :fish) == (edges.count(bend => bend == :sea) >= 3)
  claim (result == :bird) == (edges.count(bend => bend == :sky) >= 3)

  kind_with(sky_edges(pattern))
}

pub fn kind_at(floor: Floor, tile: Tile) -> Kind { kind_of(floor.sides(tile)) }

// Nothing else has a say: not the tile's place, its neighbors, or the floor that it's on.
pub proof fn only_edges_decide(floor: Floor, tile: Tile, other_floor: Floor, other_tile: Tile) {
  require floor.has_tile(tile) and other_floor.has_tile(other_tile)
  require floor.sides(tile) == other_floor.sides(other_tile)
  claim kind_at(floor, tile) == kind_at(other_floor, other_tile)
}

pub fn count(floor: Floor, kind: Kind) -> Size {
  floor.tiles().count(tile => kind_at(floor, tile) == kind)
}

// The patterns that make `kind`, from the most fishlike to the most birdlike.
pub fn patterns_of(kind: Kind) -> List<Pattern> {
  var patterns = List<Pattern>()
  for left in Bend.all {
    for right in Bend.all {
      for bottom in Bend.all {
        for top in Bend.all { patterns.push(Sides { left, right, top, bottom }) }
      }
    }
  }

  patterns.filter(pattern => kind_of(pattern) == kind).sorted_by(sky_edges)
}
