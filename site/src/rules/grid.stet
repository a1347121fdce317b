// A rectangle of tiles, with one value for each edge. An edge between two tiles is stored once, so
// they can't disagree about it.
import json { Json }

// Rows are counted from the top, and columns from the left.
pub data Tile { row: Int, column: Int }

// A player counts from 1.
pub fn Tile.place(self) -> Text { "row {@row + 1}, column {@column + 1}" }

pub type Axis = row | column
pub Axis is Json

// The edge at position `at` in the lane of a row or a column. See lane.stet for a lane's order.
pub data Edge { axis: Axis, lane: Int, at: Int }
pub Edge is Json

pub data Sides<T> { left: T, right: T, top: T, bottom: T }

// Says which of a tile's sides an edge is, if any, on a grid that's `height` tiles high.
pub spec fn is_side(edge: Edge, tile: Tile, height: Int) -> Sides<Bool> {
  in_row = edge.axis == :row and edge.lane == tile.row
  in_column = edge.axis == :column and edge.lane == tile.column
  Sides {
    left: in_row and edge.at == tile.column,
    right: in_row and edge.at == tile.column + 1,
    top: in_column and edge.at == height - tile.row,
    bottom: in_column and edge.at == height - tile.row - 1,
  }
}

pub type Grid<T> { rows: List<List<T>>, columns: List<List<T>> }
  claim every row in @rows { row.size == @columns.size + 1 }
  claim every column in @columns { column.size == @rows.size + 1 }

pub Grid<T: Json> is Json

// Returns none unless every lane has one more edge than it has tiles.
pub fn Grid.of<T>(take rows: List<List<T>>, take columns: List<List<T>>) -> Grid<T>? {
  if rows.any(row => row.size != columns.size + 1) { return none }
  if columns.any(column => column.size != rows.size + 1) { return none }
  Grid { rows, columns }
}

pub fn Grid.width(self) -> Size { @columns.size }
pub fn Grid.height(self) -> Size { @rows.size }

pub fn Grid.lanes(self, axis: Axis) -> [List<T>] {
  if axis == :row { @rows } else { @columns }
}

pub fn Grid.has_tile(self, tile: Tile) -> Bool {
  0 <= tile.row < @height() and 0 <= tile.column < @width()
}

pub fn Grid.has_edge(self, edge: Edge) -> Bool {
  lanes = @lanes(edge.axis)
  0 <= edge.lane < lanes.size and 0 <= edge.at < lanes[edge.lane].size
}

pub fn Grid.lane_of(self, edge: Edge) -> [T] { @lanes(edge.axis)[edge.lane] }

pub fn Grid.get<T: Copy>(self, edge: Edge) -> T { @lane_of(edge)[edge.at] }

pub fn Grid.sides<T: Copy>(self, tile: Tile) -> Sides<T> {
  require @has_tile(tile)
  claim every edge: Edge {
    side = is_side(edge, tile, @height())
    (if side.left { @has_edge(edge) and identical(result.left, @get(edge)) })
      and (if side.right { @has_edge(edge) and identical(result.right, @get(edge)) })
      and (if side.top { @has_edge(edge) and identical(result.top, @get(edge)) })
      and (if side.bottom { @has_edge(edge) and identical(result.bottom, @get(edge)) })
  }

  (row, column) = (@rows[tile.row], @columns[tile.column])
  tiles_below = @height() - 1 - tile.row
  Sides {
    left: row[tile.column],
    right: row[tile.column + 1],
    top: column[tiles_below + 1],
    bottom: column[tiles_below],
  }
}

pub fn Grid.set_lane(edit self, axis: Axis, lane: Int, take values: List<T>) {
  require 0 <= lane < @lanes(axis).size and values.size == @lanes(axis)[lane].size

  if axis == :row { @rows[lane] = values } else { @columns[lane] = values }
}

// The tiles, in reading order.
pub fn Grid.tiles(self) -> List<Tile> {
  claim every tile: Tile { result.has(tile) == @has_tile(tile) }
  claim result.size == @width() * @height()

  var tiles = List<Tile>()
  for row in 0..@height() {
    for column in 0..@width() { tiles.push(Tile { row, column }) }
  }

  tiles
}

pub fn Grid.edges(self) -> List<Edge> {
  claim every edge: Edge { result.has(edge) == @has_edge(edge) }

  var edges = List<Edge>()
  for done, axis in Axis.all {
    for lane, values in @lanes(axis) {
      for at in 0..values.size {
        invariant @lists_up_to(edges, done, lane, at)

        edges.push(Edge { axis, lane, at })
      }
    }
  }

  edges
}

spec fn Grid.lists_up_to(self, edges: [Edge], axis: Int, lane: Int, at: Int) -> Bool {
  every edge: Edge {
    is_earlier = Int(edge.axis) < axis
      or (Int(edge.axis) == axis and (edge.lane < lane or (edge.lane == lane and edge.at < at)))
    edges.has(edge) == (@has_edge(edge) and is_earlier)
  }
}

// A grid of the same size, with a value worked out for each edge.
pub fn Grid.map<T, U>(self, value_at: fn(Edge) -> U) -> Grid<U> {
  Grid { rows: @map_lanes(:row, value_at), columns: @map_lanes(:column, value_at) }
}

fn Grid.map_lanes<T, U>(self, axis: Axis, value_at: fn(Edge) -> U) -> List<List<U>> {
  lanes = @lanes(axis)
  List.filled_by(lanes.size, lane => {
    List.filled_by(lanes[lane].size, at => value_at(Edge { axis, lane, at }))
  })
}
