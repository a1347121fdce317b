import ./floor { Floor }
import ./grid { Edge }

pub fn floor_of(picture: Str) -> Floor { floor.parse(picture) else panic("that isn't a floor") }

pub fn in_row(lane: Int, at: Int) -> Edge { Edge { axis: :row, lane, at } }
pub fn in_column(lane: Int, at: Int) -> Edge { Edge { axis: :column, lane, at } }
