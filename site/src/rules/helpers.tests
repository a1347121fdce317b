import ./floor { Floor }
import ./grid { Edge }
import ./spread { Spread }

pub fn floor_of(picture: Str) -> Floor { floor.parse(picture) else panic("that isn't a floor") }
pub fn spread_of(letters: Str) -> Spread { spread.parse(letters) else panic("that isn't a spread") }

pub fn in_row(lane: Int, at: Int) -> Edge { Edge { axis: :row, lane, at } }
pub fn in_column(lane: Int, at: Int) -> Edge { Edge { axis: :column, lane, at } }
