// The floor as it's seen, which trails behind the floor as it's played. It keeps no queue of
// animations: each edge just heads for its place, so a press or an undo can come at any moment.
import ../rules/floor { Floor }
import ../rules/grid { Edge, Grid }
import ./curve { Percent }
import ./figure { at_rest }

pub type Relief = Grid<Percent>

// An edge gives way once the one that's pushing it has no more than this far to go.
const handover = 60

pub fn of(ground: Floor) -> Relief {
  claim result.width() == ground.width() and result.height() == ground.height()
  claim every edge: Edge {
    if ground.has_edge(edge) {
      result.get(edge) == if ground.get(edge) == :sky { 100 } else { 0 }
    }
  }

  ground.map(edge => at_rest(ground.get(edge)))
}

// Moves each edge that's free to move up to `stride` closer to its place on `ground`.
pub fn advanced(shown: Relief, ground: Floor, stride: Percent) -> Relief {
  ground.map(edge => {
    position = shown.get(edge)
    if is_waiting(shown, ground, edge) { return position }
    toward(position, at_rest(ground.get(edge)), stride)
  })
}

fn toward(from: Percent, to: Percent, stride: Percent) -> Percent {
  claim (result - to).abs() == max(0, (from - to).abs() - stride)

  if from < to { min(from + stride, to) } else { max(from - stride, to) }
}

fn is_waiting(shown: Relief, ground: Floor, edge: Edge) -> Bool {
  bend = ground.get(edge)
  behind = Edge { ..edge, at: if bend == :sky { edge.at - 1 } else { edge.at + 1 } }
  ground.has_edge(behind)
    and ground.get(behind) == bend
    and (shown.get(behind) - at_rest(bend)).abs() > handover
}

// Softens the start and the end of every edge's move.
pub fn eased(shown: Relief) -> Relief { shown.map(edge => ease(shown.get(edge))) }

fn ease(linear: Percent) -> Percent { linear * linear * (300 - 2 * linear) / 10_000 }
