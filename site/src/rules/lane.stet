// A lane is the edges that one push can travel through: those across a row, from left to right, or
// those across a column, from bottom to top. The tile at position i lies between edges i and i + 1.
import json { Json }

// An edge that bends to the sea bulges left or down, toward the start of its lane. One that bends
// to the sky bulges right or up.
pub type Bend = sea | sky
pub Bend is Json

pub fn Bend.opposite(self) -> Bend {
  if self == :sea { :sky } else { :sea }
}

// Every edge is some tile's bump, except for one on the floor's rim that bends inward.
pub fn is_bump(lane: [Bend], at: Int) -> Bool {
  require 0 <= at < lane.size

  if lane[at] == :sea { at < lane.size - 1 } else { at > 0 }
}

// Returns the position of the edge that would stop a push from `at`. If no edge would, that's just
// off the end of the lane.
pub fn stop(lane: [Bend], at: Int) -> Int {
  require 0 <= at < lane.size
  claim if lane[at] == :sea { at < result <= lane.size } else { -1 <= result < at }
  claim every i in 0..lane.size {
    if at <= i < result or result < i <= at { lane[i] == lane[at] }
  }

  claim if 0 <= result < lane.size { lane[result] != lane[at] }

  if lane[at] == :sea {
    for i in at..lane.size {
      if lane[i] == :sky { return i }
    }

    lane.size
  } else {
    for i in reverse 0..at {
      if lane[i] == :sea { return i }
    }

    -1
  }
}

// The lowest and highest positions that a push from `at` would move.
pub fn reach(lane: [Bend], at: Int) -> (Int, Int) {
  end = stop(lane, at)
  if end > at { (at, end - 1) } else { (end + 1, at) }
}

// The brief's rule: a push from `at` moves the edge at `to` if that lies ahead, and no edge on the
// way is already bent in the push's direction.
pub spec fn reaches(lane: [Bend], at: Int, to: Int) -> Bool {
  if lane.get(at) == Bend.sea {
    at <= to and every i in 0..lane.size {
      if at <= i <= to { lane[i] != :sky }
    }
  } else {
    to <= at and every i in 0..lane.size {
      if to <= i <= at { lane[i] != :sea }
    }
  }
}

// The lane as a push from `at` leaves it.
pub spec fn pushed(lane: [Bend], at: Int) -> [Bend] {
  opaque

  claim result.size == lane.size

  range_list(0, lane.size).map(i => {
    if (lane.get(i) == Bend.sea) == reaches(lane, at, i) { Bend.sky } else { Bend.sea }
  })
}

pub fn push(edit lane: List<Bend>, at: Int) {
  require 0 <= at < lane.size
  claim lane.size == old lane.size
  claim every i in 0..lane.size { (lane[i] != (old lane)[i]) == reaches(old lane, at, i) }
  claim lane == pushed(old lane, at)

  // A press is never wasted, and never bends anything against itself.
  claim lane[at] != (old lane)[at]
  claim every i in 0..lane.size { lane[i] == (old lane)[i] or lane[i] == lane[at] }

  direction = lane[at].opposite()
  (first, last) = reach(lane, at)
  for i in first..=last { lane[i] = direction }
}
