import ./helpers { floor_of, in_column, in_row, spread_of }

const blank = """
    v   v   v
  <   <   <   <
    v   v   v
  <   <   <   <
    v   v   v
  """

// The slow model tries every press on every whole floor, and knows nothing about lanes.
fn fewest_presses(start: Floor) -> Map<Spread, Int> {
  var fewest = Map<Spread, Int>(), seen = Set.of([start])
  var frontier: List<Floor> = [start], presses = 0
  while not frontier.is_empty() {
    var next = List<Floor>()
    for ground in frontier {
      _ = fewest.get_or_insert(spread.of(ground), presses)
      for edge in ground.edges().filter(edge => floor.is_bump(ground, edge)) {
        var pressed = ground
        floor.press(edit pressed, edge)
        if not seen.has(pressed) { next.push(pressed) }
        seen.add(pressed)
      }
    }

    frontier = next
    presses += 1
  }

  fewest
}

fn floor_from_bits(bits: u32) -> Floor {
  shape = floor_of(blank)
  edges = shape.edges()
  shape.map(edge => Bend.all[Int(bits >> (edges.find(edge) else panic("no such edge"))) % 2])
}

test "a cross takes a press in its row and one in its column" {
  expect solve(floor_of(blank), spread_of("FcF cBc")) == [in_row(1, 0), in_column(1, 0)]
}

test "a target that's already met takes no presses" {
  expect solve(floor_of(blank), spread_of("FFF FFF"))?.size == 0
}

test "for every target, the solver agrees with trying every press" {
  set_time_limit(2m)
  start = floor_from_bits(each(0, 0x1_1a21, 0x0_4412, 0x1_e35c, 0x0_b7a5))
  fewest = fewest_presses(start)
  for number in 0..729 {
    kinds = List.filled_by(6, place => Kind.all[number / 3.pow(place) % 3])
    target: Spread = [kinds[..3], kinds[3..]]
    solution = solve(start, target)
    expect solution?.size == fewest.get(target)
    if solution is some(presses) {
      var ground = copy start
      for edge in presses { floor.press(edit ground, edge) }
      expect spread.of(ground) == target
    }
  }
}
