// Makes schools and puzzles from a seed. The same seed always gives the same one.
import json { Json }
import random { Rng }
import ./floor { Floor }
import ./game { Goal }
import ./grid { Edge }
import ./lane { Bend }
import ./puzzle { Puzzle }
import ./route { leads_to }
import ./solver
import ./spread

pub table Depth | title: Str     | width: Size | height: Size | least_par: Int {
  shallows      | "The Shallows" | 4           | 3            | 4
  reef          | "The Reef"     | 5           | 4            | 7
  deep          | "The Deep"     | 6           | 5            | 10
}

pub Depth is Json

pub fn puzzle_in(depth: Depth, seed: Int) -> Puzzle {
  // Whatever the seed, the puzzle is hard enough, can be won in par, and can't be won in fewer.
  claim result.goal is some(goal) and goal.par >= depth.least_par
  claim result.goal is some(goal) and any best: List<Edge> {
    leads_to(result.start, best, goal.target) and best.size == goal.par
  }

  claim result.goal is some(goal) and every rival: List<Edge> {
    if leads_to(result.start, rival, goal.target) { rival.size >= goal.par }
  }

  var rng = random.new(seed)
  loop {
    start = school(depth.width, depth.height, edit rng)

    // The target comes from real presses, so it can be reached, though perhaps by a shorter way.
    target = spread.of(scrambled(start, depth.least_par + 3, edit rng))
    par = (solver.solve(start, target) else panic("some presses led to this target")).size
    if par >= depth.least_par {
      note = "This school was made just for you. Can you match it in {par} presses?"
      return Puzzle { title: depth.title, note, start, goal: Goal { target, par } }
    }
  }
}

pub fn free_play(seed: Int) -> Puzzle {
  var rng = random.new(seed)
  free_play_on(school(7, 5, edit rng))
}

pub fn free_play_on(take start: Floor) -> Puzzle {
  note = "There's no target here. Push until you like what you see, and then save it."
  Puzzle { title: "Your Own Pattern", note, start, goal: none }
}

// Bends a few edges to the sky, wherever that leaves every creature a fish.
fn school(width: Size, height: Size, edit rng: Rng) -> Floor {
  var ground = floor.calm(width, height)
  all_fish = spread.of(ground)
  for chosen in rng.sample(ground.edges(), width * height / 3) {
    stirred = ground.map(edge => if edge == chosen { Bend.sky } else { ground.get(edge) })
    if spread.matches(stirred, all_fish) { ground = stirred }
  }

  ground
}

fn scrambled(start: Floor, presses: Int, edit rng: Rng) -> Floor {
  var ground = start
  for _ in 0..presses {
    bumps = ground.edges().filter(edge => floor.is_bump(ground, edge))
    floor.press(edit ground, rng.choice(bumps) else panic("every inner edge is a bump"))
  }

  ground
}
