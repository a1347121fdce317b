// The journey is the set puzzles, in the order that they're played.
import ./floor { Floor }
import ./game { Goal }
import ./puzzle { Puzzle }
import ./spread

pub const puzzles: List<Puzzle> = [
  Puzzle {
    title: "First Flight",
    note: "Press the nose of the top left fish, and watch the push travel.",
    start: drawn("""
        ^   ^   ^   ^
      <   <   <   <   <
        v   v   v   v
      <   <   <   <   <
        v   v   v   v
      <   <   <   <   <
        v   v   v   v
      """),
    goal: goal("BBBB FFFF FFFF", 1),
  },
  Puzzle {
    title: "Crosscurrent",
    note: "A nose pushes right, and a fin pushes up. See what hatches where they cross.",
    start: floor.calm(4, 3),
    goal: goal("FcFF cBcc FcFF", 2),
  },
  Puzzle {
    title: "Breakwater",
    note: "A push can start anywhere, and stops at an edge that's already bent its way.",
    start: drawn("""
        v   v   v   v   v
      <   <   <   <   <   <
        v   v   v   v   v
      <   <   <   <   >   <
        v   v   v   v   v
      <   <   <   <   <   <
        v   v   v   v   v
      """),
    goal: goal("FFcFF FcBcF FFcFF", 2),
  },
  Puzzle {
    title: "Undertow",
    note: "Beaks, wings and fan tails are bumps too. They push left or down, back to the sea.",
    start: drawn("""
        v   v   v   v
      <   <   <   <   <
        v   v   v   v
      <   <   >   <   <
        v   v   v   v
      <   <   <   <   <
        v   v   v   v
      """),
    goal: goal("FccF FccF FccF", 3),
  },
  Puzzle {
    title: "Lagoon",
    note: "Ring the fish with changelings, and post a bird at each corner.",
    start: floor.calm(5, 4),
    goal: goal("BcccB cFFFc cFFFc BcccB", 4),
  },
  Puzzle {
    title: "Rising Wind",
    note: "The creature just behind a push changes by one edge only.",
    start: floor.calm(4, 3),
    goal: goal("cBBB FcBB FFcB", 6),
  },
  Puzzle {
    title: "Manta",
    note: "Two fish have fans for tails. Put those edges to use.",
    start: drawn("""
        v   v   v   v   v   v
      <   <   <   >   <   <   <
        v   v   v   v   v   v
      <   <   <   <   <   <   <
        v   v   v   v   v   v
      <   <   <   >   <   <   <
        v   v   v   v   v   v
      <   <   <   <   <   <   <
        v   v   v   v   v   v
      """),
    goal: goal("FcBBcF cBBBBc FcBBcF FFccFF", 5),
  },
  Puzzle {
    title: "Sky and Water",
    note: "The stripes run across, but your pushes needn't.",
    start: floor.calm(5, 4),
    goal: goal("BBBBB ccccc ccccc FFFFF", 6),
  },
  Puzzle {
    title: "Sunbeam",
    note: "Look for where each push will stop before you choose where it starts.",
    start: drawn("""
        v   v   v   v   v   v
      <   >   <   <   <   <   <
        v   v   v   v   v   v
      <   <   <   <   >   <   <
        v   ^   v   v   v   v
      <   <   <   <   <   >   <
        v   v   ^   ^   v   v
      <   <   <   <   <   <   <
        v   v   v   v   ^   v
      """),
    goal: goal("BBcFFF cBBcFF FcBBcF FFcBBc", 6),
  },
  Puzzle {
    title: "Wild Geese",
    note: "Five birds fly in a V. Start with the one fish that has to stay.",
    start: drawn("""
        ^   v   v   v   v
      <   <   <   <   <   <
        v   ^   v   v   v
      <   <   <   <   <   <
        v   v   v   ^   v
      <   >   <   <   <   <
        v   v   v   v   ^
      """),
    goal: goal("ccBcc cBcBc BcFcB", 7),
  },
  Puzzle {
    title: "Kite",
    note: "A fish can have one edge bent to the sky, and still be a fish.",
    start: drawn("""
        v   v   v   v   v
      <   >   <   <   <   <
        v   v   v   ^   v
      >   <   >   <   <   <
        v   v   v   v   ^
      >   <   <   <   <   <
        v   ^   v   v   v
      <   <   <   <   >   <
        v   v   v   v   v
      >   <   <   <   <   <
        v   v   v   v   v
      """),
    goal: goal("FFcFF FcBcF cBBBc FcBcF FFcFF", 8),
  },
  Puzzle {
    title: "Lovebirds",
    note: "When an edge stops a push, another press can carry on beyond it.",
    start: drawn("""
        v   v   v   v   v
      <   <   <   >   <   <
        v   v   v   v   v
      <   <   <   <   <   <
        v   v   ^   ^   v
      <   <   <   <   <   <
        v   v   v   v   v
      <   <   >   <   <   <
        v   v   v   v   v
      <   <   <   <   <   <
        v   v   v   v   v
      """),
    goal: goal("cBcBc BBBBB cBBBc FcBcF FFcFF", 9),
  },
  Puzzle {
    title: "Sea Arch",
    note: "The two legs look alike, but they aren't built the same way.",
    start: drawn("""
        v   v   v   v   v
      <   <   <   <   <   <
        v   v   v   v   v
      >   <   <   <   <   <
        v   v   v   v   v
      >   <   <   <   <   <
        v   v   v   v   v
      >   <   <   <   <   <
        v   v   v   v   v
      """),
    goal: goal("BBBBB BcccB BcFcB BcFcB", 10),
  },
  Puzzle {
    title: "Eye of the Storm",
    note: "Everything takes wing, except for two fish in the calm.",
    start: drawn("""
        v   v   v   v   v   v
      <   <   <   >   <   <   <
        v   v   v   v   v   v
      <   <   <   <   <   <   <
        v   v   v   v   v   v
      >   <   <   <   <   <   >
        v   v   v   v   v   v
      <   >   <   <   <   <   <
        v   v   v   v   ^   ^
      <   <   <   <   <   <   <
        v   v   ^   ^   v   v
      """),
    goal: goal("BBBBBB BBccBB BcFFcB BBccBB BBBBBB", 13),
  },
  Puzzle {
    title: "The Flock",
    note: "Leave no fish behind.",
    start: floor.calm(6, 5),
    goal: goal("BBBBBB BBBBBB BBBBBB BBBBBB BBBBBB", 11),
  },
]

fn drawn(picture: Str) -> Floor { floor.parse(picture) else panic("that isn't a floor") }

fn goal(letters: Str, par: Int) -> Goal {
  Goal { target: spread.parse(letters) else panic("that isn't a spread"), par }
}
