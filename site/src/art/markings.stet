// The fins, feathers and other markings that are painted on a tile. They're cut off at its outline,
// so most are drawn well past it, and one drawing suits every shape of edge.
import ./curve { Curve }
import ./inks { Ink }

// What a marking follows as it changes from its sea shape to its sky shape. That's one of the
// tile's edges, or the way that the creature faces.
pub type Driver = left | right | top | bottom | facing

pub type Presence = always | facing_left | facing_right

pub type Brush = fill(Ink) | stroke(Ink)

pub data Marking {
  brush: Brush,
  driver: Driver,
  presence: Presence = :always,
  sea: List<Curve>,
  sky: List<Curve>,
}

// These are painted in order.
pub const all: List<Marking> = [
  belly, fish_tail, fish_tail_rays, bird_tail, bird_tail_feathers, upper_limb, upper_limb_rays,
  lower_fin, lower_fin_rays, gill, side_limb, side_limb_rays, bill,
]

fn curves(lines: Str) -> List<Curve> { lines.lines().map(line => curve.of(line)) }

const belly = Marking {
  brush: :fill(:light),
  driver: :facing,
  sea: curves("-60,56 -20,72 20,78 50,66 70,58 80,56 100,56 100,130 -60,130 -60,56"),
  sky: curves("10,52 70,80 112,64 124,46 130,38 150,34 170,40 170,140 10,140 10,52"),
}

const fish_tail = Marking {
  brush: :fill(:dark),
  driver: :right,
  presence: :facing_left,
  sea: curves("66,-20 68,10 74,28 78,40 82,54 70,70 68,104 200,160 220,-60 66,-20"),
  sky: curves("66,-20 66,34 100,30 102,48 100,68 70,66 68,104 220,160 240,-60 66,-20"),
}

const fish_tail_rays = Marking {
  brush: :stroke(:light),
  driver: :right,
  presence: :facing_left,
  sea: curves("""
    80,32 80,20 82,8 87,-3
    84,32 90,20 98,11 108,5
    82,32 85,20 90,10 97,2
    80,70 85,80 92,88 102,92
    76,74 78,78 80,81 82,83
    """),
  sky: curves("""
    92,26 92,16 91,8 89,-2
    104,34 112,24 120,16 130,11
    109,44 122,38 136,33 154,31
    109,54 118,56 128,60 137,66
    102,64 108,72 112,80 115,88
    """),
}

const bird_tail = Marking {
  brush: :fill(:dark),
  driver: :left,
  presence: :facing_right,
  sea: curves("34,-12 40,24 16,30 14,50 16,68 50,66 54,110 -110,160 -110,-60 34,-12"),
  sky: curves("30,-12 40,6 48,22 48,38 46,56 56,76 54,110 -110,160 -110,-60 30,-12"),
}

const bird_tail_feathers = Marking {
  brush: :stroke(:light),
  driver: :left,
  presence: :facing_right,
  sea: curves("""
    18,28 14,22 9,16 4,10
    9,42 0,38 -8,35 -18,34
    7,54 -4,55 -14,58 -26,63
    15,67 8,73 2,78 -4,84
    """),
  sky: curves("""
    39,18 36,12 30,7 23,3
    38,46 32,60 25,77 12,91
    38,46 34,62 29,78 21,91
    36,66 35,74 34,84 33,92
    """),
}

// A dorsal fin, or a raised wing.
const upper_limb = Marking {
  brush: :fill(:dark),
  driver: :top,
  sea: curves("-12,18 8,8 30,10 54,24 60,-10 40,-40 20,-40 0,-40 -20,-10 -12,18"),
  sky: curves("48,5 62,16 82,18 97,8 100,-20 80,-50 50,-50 20,-50 36,-10 48,5"),
}

const upper_limb_rays = Marking {
  brush: :stroke(:light),
  driver: :top,
  sea: curves("""
    6,9 7,6 8,3 11,-1
    19,8 20,5 21,2 23,-2
    31,10 32,7 33,4 35,0
    """),
  sky: curves("""
    61,8 58,3 55,-3 51,-9
    72,10 67,-4 57,-16 45,-25
    84,9 81,-6 71,-20 57,-28
    """),
}

// This slides away when the bottom edge is a dent.
const lower_fin = Marking {
  brush: :fill(:dark),
  driver: :bottom,
  sea: curves("36,94 48,86 62,84 74,92 90,110 90,140 70,140 50,140 36,120 36,94"),
  sky: curves("36,114 48,106 62,104 74,112 90,130 90,160 70,160 50,160 36,140 36,114"),
}

const lower_fin_rays = Marking {
  brush: :stroke(:light),
  driver: :bottom,
  sea: curves("""
    49,94 53,103 59,112 67,119
    61,92 61,98 63,105 67,111
    """),
  sky: curves("""
    49,114 53,123 59,132 67,139
    61,112 61,118 63,125 67,131
    """),
}

const gill = Marking {
  brush: :stroke(:dark),
  driver: :left,
  presence: :facing_left,
  sea: curves("""
    0,28 12,40 13,60 3,74
    19,24 24,26 24,32 19,34
    30,28 35,30 35,36 30,38
    """),
  sky: curves("""
    24,72 29,74 32,79 32,86
    19,24 24,26 24,32 19,34
    20,26 25,28 25,34 20,36
    """),
}

// A fish's side fin, or a bird's folded wing.
const side_limb = Marking {
  brush: :fill(:dark),
  driver: :facing,
  sea: curves("24,54 34,46 48,44 60,47 56,50 54,53 55,57 46,62 34,61 24,54"),
  sky: curves("58,33 78,28 102,28 112,44 112,48 110,51 106,53 90,60 72,50 58,33"),
}

const side_limb_rays = Marking {
  brush: :stroke(:light),
  driver: :facing,
  sea: curves("""
    32,53 38,50 45,49 51,50
    35,56 39,56 43,56 48,55
    """),
  sky: curves("""
    72,36 82,34 94,36 103,42
    80,44 88,47 95,49 102,48
    """),
}

const bill = Marking {
  brush: :fill(:beak),
  driver: :right,
  presence: :facing_right,
  sea: curves("96,22 86,30 77,44 76,56 76,68 84,80 96,88 120,80 120,30 96,22"),
  sky: curves("153,16 150,22 148,26 148,30 147,34 148,38 150,44 180,50 180,10 153,16"),
}
