// Curves that can be blended into each other, and written as SVG paths.

pub type Percent = Int where 0 <= it <= 100

pub data Point { x: F64, y: F64 }

// A chain of cubic Bézier segments: a starting point, and then three points for each segment.
pub type Curve = List<Point>

// Reads points such as "0,0 5,-2". It's for the drawings in the source, so a slip stops the build.
pub fn of(points: Str) -> Curve {
  points.words().list().map(word => parse_point(word) else panic("a point should be x,y"))
}

fn parse_point(word: Str) -> Point? {
  (x, some(y)) = word.cut(',') else return none
  Point { x: try x.to_float(), y: try y.to_float() }
}

pub fn mix(from: F64, to: F64, share: Percent) -> F64 { from + (to - from) * F64(share) / 100.0 }

pub fn blend(from: [Point], to: [Point], share: Percent) -> Curve {
  require from.size == to.size

  List.filled_by(from.size, i => Point {
    x: mix(from[i].x, to[i].x, share),
    y: mix(from[i].y, to[i].y, share),
  })
}

pub fn moved(curve: [Point], offset: Point) -> Curve {
  // The claims about neighbors' outlines rely on this moving every point alike.
  claim result.size == curve.size and every i in 0..curve.size {
    identical(result[i].x, curve[i].x + offset.x) and identical(result[i].y, curve[i].y + offset.y)
  }

  curve.map(point => Point { x: point.x + offset.x, y: point.y + offset.y })
}

pub fn path(curve: [Point]) -> Text {
  points = curve.map(point => "{rounded(point.x)},{rounded(point.y)}")
  "M {points[0]} C {points[1..].join(" ")}"
}

// A blend of whole numbers by a Percent has only two decimals, so this drops nothing but noise.
pub fn rounded(number: F64) -> F64 { (number * 100.0).round() / 100.0 }
