// Ways to measure what has been drawn.
import ./curve { Curve, Point }

// The points that an SVG path names.
pub fn points_of(path: Str) -> Curve {
  curve.of(path.words().list().filter(word => word.has(',')).join(" "))
}

// Reads a transform such as "translate(120 96)".
pub fn offset_of(transform: Str) -> Point {
  numbers = transform.strip_prefix("translate(")?.strip_suffix(")") else panic("not a translation")
  curve.of(numbers.replace(" ", ","))[0]
}

// The outline as a closed chain of short straight lines.
pub fn flattened(outline: Curve) -> List<Point> {
  var points: List<Point> = [outline[0]]
  for start in 0..outline.size - 1 by 3 {
    [a, b, c, d] = outline[start..start + 4] else panic("a segment has four points")
    for percent in 20..100 by 20 {
      inner = curve.blend([a, b, c], [b, c, d], percent)
      tangent = curve.blend(inner[..2], inner[1..], percent)
      points.extend(curve.blend(tangent[..1], tangent[1..], percent))
    }

    points.push(d)
  }

  points
}

// A ray from a point inside a closed chain of lines crosses an odd number of them.
pub fn encloses(chain: [Point], point: Point) -> Bool {
  var is_inside = false
  for i in 1..chain.size {
    (a, b) = (chain[i - 1], chain[i])
    if (a.y > point.y) == (b.y > point.y) { continue }
    if point.x < a.x + (b.x - a.x) * (point.y - a.y) / (b.y - a.y) { is_inside = not is_inside }
  }

  is_inside
}
