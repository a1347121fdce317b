// Works out every shape and color in one creature's picture.
import colors { Color }
import ../rules/chart { Kind, Shape }
import ../rules/grid { Sides }
import ../rules/lane { Bend }
import ./curve { Percent, Point }
import ./inks { Ink, Inks }
import ./markings { Marking }
import ./outline { Pose }

pub data Mark { path: Text, color: Color, is_filled: Bool, opacity: F64 }
pub data Eye { center: Point, radius: F64 }
pub data Figure { outline: Text, body: Color, marks: List<Mark>, eye: Eye }

pub const pupil_radius = 3.8

pub fn at_rest(bend: Bend) -> Percent {
  if bend == :sky { 100 } else { 0 }
}

pub fn resting_pose(shape: Shape) -> Pose {
  Sides {
    left: at_rest(shape.left),
    right: at_rest(shape.right),
    top: at_rest(shape.top),
    bottom: at_rest(shape.bottom),
  }
}

pub fn of(pose: Pose, palette: Inks) -> Figure {
  mixture = Mixture(pose)
  facing = mixture.facing()
  marks = markings.all.map(marking => paint(marking, pose, facing, mixture, palette))
  Figure {
    outline: "{curve.path(outline.of(pose))} Z",
    body: mixture.color(palette, :body),
    marks,
    eye: mixture.eye(),
  }
}

fn paint(marking: Marking, pose: Pose, facing: Percent, mixture: Mixture, palette: Inks) -> Mark {
  share = match marking.driver {
    :left => pose.left
    :right => pose.right
    :top => pose.top
    :bottom => pose.bottom
    :facing => facing
  }

  strength = match marking.presence {
    :always => 100
    :facing_left => 100 - facing
    :facing_right => facing
  }

  paths = List.filled_by(
    marking.sea.size,
    i => curve.path(curve.blend(marking.sea[i], marking.sky[i], share)),
  )
  ink = match marking.brush {
    :fill(ink) | :stroke(ink) => ink
  }

  Mark {
    path: paths.join(" "),
    color: mixture.color(palette, ink),
    is_filled: marking.brush is :fill(_),
    opacity: F64(strength) / 100.0,
  }
}

// A tile whose edges are moving is partly one of the chart's shapes and partly others. The shares
// add up to 1, and at rest there's only one.
type Mixture { shares: List<(Shape, F64)> }

const shapes = Kind.all.flat_map(chart.shapes_of)

fn Mixture.new(pose: Pose) -> Mixture {
  var shares = List<(Shape, F64)>()
  for shape in shapes {
    share = nearness(pose.left, shape.left) * nearness(pose.right, shape.right)
      * nearness(pose.top, shape.top) * nearness(pose.bottom, shape.bottom)
    if share > 0.0 { shares.push((shape, share)) }
  }

  Mixture { shares }
}

fn nearness(position: Percent, bend: Bend) -> F64 {
  1.0 - F64((position - at_rest(bend)).abs()) / 100.0
}

fn Mixture.average(self, measure: fn(Shape) -> F64) -> F64 {
  var total = 0.0
  for (shape, share) in @shares { total += share * measure(shape) }
  curve.rounded(total)
}

// This is 0 for a creature that faces left, and 100 for one that faces right.
fn Mixture.facing(self) -> Percent {
  @average(shape => if faces_right(shape) { 100.0 } else { 0.0 }).to_int_clamped(0, 100)
}

fn Mixture.color(self, palette: Inks, ink: Ink) -> Color {
  var red = 0.0, green = 0.0, blue = 0.0
  for (shape, share) in @shares {
    color = palette.color(chart.kind_of(shape), ink)
    red += share * F64(color.red())
    green += share * F64(color.green())
    blue += share * F64(color.blue())
  }

  colors.rgb(channel(red), channel(green), channel(blue))
}

fn channel(level: F64) -> u8 { u8(level.round().to_int_clamped(0, 255)) }

fn Mixture.eye(self) -> Eye {
  x = @average(shape => eye_of(shape).center.x)
  y = @average(shape => eye_of(shape).center.y)
  Eye { center: Point { x, y }, radius: @average(shape => eye_of(shape).radius) }
}

// Fish face left and birds face right. A changeling turns round once it has a beak and no nose.
fn faces_right(shape: Shape) -> Bool {
  chart.kind_of(shape) == :bird or (shape.left == :sky and shape.right == :sky)
}

// The eye is set back when the front of the head is a dent.
fn eye_of(shape: Shape) -> Eye {
  (x, y, radius) = if faces_right(shape) {
    if shape.right == :sky { (135.0, 20.0, 5.0) } else { (77.0, 25.0, 6.0) }
  } else {
    if shape.left == :sea { (-15.0, 46.0, 8.0) } else { (60.0, 38.0, 7.0) }
  }

  Eye { center: Point { x, y }, radius }
}
