// The curves that stand for links in a chart.

const swing = 30.0

pub data Point { x: F64, y: F64 }

// A wire runs from the child to the parent, by points that are equally far apart in height. It only
// runs downward if it closes a loop.
pub data Wire { key link: Int, points: List<Point>, is_downward: Bool }

pub fn lay_wire(link: Int, take points: List<Point>) -> Wire {
  is_downward = points[0].y < points[1].y
  if is_downward and points.size == 2 {
    // It swings aside, or it would hide the link that comes up between the same two cards.
    (from, to) = (points[0], points[1])
    points.insert(1, Point { x: (from.x + to.x) / 2.0 + swing, y: (from.y + to.y) / 2.0 })
  }

  Wire { link, points, is_downward }
}

// The wire as an SVG path, which is upright at each of its points.
pub fn Wire.path(self) -> Text {
  var path = "M{@points[0].x.to_fixed(1)} {@points[0].y.to_fixed(1)}"
  for at in 1..@points.size {
    (from, to) = (@points[at - 1], @points[at])
    waist = (from.y + to.y) / 2.0
    path.add(" C" + [from.x, waist, to.x, waist, to.x, to.y].map(it => it.to_fixed(1)).join(" "))
  }

  path
}

pub fn Wire.middle_y(self) -> F64 { (@points[0].y + @points[@points.size - 1].y) / 2.0 }

// Where `path` passes the height `y`, if that's between the wire's ends.
pub fn Wire.x_at(self, y: F64) -> F64? {
  curves = (y - @points[0].y) / (@points[1].y - @points[0].y)
  if not (0.0 < curves < F64(@points.size - 1)) { return none }
  at = try curves.floor().to_int()

  // At `t`, a curve has gone 1.5t(1 - t) + t³ of its height. This solves that for `t`.
  t = 0.5 + ((4.0 * (curves - F64(at)) - 2.0).asinh() / 3.0).sinh()
  @points[at].x + (@points[at + 1].x - @points[at].x) * t * t * (3.0 - 2.0 * t)
}
