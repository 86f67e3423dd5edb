// The curves that stand for links in a chart.

const knob_radius = 10.0

pub data Point { x: F64, y: F64 }

// A wire runs from the child to the parent, and its knob is where it's clicked. It only runs
// downward if it closes a loop.
pub data Wire { key link: Int, points: List<Point>, knob: Point, is_downward: Bool }

// Runs a wire through `points`, with its knob clear of the earlier wires' if it can be.
pub fn lay_wire(link: Int, take points: List<Point>, earlier: [Wire]) -> Wire {
  is_downward = points[0].y < points[1].y
  if is_downward and points.size == 2 {
    // It swings aside, or it would hide the link that comes up between the same two cards.
    middle = along(points[0], points[1], 0.5)
    points.insert(1, Point { ..middle, x: middle.x + 3.0 * knob_radius })
  }

  (from, to) = (points[points.size / 2 - 1], points[points.size / 2])
  center = if points.size % 2 == 0 { 0.5 } else { 1.0 }
  spots = [center, 0.35, 0.65, 0.42, 0.58, 0.28, 0.72].map(share => along(from, to, share))
  knob = spots.first_where(spot => earlier.all(wire => are_apart(wire.knob, spot))) else spots[0]
  Wire { link, points, knob, is_downward }
}

// The wire as an SVG path, which is upright at each of its points.
pub fn Wire.path(self) -> Text {
  var path = "M{@points[0].x.to_fixed(1)} {@points[0].y.to_fixed(1)}"
  for at in 1..@points.size {
    (from, to) = (@points[at - 1], @points[at])
    waist = (from.y + to.y) / 2.0
    path.add(" C" + [from.x, waist, to.x, waist, to.x, to.y].map(it => it.to_fixed(1)).join(" "))
  }

  path
}

// A point on the curve that `path` draws between two points, where `share` goes from 0 to 1.
fn along(from: Point, to: Point, share: F64) -> Point {
  across = share * share * (3.0 - 2.0 * share)
  onward = 1.5 * share * (1.0 - share) + share * share * share
  Point { x: from.x + (to.x - from.x) * across, y: from.y + (to.y - from.y) * onward }
}

pub fn are_apart(first: Point, second: Point) -> Bool {
  max((first.x - second.x).abs(), (first.y - second.y).abs()) > 2.0 * knob_radius
}
