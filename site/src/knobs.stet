// Finds a place on each wire for its knob, which is the button that locks its link.
import ./cards { Card, card_height }
import ./wires { Point, Wire }

// This matches route_map.css. A knob needs room for the scissors that may be drawn over it.
const knob_size = 28.0

// A wire that comes this near a knob's middle could be taken for the knob's own.
const near = 8.0

// The heights at which to try a knob, from its wire's middle: 0, 3, -3, 6, -6 and so on.
const offsets = List.filled_by(37, at => 3.0 * F64(if at % 2 == 0 { -at / 2 } else { at / 2 + 1 }))

// A knob is alone if no other wire comes near it.
pub data Knob { key link: Int, at: Point, is_alone: Bool }

// A knob overlaps no card and no other knob, so a wire that has no such place gets none.
pub fn place_knobs(wires: [Wire], cards: [Card]) -> List<Knob> {
  var knobs = List<Knob>()
  for wire in wires {
    free = spots_on(wire).filter(
      spot => knobs.all(knob => is_clear_of(spot, knob.at, knob_size, knob_size))
        and cards.all(card => is_clear_of(spot, card.at, card.width, card_height))
    )
    alone = free.first_where(
      spot => wires.all(other => other.link == wire.link or not passes_near(other, spot))
    )
    at = alone else free.first() else continue
    knobs.push(Knob { link: wire.link, at, is_alone: alone is not none })
  }

  knobs
}

fn spots_on(wire: Wire) -> List<Point> {
  heights = offsets.map(offset => wire.middle_y() + offset)
  heights.filter_map(y => Point { x: try wire.x_at(y), y })
}

// Whether a knob at `spot` misses a box of this size.
fn is_clear_of(spot: Point, middle: Point, width: F64, height: F64) -> Bool {
  (spot.x - middle.x).abs() > (knob_size + width) / 2.0
    or (spot.y - middle.y).abs() > (knob_size + height) / 2.0
}

fn passes_near(wire: Wire, spot: Point) -> Bool {
  above = wire.x_at(spot.y - near) else return false
  below = wire.x_at(spot.y + near) else return false
  min(above, below) - near < spot.x < max(above, below) + near
}
