// The boxes that stand for pages in a chart.
import ./wires { Point }

// This matches route_map.css.
pub const card_height = 28.0

const widest_card = 220.0

// A card's position is that of its middle.
pub data Card { key page: Int, at: Point, width: F64 }

// This is an estimate, in which Chinese, Japanese and Korean characters are twice as wide.
pub fn card_width(name: Str) -> F64 {
  var width = 28.0
  for char in name.chars {
    width += if char >= '\u{2e80}' { 14.0 } else { 7.0 }
  }

  min(width, widest_card)
}
