// Where the practice viewer writes the ringed cell's name.
import ./microscope { Point, Sprite, width }

const letter_width = 6.7
const gap_to_ring = 5.0

// The middle of the name, which goes on the side that has more room.
pub fn place(ringed: Sprite, _all: [Sprite]) -> Point {
  half_width = F64(ringed.id.name().size) * letter_width / 2.0
  side = if ringed.center.x < width / 2.0 { 1.0 } else { -1.0 }
  Point {
    ..ringed.center,
    x: ringed.center.x + side * (ringed.ring_radius() + gap_to_ring + half_width),
  }
}
