// Where the practice viewer writes the ringed cell's name.
import ./microscope { Point, Sprite, height, width }

const letter_width = 6.7
const half_height = 5.5
const gap_to_ring = 3.0

// The frame's number is written between here and the top left corner.
const caption_end = Point { x: 70.0, y: 20.0 }

// With less room than this, the name could be taken for another cell's.
const least_room = 8.0

// More room than this is no better, so the name stays put while nothing is near it.
const ample_room = 16.0

// Degrees clockwise from the top of the ring, with the favorite first.
const bearings = [0, 180, 90, 270, 45, 315, 135, 225, 20, 340, 160, 200, 70, 290, 110, 250]

pub data Tag { middle: Point, half_width: F64, scale: F64 = 1.0 }

// The name goes against the ring, in view and away from the other cells. In a crowd that leaves no
// such place, it goes inside the ring.
pub fn place(ringed: Sprite, all: [Sprite]) -> Tag {
  others = all.filter(it => it.id != ringed.id)
  tags = bearings.map(degrees => tag_at(ringed, degrees))
  clear = tags.filter(tag => tag.is_in_view() and tag.room_among(others) >= least_room)
  clear.max_by(tag => tag.room_among(others)) else tag_inside(ringed)
}

fn half_width_of(ringed: Sprite) -> F64 { F64(ringed.id.name().size) * letter_width / 2.0 }

fn tag_inside(ringed: Sprite) -> Tag {
  half_width = half_width_of(ringed)
  scale = min(1.0, ringed.ring_radius() / half_width.hypot(half_height))
  Tag { middle: ringed.center, half_width, scale }
}

// A corner of the tag is next to the ring, or the middle of a side if the bearing is square.
fn tag_at(ringed: Sprite, degrees: Int) -> Tag {
  half_width = half_width_of(ringed)
  angle = F64(degrees).to_radians()
  reach = ringed.ring_radius() + gap_to_ring
  middle = Point {
    x: ringed.center.x + reach * angle.sin() + half_width * sign(angle.sin()),
    y: ringed.center.y - reach * angle.cos() - half_height * sign(angle.cos()),
  }

  Tag { middle, half_width }
}

fn sign(share: F64) -> F64 {
  if share.abs() < 0.001 { 0.0 } else { share / share.abs() }
}

fn Tag.is_in_view(self) -> Bool {
  @half_width <= @middle.x <= width - @half_width
    and half_height <= @middle.y <= height - half_height
    and (@middle.x - @half_width >= caption_end.x or @middle.y - half_height >= caption_end.y)
}

fn Tag.room_among(self, others: [Sprite]) -> F64 {
  var room = ample_room
  for other in others {
    across = max(0.0, (other.center.x - @middle.x).abs() - @half_width)
    down = max(0.0, (other.center.y - @middle.y).abs() - half_height)
    room = min(room, across.hypot(down) - other.ring_radius())
  }

  room
}
