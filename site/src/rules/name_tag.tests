import ./lives { Lives }
import ./microscope
import ./practice

// Points along the top, the middle and the bottom of a name, as the style sheet sets it.
fn points_of(name: Str, tag: Tag) -> List<Point> {
  var points = List<Point>()
  for step in 0..=2 * name.size {
    x = tag.middle.x + (F64(step) - F64(name.size)) * 3.3 * tag.scale
    for down in [-5.0, 0.0, 5.0] { points.push(Point { x, y: tag.middle.y + down * tag.scale }) }
  }

  points
}

// How far the nearest of them is from a cell's ring, or from where that would be.
fn distance(points: [Point], cell: Sprite) -> F64 {
  distances = points.map(it => (it.x - cell.center.x).hypot(it.y - cell.center.y))
  (distances.min() else panic("a name has points")) - cell.ring_radius()
}

test "in every frame, each cell's name is in view, and in its ring or nearest to that" {
  family = Lives(practice.truth()).of_family(each(1..=9))
  var misplaced = List<Text>()
  for frame in 1..=120 {
    all = microscope.sprites(family, frame)
    for ringed in all.filter(it => it.look != :dead) {
      points = points_of(ringed.id.name(), place(ringed, all))
      own = distance(points, ringed)
      is_in_view =
        points.all(it => 0.0 <= it.x <= microscope.width and 0.0 <= it.y <= microscope.height)
      is_on_caption = points.any(it => it.x < 70.0 and it.y < 20.0)
      is_nearest = all.all(it => it.id == ringed.id or distance(points, it) > 2.0 * own)
      is_beside = 0.0 < own < 6.0 and is_nearest
      is_inside = points.all(it => distance([it], ringed) < 0.0)
      if not is_in_view or is_on_caption or not (is_beside or is_inside) {
        misplaced.push("{ringed.id.name()} at {frame}")
      }
    }
  }

  expect misplaced == []
}
