// What a microscope would show of a family at one frame, for the practice time-lapse.
import ./cell { Frame }
import ./experiment { CellId }
import ./lives { Life }

pub const width = 340.0
pub const height = 210.0

const frames_to_settle = 14.0
const frames_to_leave = 10.0
const frames_of_mitosis = 2
const frames_of_debris = 14

pub data Point { x: F64, y: F64 }

// A cell rounds up just before it divides, and its daughters are round at first too.
pub type Look = flat | round | dividing | dead

pub data Sprite { id: CellId, center: Point, radius: F64, degrees: F64, look: Look }

pub fn Sprite.ring_radius(self) -> F64 {
  match @look {
    :round => 13.0
    :dividing => 19.0
    else => @radius * 1.45 + 1.0
  }
}

pub fn sprites(family: [Life], frame: Frame) -> List<Sprite> {
  family.filter_map(life => Sprite {
    id: life.id,
    look: try look_of(life, frame),
    center: position(family, life, min(frame, life.outcome.frame() else frame)),
    radius: 13.0 + min(5.0, F64(frame - life.born) / 6.0),
    degrees: quirk(life.id) * 57.0 + 18.0 * (F64(frame) / 9.0 + quirk(life.id)).sin(),
  })
}

// It's none for a cell that can't be seen.
fn look_of(life: Life, frame: Frame) -> Look? {
  if frame < life.born { return none }
  match life.outcome {
    :divided(at) | :left(at) if frame >= at => none
    :died(at) if frame >= at + frames_of_debris => none
    :died(at) if frame >= at => :dead
    :divided(at) if frame >= at - frames_of_mitosis => :dividing
    _ if frame < life.born + frames_of_mitosis and not life.is_starting() => :round
    else => :flat
  }
}

// A daughter appears beside her sister, and crawls to her own part of the view.
fn position(family: [Life], life: Life, frame: Frame) -> Point {
  (time, phase) = (F64(frame), quirk(life.id))
  home = home_of(life.id)
  wandering = Point {
    x: home.x + 11.0 * (time / 6.0 + phase).sin(),
    y: home.y + 7.0 * (time / 8.0 + 2.0 * phase).cos(),
  }

  settling = (time - F64(life.born)) / frames_to_settle
  here = between(birthplace(family, life), wandering, settling)
  :left(at) = life.outcome else return here
  between(here, exit_from(home), 1.0 - (F64(at) - time) / frames_to_leave)
}

fn birthplace(family: [Life], life: Life) -> Point {
  home = home_of(life.id)
  mother = family.first_where(it => it.id == life.id.mother()) else return home
  (parting, mothers_home) = (position(family, mother, life.born), home_of(mother.id))
  step = 11.0 / (home.x - mothers_home.x).hypot(home.y - mothers_home.y)
  Point {
    x: parting.x + (home.x - mothers_home.x) * step,
    y: parting.y + (home.y - mothers_home.y) * step,
  }
}

// Each division halves the mother's part of the view, and a takes the left or the upper half.
fn home_of(id: CellId) -> Point {
  var x = width / 2.0, y = height / 2.0, across = width - 30.0, down = height - 20.0
  for side in id.path {
    direction = if side == :a { -1.0 } else { 1.0 }
    if across > down {
      across /= 2.0
      x += direction * across / 2.0
    } else {
      down /= 2.0
      y += direction * down / 2.0
    }
  }

  Point { x, y }
}

fn exit_from(home: Point) -> Point {
  Point { x: home.x, y: if home.y < height / 2.0 { -14.0 } else { height + 14.0 } }
}

fn between(from: Point, to: Point, progress: F64) -> Point {
  share = progress.clamp(0.0, 1.0)
  Point { x: from.x + (to.x - from.x) * share, y: from.y + (to.y - from.y) * share }
}

// A number that differs from cell to cell, so that they don't all move in step.
fn quirk(id: CellId) -> F64 {
  var number = F64(id.family)
  for side in id.path { number = number * 1.7 + F64(Int(side)) * 2.3 + 0.9 }
  number
}
