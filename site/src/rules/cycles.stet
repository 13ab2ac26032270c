// Cycle times, in frames, of single cells and of sisters.
import ./cell { Side }
import ./experiment { CellId }
import ./lives { Life }

// Only a cell that was seen from its birth to its division has a cycle time. A starting cell's
// birth wasn't seen.
pub fn cycle_frames(life: Life) -> Int? {
  claim (result is not none) == (life.id.path.size > 0 and life.outcome is :divided(_))
  claim if result is some(frames) { frames > 0 and life.outcome.frame() == life.born + frames }

  :divided(frame) = life.outcome else return none
  if life.is_starting() { return none }
  frame - life.born
}

pub data Cycle { id: CellId, frames: Int }

pub spec fn has_cycle(lives: [Life], family: Size, path: [Side], frames: Int) -> Bool {
  any life in lives {
    life.id.family == family and life.id.path == path and cycle_frames(life) == frames
  }
}

pub fn cycles(lives: [Life]) -> List<Cycle> {
  claim result.size == lives.count(it => it.id.path.size > 0 and it.outcome is :divided(_))
  claim every cycle in result {
    has_cycle(lives, cycle.id.family, cycle.id.path, cycle.frames)
  }

  claim every life in lives {
    if cycle_frames(life) is some(frames) { result.has(Cycle { id: life.id, frames }) }
  }

  claim if lives.all_distinct(life => life.id) { result.all_distinct(cycle => cycle.id) }

  var found = List<Cycle>()
  for life in lives {
    if cycle_frames(life) is some(frames) { found.push(Cycle { id: life.id, frames }) }
  }

  found
}

// Why the other cells have no cycle time. Each is counted once.
pub data LeftOut { starting: Size, died: Size, left: Size, reached_end: Size, unfinished: Size }

pub fn left_out(lives: [Life]) -> LeftOut {
  daughters = lives.filter(it => not it.is_starting())
  LeftOut {
    starting: lives.count(it => it.is_starting()),
    died: daughters.count(it => it.outcome is :died(_)),
    left: daughters.count(it => it.outcome is :left(_)),
    reached_end: daughters.count(it => it.outcome is :reached_end),
    unfinished: daughters.count(it => it.outcome is :unfinished),
  }
}

// The cycle times of a mother's two daughters.
pub data Sisters { mother: CellId, a: Int, b: Int }

pub fn Sisters.gap(self) -> Int { (@a - @b).abs() }

// Whether these are a mother and her own two daughters' cycle times.
pub spec fn are_sisters(lives: [Life], pair: Sisters) -> Bool {
  (any mother in lives { mother.id == pair.mother })
    and has_cycle(lives, pair.mother.family, pair.mother.path + [:a], pair.a)
    and has_cycle(lives, pair.mother.family, pair.mother.path + [:b], pair.b)
}

// Finds the pairs in which both sisters have a cycle time.
pub fn sisters(lives: [Life]) -> List<Sisters> {
  proved require lives.all_distinct(life => life.id)
  claim every pair: Sisters { result.has(pair) == are_sisters(lives, pair) }
  claim result.all_distinct(pair => pair.mother)

  frames_of = Map.of(cycles(lives), cycle => (cycle.id, cycle.frames))
  lives.filter_map(mother => Sisters {
    mother: mother.id,
    a: try frames_of.get(mother.id.daughter(:a)),
    b: try frames_of.get(mother.id.daughter(:b)),
  })
}
