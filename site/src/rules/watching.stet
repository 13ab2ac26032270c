// Which cells count toward the fates, and the ages at which each was watched.
import ./births { Births }
import ./cell { Frame }
import ./lives { Life }
import ./settings { Film }

// Whether a cell counts, and was watched this many frames after her birth. The claims below are
// about this, which the code never calls.
pub spec fn is_watched(life: Life, births: Births, film: Film, age: Int) -> Bool {
  life.id.path.size > 0 and births.has(life.born) and match life.outcome {
    :divided(frame) | :died(frame) => life.born + age <= frame
    :left(frame) => life.born + age < frame
    :reached_end => life.born + age <= film.last_frame
    :unfinished => false
  }
}

pub spec fn divides_at(life: Life, births: Births, age: Int) -> Bool {
  life.id.path.size > 0
    and births.has(life.born)
    and life.outcome is :divided(frame)
    and frame == life.born + age
}

pub spec fn dies_at(life: Life, births: Births, age: Int) -> Bool {
  life.id.path.size > 0
    and births.has(life.born)
    and life.outcome is :died(frame)
    and frame == life.born + age
}

// A cell that left the view or reached the end was still waiting when she was last seen.
pub type Ending = divided | died | waiting

// A cell is watched from age 0 up to and including her last age.
pub data Watch { family: Size, last_age: Frame, ending: Ending }

pub fn watches(lives: [Life], births: Births, film: Film) -> List<Watch> {
  claim result.size == lives.count(it => is_watched(it, births, film, 0))
  claim every age: Frame {
    watched_at(result, age) == lives.count(it => is_watched(it, births, film, age))
      and ending_at(result, age, :divided) == lives.count(it => divides_at(it, births, age))
      and ending_at(result, age, :died) == lives.count(it => dies_at(it, births, age))
  }

  var found = List<Watch>()
  for life in lives {
    if life.is_starting() or not births.has(life.born) { continue }
    (last_seen, ending) = match life.outcome {
      :divided(frame) => (frame, Ending.divided)
      :died(frame) => (frame, Ending.died)
      // A departure is tapped in the first frame without her.
      :left(frame) => (frame - 1, Ending.waiting)
      :reached_end => (film.last_frame, Ending.waiting)
      :unfinished => continue
    }

    found.push(Watch { family: life.id.family, last_age: last_seen - life.born, ending })
  }

  found
}

pub fn watched_at(all: [Watch], age: Int) -> Size { all.count(it => it.last_age >= age) }

pub spec fn ending_at(all: [Watch], age: Int, ending: Ending) -> Int {
  all.count(it => it.last_age == age and it.ending == ending)
}

// How many cells were watched at an age, and how many of those divided or died at just that age.
pub data Tally { age: Frame, watched: Size, divided: Size, died: Size }
  where 0 < divided + died <= watched

// A tally for each age with a division or a death, youngest first.
pub fn tallies(all: [Watch]) -> List<Tally> {
  claim every later in 0..result.size {
    every earlier in 0..later { result[earlier].age < result[later].age }
  }

  claim every tally in result {
    tally.watched == watched_at(all, tally.age)
      and tally.divided == ending_at(all, tally.age, :divided)
      and tally.died == ending_at(all, tally.age, :died)
  }

  claim every watch in all {
    watch.ending == :waiting or any tally in result { tally.age == watch.last_age }
  }

  by_age = all.sorted_by(it => it.last_age)
  var found = List<Tally>(), start = 0
  while start < by_age.size {
    age = by_age[start].last_age
    var end = start + 1
    while end < by_age.size and by_age[end].last_age == age { end += 1 }
    divided = by_age[start..end].count(it => it.ending == :divided)
    died = by_age[start..end].count(it => it.ending == :died)
    if divided + died > 0 {
      found.push(Tally { age, watched: by_age.size - start, divided, died })
    }

    start = end
  }

  found
}
