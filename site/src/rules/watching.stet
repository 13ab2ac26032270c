// Which cells count toward the fates, and the ages at which each was watched.
import ./births { Births }
import ./cell { Frame }
import ./lives { Life }
import ./settings { Film }

// Whether a cell counts, and was watched this many frames after her birth. The claims below are
// about this, which the code never calls.
pub spec fn is_watched(life: Life, births: Births, film: Film, age: Int) -> Bool {
  life.id.path.size > 0 and births.has(life.born) and match life.outcome {
    :divided(frame) | :died(frame) => life.born + age <= frame
    :left(frame) => life.born + age < frame
    :reached_end => life.born + age <= film.last_frame
    :unfinished => false
  }
}

pub spec fn divides_at(life: Life, births: Births, age: Int) -> Bool {
  life.id.path.size > 0
    and births.has(life.born)
    and life.outcome is :divided(frame)
    and frame == life.born + age
}

pub spec fn dies_at(life: Life, births: Births, age: Int) -> Bool {
  life.id.path.size > 0
    and births.has(life.born)
    and life.outcome is :died(frame)
    and frame == life.born + age
}

// A cell that left the view or reached the end was still waiting when she was last seen.
pub type Ending = divided | died | waiting

// A cell is watched from age 0 up to and including her last age.
pub data Watch { family: Size, last_age: Frame, ending: Ending }

pub fn watches(lives: [Life], births: Births, film: Film) -> List<Watch> {
  claim result.size == lives.count(it => is_watched(it, births, film, 0))
  claim every age: Frame {
    watched_at(result, age) == lives.count(it => is_watched(it, births, film, age))
      and ending_at(result, age, :divided) == lives.count(it => divides_at(it, births, age))
      and ending_at(result, age, :died) == lives.count(it => dies_at(it, births, age))
  }

  var found = List<Watch>()
  for life in lives {
    if life.is_starting() or not births.has(life.born) { continue }
    (last_seen, ending) = match life.outcome {
      :divided(frame) => (frame, Ending.divided)
      :died(frame) => (frame, Ending.died)
      // A departure is tapped in the first frame without her.
      :left(frame) => (frame - 1, Ending.waiting)
      :reached_end => (film.last_frame, Ending.waiting)
      :unfinished => continue
    }

    found.push(Watch { family: life.id.family, last_age: last_seen - life.born, ending })
  }

  found
}

pub fn watched_at(all: [Watch], age: Int) -> Size { all.count(it => it.last_age >= age) }

pub spec fn ending_at(all: [Watch], age: Int, ending: Ending) -> Int {
  all.count(it => it.last_age == age and it.ending == ending)
}

// How many cells were watched at an age, and how many of those divided or died at just that age.
pub data Tally { age: Frame, watched: Size, divided: Size, died: Size }
  where 0 < divided + died <= watched

pub spec fn Tally.is_true_to(self, all: [Watch]) -> Bool {
  @watched == watched_at(all, @age)
    and @divided == ending_at(all, @age, :divided)
    and @died == ending_at(all, @age, :died)
}

// A tally for each age with a division or a death, youngest first.
pub fn tallies(all: [Watch]) -> List<Tally> {
  claim every later in 0..result.size {
    every earlier in 0..later { result[earlier].age < result[later].age }
  }

  claim every tally in result { tally.is_true_to(all) }
  claim every age: Frame {
    if ending_at(all, age, :divided) + ending_at(all, age, :died) > 0 {
      any tally in result { tally.age == age }
    }
  }

  by_age = all.sorted_by(it => it.last_age)
  var found = List<Tally>(), start = 0
  while start < by_age.size {
    invariant 0 <= start <= by_age.size
    invariant if 0 < start < by_age.size { by_age[start - 1].last_age < by_age[start].last_age }
    invariant every tally in found { start == by_age.size or tally.age < by_age[start].last_age }
    invariant every tally in found { tally.is_true_to(by_age) }
    invariant every i in 0..start {
      by_age[i].ending == :waiting or any tally in found { tally.age == by_age[i].last_age }
    }

    age = by_age[start].last_age
    var end = start + 1
    while end < by_age.size and by_age[end].last_age == age {
      invariant start < end <= by_age.size and every i in start..end { by_age[i].last_age == age }

      end += 1
    }

    proof counts_of_run(by_age, start, end, age)
    divided = by_age[start..end].count(it => it.ending == :divided)
    died = by_age[start..end].count(it => it.ending == :died)
    if divided + died > 0 {
      found.push(Tally { age, watched: by_age.size - start, divided, died })
    }

    start = end
  }

  found
}

// The cells of one last age stand together, with the younger before them and the older after.
proof fn counts_of_run(by_age: [Watch], start: Int, end: Int, age: Frame) {
  require 0 <= start < end <= by_age.size
  require every i, watch in by_age {
    (watch.last_age < age) == (i < start) and (watch.last_age > age) == (i >= end)
  }

  claim watched_at(by_age, age) == by_age.size - start
  claim every ending: Ending {
    ending_at(by_age, age, ending) == by_age[start..end].count(it => it.ending == ending)
  }
}
