// How many cells are living at a frame, and the events that account for them.
import ./cell { Frame }
import ./experiment { Experiment }
import ./lives { Lives, living_at }

pub data Census { starting: Size, divisions: Size, deaths: Size, departures: Size, living: Size }

// The living cells are counted one by one, so it takes a proof that the sum comes out.
pub fn census(lives: Lives, frame: Frame) -> Census {
  claim result.living == result.starting + result.divisions - result.deaths - result.departures

  // A sum of zeros would come out too, and so would one with the deaths and departures swapped.
  claim result.divisions == lives.all.count(it => it.outcome is :divided(at) and at <= frame)
  claim result.deaths == lives.all.count(it => it.outcome is :died(at) and at <= frame)
  claim result.departures == lives.all.count(it => it.outcome is :left(at) and at <= frame)

  Census {
    starting: lives.all.count(it => it.has_started_by(frame)),
    divisions: lives.all.count(it => it.has_divided_by(frame)),
    deaths: lives.all.count(it => it.has_died_by(frame)),
    departures: lives.all.count(it => it.has_left_by(frame)),
    living: lives.all.count(it => it.is_living_at(frame)),
  }
}

// The other two terms are what the trees show, for the whole experiment or for one treatment.
pub proof fn census_agrees_with_trees(experiment: Experiment, treatment: Size?, frame: Frame) {
  require frame >= experiment.settings.film.first_frame

  claim if Lives(experiment, treatment: treatment) returns lives {
    census(lives, frame).starting == experiment.families.count(it => it.is_in(treatment))
      and census(lives, frame).living == experiment.families.sum(it => if it.is_in(treatment) {
        living_at(it.founder, frame)
      } else {
        0
      })
  }
}

// From this frame until the next step, this many cells are living.
pub data Step { frame: Frame, living: Int }

// The living count through the whole time-lapse. It's one pass over the events, since a census of
// every frame would be slow.
pub fn growth(lives: Lives) -> List<Step> {
  var changes = Map<Frame, Int>()
  for life in lives.all {
    changes.get_or_insert(life.born, 0) += 1
    if life.outcome.frame() is some(frame) { changes.get_or_insert(frame, 0) -= 1 }
  }

  var steps = List<Step>(), living = 0
  for frame in changes.keys().sorted() {
    living += changes[frame]
    steps.push(Step { frame, living })
  }

  steps
}

// The last frame whose count can't change as the unfinished cells are followed, if there are any.
pub fn settled_until(lives: Lives) -> Frame? {
  lives.all.filter(it => it.outcome is :unfinished).map(it => it.born).min()
}
