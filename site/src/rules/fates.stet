// What became of each treatment's daughters, by age.
import ./births { Births }
import ./cell { Frame }
import ./experiment { Experiment }
import ./lives { Life, Lives }
import ./settings { Film, Treatment }
import ./shares { Shares, Step, all_waiting, estimate, is_estimate }
import ./watching { Watch, dies_at, divides_at, is_watched, tallies, watches }

// A curve rests on too few cells where fewer than this many are watched.
pub const enough_watched = 5

pub data Fates {
  key treatment: Size,
  name: Text,
  counted: List<Watch>,
  // The daughters that would count if they were finished.
  unfinished: Size,
  steps: List<Step>,
}

// Whether each of these cells that counts is counted once, at just the ages when she was watched,
// and each age with a division or a death has its step.
spec fn Fates.is_true_to(self, lives: [Life], births: Births, film: Film) -> Bool {
  @counted.size == lives.count(it => is_watched(it, births, film, 0))
    and (every age: Frame {
      @watched_at(age) == lives.count(it => is_watched(it, births, film, age))
    })
    and (every step in @steps {
      step.tally.watched == lives.count(it => is_watched(it, births, film, step.tally.age))
        and step.tally.divided == lives.count(it => divides_at(it, births, step.tally.age))
        and step.tally.died == lives.count(it => dies_at(it, births, step.tally.age))
    })
    and (every age: Frame {
      if lives.count(it => divides_at(it, births, age))
            + lives.count(it => dies_at(it, births, age))
          > 0 {
        any step in @steps { step.tally.age == age }
      }
    })
    and every later in 0..@steps.size {
      every earlier in 0..later { @steps[earlier].tally.age < @steps[later].tally.age }
    }
}

pub fn by_treatment(experiment: Experiment, births: Births) -> List<Fates> {
  claim result.size == experiment.settings.treatments.size
  claim every i, treatment in experiment.settings.treatments {
    result[i].treatment == treatment.id
      and result[i].name == treatment.name
      and is_estimate(result[i].steps, tallies(result[i].counted))
      and result[i].is_true_to(
        Lives(experiment, treatment: treatment.id).all,
        births,
        experiment.settings.film,
      )
  }

  experiment.settings.treatments.map(treatment => fates_of(experiment, treatment, births))
}

fn fates_of(experiment: Experiment, treatment: Treatment, births: Births) -> Fates {
  claim result.treatment == treatment.id and result.name == treatment.name
  claim is_estimate(result.steps, tallies(result.counted))
  claim result.is_true_to(
    Lives(experiment, treatment: treatment.id).all,
    births,
    experiment.settings.film,
  )

  lives = Lives(experiment, treatment: treatment.id).all
  counted = watches(lives, births, experiment.settings.film)
  Fates {
    treatment: treatment.id,
    name: treatment.name,
    unfinished: lives.count(
      it => not it.is_starting() and births.has(it.born) and it.outcome is :unfinished
    ),
    steps: estimate(tallies(counted)),
    counted,
  }
}

// How many families the counted cells come from.
pub fn Fates.families(self) -> Size { Set.of(@counted.map(it => it.family)).size }

pub fn Fates.watched_at(self, age: Frame) -> Size { watching.watched_at(@counted, age) }

// The oldest age at which at least this many cells were watched.
pub fn Fates.oldest_age(self, cells: Size) -> Frame? {
  @counted.map(it => it.last_age).sorted().get(@counted.size - cells)
}

// Whether none was left waiting, so that the shares can't change at any later age.
pub fn Fates.is_settled(self) -> Bool {
  @steps.last() is some(last) and last.tally.divided + last.tally.died == last.tally.watched
}

// This is none where the shares are unknown.
pub fn Fates.shares_at(self, age: Frame) -> Shares? {
  if @watched_at(age) == 0 and not @is_settled() { return none }
  @steps.last_where(step => step.tally.age <= age)?.shares else all_waiting
}

pub fn Fates.half_divided_by(self) -> Frame? {
  @steps.first_where(step => step.shares.divided.is_half_or_more())?.tally.age
}
