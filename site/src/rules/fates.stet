// What became of each treatment's daughters, by age.
import ./births { Births }
import ./cell { Frame }
import ./experiment { Experiment }
import ./lives { Lives }
import ./settings { Treatment }
import ./shares { Shares, Step, all_waiting, estimate }
import ./watching { Watch, tallies, watches }

// A curve rests on too few cells where fewer than this many are watched.
pub const enough_watched = 5

pub data Fates {
  key treatment: Size,
  name: Text,
  counted: List<Watch>,
  // The daughters that would count if they were finished.
  unfinished: Size,
  steps: List<Step>,
}

pub fn by_treatment(experiment: Experiment, births: Births) -> List<Fates> {
  experiment.settings.treatments.map(treatment => fates_of(experiment, treatment, births))
}

fn fates_of(experiment: Experiment, treatment: Treatment, births: Births) -> Fates {
  lives = Lives(experiment, treatment: treatment.id).all
  counted = watches(lives, births, experiment.settings.film)
  Fates {
    treatment: treatment.id,
    name: treatment.name,
    unfinished: lives.count(
      it => not it.is_starting() and births.has(it.born) and it.outcome is :unfinished
    ),
    steps: estimate(tallies(counted)),
    counted,
  }
}

// How many families the counted cells come from.
pub fn Fates.families(self) -> Size { Set.of(@counted.map(it => it.family)).size }

pub fn Fates.watched_at(self, age: Frame) -> Size { watching.watched_at(@counted, age) }

// The oldest age at which at least this many cells were watched.
pub fn Fates.oldest_age(self, cells: Size) -> Frame? {
  @counted.map(it => it.last_age).sorted().get(@counted.size - cells)
}

// Whether none was left waiting, so that the shares can't change at any later age.
pub fn Fates.is_settled(self) -> Bool {
  @steps.last() is some(last) and last.tally.divided + last.tally.died == last.tally.watched
}

// This is none where the shares are unknown.
pub fn Fates.shares_at(self, age: Frame) -> Shares? {
  if @watched_at(age) == 0 and not @is_settled() { return none }
  @steps.last_where(step => step.tally.age <= age)?.shares else all_waiting
}

pub fn Fates.half_divided_by(self) -> Frame? {
  @steps.first_where(step => step.shares.divided.is_half_or_more())?.tally.age
}

// How much longer half of these cells took to divide than half of the others, as a percentage.
pub fn Fates.percent_longer_than(self, other: Fates) -> F64? {
  (F64(try @half_divided_by()) / F64(try other.half_divided_by()) - 1.0) * 100.0
}
