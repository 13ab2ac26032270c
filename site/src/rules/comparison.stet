// What there is to compare for each treatment.
import ./cycles { Cycle, LeftOut, Sisters }
import ./experiment { Experiment }
import ./lives { Lives }
import ./statistics { Spread }

pub data Group {
  key treatment: Size,
  name: Text,
  cycles: List<Cycle>,
  spread: Spread?,
  sisters: List<Sisters>,
  left_out: LeftOut,
}

pub fn groups(experiment: Experiment) -> List<Group> {
  experiment.settings.treatments.map(treatment => {
    lives = Lives(experiment, treatment: treatment.id).all
    complete = cycles.cycles(lives)
    Group {
      treatment: treatment.id,
      name: treatment.name,
      cycles: complete,
      spread: statistics.spread(complete),
      sisters: cycles.sisters(lives),
      left_out: cycles.left_out(lives),
    }
  })
}

// How many families the cycle times come from.
pub fn Group.families(self) -> Size { Set.of(@cycles.map(cycle => cycle.id.family)).size }

// How much longer this group's median is than another's, as a percentage.
pub fn Group.percent_longer_than(self, other: Group) -> F64? {
  ((try @spread).median / (try other.spread).median - 1.0) * 100.0
}
