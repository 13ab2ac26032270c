// What there is to compare for each treatment.
import ./cell { Cell, Frame, Side, max_frame }
import ./cycles { Cycle, LeftOut, Sisters, are_sisters, has_cycle }
import ./experiment { Experiment }
import ./lives { Life, Lives, has_every_cell, is_recorded }
import ./settings { Treatment }
import ./statistics { Spread }

pub data Group {
  key treatment: Size,
  name: Text,
  cycles: List<Cycle>,
  spread: Spread?,
  sisters: List<Sisters>,
  left_out: LeftOut,
}

// Whether a tree of this treatment shows the cell dividing this many frames after its mother did.
// It reads the trees themselves, so it shares nothing with the flat list or with `cycle_frames`.
spec fn shows_cycle(
  experiment: Experiment,
  treatment: Size,
  number: Size,
  path: [Side],
  frames: Int,
) -> Bool {
  any family in experiment.families {
    family.number == number
      and family.treatment == treatment
      and path.size > 0
      and family.founder.outcome_at(path) is some(:divided(end))
      and frames == end - family.founder.birth_at(path, experiment.settings.film.first_frame)
  }
}

spec fn shows_sisters(experiment: Experiment, treatment: Size, pair: Sisters) -> Bool {
  shows_cycle(experiment, treatment, pair.mother.family, pair.mother.path + [:a], pair.a)
    and shows_cycle(experiment, treatment, pair.mother.family, pair.mother.path + [:b], pair.b)
}

// Whether a group has every cycle and every pair of sisters of its treatment, once, and no others.
spec fn Group.is_true_to(self, experiment: Experiment) -> Bool {
  @cycles.all_distinct(cycle => cycle.id)
    and @sisters.all_distinct(pair => pair.mother)
    and (every cycle: Cycle {
      @cycles.has(cycle)
        == shows_cycle(experiment, @treatment, cycle.id.family, cycle.id.path, cycle.frames)
    })
    and (every pair: Sisters {
      @sisters.has(pair) == shows_sisters(experiment, @treatment, pair)
    })
}

pub fn groups(experiment: Experiment) -> List<Group> {
  claim result.size == experiment.settings.treatments.size
  claim every i, treatment in experiment.settings.treatments {
    result[i].treatment == treatment.id
      and result[i].name == treatment.name
      and result[i].is_true_to(experiment)
  }

  experiment.settings.treatments.map(treatment => group_of(experiment, treatment))
}

fn group_of(experiment: Experiment, treatment: Treatment) -> Group {
  claim result.treatment == treatment.id and result.name == treatment.name
  claim result.is_true_to(experiment)

  lives = Lives(experiment, treatment: treatment.id).all
  complete = cycles.cycles(lives)
  prove every cycle: Cycle {
    complete.has(cycle)
      == shows_cycle(experiment, treatment.id, cycle.id.family, cycle.id.path, cycle.frames)
  }

  prove every pair: Sisters {
    are_sisters(lives, pair) == shows_sisters(experiment, treatment.id, pair)
  } by {
    pair_is_listed(lives, experiment, treatment.id, pair)
  }

  Group {
    treatment: treatment.id,
    name: treatment.name,
    cycles: complete,
    spread: statistics.spread(complete),
    sisters: cycles.sisters(lives),
    left_out: cycles.left_out(lives),
  }
}

// How many families the cycle times come from.
pub fn Group.families(self) -> Size { Set.of(@cycles.map(cycle => cycle.id.family)).size }

// What `Lives.new` claims of one treatment's list.
spec fn is_list_of(lives: [Life], experiment: Experiment, treatment: Size) -> Bool {
  has_every_cell(lives, experiment, treatment) and every life in lives {
    life.treatment == treatment and is_recorded(life, experiment)
  }
}

proof fn cycle_is_listed(
  lives: [Life],
  experiment: Experiment,
  treatment: Size,
  number: Size,
  path: [Side],
  frames: Int,
) {
  require is_list_of(lives, experiment, treatment)
  claim has_cycle(lives, number, path, frames)
    == shows_cycle(experiment, treatment, number, path, frames)
}

proof fn pair_is_listed(lives: [Life], experiment: Experiment, treatment: Size, pair: Sisters) {
  require is_list_of(lives, experiment, treatment)
  claim are_sisters(lives, pair) == shows_sisters(experiment, treatment, pair)

  mother = pair.mother
  if mother.path.size <= max_frame {
    cycle_is_listed(lives, experiment, treatment, mother.family, mother.path + [:a], pair.a)

    // The same goes for her sister.
    cycle_is_listed(lives, experiment, treatment, mother.family, mother.path + [:b], pair.b)
  } else {
    // No tree is this deep, and a lemma can't be given a path that has no limit.
    prove every family in experiment.families { family.founder.at(mother.path) is none } by {
      generations_take_frames(family.founder, experiment.settings.film.first_frame, mother.path)
    }
  }

  // A daughter's mother is always in the list, so no pair is missed for want of her.
  prove every family in experiment.families {
    family.founder.at(mother.path + [:a]) is none or family.founder.at(mother.path) is not none
  } by {
    born_at_division(family.founder, experiment.settings.film.first_frame, mother.path, :a)
  }
}

// A descendant's mother is in the tree too, and the descendant was born when she divided.
pub proof fn born_at_division(founder: Cell, first_frame: Frame, mother: [Side], side: Side) {
  claim if founder.at(mother + [side]) is not none {
    founder.outcome_at(mother) == :divided(founder.birth_at(mother + [side], first_frame))
  }
}

pub proof fn generations_take_frames(founder: Cell, born: Frame, path: [Side]) {
  claim if founder.outcome.is_after(born) and founder.at(path) is not none {
    born + path.size <= max_frame
  }

  if path.first() is some(side) and founder.outcome is :divided(frame) {
    generations_take_frames(founder.daughters[Int(side)], frame, path[1..])
  }
}
