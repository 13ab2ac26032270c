// An experiment as it's written to the browser's storage and to a file. It's flat, since JSON can
// only nest so deep, and it's read by recording it all again, so no file can break a rule.
import ./cell { Outcome, Side }
import ./experiment { CellId, Experiment }
import ./lives { Lives }
import ./round_trip { has_families, is_partly_read, is_ready_for, is_written, path_of }
import ./settings { Settings }

pub data SavedExperiment { settings: Settings, families: List<SavedFamily>, cells: List<SavedCell> }

pub data SavedFamily { number: Size, treatment: Size }
pub data SavedCell { family: Size, path: Text, outcome: Outcome, note: Text }

pub fn flatten(experiment: Experiment) -> SavedExperiment {
  claim is_written(experiment, result)

  SavedExperiment {
    settings: experiment.settings,
    families: experiment.families.map(it => SavedFamily {
      number: it.number,
      treatment: it.treatment,
    }),
    cells: Lives(experiment).all.map(life => SavedCell {
      family: life.id.family,
      path: life.id.letters(),
      outcome: life.outcome,
      note: life.note,
    }),
  }
}

// Returns none if a rule is broken, or if a cell is missing, repeated or out of place.
pub fn rebuild(saved: SavedExperiment) -> Experiment? {
  experiment = replay(saved) catch _ { return none }
  if flatten(experiment) == saved { experiment } else { none }
}

fn replay(saved: SavedExperiment) -> Experiment {
  claim every original: Experiment {
    if is_written(original, saved) { succeeds and identical(result, original) }
  }

  var experiment = Experiment(saved.settings)
  for _added, family in saved.families {
    invariant identical(experiment.settings, saved.settings)
    invariant has_families(experiment, saved.families[.._added])
    invariant every it in experiment.families { it.founder.is_blank() }

    experiment.add_family(family.number, family.treatment)
  }

  for _done, cell in saved.cells {
    invariant every original: Experiment {
      if is_written(original, saved) { is_partly_read(experiment, original, saved.cells[.._done]) }
    }

    path = cell.path.bytes.map(letter => if letter == 'a' { Side.a } else { :b })
    id = CellId { family: cell.family, path }
    prove id.path == path_of(cell.path)
    prove every original: Experiment {
      if is_written(original, saved) { is_ready_for(experiment, original, cell) }
    } by {
      round_trip.ready_for_next(experiment, original, saved, _done)
    }

    experiment.record(id, cell.outcome)
    prove every original: Experiment {
      if is_written(original, saved) { is_partly_read(experiment, original, saved.cells[.._done]) }
    }

    experiment.set_note(id, cell.note)
  }

  prove every original: Experiment {
    if is_written(original, saved) { identical(experiment, original) }
  } by {
    round_trip.wholly_read(experiment, original, saved)
  }

  experiment
}
