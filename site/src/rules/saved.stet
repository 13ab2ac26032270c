// An experiment as it's written to the browser's storage and to a file. It's flat, since JSON can
// only nest so deep, and it's read by recording it all again, so no file can break a rule.
import ./cell { Outcome, Side }
import ./experiment { CellId, Experiment }
import ./lives { Lives }
import ./settings { Settings }

pub data SavedExperiment { settings: Settings, families: List<SavedFamily>, cells: List<SavedCell> }

pub data SavedFamily { number: Size, treatment: Size }
pub data SavedCell { family: Size, path: Text, outcome: Outcome, note: Text }

pub fn flatten(experiment: Experiment) -> SavedExperiment {
  SavedExperiment {
    settings: experiment.settings,
    families: experiment.families.map(it => SavedFamily {
      number: it.number,
      treatment: it.treatment,
    }),
    cells: Lives(experiment).all.map(life => SavedCell {
      family: life.id.family,
      path: life.id.letters(),
      outcome: life.outcome,
      note: life.note,
    }),
  }
}

// Returns none if a rule is broken, or if a cell is missing, repeated or out of place.
pub fn rebuild(saved: SavedExperiment) -> Experiment? {
  experiment = replay(saved) catch _ { return none }
  if flatten(experiment) == saved { experiment } else { none }
}

fn replay(saved: SavedExperiment) -> Experiment {
  var experiment = Experiment(saved.settings)
  for family in saved.families { experiment.add_family(family.number, family.treatment) }
  for cell in saved.cells {
    path = cell.path.bytes.map(letter => if letter == 'a' { Side.a } else { :b })
    id = CellId { family: cell.family, path }
    experiment.record(id, cell.outcome)
    experiment.set_note(id, cell.note)
  }

  experiment
}
