// The proof that an experiment opens again just as it was saved. None of this file is run.
import ./cell { Cell, Frame, Side, max_frame }
import ./experiment { Experiment }
import ./saved { SavedCell, SavedExperiment, SavedFamily, flatten, rebuild }

pub proof fn reads_back(original: Experiment) {
  claim if flatten(original) returns saved and rebuild(saved) returns opened {
    identical(opened, some(original))
  }
}

pub spec fn path_of(letters: [u8]) -> [Side] {
  letters.map(letter => if letter == 'a' { Side.a } else { :b })
}

spec fn has_cell(experiment: Experiment, saved: SavedCell) -> Bool {
  any family in experiment.families {
    family.number == saved.family
      and family.founder.outcome_at(path_of(saved.path)) == saved.outcome
      and family.founder.note_at(path_of(saved.path)) == saved.note
  }
}

pub spec fn has_families(experiment: Experiment, saved: [SavedFamily]) -> Bool {
  saved.size == experiment.families.size and every i, family in experiment.families {
    saved[i].number == family.number and saved[i].treatment == family.treatment
  }
}

spec fn lists(cells: [SavedCell], family: Size, path: [Side]) -> Bool {
  any saved in cells { saved.family == family and path_of(saved.path) == path }
}

// Whether the saved form has the settings, the families and just the cells of an experiment, with
// each mother before her daughters.
pub spec fn is_written(experiment: Experiment, saved: SavedExperiment) -> Bool {
  identical(saved.settings, experiment.settings)
    and has_families(experiment, saved.families)
    and (every one in saved.cells { has_cell(experiment, one) })
    and (every family in experiment.families {
      every path: [Side] {
        family.founder.at(path) is none or lists(saved.cells, family.number, path)
      }
    })
    and every i, one in saved.cells {
      path = path_of(one.path)
      path.size == 0 or lists(saved.cells[..i], one.family, path[..path.size - 1])
    }
}

// Whether the cells that have been read are in place, and nothing yet differs from the original.
pub spec fn is_partly_read(
  experiment: Experiment,
  original: Experiment,
  done: [SavedCell],
) -> Bool {
  identical(experiment.settings, original.settings)
    and experiment.families.size == original.families.size
    and (every i, family in experiment.families {
      whole = original.families[i]
      family.number == whole.number
        and family.treatment == whole.treatment
        and family.founder.is_start_of(whole.founder)
    })
    and every one in done { has_cell(experiment, one) }
}

// Whether a cell has been born, and the outcome to record for it is the original's.
pub spec fn is_ready_for(experiment: Experiment, original: Experiment, next: SavedCell) -> Bool {
  (next.outcome.frame() else 0) <= experiment.settings.film.last_frame
    and any i, family in experiment.families {
      family.number == next.family
        and family.founder.at(path_of(next.path)) is not none
        and original.families[i].founder.outcome_at(path_of(next.path)) == next.outcome
    }
}

// The next cell is there to be recorded, since its mother was read before it.
pub proof fn ready_for_next(
  experiment: Experiment,
  original: Experiment,
  saved: SavedExperiment,
  done: Int,
) {
  require 0 <= done < saved.cells.size
  require is_written(original, saved), is_partly_read(experiment, original, saved.cells[..done])
  claim is_ready_for(experiment, original, saved.cells[done])

  next = saved.cells[done]
  path = path_of(next.path)
  prove every i, whole in original.families {
    if whole.number == next.family {
      (next.outcome.frame() else 0) <= original.settings.film.last_frame
        and experiment.families[i].founder.at(path) is not none
    }
  } by {
    event_is_in_time(whole.founder, path, original.settings.film.last_frame)
    if path.last() is some(side) {
      mother = path[..path.size - 1]
      division_has_daughter(whole.founder, mother, side)
      division_has_daughter(experiment.families[i].founder, mother, side)
    }
  }
}

pub proof fn wholly_read(experiment: Experiment, original: Experiment, saved: SavedExperiment) {
  require is_written(original, saved), is_partly_read(experiment, original, saved.cells)
  claim identical(experiment, original)

  prove every i, family in experiment.families {
    identical(family.founder, original.families[i].founder)
  } by {
    same_cells_same_tree(
      family.founder,
      original.families[i].founder,
      original.settings.film.first_frame,
    )
  }
}

pub proof fn names_read_back(path: [Side]) {
  claim path_of(path.map(side => side.name).join("")) == path

  if path.size > 0 { names_read_back(path[..path.size - 1]) }
}

proof fn event_is_in_time(cell: Cell, path: [Side], last: Frame) {
  claim if cell.ends_by(last) and cell.outcome_at(path) is some(outcome) {
    (outcome.frame() else 0) <= last
  }
}

proof fn division_has_daughter(founder: Cell, mother: [Side], side: Side) {
  claim (founder.at(mother + [side]) is not none)
    == (founder.outcome_at(mother) is some(:divided(_)))
}

pub spec fn agree_at(one: Cell, other: Cell, path: [Side]) -> Bool {
  cell = other.at(path) else return true
  one.outcome_at(path) == cell.outcome and one.note_at(path) == cell.note
}

// There's nothing to a tree but its cells' outcomes and notes. Each generation takes a frame, which
// limits the paths to look at.
pub proof fn same_cells_same_tree(one: Cell, other: Cell, born: Frame) {
  require other.outcome.is_after(born)
  require every path: [Side] { path.size > max_frame - born or agree_at(one, other, path) }
  claim identical(one, other)

  prove agree_at(one, other, [])

  if other.outcome is :divided(frame) {
    prove every side: Side {
      every path: [Side] {
        if path.size <= max_frame - frame {
          agree_at(one.daughters[Int(side)], other.daughters[Int(side)], path)
        }
      }
    } by {
      prove agree_at(one, other, [side] + path)
    }

    same_cells_same_tree(one.daughters[0], other.daughters[0], frame)
    same_cells_same_tree(one.daughters[1], other.daughters[1], frame)
  }
}
