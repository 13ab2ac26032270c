// Swapping two cells that were mixed up, which are called one and other throughout. swap_spec.stet
// has the definitions and lemmas for these claims.
import ./cell { Cell, Frame, Outcome, Side }
import ./experiment { CellId, Experiment }
import ./swap_spec {
  ancestor_ends_first, can_swap, count_note, count_outcome, has_future_of, is_swapped,
}

pub type Refusal =
  | no_such_cell(CellId)
  | same_cell(CellId)
  | same_line(ancestor: CellId, descendant: CellId)
  | not_after_birth(one: CellId, outcome: Outcome, other: CellId, born: Frame)

// Two cells trade their outcomes and their descendants, and each keeps her own note.
pub fn swap_cells(edit experiment: Experiment, one: CellId, other: CellId) fails Refusal {
  claim succeeds == can_swap(old experiment, one, other)
  claim if fails {
    identical(experiment, old experiment)
  } else {
    is_swapped(experiment, old experiment, one, other)
  }

  claim if succeeds { can_swap(experiment, one, other) }

  // No event or note is lost, and none is invented.
  claim every outcome: Outcome {
    experiment.families.sum(it => count_outcome(it.founder, outcome))
      == (old experiment).families.sum(it => count_outcome(it.founder, outcome))
  }

  claim every note: Text {
    experiment.families.sum(it => count_note(it.founder, note))
      == (old experiment).families.sum(it => count_note(it.founder, note))
  }

  start = experiment.settings.film.first_frame
  (one_was, other_was) = (locate(experiment, one), locate(experiment, other))
  if one == other { fail Refusal.same_cell(one) }

  // `can_swap` has no rule against an ancestor, since her division is too early for her descendant
  // anyway. Either cell may be the ancestor, so that's shown for each, in her own family.
  proof ancestor_ends_first(
    experiment.families[one_was.position].founder,
    start,
    one.path,
    other.path,
  )
  proof ancestor_ends_first(
    experiment.families[other_was.position].founder,
    start,
    other.path,
    one.path,
  )
  if other.descends_from(one) { fail Refusal.same_line(one, other) }
  if one.descends_from(other) { fail Refusal.same_line(other, one) }
  check_event_fits(one_was, other_was)
  check_event_fits(other_was, one_was)

  experiment.set_founder(
    one_was.position,
    grafted(experiment.families[one_was.position].founder, one.path, start, other_was.cell),
  )
  experiment.set_founder(
    other_was.position,
    grafted(experiment.families[other_was.position].founder, other.path, start, one_was.cell),
  )
  prove experiment.families[one_was.position].founder.at(one.path) is some(cell)
    and has_future_of(cell, other_was.cell)
  prove experiment.families[one_was.position].founder.birth_at(one.path, start) == one_was.born
  prove experiment.families[other_was.position].founder.birth_at(other.path, start)
    == other_was.born
}

// A copy of a cell, with her family's position in the list.
data Located { id: CellId, position: Size, cell: Cell, born: Frame }

fn locate(experiment: Experiment, id: CellId) -> Located fails Refusal {
  position =
    experiment.families.find_where(it => it.number == id.family) else fail Refusal.no_such_cell(id)
  start = experiment.settings.film.first_frame
  (cell, born) =
    find(experiment.families[position].founder, id.path, start) else fail Refusal.no_such_cell(id)
  Located { id, position, cell, born }
}

// Refuses unless the one's event, if she has any, is after the other's birth.
fn check_event_fits(one: Located, other: Located) fails Refusal {
  if not one.cell.outcome.is_after(other.born) {
    fail Refusal.not_after_birth(one.id, one.cell.outcome, other.id, other.born)
  }
}

// Returns the cell that a path leads to and when she was born, given when the tree's top was.
fn find(tree: Cell, path: [Side], born: Frame) -> (Cell, Frame)? {
  claim (result is none) == (tree.at(path) is none)
  claim if result is some((cell, birth)) {
    identical(tree.at(path), some(cell))
      and birth == tree.birth_at(path, born)
      and (cell.outcome.is_after(birth) or not tree.outcome.is_after(born))
      and every last: Int { cell.ends_by(last) or not tree.ends_by(last) }
  }

  side = path.first() else return (tree, born)
  :divided(frame) = tree.outcome else return none
  find(tree.daughters[Int(side)], path[1..], frame)
}

// Returns the tree in which the cell at `path` has the outcome and the daughters of `other`. She
// keeps her own note.
fn grafted(tree: Cell, path: [Side], born: Frame, other: Cell) -> Cell {
  proved require tree.at(path) is not none and other.outcome.is_after(tree.birth_at(path, born))

  claim result.outcome == if path.is_empty() { other.outcome } else { tree.outcome }
  claim every last: Int {
    if tree.ends_by(last) and other.ends_by(last) { result.ends_by(last) }
  }

  claim result.at(path) is some(cell) and has_future_of(cell, other)

  // Only her outcome and her descendants differ.
  claim every elsewhere: [Side] {
    path.is_prefix_of(elsewhere)
      or elsewhere.is_prefix_of(path)
      or identical(result.at(elsewhere), tree.at(elsewhere))
  }

  claim every elsewhere: [Side] {
    path.is_prefix_of(elsewhere) or result.outcome_at(elsewhere) == tree.outcome_at(elsewhere)
  }

  claim every elsewhere: [Side] {
    if elsewhere == path or not path.is_prefix_of(elsewhere) {
      result.note_at(elsewhere) == tree.note_at(elsewhere)
        and result.birth_at(elsewhere, born) == tree.birth_at(elsewhere, born)
    }
  }

  // The tree loses what was hers, and gains what's the other's.
  claim tree.at(path) is some(was) and every outcome: Outcome {
    count_outcome(result, outcome) - count_outcome(tree, outcome)
      == count_outcome(other, outcome) - count_outcome(was, outcome)
  }

  claim tree.at(path) is some(was) and every note: Text {
    count_note(result, note) - count_note(tree, note)
      == (count_note(other, note) - Int(other.note == note))
        - (count_note(was, note) - Int(was.note == note))
  }

  if path.first() is some(side) and tree.outcome is :divided(frame) {
    changed = grafted(tree.daughters[Int(side)], path[1..], frame, other)
    daughters: List<Cell> = match side {
      :a => [changed, tree.daughters[1]]
      :b => [tree.daughters[0], changed]
    }

    return Cell.from_parts(tree.outcome, tree.note, daughters)
  }

  Cell.from_parts(other.outcome, tree.note, copy other.daughters)
}
