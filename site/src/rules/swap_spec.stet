// What swapping two cells has to do, and the proof that it can be taken back. None of this is run.
import ./cell { Cell, Frame, Outcome, Side }
import ./experiment { CellId, Experiment, Family }
import ./round_trip { agree_at, same_cells_same_tree }

// Two different cells can swap if each one's event, if she has one, is after the other's birth.
pub spec fn can_swap(experiment: Experiment, one: CellId, other: CellId) -> Bool {
  one != other and is_late_enough(experiment, one, other) and is_late_enough(experiment, other, one)
}

// Whether the one's event, if she has any, is after the other's birth.
spec fn is_late_enough(experiment: Experiment, one: CellId, other: CellId) -> Bool {
  any from in experiment.families {
    any to in experiment.families {
      from.number == one.family
        and to.number == other.family
        and from.founder.outcome_at(one.path) is some(outcome)
        and outcome.is_after(to.founder.birth_at(other.path, experiment.settings.film.first_frame))
    }
  }
}

// Whether the two have traded what became of them, and all the rest is as it was.
pub spec fn is_swapped(after: Experiment, before: Experiment, one: CellId, other: CellId) -> Bool {
  identical(after.settings, before.settings)
    and after.families.size == before.families.size
    and has_taken_over(after, before, one, other)
    and has_taken_over(after, before, other, one)
    and every i, was in before.families {
      now = after.families[i]
      now.number == was.number and now.treatment == was.treatment and every path: [Side] {
        (is_in_line(was, path, one)
            or is_in_line(was, path, other)
            or now.founder.outcome_at(path) == was.founder.outcome_at(path))
          and (is_below(was, path, one)
            or is_below(was, path, other)
            or now.founder.note_at(path) == was.founder.note_at(path))
      }
    }
}

// Whether the one has the other's old outcome, and just her old descendants, with their notes.
spec fn has_taken_over(after: Experiment, before: Experiment, one: CellId, other: CellId) -> Bool {
  every to in after.families {
    every from in before.families {
      if to.number == one.family and from.number == other.family {
        to.founder.at(one.path) is some(now)
          and from.founder.at(other.path) is some(was)
          and has_future_of(now, was)
      }
    }
  }
}

// A cell's future is her outcome and her descendants, down to their notes.
pub spec fn has_future_of(one: Cell, other: Cell) -> Bool {
  one.outcome == other.outcome and identical(one.daughters, other.daughters)
}

// Whether a path in a family leads to this cell or to one of her descendants.
spec fn is_in_line(family: Family, path: [Side], id: CellId) -> Bool {
  family.number == id.family and id.path.is_prefix_of(path)
}

spec fn is_below(family: Family, path: [Side], id: CellId) -> Bool {
  is_in_line(family, path, id) and path != id.path
}

// How many cells in a tree have the outcome.
pub spec fn count_outcome(tree: Cell, outcome: Outcome) -> Int {
  own = Int(tree.outcome == outcome)
  if tree.outcome is not :divided(_) { return own }
  own + count_outcome(tree.daughters[0], outcome) + count_outcome(tree.daughters[1], outcome)
}

// How many cells in a tree have the note.
pub spec fn count_note(tree: Cell, note: Text) -> Int {
  own = Int(tree.note == note)
  if tree.outcome is not :divided(_) { return own }
  own + count_note(tree.daughters[0], note) + count_note(tree.daughters[1], note)
}

// An ancestor has divided by the time that her descendant is born, so the two can never swap.
pub proof fn ancestor_ends_first(founder: Cell, born: Frame, ancestor: [Side], path: [Side]) {
  claim if founder.at(path) is not none and ancestor.is_prefix_of(path) and ancestor != path {
    founder.outcome_at(ancestor) is some(:divided(frame)) and frame <= founder.birth_at(path, born)
  }

  if path.first() is some(side) and founder.outcome is :divided(frame) {
    daughter = founder.daughters[Int(side)]
    ancestor_ends_first(
      daughter,
      frame,
      if ancestor.is_empty() { [] } else { ancestor[1..] },
      path[1..],
    )
  }
}

// Swapping the same two again, from either of them, gives back the experiment as it was.
pub proof fn swaps_back(
  original: Experiment,
  once: Experiment,
  twice: Experiment,
  one: CellId,
  other: CellId,
) {
  require can_swap(original, one, other), is_swapped(once, original, one, other)
  require is_swapped(twice, once, one, other) or is_swapped(twice, once, other, one)
  claim identical(twice, original)

  prove every i, was in original.families { identical(twice.families[i].founder, was.founder) } by {
    now = twice.families[i].founder
    prove every path: [Side] { agree_at(now, was.founder, path) } by {
      same_future_same_line(now, was.founder, one.path, path)
      same_future_same_line(now, was.founder, other.path, path)
    }

    same_cells_same_tree(now, was.founder, original.settings.film.first_frame)
  }
}

proof fn same_future_same_line(one: Cell, other: Cell, top: [Side], path: [Side]) {
  claim if one.at(top) is some(now)
      and other.at(top) is some(was)
      and has_future_of(now, was)
      and top.is_prefix_of(path) {
    one.outcome_at(path) == other.outcome_at(path)
      and (path == top or one.note_at(path) == other.note_at(path))
  }
}
