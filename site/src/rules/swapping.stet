// What swapping two cells has to do, and the proof that it can be taken back. None of this is run.
import ./cell { Cell, Frame, Side }
import ./experiment { CellId, Experiment, Family }
import ./round_trip { agree_at, same_cells_same_tree }

// Two different cells can swap if each one's event, if she has one, is after the other's birth.
pub spec fn can_swap(experiment: Experiment, one: CellId, other: CellId) -> Bool {
  one != other and can_give(experiment, one, other) and can_give(experiment, other, one)
}

spec fn can_give(experiment: Experiment, giver: CellId, taker: CellId) -> Bool {
  any from in experiment.families {
    any to in experiment.families {
      from.number == giver.family
        and to.number == taker.family
        and from.founder.outcome_at(giver.path) is some(outcome)
        and outcome.is_after(to.founder.birth_at(taker.path, experiment.settings.film.first_frame))
    }
  }
}

// Whether the two have traded what became of them, and all the rest is as it was.
pub spec fn is_swapped(after: Experiment, before: Experiment, one: CellId, other: CellId) -> Bool {
  identical(after.settings, before.settings)
    and after.families.size == before.families.size
    and has_taken_over(after, before, one, other)
    and has_taken_over(after, before, other, one)
    and every i, was in before.families {
      now = after.families[i]
      now.number == was.number and now.treatment == was.treatment and every path: [Side] {
        (is_in_line(was, path, one)
            or is_in_line(was, path, other)
            or now.founder.outcome_at(path) == was.founder.outcome_at(path))
          and (is_below(was, path, one)
            or is_below(was, path, other)
            or now.founder.note_at(path) == was.founder.note_at(path))
      }
    }
}

// Whether the taker has the giver's old outcome, and just her old descendants, with their notes.
spec fn has_taken_over(
  after: Experiment,
  before: Experiment,
  taker: CellId,
  giver: CellId,
) -> Bool {
  every to in after.families {
    every from in before.families {
      if to.number == taker.family and from.number == giver.family {
        to.founder.at(taker.path) is some(now)
          and from.founder.at(giver.path) is some(was)
          and now.has_future_of(was)
      }
    }
  }
}

// Whether a path in a family leads to this cell or to one of her descendants.
spec fn is_in_line(family: Family, path: [Side], id: CellId) -> Bool {
  family.number == id.family and id.path.is_prefix_of(path)
}

spec fn is_below(family: Family, path: [Side], id: CellId) -> Bool {
  is_in_line(family, path, id) and path != id.path
}

// An ancestor has divided by the time that her descendant is born, so the two can never swap.
pub proof fn ancestor_ends_first(founder: Cell, born: Frame, ancestor: [Side], path: [Side]) {
  claim if founder.at(path) is not none and ancestor.is_prefix_of(path) and ancestor != path {
    founder.outcome_at(ancestor) is some(:divided(frame)) and frame <= founder.birth_at(path, born)
  }

  if path.first() is some(side) and founder.outcome is :divided(frame) {
    daughter = founder.daughters[Int(side)]
    ancestor_ends_first(
      daughter,
      frame,
      if ancestor.is_empty() { [] } else { ancestor[1..] },
      path[1..],
    )
  }
}

// Swapping the same two again, from either of them, gives back the experiment as it was.
pub proof fn swaps_back(
  original: Experiment,
  once: Experiment,
  twice: Experiment,
  one: CellId,
  other: CellId,
) {
  require can_swap(original, one, other), is_swapped(once, original, one, other)
  require is_swapped(twice, once, one, other) or is_swapped(twice, once, other, one)
  claim identical(twice, original)

  prove every i, was in original.families { identical(twice.families[i].founder, was.founder) } by {
    now = twice.families[i].founder
    prove every path: [Side] { agree_at(now, was.founder, path) } by {
      same_future_same_line(now, was.founder, one.path, path)
      same_future_same_line(now, was.founder, other.path, path)
    }

    same_cells_same_tree(now, was.founder, original.settings.film.first_frame)
  }
}

proof fn same_future_same_line(one: Cell, other: Cell, top: [Side], path: [Side]) {
  claim if one.at(top) is some(now)
      and other.at(top) is some(was)
      and now.has_future_of(was)
      and top.is_prefix_of(path) {
    one.outcome_at(path) == other.outcome_at(path)
      and (path == top or one.note_at(path) == other.note_at(path))
  }
}
