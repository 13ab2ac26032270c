// The sentences that the page makes from what's been recorded.
import ./rules/births
import ./rules/cell { Outcome }
import ./rules/experiment { CellId }
import ./rules/swap

// This goes after a cell's name.
pub fn outcome_phrase(outcome: Outcome) -> Text {
  match outcome {
    :unfinished => "is unfinished"
    :divided(frame) => "divided at frame {frame}"
    :died(frame) => "died at frame {frame}"
    :left(frame) => "left the view at frame {frame}"
    :reached_end => "reached the end"
  }
}

pub fn cell_refusal(refusal: cell.Refusal, id: CellId) -> Text {
  match refusal {
    :no_such_cell => "There's no cell {id.name()} any more."
    :not_after_birth(born) if id.path.is_empty() =>
      "{id.name()} starts at frame {born}, so enter a later frame."
    :not_after_birth(born) => "{id.name()} was born at frame {born}, so enter a later frame."
    :not_before_daughter(side, frame) =>
      "{id.daughter(side).name()} has an event at frame {frame}, so enter an earlier frame."
  }
}

pub fn experiment_refusal(refusal: experiment.Refusal) -> Text {
  match refusal {
    :no_such_family => "That family has been removed."
    :no_such_treatment => "That treatment has been removed."
    :number_taken => "Another family has that number."
    :after_last_frame(last) => "The time-lapse ends at frame {last}."
    :event_outside_film(family, frame) =>
      "Family {family} has an event at frame {frame}, which these frames have no room for."
    :treatment_in_use(name) => "“{name}” can't be removed while a family has it."
  }
}

pub fn swap_refusal(refusal: swap.Refusal) -> Text {
  match refusal {
    :no_such_cell(id) => cell_refusal(:no_such_cell, id)
    :same_cell(id) => "{id.name()} can't swap with itself, so enter another cell's name."
    :same_line(ancestor, descendant) =>
      "{descendant.name()} descends from {ancestor.name()}, so they can't be swapped."
    :not_after_birth(one, outcome, other, born) => "{one.name()} {outcome_phrase(outcome)} and {other.name()} wasn't born until frame {born}, so they can't be swapped."
  }
}

pub table births_problem(problem: births.Problem) -> Str {
  :bad_from  => "“Born from frame” has to be a whole number from 0 up, or blank."
  :bad_up_to => "“Born up to frame” has to be a whole number from 0 up, or blank."
  :reversed  => "The frames are reversed: “Born from frame” can't be later than “Born up to frame”."
}

// As in "+20%", or a dash if there's nothing to compare.
pub fn percent_change(change: F64?) -> Text {
  percent = (change else return "–").round()
  sign = if percent > 0.0 { "+" } else if percent < 0.0 { "−" } else { "" }
  "{sign}{percent.abs().to_fixed(0)}%"
}

// As in "0.81", or a dash if there isn't one.
pub fn correlation(value: F64?) -> Text {
  text = (value else return "–").to_fixed(2)
  if text == "-0.00" { "0.00" } else { text }
}
