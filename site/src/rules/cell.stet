// A cell and all of its descendants, and the rules for recording what became of them.

// The keypad's display has six digits.
pub const max_frame = 999_999

pub type Frame = Int where 0 <= it <= max_frame

// An event's frame is the first that shows it, so a cell that divided at 40 is two cells at 40.
// Reaching the end isn't an event: the cell was still there in the last frame.
pub type Outcome = unfinished | divided(Frame) | died(Frame) | left(Frame) | reached_end

pub fn Outcome.frame(self) -> Frame? {
  match self {
    :divided(frame) | :died(frame) | :left(frame) => frame
    :unfinished | :reached_end => none
  }
}

pub fn Outcome.is_after(self, frame: Int) -> Bool {
  // The other claims lean on this function, so it has one of its own.
  claim result == not (self is :divided(at) | :died(at) | :left(at) and at <= frame)

  if @frame() is some(own) { own > frame } else { true }
}

// A path leads from a starting cell to a descendant, by saying which daughter to take each time.
pub type Side = a | b

pub type Refusal =
  | no_such_cell
  | not_after_birth(born: Frame)
  | not_before_daughter(side: Side, frame: Frame)

pub type Cell {
  pub readonly outcome: Outcome = :unfinished,
  pub readonly note: Text = "",
  pub readonly daughters: List<Cell> = [],
}
  // Every division has exactly two daughters, and no other cell has any.
  claim @daughters.size == if @outcome is :divided(_) { 2 } else { 0 }
  // The daughters' events come later than the division.
  claim if @outcome is :divided(frame) {
    @daughters[0].outcome.is_after(frame) and @daughters[1].outcome.is_after(frame)
  }

pub fn Cell.new() -> Cell { Cell {} }

// Records or corrects the outcome of a descendant, where `born` is when this cell was born. A
// division that's moved keeps its descendants, and one that's replaced loses them.
pub fn Cell.record(edit self, path: [Side], born: Frame, outcome: Outcome) fails Refusal {
  claim succeeds
    == ((old self).at(path) is some(cell)
      and cell.has_room_for(outcome)
      and outcome.is_after((old self).birth_at(path, born)))
  claim if fails { identical(self, old self) } else { @outcome_at(path) == outcome }
  claim if path.size > 0 { @outcome == old @outcome }
  claim every last: Int {
    if (old self).ends_by(last) and (outcome.frame() else last) <= last { @ends_by(last) }
  }

  // No work is lost, except below a cell that's now said not to have divided.
  claim every other: [Side] {
    if other != path
        and (old self).at(other) is some(cell)
        and (outcome is :divided(_) or not path.is_prefix_of(other)) {
      @outcome_at(other) == cell.outcome
    }
  }

  // Each cell that's still there has its note, and the only new ones are blank daughters.
  claim every other: [Side] {
    if @at(other) is some(cell) {
      if (old self).at(other) is some(before) {
        cell.note == before.note
      } else {
        other.size == path.size + 1 and path.is_prefix_of(other) and cell.is_blank()
      }
    }
  }

  // A tree can be recorded again a cell at a time, which is how a saved one is read.
  claim every whole: Cell {
    if (old self).is_start_of(whole)
        and (old self).at(path) is not none
        and whole.outcome_at(path) == outcome
        and whole.outcome.is_after(born) {
      succeeds and @is_start_of(whole) and every other: [Side] {
        if (old self).at(other) is some(cell) and whole.outcome_at(other) == cell.outcome {
          @outcome_at(other) == cell.outcome
        }
      }
    }
  }

  side = path.first() else return @set_outcome(born, outcome)
  :divided(frame) = @outcome else fail Refusal.no_such_cell
  @daughters[Int(side)].record(path[1..], frame, outcome)
}

fn Cell.set_outcome(edit self, born: Frame, outcome: Outcome) {
  if not outcome.is_after(born) { fail Refusal.not_after_birth(born) }

  if outcome is :divided(frame) {
    if @daughters.is_empty() {
      @daughters = [Cell(), Cell()]
    } else {
      @check_daughter(:a, frame)
      @check_daughter(:b, frame)
    }
  } else {
    @daughters.clear()
  }

  @outcome = outcome
}

fn Cell.check_daughter(self, side: Side, division: Frame) {
  if @daughters[Int(side)].outcome.frame() is some(frame) and frame <= division {
    fail Refusal.not_before_daughter(side, frame)
  }
}

pub fn Cell.set_note(edit self, path: [Side], note: Str) fails Refusal {
  claim succeeds == ((old self).at(path) is not none)
  claim if fails { identical(self, old self) } else { @note_at(path) == note }
  claim @outcome == old @outcome
  claim every last: Int { @ends_by(last) == (old self).ends_by(last) }
  claim every whole: Cell { @is_start_of(whole) == (old self).is_start_of(whole) }
  claim every other: [Side] { @outcome_at(other) == (old self).outcome_at(other) }
  claim every other: [Side] {
    other == path or @note_at(other) == (old self).note_at(other)
  }

  if path.first() is some(side) {
    if @daughters.is_empty() { fail Refusal.no_such_cell }
    @daughters[Int(side)].set_note(path[1..], note)
  } else {
    @note = note
  }
}

// Makes every cell that reached the end unfinished.
pub fn Cell.reopen(edit self) {
  claim every path: [Side] {
    was = (old self).outcome_at(path)
    @outcome_at(path) == if was == :reached_end { some(:unfinished) } else { was }
  }

  claim every path: [Side] { @note_at(path) == (old self).note_at(path) }
  claim @outcome.frame() == old @outcome.frame()
  claim every last: Int { @ends_by(last) == (old self).ends_by(last) }

  match @outcome {
    :reached_end => @outcome = :unfinished
    :divided(_) => {
      @daughters[0].reopen()
      @daughters[1].reopen()
    }
    :unfinished | :died(_) | :left(_) => {}
  }
}

// The frame of the latest event in this tree, or 0 if it has none.
pub fn Cell.latest_frame(self) -> Frame {
  claim every last: Frame { @ends_by(last) == (result <= last) }

  own = @outcome.frame() else 0
  [a, b] = @daughters else return own
  max(own, max(a.latest_frame(), b.latest_frame()))
}

// Puts a cell together, from parts that have to keep the rules.
pub fn Cell.from_parts(outcome: Outcome, take note: Text, take daughters: List<Cell>) -> Cell {
  proved require daughters.size == if outcome is :divided(_) { 2 } else { 0 }
  proved require if outcome is :divided(frame) {
    daughters[0].outcome.is_after(frame) and daughters[1].outcome.is_after(frame)
  }

  Cell { outcome, note, daughters }
}

// The rest of this file is never run. It defines the words that the claims about a tree use.

// The descendant that a path leads to.
pub spec fn Cell.at(self, path: [Side]) -> Cell? {
  side = path.first() else return self
  if @outcome is not :divided(_) { return none }
  @daughters[Int(side)].at(path[1..])
}

// When that descendant was born, given when this cell was.
pub spec fn Cell.birth_at(self, path: [Side], born: Frame) -> Frame {
  side = path.first() else return born
  :divided(frame) = @outcome else return born
  @daughters[Int(side)].birth_at(path[1..], frame)
}

pub spec fn Cell.outcome_at(self, path: [Side]) -> Outcome? { @at(path)?.outcome }

pub spec fn Cell.note_at(self, path: [Side]) -> Text? { @at(path)?.note }

pub spec fn Cell.is_blank(self) -> Bool { @outcome is :unfinished and @note.is_empty() }

// Whether the outcome leaves the events of the daughters that this cell has after their birth.
pub spec fn Cell.has_room_for(self, outcome: Outcome) -> Bool {
  :divided(frame) = outcome else return true
  every daughter in @daughters { daughter.outcome.is_after(frame) }
}

// Whether no event in this tree is later than `last`.
pub spec fn Cell.ends_by(self, last: Int) -> Bool {
  match @outcome {
    :divided(frame) => frame <= last and @daughters[0].ends_by(last) and @daughters[1].ends_by(last)
    :died(frame) | :left(frame) => frame <= last
    :unfinished | :reached_end => true
  }
}

// Whether this tree is `whole` as far as it has been followed, apart from the notes.
pub spec fn Cell.is_start_of(self, whole: Cell) -> Bool {
  match @outcome {
    :unfinished => true
    :divided(_) => @outcome == whole.outcome
      and @daughters[0].is_start_of(whole.daughters[0])
      and @daughters[1].is_start_of(whole.daughters[1])
    else => @outcome == whole.outcome
  }
}
