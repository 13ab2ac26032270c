// One time-lapse, with a family of cells for each cell that's followed from its first frame.
import json { Json }
import ./cell { Cell, Frame, Outcome, Side }
import ./round_trip
import ./saved
import ./settings { Film, Settings }

// A cell is known by its family's number and its path, and is named as in "3", "3a" and "3ab".
pub data CellId { family: Size, path: List<Side> = [] }

pub fn CellId.name(self) -> Text { "{@family}{@letters()}" }

// For the keypad and the trees, which have no room for a late generation's whole name.
pub fn CellId.short_name(self) -> Text {
  if @path.size <= 7 { @name() } else { "{@family}…{@letters()[@path.size - 5..]}" }
}

pub fn CellId.letters(self) -> Text {
  claim round_trip.path_of(result) == @path

  proof round_trip.names_read_back(@path)
  @path.map(side => side.name).join("")
}

pub fn CellId.daughter(self, side: Side) -> CellId { CellId { ..self, path: @path + [side] } }

pub fn CellId.mother(self) -> CellId? {
  if @path.is_empty() { none } else { CellId { ..self, path: @path[..@path.size - 1] } }
}

pub fn CellId.descends_from(self, other: CellId) -> Bool {
  depth = other.path.size
  @family == other.family and @path.size > depth and @path[..depth] == other.path
}

pub data Family { key number: Size, treatment: Size, founder: Cell }

pub type Refusal =
  | no_such_family
  | no_such_treatment
  | number_taken
  | after_last_frame(last: Frame)
  | event_outside_film(family: Size, frame: Frame)
  | treatment_in_use(name: Text)

// A starting cell is already there in the first frame, so even its own event comes after that.
pub spec fn Family.fits(self, film: Film) -> Bool {
  @founder.outcome.is_after(film.first_frame) and @founder.ends_by(film.last_frame)
}

// Every family is in the whole experiment, which is what `none` stands for.
pub spec fn Family.is_in(self, treatment: Size?) -> Bool {
  treatment is none or @treatment == treatment
}

pub type Experiment { pub readonly settings: Settings, pub readonly families: List<Family> = [] }
  // Every event is within the time-lapse.
  claim every family in @families { family.fits(@settings.film) }
  claim every family in @families { @settings.has_treatment(family.treatment) }
  // No two families have the same number.
  claim every later in 0..@families.size {
    every earlier in 0..later { @families[earlier].number < @families[later].number }
  }

pub Experiment is Json { is_saved = true }

pub Experiment is StandIn {
  rejection = "must have two daughters for each division, and its events in order"

  fn stand_in(self) -> saved.SavedExperiment { saved.flatten(self) }

  fn from_stand_in(take flat: saved.SavedExperiment) -> Experiment? { saved.rebuild(flat) }
}

pub fn Experiment.new(take settings: Settings) -> Experiment { Experiment { settings } }

pub spec fn Experiment.has_family(self, number: Size) -> Bool {
  any family in @families { family.number == number }
}

// Whether all that differs from `before` is in the tree of one family. The settings, and that
// family's own treatment, are the same.
pub spec fn Experiment.differs_only_in_tree(self, number: Size, before: Experiment) -> Bool {
  identical(@settings, before.settings)
    and @families.size == before.families.size
    and every i, was in before.families {
      if was.number == number {
        @families[i].number == number and @families[i].treatment == was.treatment
      } else {
        identical(@families[i], was)
      }
    }
}

pub fn Experiment.next_number(self) -> Size {
  claim every family in @families { family.number < result }

  (@families.last()?.number else 0) + 1
}

// Starts a family, whose number has to be higher than those of the others.
pub fn Experiment.add_family(edit self, number: Size, treatment: Size) fails Refusal {
  claim succeeds
    == (old @settings.has_treatment(treatment)
      and every family in old @families { family.number < number })
  claim if fails { identical(self, old self) }
  claim identical(@settings, old @settings)

  // The others are as they were, and after them comes one blank starting cell.
  claim if succeeds {
    @families.last() is some(added)
      and identical(@families, old @families + [added])
      and added.number == number
      and added.treatment == treatment
      and added.founder.is_blank()
  }

  if not @settings.has_treatment(treatment) { fail Refusal.no_such_treatment }
  if @families.last() is some(last) and last.number >= number { fail Refusal.number_taken }
  @families.push(Family { number, treatment, founder: Cell() })
}

pub fn Experiment.remove_family(edit self, number: Size) fails Refusal {
  claim succeeds == (old self).has_family(number)
  claim identical(@settings, old @settings)
  claim identical(@families, (old @families).filter(family => family.number != number))

  _ = @families.remove(@position_of(number))
}

pub fn Experiment.set_treatment(edit self, number: Size, treatment: Size) fails Refusal {
  claim succeeds == ((old self).has_family(number) and old @settings.has_treatment(treatment))
  claim if fails { identical(self, old self) }
  claim identical(@settings, old @settings) and @families.size == old @families.size
  claim if succeeds {
    every i, was in old @families {
      identical(@families[i], if was.number == number { Family { ..was, treatment } } else { was })
    }
  }

  if not @settings.has_treatment(treatment) { fail Refusal.no_such_treatment }
  position = @position_of(number)
  @families[position].treatment = treatment
}

pub fn Experiment.record(edit self, id: CellId, outcome: Outcome) fails Refusal | cell.Refusal {
  // An outcome is accepted exactly when its cell exists, and its frame is within the time-lapse,
  // after the cell's birth and before its daughters' events.
  claim succeeds
    == ((outcome.frame() else 0) <= old @settings.film.last_frame and any family in old @families {
      family.number == id.family
        and family.founder.at(id.path) is some(found)
        and found.has_room_for(outcome)
        and outcome.is_after(family.founder.birth_at(id.path, old @settings.film.first_frame))
    })

  claim if fails { identical(self, old self) }
  claim @differs_only_in_tree(id.family, old self)
  claim every family in @families {
    if succeeds and family.number == id.family { family.founder.outcome_at(id.path) == outcome }
  }

  // Its relatives keep their outcomes, except below a cell that's now said not to have divided.
  claim every i, family in @families {
    every other: [Side] {
      if other != id.path
          and (old @families)[i].founder.at(other) is some(relative)
          and (outcome is :divided(_) or not id.path.is_prefix_of(other)) {
        family.founder.outcome_at(other) == relative.outcome
      }
    }
  }

  // Each cell that's still there has its note, and the only new ones are its blank daughters.
  claim every i, family in @families {
    every other: [Side] {
      if family.founder.at(other) is some(now) {
        if (old @families)[i].founder.at(other) is some(before) {
          now.note == before.note
        } else {
          other.size == id.path.size + 1 and id.path.is_prefix_of(other) and now.is_blank()
        }
      }
    }
  }

  // A family can be recorded again a cell at a time, which is how a saved one is read.
  claim every i, was in old @families {
    every whole: Cell {
      if was.number == id.family
          and was.founder.is_start_of(whole)
          and was.founder.at(id.path) is not none
          and whole.outcome_at(id.path) == outcome
          and whole.outcome.is_after(old @settings.film.first_frame)
          and (outcome.frame() else 0) <= old @settings.film.last_frame {
        succeeds and @families[i].founder.is_start_of(whole) and every other: [Side] {
          if was.founder.at(other) is some(cell) and whole.outcome_at(other) == cell.outcome {
            @families[i].founder.outcome_at(other) == cell.outcome
          }
        }
      }
    }
  }

  film = @settings.film
  if not film.has_room_for(outcome) { fail Refusal.after_last_frame(film.last_frame) }
  position = @position_of(id.family)
  @families[position].founder.record(id.path, film.first_frame, outcome)
}

pub fn Experiment.set_note(edit self, id: CellId, note: Str) fails Refusal | cell.Refusal {
  claim succeeds == any family in old @families {
    family.number == id.family and family.founder.at(id.path) is not none
  }

  claim if fails { identical(self, old self) }
  claim @differs_only_in_tree(id.family, old self)
  claim every family in @families {
    if succeeds and family.number == id.family { family.founder.note_at(id.path) == note }
  }

  claim every i, was in old @families {
    every whole: Cell {
      @families[i].founder.is_start_of(whole) == was.founder.is_start_of(whole)
    }
  }

  // No outcome changes, and no other cell's note.
  claim every i, was in old @families {
    every other: [Side] {
      @families[i].founder.outcome_at(other) == was.founder.outcome_at(other)
        and (other == id.path or @families[i].founder.note_at(other) == was.founder.note_at(other))
    }
  }

  position = @position_of(id.family)
  @families[position].founder.set_note(id.path, note)
}

// Replaces the whole tree of the family at this position in the list.
pub fn Experiment.set_founder(edit self, position: Size, take founder: Cell) {
  proved require position < @families.size
  proved require founder.outcome.is_after(@settings.film.first_frame)
    and founder.ends_by(@settings.film.last_frame)

  @families[position].founder = founder
}

// Settings that would strand something that's been recorded are refused. A later last frame reopens
// the cells that had reached the end, unless the person says that they were watched that far.
pub fn Experiment.change_settings(edit self, settings: Settings, were_watched: Bool = false)
    fails Refusal {
  spec reopens =
    succeeds and not were_watched and settings.film.last_frame > old @settings.film.last_frame
  claim if not reopens { identical(@families, old @families) }
  claim identical(@settings, if succeeds { settings } else { old @settings })
  claim succeeds == every family in old @families {
    family.fits(settings.film) and settings.has_treatment(family.treatment)
  }

  // The cells are the same, with the same notes, and only one that had reached the end can differ.
  claim @families.size == old @families.size
  claim every i, was in old @families {
    now = @families[i]
    now.number == was.number and now.treatment == was.treatment and every path: [Side] {
      outcome = was.founder.outcome_at(path)
      now.founder.note_at(path) == was.founder.note_at(path)
        and now.founder.outcome_at(path)
          == if reopens and outcome == :reached_end { some(:unfinished) } else { outcome }
    }
  }

  // No cell is said to have reached a frame that nobody watched it to.
  claim every family in @families {
    every path: [Side] {
      if family.founder.outcome_at(path) == :reached_end {
        were_watched or @settings.film.last_frame <= old @settings.film.last_frame
      }
    }
  }

  for family in @families {
    family.check_fits(settings.film)
    if not settings.has_treatment(family.treatment) {
      fail Refusal.treatment_in_use(@settings.treatment_name(family.treatment))
    }
  }

  if settings.film.last_frame > @settings.film.last_frame and not were_watched {
    for edit family in @families { family.founder.reopen() }
  }

  @settings = settings
}

fn Family.check_fits(self, film: Film) fails Refusal {
  if @founder.outcome.frame() is some(earliest) and earliest <= film.first_frame {
    fail Refusal.event_outside_film(@number, earliest)
  }

  latest = @founder.latest_frame()
  if latest > film.last_frame { fail Refusal.event_outside_film(@number, latest) }
}

fn Experiment.position_of(self, number: Size) -> Size fails Refusal {
  @families.find_where(family => family.number == number) else fail Refusal.no_such_family
}
