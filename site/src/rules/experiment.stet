// One time-lapse, with a family of cells for each cell that's followed from its first frame.
import json { Json }
import ./cell { Cell, Frame, Outcome, Side }
import ./saved
import ./settings { Film, Settings }

// A cell is known by its family's number and its path, and is named as in "3", "3a" and "3ab".
pub data CellId { family: Size, path: List<Side> = [] }

pub fn CellId.name(self) -> Text { "{@family}{@letters()}" }

// For the keypad and the trees, which have no room for a late generation's whole name.
pub fn CellId.short_name(self) -> Text {
  if @path.size <= 7 { @name() } else { "{@family}…{@letters()[@path.size - 5..]}" }
}

pub fn CellId.letters(self) -> Text { @path.map(side => side.name).join("") }

pub fn CellId.daughter(self, side: Side) -> CellId { CellId { ..self, path: @path + [side] } }

pub fn CellId.mother(self) -> CellId? {
  if @path.is_empty() { none } else { CellId { ..self, path: @path[..@path.size - 1] } }
}

pub fn CellId.descends_from(self, other: CellId) -> Bool {
  depth = other.path.size
  @family == other.family and @path.size > depth and @path[..depth] == other.path
}

pub data Family { key number: Size, treatment: Size, founder: Cell }

pub type Refusal =
  | no_such_family
  | no_such_treatment
  | number_taken
  | after_last_frame(last: Frame)
  | event_outside_film(family: Size, frame: Frame)
  | treatment_in_use(name: Text)

// A starting cell is already there in the first frame, so even its own event comes after that.
pub spec fn Family.fits(self, film: Film) -> Bool {
  @founder.outcome.is_after(film.first_frame) and @founder.ends_by(film.last_frame)
}

pub type Experiment { pub readonly settings: Settings, pub readonly families: List<Family> = [] }
  // Every event is within the time-lapse.
  claim every family in @families { family.fits(@settings.film) }
  claim every family in @families { @settings.has_treatment(family.treatment) }
  // No two families have the same number.
  claim every later in 0..@families.size {
    every earlier in 0..later { @families[earlier].number < @families[later].number }
  }

pub Experiment is Json { is_saved = true }

pub Experiment is StandIn {
  rejection = "must have two daughters for each division, and its events in order"

  fn stand_in(self) -> saved.SavedExperiment { saved.flatten(self) }

  fn from_stand_in(take flat: saved.SavedExperiment) -> Experiment? { saved.rebuild(flat) }
}

pub fn Experiment.new(take settings: Settings) -> Experiment { Experiment { settings } }

pub fn Experiment.next_number(self) -> Size { (@families.last()?.number else 0) + 1 }

// Starts a family, whose number has to be higher than those of the others.
pub fn Experiment.add_family(edit self, number: Size, treatment: Size) fails Refusal {
  if not @settings.has_treatment(treatment) { fail Refusal.no_such_treatment }
  if @families.last() is some(last) and last.number >= number { fail Refusal.number_taken }
  @families.push(Family { number, treatment, founder: Cell() })
}

pub fn Experiment.remove_family(edit self, number: Size) fails Refusal {
  _ = @families.remove(@position_of(number))
}

pub fn Experiment.set_treatment(edit self, number: Size, treatment: Size) fails Refusal {
  if not @settings.has_treatment(treatment) { fail Refusal.no_such_treatment }
  position = @position_of(number)
  @families[position].treatment = treatment
}

pub fn Experiment.record(edit self, id: CellId, outcome: Outcome) fails Refusal | cell.Refusal {
  // An outcome is accepted exactly when its cell exists, and its frame is within the time-lapse,
  // after the cell's birth and before its daughters' events.
  claim succeeds
    == ((outcome.frame() else 0) <= old @settings.film.last_frame and any family in old @families {
      family.number == id.family
        and family.founder.at(id.path) is some(found)
        and found.has_room_for(outcome)
        and outcome.is_after(family.founder.birth_at(id.path, old @settings.film.first_frame))
    })

  claim if fails { identical(self, old self) }
  claim @families.size == old @families.size
  claim every i, family in @families {
    if family.number != id.family {
      identical(family, (old @families)[i])
    } else if succeeds {
      family.founder.outcome_at(id.path) == outcome
    }
  }

  // Its relatives keep their outcomes, except below a cell that's now said not to have divided.
  claim every i, family in @families {
    every other: [Side] {
      if other != id.path
          and (old @families)[i].founder.at(other) is some(relative)
          and (outcome is :divided(_) or not id.path.is_prefix_of(other)) {
        family.founder.outcome_at(other) == relative.outcome
      }
    }
  }

  film = @settings.film
  if not film.has_room_for(outcome) { fail Refusal.after_last_frame(film.last_frame) }
  position = @position_of(id.family)
  @families[position].founder.record(id.path, film.first_frame, outcome)
}

pub fn Experiment.set_note(edit self, id: CellId, note: Str) fails Refusal | cell.Refusal {
  position = @position_of(id.family)
  @families[position].founder.set_note(id.path, note)
}

// Settings that would strand something that's been recorded are refused.
pub fn Experiment.change_settings(edit self, settings: Settings) fails Refusal {
  claim identical(@families, old @families)
  claim succeeds == every family in old @families {
    family.fits(settings.film) and settings.has_treatment(family.treatment)
  }

  for family in @families {
    family.check_fits(settings.film)
    if not settings.has_treatment(family.treatment) {
      fail Refusal.treatment_in_use(@settings.treatment_name(family.treatment))
    }
  }

  @settings = settings
}

fn Family.check_fits(self, film: Film) fails Refusal {
  if @founder.outcome.frame() is some(earliest) and earliest <= film.first_frame {
    fail Refusal.event_outside_film(@number, earliest)
  }

  latest = @founder.latest_frame()
  if latest > film.last_frame { fail Refusal.event_outside_film(@number, latest) }
}

fn Experiment.position_of(self, number: Size) -> Size fails Refusal {
  @families.find_where(family => family.number == number) else fail Refusal.no_such_family
}
