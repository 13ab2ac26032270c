// The family trees as a flat list of cells, which is what the page counts, draws and exports.
import unicode
import ./cell { Cell, Frame, Outcome, Side }
import ./experiment { CellId, Experiment }

pub data Life { id: CellId, treatment: Size, born: Frame, outcome: Outcome, note: Text }
  where outcome.is_after(born)

// A starting cell was born before the time-lapse began, so its `born` is only the first frame.
pub fn Life.is_starting(self) -> Bool { @id.path.is_empty() }

pub fn Life.has_record(self) -> Bool { @outcome is not :unfinished or not @note.is_empty() }

// A cell that's unfinished counts as living, since nothing yet says that it isn't.
pub fn Life.is_living_at(self, frame: Frame) -> Bool { @born <= frame and @outcome.is_after(frame) }

pub fn Life.has_started_by(self, frame: Frame) -> Bool { @is_starting() and @born <= frame }

pub fn Life.has_divided_by(self, frame: Frame) -> Bool { @outcome is :divided(at) and at <= frame }

pub fn Life.has_died_by(self, frame: Frame) -> Bool { @outcome is :died(at) and at <= frame }

pub fn Life.has_left_by(self, frame: Frame) -> Bool { @outcome is :left(at) and at <= frame }

// How many more cells are living at a frame than these lives' own events account for.
pub spec fn surplus(lives: [Life], frame: Frame) -> Int {
  lives.count(it => it.is_living_at(frame))
    - lives.count(it => it.has_started_by(frame))
    - lives.count(it => it.has_divided_by(frame))
    + lives.count(it => it.has_died_by(frame))
    + lives.count(it => it.has_left_by(frame))
}

// How many cells one has become by a frame, if it had been born by then.
pub spec fn living_at(cell: Cell, frame: Frame) -> Int {
  match cell.outcome {
    :divided(at) if at <= frame =>
      living_at(cell.daughters[0], frame) + living_at(cell.daughters[1], frame)
    :died(at) | :left(at) if at <= frame => 0
    else => 1
  }
}

// Whole families, each with a mother first, then daughter a's line and then daughter b's.
pub type Lives { pub readonly all: List<Life> }
  claim every frame: Frame { surplus(@all, frame) == 0 }

// Whether a life has the treatment, birth, outcome and note that the experiment has for its cell.
pub spec fn is_recorded(life: Life, experiment: Experiment) -> Bool {
  any family in experiment.families {
    family.number == life.id.family
      and family.treatment == life.treatment
      and family.founder.outcome_at(life.id.path) == life.outcome
      and family.founder.note_at(life.id.path) == life.note
      and family.founder.birth_at(life.id.path, experiment.settings.film.first_frame) == life.born
  }
}

pub spec fn has_every_cell(lives: [Life], experiment: Experiment, treatment: Size?) -> Bool {
  every family in experiment.families {
    every path: [Side] {
      if family.is_in(treatment) and family.founder.at(path) is not none {
        any life in lives { life.id.family == family.number and life.id.path == path }
      }
    }
  }
}

// Whether each cell that's more than `depth` generations down comes after its mother.
pub spec fn has_mothers_first(lives: [Life], depth: Int) -> Bool {
  every later, life in lives {
    if life.id.path.size > depth {
      any earlier in 0..later {
        lives[earlier].id.family == life.id.family
          and lives[earlier].id.path == life.id.path[..life.id.path.size - 1]
      }
    }
  }
}

// Lists the cells of an experiment, or only those that have one treatment.
pub fn Lives.new(experiment: Experiment, treatment: Size? = none) -> Lives {
  claim every life in result.all { is_recorded(life, experiment) }
  claim every life in result.all { treatment is none or life.treatment == treatment }

  // No cell is listed twice, and none that was asked for is left out.
  claim result.all.all_distinct(life => life.id)
  claim has_every_cell(result.all, experiment, treatment)
  claim has_mothers_first(result.all, 0)

  // There's a starting cell for each family, and the living cells are those that the trees show.
  claim every frame: Frame {
    if frame >= experiment.settings.film.first_frame {
      result.all.count(it => it.has_started_by(frame))
        == experiment.families.count(it => it.is_in(treatment))
    }
  }

  claim every frame: Frame {
    if frame >= experiment.settings.film.first_frame {
      result.all.count(it => it.is_living_at(frame))
        == experiment.families.sum(it => if it.is_in(treatment) {
          living_at(it.founder, frame)
        } else {
          0
        })
    }
  }

  first_frame = experiment.settings.film.first_frame
  var all = List<Life>()
  for family in experiment.families {
    if treatment is some(wanted) and family.treatment != wanted { continue }
    all.append(
      line_of(family.founder, CellId { family: family.number }, family.treatment, first_frame)
    )
  }

  Lives { all }
}

pub fn Lives.find(self, id: CellId) -> Life? { @all.first_where(life => life.id == id) }

// Finds a cell by her full name as someone typed it, whatever its capitals and surrounding spaces.
pub fn Lives.named(self, typed: Str) -> Life? {
  name = unicode.name_key(typed)
  @all.first_where(life => life.id.name() == name)
}

pub fn Lives.of_family(self, number: Size) -> List<Life> {
  @all.filter(life => life.id.family == number)
}

// Lists a cell and its descendants.
fn line_of(cell: Cell, id: CellId, treatment: Size, born: Frame) -> List<Life> {
  proved require cell.outcome.is_after(born)

  // A daughter is one living cell that only her mother's division accounts for.
  claim every frame: Frame {
    surplus(result, frame) == Int(id.path.size > 0 and born <= frame)
  }

  claim every frame: Frame {
    result.count(it => it.has_started_by(frame)) == Int(id.path.size == 0 and born <= frame)
      and result.count(it => it.is_living_at(frame))
        == if born <= frame { living_at(cell, frame) } else { 0 }
  }

  // Each life is the cell that its path leads to, and was born when its mother divided.
  claim every life in result {
    depth = id.path.size
    life.id.family == id.family
      and life.treatment == treatment
      and id.path.is_prefix_of(life.id.path)
      and cell.outcome_at(life.id.path[depth..]) == life.outcome
      and cell.note_at(life.id.path[depth..]) == life.note
      and cell.birth_at(life.id.path[depth..], born) == life.born
  }

  // Each descendant is there once.
  claim result.size > 0 and result[0].id == id and has_mothers_first(result, id.path.size)
  claim result.all_distinct(life => life.id)
  claim every path: [Side] {
    if cell.at(path) is not none {
      any life in result { life.id.path == id.path + path }
    }
  }

  var line: List<Life> = [Life { id, treatment, born, outcome: cell.outcome, note: cell.note }]
  if cell.outcome is :divided(frame) {
    line.append(line_of(cell.daughters[0], id.daughter(:a), treatment, frame))
    line.append(line_of(cell.daughters[1], id.daughter(:b), treatment, frame))
  }

  line
}
