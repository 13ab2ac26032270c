// A row for each cell, for the page's table and for a spreadsheet, and a spreadsheet of the fates.
import csv
import fields
import ./cell { Frame, Outcome }
import ./cycles { cycle_frames }
import ./experiment { CellId, Experiment }
import ./fates { Fates }
import ./lives { Life, Lives }
import ./settings { Film, Settings }

pub data CellRow {
  id: CellId,
  cell: Text,
  treatment: Text,
  generation: Size,
  // A starting cell has none, since its birth wasn't seen.
  born: Frame?,
  outcome: Text,
  ended: Frame?,
  cycle: Int?,
  note: Text,
}

pub CellRow is fields.Fields

pub fn rows(experiment: Experiment) -> List<CellRow> {
  Lives(experiment).all.map(life => row_of(life, experiment.settings))
}

fn row_of(life: Life, settings: Settings) -> CellRow {
  CellRow {
    id: life.id,
    cell: life.id.name(),
    treatment: settings.treatment_name(life.treatment),
    generation: life.id.path.size,
    born: if life.is_starting() { none } else { life.born },
    outcome: label(life.outcome),
    ended: if life.outcome is :reached_end {
      settings.film.last_frame
    } else {
      life.outcome.frame()
    },
    cycle: cycle_frames(life),
    note: life.note,
  }
}

table label(outcome: Outcome) -> Str {
  :unfinished  => "unfinished"
  :divided(_)  => "divided"
  :died(_)     => "died"
  :left(_)     => "left the view"
  :reached_end => "reached the end"
}

pub fn spreadsheet(experiment: Experiment) -> Text {
  var writer = csv.Writer.for_people(',')
  writer.write_row([
    "cell", "family", "mother", "treatment", "generation", "birth_frame", "outcome", "end_frame",
    "cycle_frames", "cycle_minutes", "note",
  ])
  for row in rows(experiment) {
    writer.write_row([
      row.cell,
      "{row.id.family}",
      row.id.mother()?.name() else "",
      row.treatment,
      "{row.generation}",
      number(row.born),
      row.outcome,
      number(row.ended),
      number(row.cycle),
      row.cycle.map(frames => minutes(frames, experiment.settings.film)) else "",
      row.note,
    ])
  }

  for_excel(writer.take_text())
}

pub fn fates_spreadsheet(all: [Fates], film: Film) -> Text {
  var writer = csv.Writer.for_people(',')
  writer.write_row([
    "treatment", "age_frames", "age_minutes", "watched", "divided", "died", "share_divided",
    "share_died",
  ])
  for own in all {
    for step in own.steps {
      writer.write_row([
        own.name,
        "{step.tally.age}",
        minutes(step.tally.age, film),
        "{step.tally.watched}",
        "{step.tally.divided}",
        "{step.tally.died}",
        step.shares.divided.as_decimal(),
        step.shares.died.as_decimal(),
      ])
    }
  }

  for_excel(writer.take_text())
}

// Excel needs the byte-order mark to read a name such as "5 µM".
fn for_excel(text: Str) -> Text { "\u{feff}{text}" }

fn minutes(frames: Int, film: Film) -> Text { (F64(frames) * film.minutes_per_frame).to_fixed(3) }

fn number(value: Int?) -> Text { value.map(it => "{it}") else "" }
