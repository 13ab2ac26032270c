// A made-up experiment to practise on.
import random
import ./cell { Frame, Outcome }
import ./experiment { CellId, Experiment }
import ./settings { Film, Settings, Treatment }

table Culture | label: Str  | cycle_frames: F64 | death_rate: F64 {
  control     | "Control"   | 36.0              | 0.03
  growth      | "EGF"       | 29.0              | 0.02
  starved     | "Low serum" | 46.0              | 0.16
}

const film = Film { first_frame: 1, last_frame: 120, minutes_per_frame: 30.0 }
const families_of_each = 3
const departure_rate = 0.07
const seed = 9

// What really happens in the practice time-lapse.
pub fn truth() -> Experiment {
  treatments = Culture.all.map(it => Treatment { id: Int(it), name: it.label })
  var experiment = Experiment(Settings { title: "Practice time-lapse", film, treatments })
  var rng = random.new(seed)
  for culture in Culture.all {
    for _ in 0..families_of_each {
      founder = CellId { family: experiment.next_number() }
      first_division = rng.between(8, 24)
      {
        experiment.add_family(founder.family, Int(culture))
        divide(edit experiment, founder, first_division, culture, edit rng)
      } catch _ {
        panic("the simulation keeps the rules")
      }
    }
  }

  experiment
}

// Sisters share most of their pace, as real ones do.
fn divide(
  edit experiment: Experiment,
  mother: CellId,
  frame: Frame,
  culture: Culture,
  edit rng: random.Rng,
) {
  experiment.record(mother, :divided(frame))
  shared_pace = 1.0 + 0.17 * scatter(edit rng)
  for daughter in [mother.daughter(:a), mother.daughter(:b)] {
    cycle = culture.cycle_frames * (shared_pace + 0.08 * scatter(edit rng))
    match draw_outcome(frame, cycle.to_int_clamped(12, 200), culture, edit rng) {
      :divided(next) => divide(edit experiment, daughter, next, culture, edit rng)
      outcome => experiment.record(daughter, outcome)
    }
  }
}

fn draw_outcome(born: Frame, cycle: Int, culture: Culture, edit rng: random.Rng) -> Outcome {
  mishap = born + rng.between(10, cycle)
  outcome: Outcome = if rng.chance(culture.death_rate) {
    :died(mishap)
  } else if rng.chance(departure_rate) {
    :left(mishap)
  } else {
    :divided(born + cycle)
  }

  if film.has_room_for(outcome) { outcome } else { :reached_end }
}

// A bell curve from -2 to 2. Unlike `normal`, it gives the same numbers in every release.
fn scatter(edit rng: random.Rng) -> F64 {
  rng.float() + rng.float() + rng.float() + rng.float() - 2.0
}

// The truth as far as someone has tracked it: all but half of the first family, and the last.
pub fn half_tracked() -> Experiment {
  var experiment = truth()
  for id in [
    CellId { family: 1, path: [:b] },
    CellId { family: 1, path: [:a, :b] },
    CellId { family: experiment.families.size },
  ] {
    experiment.record(id, :unfinished) catch _ { panic("these cells are in the simulation") }
  }

  experiment
}
