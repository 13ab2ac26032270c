// Experiments for the tests to share.
import ./cell { Frame, Outcome, Side }
import ./experiment { CellId, Experiment }
import ./lives { Lives }
import ./settings { Film, Settings, Treatment }

// Reads a name such as "3ab".
pub fn id(name: Str) -> CellId {
  family = Size(name[..1].to_int() else panic("a name begins with its family"))
  CellId { family, path: name[1..].bytes.map(letter => if letter == 'a' { Side.a } else { :b }) }
}

// Frames 1 to 100, half an hour apart, with two treatments and no cells.
pub fn empty(title: Str = "Empty") -> Experiment {
  Experiment(Settings {
    title,
    film: Film { first_frame: 1, last_frame: 100, minutes_per_frame: 30.0 },
    treatments: [Treatment { id: 0, name: "Control" }, Treatment { id: 1, name: "Drug" }],
  })
}

// 23 cells. Families 1 and 2 are controls, and 3 has the drug. The complete cycles, in frames, are
// 1a 20, 1b 24, 1aa 30, 1ab 22 and 2a 40, and then 3a 50 and 3b 60. 1bb and 3ba are unfinished.
pub fn pilot() -> Experiment {
  var experiment = empty(title: "Pilot")
  for treatment in [0, 0, 1] { experiment.add_family(experiment.next_number(), treatment) }
  outcomes: List<(Str, Outcome)> = [
    ("1", :divided(10)), ("1a", :divided(30)), ("1b", :divided(34)),
    ("1aa", :divided(60)), ("1ab", :divided(52)), ("1ba", :died(40)),
    ("1aaa", :reached_end), ("1aab", :reached_end), ("1aba", :left(70)), ("1abb", :reached_end),
    ("2", :divided(5)), ("2a", :divided(45)), ("2b", :left(52)),
    ("2aa", :reached_end), ("2ab", :reached_end),
    ("3", :divided(20)), ("3a", :divided(70)), ("3b", :divided(80)),
    ("3aa", :died(90)), ("3ab", :died(100)), ("3bb", :reached_end),
  ]
  for (name, outcome) in outcomes { experiment.record(id(name), outcome) }
  experiment
}

// Frames 1 to 100, with every branch finished. 1a, 1ba, 1bb and 2 reached the end.
pub fn finished() -> Experiment {
  var experiment = Experiment(Settings {
    title: "Finished",
    film: Film { first_frame: 1, last_frame: 100, minutes_per_frame: 10.0 },
    treatments: [Treatment { id: 0, name: "Control" }],
  })

  for number in 1..=3 { experiment.add_family(number, 0) }
  outcomes: List<(Str, Outcome)> = [
    ("1", :divided(40)), ("1a", :reached_end), ("1b", :divided(100)),
    ("1ba", :reached_end), ("1bb", :reached_end), ("2", :reached_end), ("3", :died(70)),
  ]
  for (name, outcome) in outcomes { experiment.record(id(name), outcome) }
  experiment.set_note(id("1a"), "upper")
  experiment
}

// 21 cells, with every kind of outcome and several of them at the same age. Families 1 and 2 are
// controls, 3 to 5 have the drug, and Taxol has none. Only 4b is unfinished.
pub fn trial() -> Experiment {
  var settings = empty(title: "Trial").settings
  settings.treatments.push(Treatment { id: 2, name: "Taxol" })
  var experiment = Experiment(settings)
  for treatment in [0, 0, 1, 1, 1] { experiment.add_family(experiment.next_number(), treatment) }
  outcomes: List<(Str, Outcome)> = [
    ("1", :divided(10)), ("1a", :divided(40)), ("1b", :divided(50)),
    ("1aa", :died(70)), ("1ab", :left(70)), ("1ba", :divided(100)),
    ("1bb", :reached_end), ("1baa", :reached_end), ("1bab", :reached_end),
    ("2", :divided(70)), ("2a", :reached_end), ("2b", :left(71)),
    ("3", :divided(20)), ("3a", :divided(80)), ("3b", :reached_end),
    ("3aa", :reached_end), ("3ab", :died(90)),
    ("4", :divided(30)), ("4a", :reached_end), ("5", :died(15)),
  ]
  for (name, outcome) in outcomes { experiment.record(id(name), outcome) }
  experiment
}

// Three pairs of sisters whose correlation is just under zero, in a treatment with a long name.
pub fn vehicle_pairs() -> Experiment {
  var settings = empty(title: "Vehicle").settings
  settings.treatments[0].name = "DMSO vehicle control 0.1%"
  var experiment = Experiment(settings)
  for (a, b) in [(20, 30), (20, 80), (60, 80)] {
    number = experiment.next_number()
    experiment.add_family(number, 0)
    for (path, frame) in [("", 10), ("a", a), ("b", b)] {
      experiment.record(id("{number}{path}"), :divided(Frame(frame)))
    }
  }

  experiment
}

// One press of the keypad, for generated tests. `cell` picks among all the cells, so that some
// presses are corrections.
pub data Tap { cell: u8, kind: TapKind, frames_later: Int } where 0 <= frames_later <= 30
pub type TapKind = start | divide | divide_too | divide_again | die | leave | end | reopen

pub fn tapped(taps: [Tap]) -> Experiment {
  var experiment = pilot()
  for tap in taps {
    lives = Lives(experiment).all
    life = lives[Int(tap.cell) % lives.size]
    frame = life.born + tap.frames_later
    outcome: Outcome = match tap.kind {
      :start => {
        experiment.add_family(experiment.next_number(), frame % 2)
        continue
      }
      :divide | :divide_too | :divide_again => :divided(frame)
      :die => :died(frame)
      :leave => :left(frame)
      :end => :reached_end
      :reopen => :unfinished
    }

    // A tap that's refused changes nothing, as on the page.
    experiment.record(life.id, outcome) catch _ { continue }
  }

  experiment
}
