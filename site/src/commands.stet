// What the keypad's keys do, whether they're tapped or pressed on a keyboard.
import widgets/shortcuts { Command }
import ./questions
import ./rules/cell { Frame, Outcome }
import ./tracking

// The four keys that say what became of a cell.
pub table OutcomeKey | label: Str        | letter: Str {
  divided            | "Divided"         | "d"
  died               | "Died"            | "x"
  left               | "Left the view"   | "l"
  reached_end        | "Reached the end" | "e"
}

pub type Action = record(OutcomeKey) | step(Int) | erase | stop_correcting | undo | redo

// As a constant, this list stops the proof of the claims in app.stet.
pub live all: List<Command<Action>> = OutcomeKey.all.map(key => Command {
  id: Action.record(key),
  label: key.label,
  keys: key.letter,
})
  + [
    Command { id: :step(1), label: "Next frame", keys: "right" },
    Command { id: :step(-1), label: "Previous frame", keys: "left" },
    Command { id: :step(10), label: "Ten frames on", keys: "shift+right" },
    Command { id: :step(-10), label: "Ten frames back", keys: "shift+left" },
    Command { id: :erase, label: "Erase a digit", keys: "backspace" },
    Command { id: :stop_correcting, label: "Stop correcting a cell", keys: "escape" },
    Command { id: :undo, label: "Undo", keys: "mod+z" },
    Command { id: :redo, label: "Redo", keys: "mod+shift+z" },
  ]

pub fn focus_display() { Window.focus("frame") }

pub fn run(action: Action) {
  match action {
    :record(key) => record(key)
    :step(frames) => tracking.step(frames)
    :erase => tracking.erase()
    :stop_correcting => tracking.stop_correcting()
    :undo => tracking.undo_change()
    :redo => tracking.redo_change()
  }
}

// The focus leaves the key, or a Space that was meant for the viewer would press it again.
pub fn record(key: OutcomeKey) {
  focus_display()
  outcome =
    outcome_of(key, tracking.entry.frame) else return tracking.refuse("Enter the frame first.")
  questions.record_outcome(outcome)
}

fn outcome_of(key: OutcomeKey, frame: Frame?) -> Outcome? {
  match key {
    :divided => :divided(try frame)
    :died => :died(try frame)
    :left => :left(try frame)
    :reached_end => :reached_end
  }
}
