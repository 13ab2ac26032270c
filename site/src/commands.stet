// What the keypad's keys do, whether they're tapped or pressed on a keyboard.
import widgets/shortcuts { Command }
import ./questions
import ./rules/cell { Frame, Outcome }
import ./rules/entry { Digit }
import ./tracking

pub table Fate | label: Str        | key: Str {
  divided      | "Divided"         | "d"
  died         | "Died"            | "x"
  left         | "Left the view"   | "l"
  reached_end  | "Reached the end" | "e"
}

pub type Action = record(Fate) | step(Int) | erase | stop_correcting | undo | redo

// As a constant, this list stops the proof of the claims in app.stet.
pub live all: List<Command<Action>> = Fate.all.map(fate => Command {
  id: Action.record(fate),
  label: fate.label,
  keys: fate.key,
})
  + [
    Command { id: :step(1), label: "Next frame", keys: "right" },
    Command { id: :step(-1), label: "Previous frame", keys: "left" },
    Command { id: :step(10), label: "Ten frames on", keys: "shift+right" },
    Command { id: :step(-10), label: "Ten frames back", keys: "shift+left" },
    Command { id: :erase, label: "Erase a digit", keys: "backspace" },
    Command { id: :stop_correcting, label: "Stop correcting a cell", keys: "escape" },
    Command { id: :undo, label: "Undo", keys: "mod+z" },
    Command { id: :redo, label: "Redo", keys: "mod+shift+z" },
  ]

var listener = shortcuts.Listener()

// A field that's being typed in keeps all of its keys, even Escape.
pub fn press(key: KeyEvent) {
  if key.in_text_field or is_list_open() { return }

  if digit_of(key) is some(digit) {
    key.prevent_default()
    tracking.type_digit(digit)

    // An Enter after the number would otherwise press whichever button was clicked last.
    return focus_display()
  }

  action = @listener.press(key, @all) else return

  // A key that's held down mustn't finish one branch after another.
  if key.repeat and action is :record(_) { return }
  run(action)
}

// A list can be open wherever the focus is. Toasts and tooltips are popovers too, but manual ones.
fn is_list_open() -> Bool {
  not Window.find("[popover=auto]:popover-open, [role=menu]", "id").is_empty()
}

// Enter and Space are the browser's own keys for a button, so ignoring them isn't enough.
pub fn press_in_keypad(key: KeyEvent) {
  if key.key is "Enter" | " " and not key.in_text_field and is_list_open() { key.prevent_default() }
}

// A closed <select> would take a letter, a digit or an arrow as the choice of another option.
pub fn press_in_select(key: KeyEvent) {
  key.stop_propagation()
  if key.target_is_self { press(KeyEvent { ..key, in_text_field: false }) }
}

pub fn focus_display() { Window.focus("frame") }

fn digit_of(key: KeyEvent) -> Digit? {
  if key.ctrl or key.meta or key.alt { return none }
  Digit.of(try key.key.to_int())
}

fn run(action: Action) {
  match action {
    :record(fate) => record(fate)
    :step(frames) => tracking.step(frames)
    :erase => tracking.erase()
    :stop_correcting => tracking.stop_correcting()
    :undo => tracking.undo_change()
    :redo => tracking.redo_change()
  }
}

// The focus leaves the key, or a Space that was meant for the viewer would press it again.
pub fn record(fate: Fate) {
  focus_display()
  outcome =
    outcome_of(fate, tracking.entry.frame) else return tracking.refuse("Enter the frame first.")
  questions.record_outcome(outcome)
}

fn outcome_of(fate: Fate, frame: Frame?) -> Outcome? {
  match fate {
    :divided => :divided(try frame)
    :died => :died(try frame)
    :left => :left(try frame)
    :reached_end => :reached_end
  }
}
