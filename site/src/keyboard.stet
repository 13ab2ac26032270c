// Who gets a key press. commands.stet says what the keypad then does with it.
//
// Some keys never come here, since a dialog keeps all of them and the tabs keep their arrows. Enter
// and Space also press whichever button has the focus, or a cell in the tree.
import widgets/shortcuts
import ./commands
import ./rules/entry { Digit }
import ./tracking

// The parts of the page that listen for keys. A press reaches the innermost one first, and then the
// page, unless a control has already said who takes it.
pub table Part    | is_control: Bool {
  page            | false
  keypad          | false
  note            | true
  treatment_list  | true
  counting_slider | true
}

type Taker = keypad | focused_element | end_of_note | nobody

// This is the whole rule. It's none where a part leaves the key to the page.
fn taker_of(key: KeyEvent, part: Part) -> Taker? {
  match part {
    // A field that's being typed in keeps all of its keys, even Escape. So does an open list.
    :page if key.in_text_field or is_list_open() => :focused_element
    :page => :keypad

    // Enter and Space are the browser's own keys for a button, so ignoring them isn't enough.
    :keypad if key.key is "Enter" | " " and not key.in_text_field and is_list_open() => :nobody
    :keypad => none

    // The note keeps the keys even once another tab has taken its field away, or the rest of the
    // word would work the keypad.
    :note if key.key is "Enter" | "Escape" => :end_of_note
    :note => :focused_element

    // A <select> counts as a field. But when it's closed, it would take a letter, a digit or an
    // arrow as the choice of another treatment, so the keypad has first pick.
    :treatment_list if key.target_is_self and not is_list_open() => :keypad
    :treatment_list => :focused_element

    // The arrows move the living count's own frame, and not the keypad's.
    :counting_slider if key.key.starts_with("Arrow") => :focused_element
    :counting_slider => none
  }
}

// A list can be open wherever the focus is. Toasts and tooltips are popovers too, but manual ones.
fn is_list_open() -> Bool {
  not Window.find("[popover=auto]:popover-open, [role=menu]", "id").is_empty()
}

pub fn press(key: KeyEvent, part: Part) {
  taker = taker_of(key, part) else return
  if part.is_control { key.stop_propagation() }
  match taker {
    :keypad => give_to_keypad(key)
    :focused_element => {}
    :end_of_note => commands.focus_display()
    :nobody => key.prevent_default()
  }
}

// A key that the keypad has no use for is left to the focused element.
fn give_to_keypad(key: KeyEvent) {
  if digit_of(key) is some(digit) {
    key.prevent_default()
    tracking.type_digit(digit)

    // An Enter after the number would otherwise press whichever button was clicked last.
    return commands.focus_display()
  }

  pressed = shortcuts.keys_of(key) else return
  action = commands.all.first_where(it => it.keys == pressed)?.id else return
  key.prevent_default()

  // A key that's held down mustn't finish one branch after another.
  if key.repeat and action is :record(_) { return }
  commands.run(action)
}

fn digit_of(key: KeyEvent) -> Digit? {
  if key.ctrl or key.meta or key.alt { return none }
  Digit.of(try key.key.to_int())
}
