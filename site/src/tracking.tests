// The proofs stop at the rules, so this checks what the page passes to them and what it saves.
import test_tabs { BrowserTab, css, wait }
import ./driving { FakeKeeper, display, notice, open_with, pick, prompt, reload, stored, swap_with }
import ./lasting { Keeper }
import ./rules/fixtures { pilot }

with test_tabs, Keeper = FakeKeeper {}

// The model has no trees. A cell is known by its family and its letters, as in (3, "ab").
type Name = (Int, Text)
data PlainCell { treatment: Int, outcome: Outcome = :unfinished, note: Text = "" }
type Cells = Map<Name, PlainCell>

data State { cells: Cells, last_frame: Int }
data Model { now: State, undone: List<State> = [], earlier: List<State> = [] }

type Later = Int where 0 <= it <= 40

type Step =
  | divide(Later)
  | die(Later)
  | leave(Later)
  | reach_end
  | pick(u8)
  | note
  | swap(u8)
  | start(is_drug: Bool)
  | treat(is_drug: Bool)
  | remove(is_sure: Bool)
  | move_end(later: Later, is_ticked: Bool)
  | undo
  | redo
  | reload

type Steps = List<Step> where it.size <= 12

fn cells_of(experiment: Experiment) -> Cells {
  Map.of(
    Lives(experiment).all,
    life => (
      (Int(life.id.family), life.id.letters()),
      PlainCell { treatment: life.treatment, outcome: life.outcome, note: life.note },
    ),
  )
}

fn label(name: Name) -> Text { "{name.0}{name.1}" }

fn born(cells: Cells, name: Name) -> Int {
  if name.1.is_empty() { return 1 }
  cells[(name.0, name.1[..name.1.size - 1])].outcome.frame() else panic("a mother divided")
}

// The cells after a tap, which are the same if the brief doesn't allow it.
fn after_tap(state: State, name: Name, outcome: Outcome) -> Cells {
  State { cells, last_frame } = state
  if outcome.frame() is some(frame) and not (born(cells, name) < frame <= last_frame) {
    return cells
  }

  var after = copy cells
  after[name].outcome = outcome
  if outcome is :divided(frame) {
    for letter in ["a", "b"] {
      blank = PlainCell { treatment: cells[name].treatment }
      daughter = after.get_or_insert((name.0, name.1 + letter), blank)
      if daughter.outcome.frame() is some(own) and own <= frame { return cells }
    }
  } else {
    after.retain(
      (other, _) => other == name or other.0 != name.0 or not other.1.starts_with(name.1)
    )
  }

  after
}

// The cells after a swap, or none if it would leave an event no later than its cell's birth.
fn after_swap(cells: Cells, one: Name, other: Name) -> Cells? {
  if one == other { return none }
  var after = copy cells
  after.retain((name, _) => not is_below(name, one) and not is_below(name, other))
  for (from, to) in [(one, other), (other, one)] {
    if cells[from].outcome.frame() is some(frame) and frame <= born(cells, to) { return none }
    after[to] = PlainCell { ..cells[to], outcome: cells[from].outcome }
    for name, cell in cells {
      if is_below(name, from) {
        after[(to.0, to.1 + name.1[from.1.size..])] = PlainCell {
          ..cell,
          treatment: cells[to].treatment,
        }
      }
    }
  }

  after
}

fn is_below(name: Name, ancestor: Name) -> Bool {
  name != ancestor and name.0 == ancestor.0 and name.1.starts_with(ancestor.1)
}

fn Model.change_to(edit self, cells: Cells, last_frame: Int? = none) {
  next = State { cells, last_frame: last_frame else @now.last_frame }
  if next != @now { @step_to(next) }
}

fn Model.step_to(edit self, next: State) {
  @earlier.push(@now)
  @undone.clear()
  @now = next
}

// The cell that the keypad names.
fn followed(tab: BrowserTab, cells: Cells) -> Name? {
  field = css("[aria-label^='Note on']")
  if tab.count(field) == 0 { return none }
  named = tab.attribute(field, "aria-label")
  cells.keys().first_where(name => named == "Note on {label(name)}")
}

fn tap_for(tab: BrowserTab, edit model: Model, name: Name, key: Str, outcome: Outcome) {
  // Whatever came before, the number that's typed is the one on the display.
  if outcome.frame() is some(frame) {
    for digit in "{frame}".chars { tab.press("{digit}") }
    expect display(tab) == "{frame}"
  }

  tab.press(key)
  if tab.is_visible("Remove them") { tab.click("Remove them") }
  model.change_to(after_tap(model.now, name, outcome))
  if model.now.cells[name].outcome == outcome and followed(tab, model.now.cells) is some(next) {
    expect model.now.cells[next].outcome is :unfinished
    expect prompt(tab)
      .starts_with(directions(model.now.cells, next, outcome.frame() else model.now.last_frame))
  }
}

// What someone whose viewer is at a frame has to do, to find a cell at its birth.
fn directions(cells: Cells, name: Name, viewer: Int) -> Text {
  birth = born(cells, name)
  way = if birth < viewer { "Go back to" } else if birth > viewer { "Go on to" } else { "Stay at" }
  "{way} frame {birth} and follow {label(name)},"
}

fn swap_for(tab: BrowserTab, edit model: Model, name: Name, other: Name) {
  swap_with(tab, label(other))
  cells = after_swap(model.now.cells, name, other) else {
    expect tab.count(css("dialog .alert")) == 1
    tab.click("Cancel")
    expect followed(tab, model.now.cells) == name
    return
  }

  model.step_to(State { ..model.now, cells })
  expect notice(tab) == "{label(name)} and {label(other)} swapped."
  if followed(tab, cells) is some(next) {
    expect prompt(tab).starts_with("Go to frame {born(cells, next)} and follow {label(next)},")
  }
}

// Takes a step that's about the cell being followed, or its family.
fn take_step_at(tab: BrowserTab, edit model: Model, name: Name, step: Step, number: Int) {
  birth = born(model.now.cells, name)
  var cells = copy model.now.cells
  match step {
    :divide(later) => return tap_for(tab, edit model, name, "d", :divided(birth + later))
    :die(later) => return tap_for(tab, edit model, name, "x", :died(birth + later))
    :leave(later) => return tap_for(tab, edit model, name, "l", :left(birth + later))
    :reach_end => return tap_for(tab, edit model, name, "e", :reached_end)
    :swap(choice) =>
      return swap_for(tab, edit model, name, cells.keys().sorted()[Int(choice) % cells.size])
    :pick(choice) => {
      relatives = cells.keys().filter(it => it.0 == name.0)
      picked = relatives[Int(choice) % relatives.size]
      pick(tab, label(picked))
      expect followed(tab, cells) == picked
    }
    :note => {
      tab.type("Note on {label(name)}", "note {number}")
      tab.press("enter")
      cells[name].note = "note {number}"
    }
    :treat(is_drug) => {
      tab.type("Treatment", if is_drug { "Drug" } else { "Control" })
      for other in cells.keys() {
        if other.0 == name.0 { cells[other].treatment = Int(is_drug) }
      }
    }
    :remove(is_sure) => {
      tab.click("Remove this family")
      tab.click(if is_sure { "Remove it" } else { "Cancel" })
      if is_sure { cells.retain((other, _) => other.0 != name.0) }
    }
    else => {}
  }

  model.change_to(cells)
}

fn move_end(tab: BrowserTab, edit model: Model, last_frame: Int, is_ticked: Bool) {
  var cells = copy model.now.cells
  before = followed(tab, cells)
  at_end = cells.keys().filter(it => cells[it].outcome is :reached_end).sorted()
  is_offered = last_frame > model.now.last_frame and not at_end.is_empty()
  tab.click("Settings")
  tab.type("Last frame", "{last_frame}")
  expect tab.count(css("[type=checkbox]")) == Int(is_offered)
  if is_offered and is_ticked { tab.click(css("[type=checkbox]")) }
  tab.click("Save")
  if cells.values().any(it => (it.outcome.frame() else 0) > last_frame) {
    return tab.click("Cancel")
  }

  reopened = if is_offered and not is_ticked { at_end } else { [] }
  for name in reopened { cells[name].outcome = :unfinished }
  expect followed(tab, cells) == (before else reopened.first())
  model.change_to(cells, last_frame: last_frame)
}

fn take_step(tab: BrowserTab, edit model: Model, step: Step, number: Int) {
  tab.focus(css("#frame"))
  match step {
    :start(is_drug) => {
      tab.click("Add a starting cell in {if is_drug { "Drug" } else { "Control" }}")
      var cells = copy model.now.cells
      next = (cells.keys().map(it => it.0).max() else 0) + 1
      cells[(next, "")] = PlainCell { treatment: Int(is_drug) }
      model.change_to(cells)
    }
    :move_end(later, is_ticked) => move_end(tab, edit model, 95 + later, is_ticked)
    :undo => {
      tab.press("ctrl+z")
      if model.earlier.pop() is some(state) { model.undone.push(replace(edit model.now, state)) }
    }
    :redo => {
      tab.press("ctrl+shift+z")
      if model.undone.pop() is some(state) { model.earlier.push(replace(edit model.now, state)) }
    }
    :reload => {
      reload(tab)
      model = Model { now: model.now }
    }
    else => if followed(tab, model.now.cells) is some(name) {
      take_step_at(tab, edit model, name, step, number)
    }
  }
}

fn play(steps: [Step]) {
  tab = open_with(pilot())
  var model = Model { now: State { cells: cells_of(pilot()), last_frame: 100 } }
  for number, step in steps {
    take_step(tab, edit model, step, number)
    wait(1s)
    expect stored(tab).map(it => cells_of(it)) == model.now.cells
    expect stored(tab)?.settings.film.last_frame == model.now.last_frame
    expect tab.is_disabled("Undo") == model.earlier.is_empty()
    expect tab.is_disabled("Redo") == model.undone.is_empty()

    // Every unfinished cell is on offer, from the frame of its birth.
    waiting =
      model.now.cells.keys().filter(it => model.now.cells[it].outcome is :unfinished).sorted()
    expect tab.texts(css(".waiting button"))
      == waiting.map(it => "{label(it)} from frame {born(model.now.cells, it)}")
    expect waiting.is_empty() or followed(tab, model.now.cells) is not none
  }
}

test "what's saved after each step agrees with a plain table of cells" (steps: Steps) {
  set_time_limit(120s)
  play(steps)
}

test "the table agrees through one session that has every kind of step" {
  play([
    :note, :divide(0), :divide(10), :note, :leave(5), :divide(40), :die(17), :reach_end,
    :pick(6), :divide(30), :divide(20), :pick(6), :note, :die(3), :undo, :undo, :redo,
    :treat(true), :remove(false), :start(true), :divide(9), :reload, :undo, :remove(true), :undo,
    :redo, :start(false), :divide(40), :divide(40), :divide(19), :reach_end,
    :move_end(0, false), :move_end(10, true), :move_end(30, false), :reach_end, :die(15), :undo,
    :undo, :undo, :redo, :reach_end, :move_end(20, false), :reload, :move_end(40, false),
  ])
}

test "the table agrees through swaps, among taps, notes and undoing" {
  play([
    :note, :swap(12), :divide(9), :note, :swap(0), :swap(4), :undo, :swap(20), :redo, :pick(1),
    :swap(19), :treat(true), :swap(3), :undo, :undo, :redo, :reload, :start(false), :swap(0), :undo,
  ])
}

test "undo goes back 200 steps, and no further" {
  set_time_limit(120s)
  tab = open_with(pilot())
  for step in 0..201 {
    tab.type("Treatment", if step % 2 == 0 { "Drug" } else { "Control" })
  }

  for _ in 0..199 { tab.press("ctrl+z") }
  expect not tab.is_disabled("Undo")
  tab.press("ctrl+z")
  expect tab.is_disabled("Undo") and tab.value("Treatment") == "1"
}
