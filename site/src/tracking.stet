// The cell that's being followed, the frame on the display, and every change to the open
// experiment.
import extra/undo
import ./library
import ./rules/branches { next_branch }
import ./rules/cell { Frame, Outcome }
import ./rules/entry { Digit, Entry }
import ./rules/experiment { CellId, Experiment, Family }
import ./rules/lives { Life, Lives }
import ./rules/settings { Settings }
import ./rules/swap { swap_cells }
import ./words

// What the last press of the keypad came to.
pub type Notice =
  | recorded(CellId, Outcome)
  | swapped(CellId, CellId)
  | refused(Text)
  | undone
  | redone

// Undo brings back the cell and the frame too, so that the right key can be pressed straight away.
// It's the page that puts that frame back, so the next digit replaces it.
data Snapshot { experiment: Experiment, cell: CellId?, frame: Frame? }

var history = undo.History<Snapshot>.new(max_steps: 200)

// Typing a note is one step, however many keys it takes. This is the cell of the note being typed.
var noting: CellId? = none

var chosen: CellId? = none
var typed: Entry? = none
pub var notice: Notice? = none

pub live film = library.open.settings.film
pub live lives = Lives(library.open)
pub live current: Life? = find_current(@lives, @chosen)
pub live survivors = @lives.all.filter(life => life.outcome is :reached_end).map(life => life.id)
pub live entry: Entry = @typed else Entry.at(@suggested_frame)
pub live can_undo = @history.can_undo()
pub live can_redo = @history.can_redo()

// When the last branch is finished, its family stays in sight.
pub live family: Family? = {
  id = match @notice {
    some(:recorded(last, _) | :swapped(last, _)) => some(@current?.id else last)
    else => @current?.id
  }

  families = library.open.families
  families.first_where(it => it.number == id?.family) else families.last()
}

live suggested_frame: Frame = match @current {
  some(life) if life.outcome is not :reached_end => life.outcome.frame() else life.born
  some(_) => @film.last_frame
  none => @film.first_frame
}

fn find_current(all: Lives, wanted: CellId?) -> Life? {
  if wanted is some(id) and all.find(id) is some(life) { return life }
  next_branch(all.all, wanted)
}

pub fn follow(take id: CellId?) { (@chosen, @typed, @notice) = (id, none, none) }

// Leaves a finished cell as it is, and returns to the nearest branch that's waiting.
pub fn stop_correcting() {
  if @current is some(life) and life.outcome is not :unfinished {
    follow(next_branch(@lives.all, life.id)?.id)
  }
}

pub fn type_digit(digit: Digit) { show(@entry.with_digit(digit)) }

pub fn erase() { show(@entry.erased()) }

pub fn step(frames: Int) { show(@entry.stepped(frames, @suggested_frame, @film)) }

pub fn step_to(frame: Int) {
  show(Entry.at(frame.clamp(@film.first_frame, @film.last_frame)))
}

fn show(next: Entry) {
  @typed = next
  if @notice is some(:refused(_)) { @notice = none }
}

// Records what became of a cell, and moves on to the next branch.
pub fn record(id: CellId, outcome: Outcome) {
  change(it => it.record(id, outcome)) catch refusal {
    return refuse(match refusal {
      cell.Refusal(why) => words.cell_refusal(why, id)
      experiment.Refusal(why) => words.experiment_refusal(why)
    })
  }

  follow(if outcome is :unfinished { id } else { next_branch(@lives.all, id)?.id })
  @notice = :recorded(id, outcome)
}

// Swapping two like outcomes is a step too, or an Undo meant for it would take back an earlier tap.
pub fn swap_and_follow(one: CellId, other: CellId) fails swap.Refusal {
  var changed = copy library.open
  swap_cells(edit changed, one, other)
  save_step(changed)
  follow(next_branch(@lives.all, one)?.id)
  @notice = :swapped(one, other)
}

pub fn start_family(treatment: Size) {
  number = library.open.next_number()
  change(it => it.add_family(number, treatment)) catch why {
    return refuse(words.experiment_refusal(why))
  }

  follow(CellId { family: number })
}

pub fn remove_family(number: Size) {
  change(it => it.remove_family(number)) catch why { return refuse(words.experiment_refusal(why)) }
  follow(none)
}

pub fn set_treatment(number: Size, treatment: Size) {
  change(it => it.set_treatment(number, treatment)) catch why {
    refuse(words.experiment_refusal(why))
  }
}

pub fn change_settings(settings: Settings, were_watched: Bool) fails experiment.Refusal {
  (followed, survivors_before) = (copy @current?.id, copy @survivors)
  change(it => it.change_settings(settings, were_watched: were_watched))
  if @survivors == survivors_before { return }

  // The keypad keeps its cell, even if one that's been reopened comes before it. The notice goes,
  // since it may be about the old end.
  if followed is none { follow(none) } else { (@chosen, @notice) = (followed, none) }
}

pub fn set_note(id: CellId, note: Str) {
  change(it => it.set_note(id, note), note_on: id) catch _ {
    refuse(words.cell_refusal(:no_such_cell, id))
  }
}

pub fn finish_note() { @noting = none }

// The next digit starts a new number, since the one that was refused is no use.
pub fn refuse(reason: Str) {
  if @entry.frame is some(frame) { @typed = Entry.at(frame) }
  @notice = :refused(reason)
}

fn change<E>(make_change: fn(edit Experiment) fails E, take note_on: CellId? = none) fails E {
  var changed = copy library.open
  make_change(edit changed)
  if changed != library.open { save_step(changed, note_on: note_on) }
}

// Saves a change as one step that can be undone.
fn save_step(changed: Experiment, take note_on: CellId? = none) {
  if note_on is none or note_on != @noting { @history.record(snapshot()) }
  @noting = note_on
  library.save(changed)
}

pub fn undo_change() {
  var state = snapshot()
  if @history.undo(edit state) { restore(state, :undone) }
}

pub fn redo_change() {
  var state = snapshot()
  if @history.redo(edit state) { restore(state, :redone) }
}

fn snapshot() -> Snapshot {
  Snapshot { experiment: library.open, cell: @current?.id, frame: @typed?.frame }
}

fn restore(state: Snapshot, why: Notice) {
  library.save(state.experiment)
  @noting = none
  (@chosen, @typed, @notice) = (state.cell, state.frame.map(it => Entry.at(it)), why)
}

pub fn start_afresh() {
  @history.clear()
  @noting = none
  follow(none)
}

// Undo would erase another tab's work, and so would a tap on a cell that it has just finished. The
// frame and the notice always go, since even the same name may now be another cell's.
pub fn hear_outside_change() {
  @history.clear()
  @noting = none
  follow(if @current?.outcome == :unfinished { @chosen } else { none })
}
