// The questions that come before anything is removed, and when an answer no longer counts.
import widgets/dialog
import widgets/toasts
import ./library
import ./rules/cell { Outcome }
import ./tracking

// A correction that would take recorded descendants with it is confirmed first.
pub action record_outcome(outcome: Outcome) {
  skip if running

  id = copy (tracking.current?.id else return)
  descendants = tracking.lives.all.filter(life => life.id.descends_from(id))
  if outcome is not :divided(_) and descendants.any(life => life.has_record()) {
    is_sure = await confirm_removal(
      "Remove the {descendants.size} descendants of {id.name()}?",
      "Remove them",
      detail: "Only a cell that divided can have any.",
    )
    if not is_sure { return }
  }

  tracking.record(id, outcome)
}

pub action remove_family(number: Size) {
  skip if running

  cells = tracking.lives.of_family(number).size.with_noun("cell", "cells")
  question = "Remove family {number} and its {cells}?"
  if await confirm_removal(question, "Remove it") { tracking.remove_family(number) }
}

pub action delete_open_experiment() {
  skip if running

  (question, accept) = if library.is_practice {
    ("Start the practice over?", "Start over")
  } else {
    ("Delete “{library.open.settings.title}”?", "Delete")
  }

  if await confirm_removal(question, accept, detail: "This can't be undone.") {
    library.delete_open()
  }
}

pub fn confirm_removal(question: Str, accept: Str, detail: Str = "") -> Bool {
  claim if result { dialog.confirm returned true }

  asked_about = copy library.open_key
  if not await dialog.confirm(question, detail: detail, accept: accept, is_destructive: true) {
    return false
  }

  accept_answer(asked_about, "removed")
}

// An answer counts only for the version that it was asked about. If another tab has replaced that,
// this returns false, and tells the person that nothing was `done`.
pub fn accept_answer(asked_about: Str, done: Str) -> Bool {
  if library.is_still_at(asked_about) { return true }
  toasts.show("Another tab has changed this experiment, so nothing was {done}.", kind: :error)
  false
}
