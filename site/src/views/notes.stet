// Notes that help to find a cell again, such as where it is or which of two sisters it is.
import ../commands
import ../rules/experiment { CellId }
import ../rules/lives { Life }
import ../tracking

pub view Notes(life: Life) {
  live hint = if life.is_starting() {
    "Where is it? Well B3, top left…"
  } else {
    "Which one is it?"
  }

  // The label gets the focus if another tab takes the field's cell away, and it keeps the keys, or
  // the rest of the note would go to the keypad.
  <label
    class="input"
    tabindex="-1"
    on.keydown={
      event.stop_propagation()
      if event.key is "Enter" | "Escape" { commands.focus_display() }
    }
  >
    <span>"Note"</span>
    <input
      key={life.id.name()}
      aria-label="Note on {life.id.name()}"
      autocomplete="off"
      placeholder={@hint}
      value={life.note}
      on.input={tracking.set_note(life.id, value)}
      on.blur={tracking.finish_note()}
    />
  </label>
  <ul class="clues">
    for (relation, id) in relatives(life.id) key relation {
      if tracking.lives.find(id) is some(relative) and not relative.note.is_blank() {
        <li>"{relation} {id.name()}: " <q>{relative.note}</q></li>
      }
    }
  </ul>
}

fn relatives(id: CellId) -> List<(Text, CellId)> {
  mother = id.mother() else return []
  sister = mother.daughter(if id.path.last() == :a { :b } else { :a })
  var found: List<(Text, CellId)> = [("Sister", sister), ("Mother", mother)]
  if id.path.size > 1 { found.push(("Starting cell", CellId { family: id.family })) }
  found
}
