// Notes that help to find a cell again, such as where it is or which of two sisters it is.
import ../keyboard
import ../library
import ../rules/experiment { CellId }
import ../rules/lives { Life }
import ../tracking

pub view Notes(life: Life) {
  // The label gets the focus if another tab takes the field's cell away.
  <label class="input" tabindex="-1" on.keydown={keyboard.press(event, :note)}>
    <span>"Note"</span>
    <NoteField key="{library.open_origin} {life.id.name()}" life={life}/>
  </label>
  <ul class="clues">
    for (relation, id) in relatives(life.id) key relation {
      if tracking.lives.find(id) is some(relative) and not relative.note.is_blank() {
        <li>"{relation} {id.name()}: " <q>{relative.note}</q></li>
      }
    }
  </ul>
}

// The browser has one undo history for all of the page's fields, and replays it on whatever a field
// holds by then. So it's heeded only while this one has the focus, and only for a text that the
// note has had.
view NoteField(life: Life) {
  var has_focus = false

  // Any other change to the experiment may have put another cell under this name, and voids these.
  var earlier_texts = Set<Text>()
  var written_to = library.open_key

  live hint = if life.is_starting() {
    "Where is it? Well B3, top left…"
  } else {
    "Which one is it?"
  }

  fn write(text: Str, edited: TextEvent) {
    if library.open_key != @written_to { @earlier_texts.clear() }
    @earlier_texts.add(life.note)
    if is_undo_or_redo(edited) and not @earlier_texts.has(text) { return }
    tracking.set_note(life.id, text)
    @written_to = library.open_key
  }

  <input
    aria-label="Note on {life.id.name()}"
    autocomplete="off"
    placeholder={@hint}
    value={life.note}
    on.beforeinput={if is_undo_or_redo(event) and not @has_focus { event.prevent_default() }}
    on.input={write(value, event)}
    on.focus={@has_focus = true}
    on.blur={
      @has_focus = false
      tracking.finish_note()
    }
  />
}

fn is_undo_or_redo(edited: TextEvent) -> Bool { edited.input_type is "historyUndo" | "historyRedo" }

fn relatives(id: CellId) -> List<(Text, CellId)> {
  mother = id.mother() else return []
  sister = mother.daughter(if id.path.last() == :a { :b } else { :a })
  var found: List<(Text, CellId)> = [("Sister", sister), ("Mother", mother)]
  if id.path.size > 1 { found.push(("Starting cell", CellId { family: id.family })) }
  found
}
