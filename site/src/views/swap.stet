// Swapping the keypad's cell with one that she was mixed up with.
import icons { Icon }
import unicode
import widgets/dialog
import ../commands
import ../library
import ../questions
import ../rules/experiment { CellId }
import ../tracking
import ../words

// The dialog stays with the cell that it was opened for, even if another tab moves the keypad on.
var swapping: CellId? = none

pub view SwapButton(id: CellId) {
  <button class="small opener" on.click={@swapping = id}>
    <Icon name={icons.arrow_left_right}/>"Swap with…"
  </button>
}

pub view SwapDialog() {
  if @swapping is some(id) { <SwapForm id={id} on.close={close()}/> }
}

// The focus leaves the button, or a Space that was meant for the viewer would press it again.
fn close() {
  @swapping = none
  commands.focus_display()
}

view SwapForm(id: CellId, on.close) {
  var name = ""
  var asked_about = library.open_key
  var problem: Text? = none

  // The focus goes back to the field, ready for another name.
  fn refuse(reason: Str) {
    @problem = reason
    Window.focus("other-cell")
  }

  fn submit() {
    if not questions.accept_answer(@asked_about, "swapped") { return on.close() }

    typed = unicode.trim(@name)
    if typed.is_empty() { return refuse("Enter the other cell's name first.") }
    other = tracking.lives.named(typed) else return refuse("There's no cell named “{typed}”.")
    tracking.swap_and_follow(id, other.id) catch why { return refuse(words.swap_refusal(why)) }
    on.close()
  }

  <dialog.AlertDialog aria-label="Swap {id.name()}" on.close={on.close()}>
    <form on.submit={submit()}>
      <h2>"Swap {id.name()} with…"</h2>
      <p class="muted">
        "The two trade their outcomes and descendants. Each keeps her name, birth, note and treatment."
      </p>
      <label>
        "The other cell's full name"
        <input
          id="other-cell"
          autofocus
          autocomplete="off"
          autocapitalize="none"
          spellcheck="false"
          placeholder="Such as 3b"
          value={edit @name}
          on.input={@problem = none}
        />
      </label>
      if @problem is some(message) { <p class="alert danger" role="alert">{message}</p> }
      <footer>
        <button type="button" on.click={on.close()}>"Cancel"</button>
        <button class="primary">"Swap"</button>
      </footer>
    </form>
  </dialog.AlertDialog>
}
