// How to use the page.
import widgets/dialog
import widgets/shortcuts
import ../commands

pub view Help(on.close) {
  <dialog.Dialog class="help" aria-label="Help" on.close={on.close()}>
    <header>
      <h2>"How to track"</h2>
      <button on.click={on.close()}>"Close"</button>
    </header>
    <div class="halves">
      <Steps/>
      <shortcuts.Sheet commands={commands.all}/>
    </div>
  </dialog.Dialog>
}

pub view Steps() {
  <div>
    <ol>
      <li>"Pick a cell in the first frame of your viewer, and add it as a starting cell."</li>
      <li>
        "Step forward until something happens. Enter the first frame that shows it, and tap what it was. “Reached the end” needs no frame."
      </li>
      <li>
        "A division makes two daughters, a and b. Call the left or upper one a, or leave yourself a note."
      </li>
      <li>"When a branch ends, go to the frame and the cell that the keypad names."</li>
    </ol>
    <p>
      "A cell that wanders into view can't be recorded, since the living count has no term for it. Don't add it as a starting cell."
    </p>
    <p class="muted">
      "Your work is kept in this browser only, so download a backup of anything that matters."
    </p>
  </div>
}
