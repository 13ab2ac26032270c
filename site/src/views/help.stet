// How to use the page.
import widgets/dialog
import widgets/shortcuts
import ../commands

pub view Help(on.close) {
  <dialog.Dialog class="help" aria-label="Help" on.close={on.close()}>
    <header>
      <h2>"How to track"</h2>
      <button on.click={on.close()}>"Close"</button>
    </header>
    <div class="halves">
      <Steps/>
      <shortcuts.Sheet commands={commands.all}/>
    </div>
    <AboutFates/>
  </dialog.Dialog>
}

view AboutFates() {
  <section class="stack">
    <h2>"Reading Fates"</h2>
    <p>
      "Treatments compares only the cells that divided, so it misses the slow ones and those that stopped. Fates shows what share of the daughters had divided or died by each age, which is the time since a cell's birth."
    </p>
    <p>
      "Each daughter with an outcome counts for as long as you watched her: to her division or death, the last frame, or the frame before she left. Starting cells and unfinished cells never count."
    </p>
    <p>
      "All begin as waiting. If one of the ten cells watched at an age divides then, a tenth of the waiting share moves to divided, and likewise for a death. This is the Aalen–Johansen estimate. It assumes that the cells you lost sight of went on like those you still watched."
    </p>
    <p>
      "“Half divided by” is the first age at which at least half had divided, and “not reached” means that no watched age got there. A dashed curve rests on fewer than five cells. Past the oldest watched age the shares are unknown, unless none was left waiting."
    </p>
    <p>
      "If a drug went in midway, enter its frame in “Born from frame” to count only the daughters born from then on."
    </p>
  </section>
}

pub view Steps() {
  <div>
    <ol>
      <li>"Pick a cell in the first frame of your viewer, and add it as a starting cell."</li>
      <li>
        "Step forward until something happens. Enter the first frame that shows it, and tap what it was. “Reached the end” needs no frame."
      </li>
      <li>
        "A division makes two daughters, a and b. Call the left or upper one a, or leave yourself a note."
      </li>
      <li>"When a branch ends, go to the frame and the cell that the keypad names."</li>
    </ol>
    <p>
      "If you mixed up two cells where they crossed, pick one, press “Swap with…” and enter the other's name. They trade their outcomes and descendants, and each keeps her own name, birth, note and treatment."
    </p>
    <p>
      "A cell that wanders into view can't be recorded, since the living count has no term for it. Don't add it as a starting cell."
    </p>
    <p class="muted">
      "Your work is kept in this browser only, so download a backup of anything that matters."
    </p>
  </div>
}
