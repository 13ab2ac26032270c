// Cell Division Tapper: a keypad for tracking cells by hand through a time-lapse.
import widgets/tooltips
import ./commands
import ./library
import ./views/family { FamilyPanel }
import ./views/keypad { Keypad }
import ./views/prompt { Prompt }

view Page() {
  <div class="app" on.keydown={if not library.is_loading { commands.press(event) }}>
    <header><h1>"Cell Division Tapper"</h1></header>
    if not library.is_loading {
      <main>
        <section class="pad dark" aria-label="Keypad">
          <Prompt/>
          <Keypad/>
        </section>
        <FamilyPanel/>
      </main>
    }
    <tooltips.Tooltips/>
  </div>
}
