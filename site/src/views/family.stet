// The family that's being followed, and the branches that are waiting.
import icons { Icon }
import ../commands
import ../keyboard
import ../library
import ../questions
import ../rules/experiment { Family }
import ../rules/settings
import ../tracking
import ./help { Steps }
import ./tree { LargeTree, Legend }

pub view FamilyPanel() {
  if tracking.family is some(family) {
    <FamilyCard key={family.number} family={family}/>
    <Waiting/>
  } else {
    <section class="sheet"><h2>"Your first family tree will grow here"</h2><Steps/></section>
  }
}

view FamilyCard(family: Family) {
  live cells = tracking.lives.of_family(family.number)
  live unfinished = @cells.count(life => life.outcome is :unfinished)

  // The focus goes back to the keypad, or the next key would pick another treatment.
  fn set_treatment(id: Size) {
    tracking.set_treatment(family.number, id)
    commands.focus_display()
  }

  <section class="sheet family" data-hue={settings.hue(family.treatment)}>
    <header>
      <hgroup>
        <h2 class="swatch">"Family {family.number}"</h2>
        <p>"{@cells.size.with_noun("cell", "cells")}, {@unfinished} unfinished"</p>
      </hgroup>
      <select
        aria-label="Treatment"
        value={family.treatment}
        on.change={set_treatment(value)}
        on.keydown={keyboard.press(event, :treatment_list)}
      >
        for treatment in library.open.settings.treatments {
          <option value="{treatment.id}">{treatment.name}</option>
        }
      </select>
      <button
        class="ghost icon"
        aria-label="Remove this family"
        data-tip="Remove this family"
        on.click={questions.remove_family(family.number)}
      >
        <Icon name={icons.trash_2}/>
      </button>
    </header>
    <LargeTree family={@cells}/>
    <footer>
      <Legend/>
      <small>"Frames run across. Pick a cell to follow or correct it."</small>
    </footer>
  </section>
}

view Waiting() {
  live unfinished = tracking.lives.all.filter(life => life.outcome is :unfinished)

  if not @unfinished.is_empty() {
    <section class="sheet waiting">
      <h2>{@unfinished.size.with_noun("unfinished branch", "unfinished branches")}</h2>
      <div class="row">
        for life in @unfinished key life.id.name() {
          <button
            class="small"
            data-hue={settings.hue(life.treatment)}
            aria-pressed={tracking.current?.id == life.id}
            on.click={tracking.follow(life.id)}
          >
            <span class="swatch"><b>{life.id.name()}</b> " from frame {life.born}"</span>
          </button>
        }
      </div>
    </section>
  }
}
