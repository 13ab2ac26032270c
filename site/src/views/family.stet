// The family that's being followed.
import ../library
import ../rules/experiment { Family }
import ../tracking
import ./tree { LargeTree, Legend }

pub view FamilyPanel() {
  if tracking.family is some(family) { <FamilyCard family={family}/> }
}

view FamilyCard(family: Family) {
  live cells = tracking.lives.of_family(family.number)
  live unfinished = @cells.count(life => life.outcome is :unfinished)

  <section class="sheet family" data-hue={family.treatment % 6}>
    <header>
      <hgroup>
        <h2>"Family {family.number}"</h2>
        <p>"{@cells.size.with_noun("cell", "cells")}, {@unfinished} unfinished"</p>
      </hgroup>
      <span class="swatch">{library.open.settings.treatment_name(family.treatment)}</span>
    </header>
    <LargeTree family={@cells}/>
    <footer>
      <Legend/>
      <small>"Frames run across. Pick a cell to follow it or correct it."</small>
    </footer>
  </section>
}
