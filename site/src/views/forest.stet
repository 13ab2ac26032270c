// Every family's tree, on the same scale and grouped by treatment.
import ../library
import ../rules/branches { next_branch }
import ../rules/experiment { CellId }
import ../rules/lives { Life, Lives }
import ../rules/settings { Treatment }
import ../tracking
import ./tree { Legend, SmallTree }

pub view Forest(on.pick: CellId) {
  for treatment in library.open.settings.treatments {
    <Grove treatment={treatment} on.pick={on.pick(value)}/>
  }
  <Legend/>
}

view Grove(treatment: Treatment, on.pick: CellId) {
  live lives = Lives(library.open, treatment: treatment.id)
  live families = library.open.families.filter(it => it.treatment == treatment.id)

  <section class="sheet" data-hue={settings.hue(treatment.id)}>
    <hgroup>
      <h2 class="swatch">{treatment.name}</h2>
      <p>
        "{@families.size.with_noun("family", "families")}, {@lives.all.size.with_noun("cell", "cells")}"
      </p>
    </hgroup>
    if not @families.is_empty() {
      <div class="grove">
        for family in @families {
          <Thumbnail
            number={family.number}
            cells={@lives.of_family(family.number)}
            on.pick={on.pick(value)}
          />
        }
      </div>
    }
  </section>
}

// It opens at the family's first unfinished cell, or else at its starting cell.
view Thumbnail(number: Size, cells: [Life], on.pick: CellId) {
  live unfinished = cells.count(life => life.outcome is :unfinished)

  <button
    class="plain"
    aria-label="Family {number}"
    aria-current={tracking.family?.number == number}
    on.click={on.pick(next_branch(cells, none)?.id else CellId { family: number })}
  >
    <span class="caption">
      <b>"Family {number}"</b>
      if @unfinished > 0 { <small>"{@unfinished} unfinished"</small> }
    </span>
    <SmallTree family={cells}/>
  </button>
}
