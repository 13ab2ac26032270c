// The tabs beside the keypad.
import widgets/tabs
import ../library
import ../rules/comparison
import ../rules/experiment { CellId }
import ../tracking
import ./cells { CellsPanel }
import ./family { FamilyPanel }
import ./fates { FatesPanel }
import ./forest { Forest }
import ./population { PopulationPanel }
import ./sisters { SistersPanel }
import ./treatments { TreatmentsPanel }

pub table Tab | label: Str {
  family      | "This family"
  forest      | "All trees"
  treatments  | "Treatments"
  fates       | "Fates"
  sisters     | "Sisters"
  population  | "Living count"
  cells       | "Cells"
}

pub var selected = Tab.family

live groups = comparison.groups(library.open)

pub view Results() {
  <tabs.Tabs
    id="results"
    aria-label="Results"
    items={Tab.all}
    selected={@selected}
    on.select={@selected = value}
  >
    view label(tab) { {tab.label} }
  </tabs.Tabs>
  <tabs.Panel id="results" class="panel">
    match @selected {
      :family => <FamilyPanel/>
      :forest => <Forest on.pick={show(value)}/>
      :treatments => <TreatmentsPanel
        groups={@groups}
        film={tracking.film}
        on.show_fates={@selected = :fates}
      />
      :fates => <FatesPanel/>
      :sisters => <SistersPanel groups={@groups} film={tracking.film}/>
      :population => <PopulationPanel/>
      :cells => <CellsPanel on.pick={show(value)}/>
    }
  </tabs.Panel>
}

fn show(id: CellId) {
  tracking.follow(id)
  @selected = :family
}
