// The tabs beside the keypad.
import widgets/tabs
import ../rules/experiment { CellId }
import ../tracking
import ./family { FamilyPanel }
import ./forest { Forest }

pub table Tab | label: Str {
  family      | "This family"
  forest      | "All trees"
}

pub var selected = Tab.family

pub view Results() {
  <tabs.Tabs
    id="results"
    aria-label="Results"
    items={Tab.all}
    selected={@selected}
    on.select={@selected = value}
  >
    view label(tab) { {tab.label} }
  </tabs.Tabs>
  <tabs.Panel id="results" class="panel">
    match @selected {
      :family => <FamilyPanel/>
      :forest => <Forest on.pick={show(value)}/>
    }
  </tabs.Panel>
}

fn show(id: CellId) {
  tracking.follow(id)
  @selected = :family
}
