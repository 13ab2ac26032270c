// A family tree. Its x coordinates are percentages, so it fills any width and its text stays crisp.
import page
import ../rules/axis { Axis }
import ../rules/cell { Frame, Outcome }
import ../rules/lives { Life }
import ../rules/settings
import ../rules/tree_layout { Branch, lay_out }
import ../tracking
import ../words

// A name fits above a line that's at least this long, as a percentage of the width.
const percent_per_letter = 1.7

// A large tree's rows close up to keep it this high, until they're as close as their names allow.
const usual_height = 340.0

live frames: Axis = axis.exact(tracking.film.first_frame, tracking.film.last_frame)

fn x_of(frame: Frame) -> F64 { @frames.percent(F64(frame)) }

// The tree that's being worked on, with names, a scale and cells that can be picked.
pub view LargeTree(family: [Life]) {
  live layout = lay_out(family)
  live row_height = (usual_height / F64(@layout.rows)).clamp(26.0, 56.0)

  // A large family scrolls in its own box, which moves only if the current cell is out of sight.
  task keep_current_in_sight {
    restart on tracking.current?.id

    if F64(@layout.rows) * @row_height <= usual_height + 1.0 { return }
    branch =
      copy (@layout.branches.first_where(it => it.life.id == tracking.current?.id) else return)
    await next_draw()
    box = page.rect("#tree-box") else return
    drawing = page.rect("#tree-box .large") else return
    y = (branch.row + 0.5) * @row_height
    margin = 2.0 * @row_height
    if not margin < drawing.y + y - box.y < box.height - margin {
      Window.scroll("tree-box", 0, (y - box.height / 2.0).to_int_clamped(0, 1 << 24))
    }
  }

  <div id="tree-box">
    <svg class="scale" height="22" aria-hidden="true">
      for tick in @frames.ticks() { <text x="{tick.percent}%" y="14">{tick.label}</text> }
    </svg>
    <svg class="large tree" height={F64(@layout.rows) * @row_height} role="group" aria-label="Tree">
      for tick in @frames.ticks() {
        <line class="grid" x1="{tick.percent}%" x2="{tick.percent}%" y1="0" y2="100%"/>
      }
      <Cursor/>
      for branch in @layout.branches key branch.life.id.name() {
        <PickableCell branch={branch} row_height={@row_height}/>
      }
    </svg>
  </div>
}

pub view SmallTree(family: [Life]) {
  live layout = lay_out(family)
  live row_height = (120.0 / F64(@layout.rows)).clamp(9.0, 24.0)

  <svg class="small tree" height={F64(@layout.rows) * @row_height} aria-hidden="true">
    for i, branch in @layout.branches key i { <Line branch={branch} row_height={@row_height}/> }
  </svg>
}

// Marks the frame that's on the keypad's display.
view Cursor() {
  if tracking.current is not none and tracking.entry.frame is some(frame) {
    x = x_of(frame)
    if 0.0 <= x <= 100.0 { <line class="cursor" x1="{x}%" x2="{x}%" y1="0" y2="100%"/> }
  }
}

view PickableCell(branch: Branch, row_height: F64) {
  live life = branch.life
  live name = @life.id.name()
  live y = (branch.row + 0.5) * row_height
  live start = x_of(@life.born)
  live end = x_of(last_seen(@life))
  live is_current = tracking.current?.id == @life.id
  live label = @life.id.short_name()

  // The highlight on the cell that's being followed stretches to the frame on the display.
  live reach: F64 = if @is_current and @life.outcome is :unfinished {
    x_of(tracking.entry.frame else @life.born).clamp(@start, 100.0)
  } else {
    @end
  }

  <g
    role="button"
    tabindex="0"
    aria-label="Cell {@name}"
    aria-current={@is_current}
    data-tip="{@name} {words.outcome_phrase(@life.outcome)}"
    on.click={tracking.follow(@life.id)}
    on.keydown.enter={tracking.follow(@life.id)}
    on.keydown.space.prevent={tracking.follow(@life.id)}
  >
    <line class="halo" x1="{@start}%" x2="{@reach}%" y1={@y} y2={@y}/>
    <Line branch={branch} row_height={row_height}/>
    if branch.fork is none {
      <text x="{@end}%" y={@y} dx={if @life.outcome is :unfinished { 36 } else { 11 }} dy="4">
        {@label}
      </text>
    } else if @end - @start >= percent_per_letter * F64(@label.char_count()) {
      <text class="above" x="{(@start + @end) / 2.0}%" y={@y} dy="-7">{@label}</text>
    }
  </g>
}

// A cell's line from its birth, with a fork or a mark at its end.
view Line(branch: Branch, row_height: F64) {
  live y = (branch.row + 0.5) * row_height
  live end = x_of(last_seen(branch.life))

  <line class="life" x1="{x_of(branch.life.born)}%" x2="{@end}%" y1={@y} y2={@y}/>
  if branch.fork is some((a, b)) {
    (top, bottom) = ((a + 0.5) * row_height, (b + 0.5) * row_height)
    <line class="fork" x1="{@end}%" x2="{@end}%" y1={top} y2={bottom}/>
  }
  <svg x="{@end}%" y={@y}><Mark outcome={branch.life.outcome}/></svg>
}

fn last_seen(life: Life) -> Frame {
  if life.outcome is :reached_end { return tracking.film.last_frame }
  life.outcome.frame() else life.born
}

// Each outcome has its own shape, so that none depends on color.
view Mark(outcome: Outcome) {
  match outcome {
    :divided(_) => <circle class="dot" r="3.5"/>
    :died(_) => <path class="mark" data-outcome="died" d="M-4-4 4 4M-4 4 4-4"/>
    :left(_) => <path class="mark" data-outcome="left" d="M0 0 6-6M0-7H7V0"/>
    :reached_end => <path class="mark" data-outcome="reached_end" d="M0-4V4"/>
    :unfinished => <g class="open"><path d="M0 0H17"/><circle cx="22" r="4.5"/></g>
  }
}

// It has the color of the family that's being followed, wherever it's drawn.
pub view Legend() {
  live entries: List<(Outcome, Text)> = [
    (:divided(0), "Divided"),
    (:died(0), "Died"),
    (:left(0), "Left the view"),
    (:reached_end, "Reached the end"),
    (:unfinished, "Unfinished"),
  ]

  <ul class="legend" data-hue={settings.hue(tracking.family?.treatment else 0)} aria-hidden="true">
    for (outcome, label) in @entries key label {
      <li>
        <svg class="tree" width="30" height="14">
          <svg x={if outcome is :unfinished { 2 } else { 21 }} y="7">
            if outcome is not :unfinished { <line class="life" x1="-16" x2="0"/> }
            <Mark outcome={outcome}/>
          </svg>
        </svg>
        {label}
      </li>
    }
  </ul>
}
