// Cycle times, compared between treatments.
import fields
import extra/data_table
import ../rules/axis { Axis }
import ../rules/comparison { Group }
import ../rules/settings { Film }
import ../rules/swarm { swarm }
import ../rules/units { in_unit, time }
import ./columns { change_from_first, figure, heading }

pub view TreatmentsPanel(groups: [Group], film: Film, on.show_fates) {
  live times = groups.flat_map(group => group.cycles.map(it => in_unit(F64(it.frames), film)))
  live scale = axis.around(@times)

  if @times.is_empty() {
    <p class="empty">
      "There are no cycle times yet. Follow a daughter from her birth until she divides too."
    </p>
  } else {
    <section class="sheet">
      <hgroup>
        <h2>"Cycle time by treatment"</h2>
        <p>
          "Each dot is a cell seen from birth to division. The box has the middle half, and its line is the median."
        </p>
      </hgroup>
      <div class="strips">
        for group in groups { <Strip group={group} scale={@scale} film={film}/> }
        <svg class="scale" height="38" aria-hidden="true">
          for tick in @scale.ticks() { <text x="{tick.percent}%" y="15">{tick.label}</text> }
          <text x="50%" y="34">"Cycle time in {units.unit(film).name}"</text>
        </svg>
      </div>
      <Figures groups={groups} film={film}/>
    </section>
    <LeftOut groups={groups} on.show_fates={on.show_fates()}/>
  }
}

view Strip(group: Group, scale: Axis, film: Film) {
  live places = group.cycles.map(it => place(F64(it.frames), scale, film))
  live offsets = swarm(@places)

  <span class="swatch" data-hue={settings.hue(group.treatment)}>{group.name}</span>
  <svg
    height="84"
    role="img"
    aria-label="Cycle times in {group.name}"
    data-hue={settings.hue(group.treatment)}
  >
    for tick in scale.ticks() {
      <line class="grid" x1="{tick.percent}%" x2="{tick.percent}%" y1="0" y2="100%"/>
    }
    for i, cycle in group.cycles key i {
      <circle
        cx="{@places[i]}%"
        cy={42.0 + @offsets[i] * 36.0}
        r="4.5"
        data-tip="{cycle.id.name()}: {time(F64(cycle.frames), film)}"
      />
    }
    // The box comes after the dots, so that no number of them can hide its outline.
    if group.spread is some(spread) {
      low = place(spread.lower_quartile, scale, film)
      high = place(spread.upper_quartile, scale, film)
      <rect x="{low}%" width="{high - low}%" y="14" height="56" rx="4"/>
      median = place(spread.median, scale, film)
      <line class="median" x1="{median}%" x2="{median}%" y1="9" y2="75"/>
    }
  </svg>
}

fn place(frames: F64, scale: Axis, film: Film) -> F64 { scale.percent(in_unit(frames, film)) }

data Row {
  name: Text,
  cycles: Size,
  families: Size,
  median: Text,
  change: Text,
  mean: Text,
  deviation: Text,
}

Row is fields.Fields

view Figures(groups: [Group], film: Film) {
  live medians: List<F64?> = groups.map(group => group.spread?.median)
  live rows = List.filled_by(groups.size, row => {
    group = groups[row]
    Row {
      name: group.name,
      cycles: group.cycles.size,
      families: group.families(),
      median: time(@medians[row], film),
      change: change_from_first(@medians, row),
      mean: time(group.spread?.mean, film),
      deviation: time(group.spread?.deviation, film),
    }
  })

  live columns = [
    heading("name", "Treatment"),
    figure("cycles", "Cycles"),
    figure("families", "Families"),
    figure("median", "Median", whole: @rows.map(row => row.median)),
    figure("change", "vs {groups[0].name}"),
    figure("mean", "Mean", whole: @rows.map(row => row.mean)),
    figure("deviation", "SD", whole: @rows.map(row => row.deviation)),
  ]
  live table = data_table.table(@rows, row => row.name, @columns, is_paged: false)

  <data_table.Table class="in-pane" table={@table} label="Cycle times"/>
}

data LeftOutRow {
  name: Text,
  starting: Size,
  died: Size,
  left: Size,
  reached_end: Size,
  unfinished: Size,
}

LeftOutRow is fields.Fields

view LeftOut(groups: [Group], on.show_fates) {
  live rows = groups.map(group => LeftOutRow {
    name: group.name,
    starting: group.left_out.starting,
    died: group.left_out.died,
    left: group.left_out.left,
    reached_end: group.left_out.reached_end,
    unfinished: group.left_out.unfinished,
  })

  live columns = [
    heading("name", "Treatment"),
    figure("starting", "Birth not seen"),
    figure("died", "Died"),
    figure("left", "Left the view"),
    figure("reached_end", "Reached the end"),
    figure("unfinished", "Unfinished"),
  ]
  live table = data_table.table(@rows, row => row.name, @columns, is_paged: false)

  <section class="sheet left-out">
    <hgroup>
      <h2>"Cells with no cycle time"</h2>
      <p>
        "Slow cells are the likeliest to run out of frames, so the times above tend to be short, and most of all for a slow treatment. "
        <button class="link" on.click={on.show_fates()}>"See Fates"</button>
        ", which also counts the daughters that didn't divide."
      </p>
    </hgroup>
    <data_table.Table class="in-pane" table={@table} label="Cells with no cycle time"/>
  </section>
}
