// Cycle times, compared between sisters.
import fields
import extra/data_table
import ../rules/axis { Axis }
import ../rules/comparison { Group }
import ../rules/cycles { Sisters }
import ../rules/settings { Film }
import ../rules/statistics
import ../rules/units { in_unit, time }
import ../words
import ./chart { Chart }
import ./columns { figure, heading }

pub view SistersPanel(groups: [Group], film: Film) {
  live pairs = groups.flat_map(group => group.sisters)

  if @pairs.is_empty() {
    <p class="empty">
      "There are no sisters to compare yet. Both daughters of a cell have to be seen to divide."
    </p>
  } else {
    <section class="sheet">
      <hgroup>
        <h2>"Do sisters keep time together?"</h2>
        <p>
          "Each dot is a pair of sisters that both divided. On the diagonal, they took equally long."
        </p>
      </hgroup>
      <div class="plot">
        <Scatter groups={groups} film={film}/>
        <ul>
          for group in groups {
            <li class="swatch" data-hue={settings.hue(group.treatment)}>{group.name}</li>
          }
        </ul>
      </div>
      <Figures groups={groups} film={film}/>
      <footer>
        <small>
          "A gap is the mean difference in cycle time. The non-sisters are the same cells, paired in every other way. The correlation needs three pairs."
        </small>
      </footer>
    </section>
  }
}

view Scatter(groups: [Group], film: Film) {
  live frames = groups.flat_map(group => group.sisters.flat_map(pair => [pair.a, pair.b]))
  live scale = axis.around(@frames.map(it => in_unit(F64(it), film)))
  live unit = units.unit(film).name

  <Chart
    label="Cycle times of sisters"
    across={@scale}
    across_title="Sister a, in {@unit}"
    up={@scale}
    up_title="Sister b, in {@unit}"
  >
    <line class="diagonal" x1="0" y1="100%" x2="100%" y2="0"/>
    for group in groups {
      <g data-hue={settings.hue(group.treatment)}>
        for i, pair in group.sisters key i { <Dot pair={pair} scale={@scale} film={film}/> }
      </g>
    }
  </Chart>
}

view Dot(pair: Sisters, scale: Axis, film: Film) {
  live mother = pair.mother.name()

  <circle
    cx="{scale.percent(in_unit(F64(pair.a), film))}%"
    cy="{100.0 - scale.percent(in_unit(F64(pair.b), film))}%"
    r="5.5"
    data-tip="{@mother}a: {time(F64(pair.a), film)}, {@mother}b: {time(F64(pair.b), film)}"
  />
}

data Row { name: Text, pairs: Size, sister_gap: Text, other_gap: Text, correlation: Text }
Row is fields.Fields

// Treatments aren't pooled, since their own differences would make sisters look more alike.
view Figures(groups: [Group], film: Film) {
  live rows = groups.map(group => Row {
    name: group.name,
    pairs: group.sisters.size,
    sister_gap: time(statistics.sister_gap(group.sisters), film),
    other_gap: time(statistics.non_sister_gap(group.sisters), film),
    correlation: words.correlation(statistics.sister_correlation(group.sisters)),
  })

  live columns = [
    heading("name", "Treatment"),
    figure("pairs", "Pairs"),
    figure("sister_gap", "Sisters' gap"),
    figure("other_gap", "Non-sisters' gap"),
    figure("correlation", "Correlation"),
  ]
  live table = data_table.table(@rows, row => row.name, @columns, is_paged: false)

  <data_table.Table class="in-pane" table={@table} label="Sisters"/>
}
