// The step charts of the shares divided and died against age.
import ../rules/axis { Axis }
import ../rules/cell { Frame }
import ../rules/fates { Fates, enough_watched }
import ../rules/settings { Film }
import ../rules/shares { Shares, all_waiting }
import ../rules/units { in_unit }
import ./chart { Chart }
import ./curve { Cursor, Curve, DashedSample, Dot, Level, hundredths }

// Which of the shares a chart plots.
table Plotted | title: Str {
  divided     | "Divided"
  died        | "Died"
}

pub view FatesCharts(all: [Fates], film: Film, age: Frame?) {
  <div class="pair">
    for plotted in Plotted.all {
      <ShareChart plotted={plotted} all={all} film={film} age={age}/>
    }
  </div>
  <ul class="key">
    for own in all {
      <li class="swatch" data-hue={settings.hue(own.treatment)}>{own.name}</li>
    }
    <li class="muted">
      <DashedSample/>
      "Dashed where fewer than {enough_watched} cells are watched. A curve stops where its shares become unknown."
    </li>
  </ul>
}

view ShareChart(plotted: Plotted, all: [Fates], film: Film, age: Frame?) {
  <Chart
    label="Share {plotted.name} by age"
    across={axis.from_zero(in_unit(F64(film.length()), film))}
    across_title="Age in {units.unit(film).name}"
    up={Axis { low: 0.0, high: 100.0, step: 25.0 }}
    up_title="{plotted.title}, in %"
  >
    <line class="half" x1="0" x2="100%" y1="50%" y2="50%"/>
    if age is some(picked) { <Cursor x={x_of(picked, film)}/> }
    for own in all {
      <ShareCurve plotted={plotted} own={own} film={film} age={age}/>
    }
  </Chart>
}

view ShareCurve(plotted: Plotted, own: Fates, film: Film, age: Frame?) {
  live levels = levels_of(plotted, own)
  live solid_until: Frame? = own.oldest_age(enough_watched)
  live known_until: Frame? = if own.is_settled() { film.length() } else { own.oldest_age(1) }
  live dot: Dot? = dot_at(age, plotted, own, film)

  end = @known_until else return

  <Curve
    treatment={own.treatment}
    levels={@levels}
    solid_until={@solid_until}
    end={end}
    x_of={it => x_of(it, film)}
    dot={@dot}
  />
}

// Joining these with `+` was measured to slow the later listing of a very deep tree, in Chromium.
fn levels_of(plotted: Plotted, own: Fates) -> List<Level> {
  var levels: List<Level> = [Level { from: 0, y: y_of(plotted, all_waiting) }]
  for step in own.steps {
    levels.push(Level { from: step.tally.age, y: y_of(plotted, step.shares) })
  }

  levels
}

fn dot_at(age: Frame?, plotted: Plotted, own: Fates, film: Film) -> Dot? {
  picked = try age
  Dot { x: x_of(picked, film), y: y_of(plotted, try own.shares_at(picked)), radius: 4.5 }
}

fn x_of(age: Frame, film: Film) -> F64 { hundredths(100.0 * F64(age) / F64(film.length())) }

fn y_of(plotted: Plotted, shown: Shares) -> F64 {
  share = match plotted {
    :divided => shown.divided
    :died => shown.died
  }

  hundredths(100.0 - share.percent())
}
