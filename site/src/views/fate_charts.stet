// The step charts of the shares divided and died against age.
import ../rules/axis { Axis }
import ../rules/cell { Frame }
import ../rules/fates { Fates, enough_watched }
import ../rules/settings { Film }
import ../rules/shares { Shares, all_waiting }
import ../rules/units { in_unit }
import ./chart { Chart }
import ./curve { Cursor, Curve, DashedSample, Dot, Level, hundredths }

table Plotted | title: Str {
  divided     | "Divided"
  died        | "Died"
}

pub view FateCharts(all: [Fates], film: Film, age: Frame?) {
  <div class="pair">
    for fate in Plotted.all {
      <FateChart fate={fate} all={all} film={film} age={age}/>
    }
  </div>
  <ul class="key">
    for own in all {
      <li class="swatch" data-hue={settings.hue(own.treatment)}>{own.name}</li>
    }
    <li class="muted">
      <DashedSample/>
      "Dashed where fewer than {enough_watched} cells are watched. A curve stops where its shares become unknown."
    </li>
  </ul>
}

view FateChart(fate: Plotted, all: [Fates], film: Film, age: Frame?) {
  <Chart
    label="Share {fate.name} by age"
    across={axis.from_zero(in_unit(F64(film.length()), film))}
    across_title="Age in {units.unit(film).name}"
    up={Axis { low: 0.0, high: 100.0, step: 25.0 }}
    up_title="{fate.title}, in %"
  >
    <line class="half" x1="0" x2="100%" y1="50%" y2="50%"/>
    if age is some(picked) { <Cursor x={x_of(picked, film)}/> }
    for own in all { <ShareCurve fate={fate} own={own} film={film} age={age}/> }
  </Chart>
}

view ShareCurve(fate: Plotted, own: Fates, film: Film, age: Frame?) {
  live levels: List<Level> = [Level { from: 0, y: y_of(fate, all_waiting) }]
    + own.steps.map(step => Level { from: step.tally.age, y: y_of(fate, step.shares) })
  live solid_until: Frame? = own.oldest_age(enough_watched)
  live known_until: Frame? = if own.is_settled() { film.length() } else { own.oldest_age(1) }
  live dot: Dot? = dot_at(age, fate, own, film)

  end = @known_until else return

  <Curve
    treatment={own.treatment}
    levels={@levels}
    solid_until={@solid_until}
    end={end}
    x_of={it => x_of(it, film)}
    dot={@dot}
  />
}

fn dot_at(age: Frame?, fate: Plotted, own: Fates, film: Film) -> Dot? {
  picked = try age
  Dot { x: x_of(picked, film), y: y_of(fate, try own.shares_at(picked)), radius: 4.5 }
}

fn x_of(age: Frame, film: Film) -> F64 { hundredths(100.0 * F64(age) / F64(film.length())) }

fn y_of(fate: Plotted, shown: Shares) -> F64 {
  share = match fate {
    :divided => shown.divided
    :died => shown.died
  }

  hundredths(100.0 - share.percent())
}
