// The step charts of the shares divided and died against age.
import ../rules/axis { Axis }
import ../rules/cell { Frame }
import ../rules/fates { Fates, enough_watched }
import ../rules/settings { Film }
import ../rules/shares { Shares }
import ../rules/units { in_unit }
import ./chart { Chart, hundredths }

table Plotted | title: Str {
  divided     | "Divided"
  died        | "Died"
}

pub view FateCharts(all: [Fates], film: Film, age: Frame?) {
  <div class="pair">
    for fate in Plotted.all {
      <FateChart fate={fate} all={all} film={film} age={age}/>
    }
  </div>
  <ul class="key">
    for own in all {
      <li class="swatch" data-hue={settings.hue(own.treatment)}>{own.name}</li>
    }
    <li class="muted">
      <svg width="20" height="10" aria-hidden="true"><path class="dashed" d="M0 5H20"/></svg>
      "Dashed where fewer than {enough_watched} cells are watched. A curve stops where its shares become unknown."
    </li>
  </ul>
}

view FateChart(fate: Plotted, all: [Fates], film: Film, age: Frame?) {
  <Chart
    label="Share {fate.name} by age"
    across={axis.from_zero(in_unit(F64(film.length()), film))}
    across_title="Age in {units.unit(film).name}"
    up={Axis { low: 0.0, high: 100.0, step: 25.0 }}
    up_title="{fate.title}, in %"
  >
    <line class="half" x1="0" x2="100%" y1="50%" y2="50%"/>
    if age is some(picked) {
      x = x_of(picked, film)
      <line class="cursor" x1="{x}%" x2="{x}%" y1="0" y2="100%"/>
    }
    for own in all { <Curve fate={fate} own={own} film={film} age={age}/> }
  </Chart>
}

view Curve(fate: Plotted, own: Fates, film: Film, age: Frame?) {
  live solid_until: Frame? = own.oldest_age(enough_watched)
  live known_until: Frame? = if own.is_settled() { film.length() } else { own.oldest_age(1) }

  end = @known_until else return

  <g data-hue={settings.hue(own.treatment)}>
    <svg viewBox="0 0 100 100" preserveAspectRatio="none">
      if @solid_until is some(last) {
        <path class="solid" d={staircase(fate, own, film, 0, last)}/>
      }
      <path class="dashed" d={staircase(fate, own, film, @solid_until else 0, end)}/>
    </svg>
    if age is some(picked) and own.shares_at(picked) is some(shown) {
      <circle cx="{x_of(picked, film)}%" cy="{y_of(fate, shown)}%" r="4.5"/>
    }
  </g>
}

// The path of a share from one age to another, with the step at the second but not at the first.
fn staircase(fate: Plotted, own: Fates, film: Film, from: Frame, to: Frame) -> Text {
  start = own.shares_at(from) else panic("a curve begins where its shares are known")
  var path = "M{x_of(from, film)} {y_of(fate, start)}"
  for step in own.steps {
    if from < step.tally.age <= to {
      path.add("H{x_of(step.tally.age, film)}V{y_of(fate, step.shares)}")
    }
  }

  "{path}H{x_of(to, film)}"
}

fn x_of(age: Frame, film: Film) -> F64 { hundredths(100.0 * F64(age) / F64(film.length())) }

fn y_of(fate: Plotted, shown: Shares) -> F64 {
  share = match fate {
    :divided => shown.divided
    :died => shown.died
  }

  hundredths(100.0 - share.percent())
}
