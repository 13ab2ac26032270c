// The living count through the time-lapse, and the sum behind it at any frame.
import fields
import extra/data_table
import ../keyboard
import ../library
import ../rules/axis { Axis }
import ../rules/cell { Frame }
import ../rules/census { Census, Step, census, growth, settled_until }
import ../rules/lives { Lives }
import ../rules/settings { Treatment }
import ../tracking
import ./chart { Chart, hundredths }
import ./columns { figure, heading }

data Series { treatment: Treatment, lives: Lives, steps: List<Step> }

live all_series = library.open.settings.treatments.map(treatment => {
  lives = Lives(library.open, treatment: treatment.id)
  Series { treatment, lives, steps: growth(lives) }
})

live across: Axis = axis.exact(tracking.film.first_frame, tracking.film.last_frame)

live up: Axis =
  axis.exact(0, 1 + (@all_series.flat_map(it => it.steps.map(step => step.living)).max() else 0))

pub view PopulationPanel() {
  var picked: Int? = none

  live first = tracking.film.first_frame
  live last = tracking.film.last_frame
  live frame: Frame = (@picked else @last).clamp(@first, @last)

  if tracking.lives.all.is_empty() {
    <p class="empty">"There's nothing to count until you add a starting cell."</p>
  } else {
    <section class="sheet">
      <hgroup>
        <h2>"Living cells at frame {@frame}"</h2>
        <p>
          "Slide to any frame. Where a line is dashed, unfinished branches are counted as living."
        </p>
      </hgroup>
      <Sum total={census(tracking.lives, @frame)}/>
      <Curves frame={@frame}/>
      <input
        type="range"
        aria-label="Frame to count at"
        min={@first}
        max={@last}
        value={Int(@frame)}
        on.input={@picked = value}
        on.keydown={keyboard.press(event, :counting_slider)}
      />
      <Figures frame={@frame}/>
    </section>
  }
}

view Sum(total: Census) {
  <p class="sum">
    <Term count={total.starting} label="starting"/>
    <i>" + "</i>
    <Term count={total.divisions} label="divided" data-fate="divided"/>
    <i>" − "</i>
    <Term count={total.deaths} label="died" data-fate="died"/>
    <i>" − "</i>
    <Term count={total.departures} label="left" data-fate="left"/>
    <i>" = "</i>
    <Term count={total.living} label="living" class="total"/>
  </p>
}

view Term(count: Size, label: Str, ...span) {
  <span ...><b>"{count} "</b><small>{label}</small></span>
}

view Curves(frame: Frame) {
  live x = @across.percent(F64(frame))

  <Chart
    label="Living cells by frame"
    across={@across}
    across_title="Frame"
    up={@up}
    up_title="Living cells"
  >
    <line class="cursor" x1="{@x}%" x2="{@x}%" y1="0" y2="100%"/>
    for series in @all_series key series.treatment.id {
      if not series.steps.is_empty() { <Curve series={series} frame={frame}/> }
    }
  </Chart>
}

view Curve(series: Series, frame: Frame) {
  live settled: Frame = settled_until(series.lives) else tracking.film.last_frame
  live living = census(series.lives, frame).living

  <g data-hue={settings.hue(series.treatment.id)}>
    <svg viewBox="0 0 100 100" preserveAspectRatio="none">
      <path class="settled" d={staircase(series.steps, tracking.film.first_frame, @settled)}/>
      <path class="unsettled" d={staircase(series.steps, @settled, tracking.film.last_frame)}/>
    </svg>
    <circle cx="{@across.percent(F64(frame))}%" cy="{y_of(@living)}%" r="5"/>
  </g>
}

// The path of the count from one frame to another.
fn staircase(steps: [Step], from: Frame, to: Frame) -> Text {
  start =
    steps.last_where(step => step.frame <= from) else panic("a curve begins in the first frame")
  var path = "M{x_of(from)} {y_of(start.living)}"
  for step in steps {
    if from < step.frame <= to { path.add("H{x_of(step.frame)}V{y_of(step.living)}") }
  }

  "{path}H{x_of(to)}"
}

fn x_of(frame: Frame) -> F64 { hundredths(@across.percent(F64(frame))) }

fn y_of(living: Int) -> F64 { hundredths(100.0 - @up.percent(F64(living))) }

data Row { name: Text, treatment: Size, count: Census }
Row is fields.Fields

view Figures(frame: Frame) {
  live rows = @all_series.map(it => Row {
    name: it.treatment.name,
    treatment: it.treatment.id,
    count: census(it.lives, frame),
  })

  live columns = [
    heading("name", "Treatment"),
    figure("count.starting", "Starting"),
    figure("count.divisions", "Divided"),
    figure("count.deaths", "Died"),
    figure("count.departures", "Left"),
    figure("count.living", "Living"),
  ]
  live table = data_table.table(@rows, row => row.name, @columns, is_paged: false)

  <data_table.Table class="in-pane" table={@table} label="Living cells">
    view cell(row, field) {
      if field == "name" {
        <span class="swatch" data-hue={settings.hue(row.treatment)}>{row.name}</span>
      } else {
        "{@table.cell_text(row, field)}"
      }
    }
  </data_table.Table>
}
