// The living count through the time-lapse, and the sum behind it at any frame.
import fields
import extra/data_table
import ../keyboard
import ../library
import ../rules/axis { Axis }
import ../rules/cell { Frame }
import ../rules/census { Census, Step, census, growth, settled_until }
import ../rules/lives { Lives }
import ../rules/settings { Treatment }
import ../tracking
import ./chart { Chart }
import ./columns { figure, heading }
import ./curve { Cursor, Curve, Dot, Level, hundredths }

data Series { treatment: Treatment, lives: Lives, steps: List<Step> }

live all_series = library.open.settings.treatments.map(treatment => {
  lives = Lives(library.open, treatment: treatment.id)
  Series { treatment, lives, steps: growth(lives) }
})

live across: Axis = axis.exact(tracking.film.first_frame, tracking.film.last_frame)

live up: Axis =
  axis.exact(0, 1 + (@all_series.flat_map(it => it.steps.map(step => step.living)).max() else 0))

pub view PopulationPanel() {
  var picked: Int? = none

  live first = tracking.film.first_frame
  live last = tracking.film.last_frame
  live frame: Frame = (@picked else @last).clamp(@first, @last)

  if tracking.lives.all.is_empty() {
    <p class="empty">"There's nothing to count until you add a starting cell."</p>
  } else {
    <section class="sheet">
      <hgroup>
        <h2>"Living cells at frame {@frame}"</h2>
        <p>
          "Slide to any frame. Where a line is dashed, unfinished branches are counted as living."
        </p>
      </hgroup>
      <Sum total={census(tracking.lives, @frame)}/>
      <CountChart frame={@frame}/>
      <input
        type="range"
        aria-label="Frame to count at"
        min={@first}
        max={@last}
        value={Int(@frame)}
        on.input={@picked = value}
        on.keydown={keyboard.press(event, :counting_slider)}
      />
      <Figures frame={@frame}/>
    </section>
  }
}

view Sum(total: Census) {
  <p class="sum">
    <Term count={total.starting} label="starting"/>
    <i>" + "</i>
    <Term count={total.divisions} label="divided" data-outcome="divided"/>
    <i>" − "</i>
    <Term count={total.deaths} label="died" data-outcome="died"/>
    <i>" − "</i>
    <Term count={total.departures} label="left" data-outcome="left"/>
    <i>" = "</i>
    <Term count={total.living} label="living" class="total"/>
  </p>
}

view Term(count: Size, label: Str, ...span) {
  <span ...><b>"{count} "</b><small>{label}</small></span>
}

view CountChart(frame: Frame) {
  <Chart
    label="Living cells by frame"
    across={@across}
    across_title="Frame"
    up={@up}
    up_title="Living cells"
  >
    <Cursor x={@across.percent(F64(frame))}/>
    for series in @all_series key series.treatment.id {
      if not series.steps.is_empty() { <CountCurve series={series} frame={frame}/> }
    }
  </Chart>
}

view CountCurve(series: Series, frame: Frame) {
  live levels = series.steps.map(step => Level { from: step.frame, y: y_of(step.living) })
  live solid_until: Frame = settled_until(series.lives) else tracking.film.last_frame
  live living = census(series.lives, frame).living

  <Curve
    treatment={series.treatment.id}
    levels={@levels}
    solid_until={@solid_until}
    end={tracking.film.last_frame}
    x_of={x_of}
    dot={Dot { x: @across.percent(F64(frame)), y: y_of(@living), radius: 5.0 }}
  />
}

fn x_of(frame: Frame) -> F64 { hundredths(@across.percent(F64(frame))) }

fn y_of(living: Int) -> F64 { hundredths(100.0 - @up.percent(F64(living))) }

data Row { name: Text, treatment: Size, count: Census }
Row is fields.Fields

view Figures(frame: Frame) {
  live rows = @all_series.map(it => Row {
    name: it.treatment.name,
    treatment: it.treatment.id,
    count: census(it.lives, frame),
  })

  live columns = [
    heading("name", "Treatment"),
    figure("count.starting", "Starting"),
    figure("count.divisions", "Divided"),
    figure("count.deaths", "Died"),
    figure("count.departures", "Left"),
    figure("count.living", "Living"),
  ]
  live table = data_table.table(@rows, row => row.name, @columns, is_paged: false)

  <data_table.Table class="in-pane" table={@table} label="Living cells">
    view cell(row, field) {
      if field == "name" {
        <span class="swatch" data-hue={settings.hue(row.treatment)}>{row.name}</span>
      } else {
        "{@table.cell_text(row, field)}"
      }
    }
  </data_table.Table>
}
