// The shares divided and died by each age, counting the cells that didn't divide.
import fields
import icons { Icon }
import extra/data_table
import ../fates_fields
import ../files
import ../library
import ../rules/births { Births }
import ../rules/cell { Frame }
import ../rules/fates { Fates }
import ../rules/units { time }
import ../tracking
import ../words
import ./columns { change_from_first, figure, heading }
import ./fates_charts { FatesCharts }

pub view FatesPanel() {
  <section class="sheet">
    <hgroup>
      <h2>"Fates by age"</h2>
      <p>
        "Every daughter with an outcome counts for as long as she was watched, even if she didn't divide."
      </p>
    </hgroup>
    <div class="fields">
      <BirthField
        label="Born from frame"
        text={fates_fields.born_from}
        on.type={fates_fields.set_born_from(value)}
      />
      <BirthField
        label="Born up to frame"
        text={fates_fields.born_up_to}
        on.type={fates_fields.set_born_up_to(value)}
      />
    </div>
    match fates_fields.choice {
      :valid(chosen) => <Findings chosen={chosen}/>
      :invalid(problem) => <p class="alert danger" role="alert">{words.births_problem(problem)}</p>
    }
  </section>
}

view BirthField(label: Str, text: Str, on.type: Text) {
  <label>
    {label}
    <input
      inputmode="numeric"
      autocomplete="off"
      placeholder="No limit"
      value={text}
      on.input={on.type(value)}
    />
  </label>
}

view Findings(chosen: Births) {
  live all = fates.by_treatment(library.open, chosen)
  live unfinished = @all.sum(it => it.unfinished)

  if @unfinished > 0 {
    <p class="alert warning" role="status">
      "{@unfinished.with_noun("daughter is", "daughters are")} unfinished and left out, so these figures are provisional."
    </p>
  }
  if @all.all(it => it.counted.is_empty()) {
    <p class="empty">
      if chosen == Births {} {
        "No cell counts yet. Follow a daughter from her birth, and tap what became of her."
      } else {
        "No cell born in these frames counts yet. Choose other frames, or tap what became of a daughter born in them."
      }
    </p>
  } else {
    <Summary all={@all}/>
    <FatesCharts all={@all} film={tracking.film} age={fates_fields.age}/>
    <AgeField/>
    if fates_fields.age is some(age) {
      <SharesAt all={@all} age={age}/>
    } else {
      <p class="alert danger" role="alert">
        "The age has to be a whole number of frames from 0 to {tracking.film.length()}."
      </p>
    }
    <footer>
      <button on.click={files.download_fates(@all)}>
        <Icon name={icons.download}/>"Download these curves (CSV)"
      </button>
    </footer>
  }
}

data SummaryRow {
  name: Text,
  cells: Size,
  families: Size,
  unfinished: Size,
  half: Text,
  change: Text,
}

SummaryRow is fields.Fields

view Summary(all: [Fates]) {
  live halves: List<F64?> = all.map(it => it.half_divided_by().map(age => F64(age)))
  live rows = List.filled_by(all.size, row => {
    own = all[row]
    SummaryRow {
      name: own.name,
      cells: own.counted.size,
      families: own.families(),
      unfinished: own.unfinished,
      half: half_time(own),
      change: change_from_first(@halves, row),
    }
  })

  live columns = [
    heading("name", "Treatment"),
    figure("cells", "Cells"),
    figure("families", "Families"),
    figure("unfinished", "Unfinished"),
    figure("half", "Half divided by"),
    figure("change", "vs {all[0].name}"),
  ]
  live table = data_table.table(@rows, row => row.name, @columns, is_paged: false)

  <data_table.Table class="in-pane" table={@table} label="Fates by treatment"/>
}

fn half_time(own: Fates) -> Text {
  if own.counted.is_empty() { return "–" }
  time(F64(own.half_divided_by() else return "not reached"), tracking.film)
}

view AgeField() {
  <div class="fields">
    <label>
      "Age in frames"
      <input
        type="number"
        min="0"
        max={tracking.film.length()}
        value={fates_fields.age_text}
        on.input={fates_fields.set_age(value)}
      />
    </label>
    if fates_fields.age is some(age) {
      <p class="age">"{time(F64(age), tracking.film)} after birth"</p>
    }
  </div>
}

data SharesRow { name: Text, watched: Size, divided: Text, died: Text, waiting: Text }
SharesRow is fields.Fields

view SharesAt(all: [Fates], age: Frame) {
  live rows = all.map(it => {
    shares = it.shares_at(age)
    SharesRow {
      name: it.name,
      watched: it.watched_at(age),
      divided: shares?.divided.as_percentage() else "–",
      died: shares?.died.as_percentage() else "–",
      waiting: shares?.waiting.as_percentage() else "–",
    }
  })

  live columns = [
    heading("name", "Treatment"),
    figure("watched", "Watched"),
    figure("divided", "Divided"),
    figure("died", "Died"),
    figure("waiting", "Waiting"),
  ]
  live table = data_table.table(@rows, row => row.name, @columns, is_paged: false)

  <data_table.Table class="in-pane" table={@table} label="Fates at this age"/>
}
