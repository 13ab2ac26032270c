// Settings while they're being typed, when they may not yet make sense.
import unicode
import ./cell { Frame, max_frame }
import ./settings { Film, Minutes, Settings, Treatment, hue, hues }

pub data SettingsDraft {
  title: Text = "",
  first_frame: Int? = 1,
  last_frame: Int? = none,
  minutes_per_frame: F64? = none,
  treatments: List<Treatment> = [Treatment { id: 0, name: "Control" }],
  // A family may have any of these by the time of the save, even one that the draft has removed.
  original_ids: List<Size> = [],
}

pub data Problem { message: Text }

pub fn SettingsDraft.of(settings: Settings) -> SettingsDraft {
  SettingsDraft {
    title: settings.title,
    first_frame: settings.film.first_frame,
    last_frame: settings.film.last_frame,
    minutes_per_frame: settings.film.minutes_per_frame,
    treatments: settings.treatments,
    original_ids: settings.treatments.map(it => it.id),
  }
}

// The new treatment takes a free id that has the first of the least used colors.
pub fn SettingsDraft.add_treatment(edit self) -> Size {
  // It never passes for another, whose families it would take.
  claim not @original_ids.has(result) and every it in old @treatments { it.id != result }

  uses = List.filled_by(hues, color => @treatments.count(it => hue(it.id) == color))
  var id: Size = uses.find_where(count => count == uses.min()) else panic("there are colors")
  while @original_ids.has(id) or @treatments.any(it => it.id == id) { id += hues }
  @treatments.push(Treatment { id, name: "" })
  id
}

pub fn SettingsDraft.finish(self) -> Settings fails Problem {
  title = unicode.trim(@title)
  if title.is_empty() { fail Problem { message: "Give the experiment a name." } }
  Settings { title, film: @film(), treatments: @named_treatments() }
}

fn SettingsDraft.film(self) -> Film fails Problem {
  first_frame = frame_of(@first_frame, "first")
  last_frame = frame_of(@last_frame, "last")
  if last_frame <= first_frame {
    fail Problem { message: "The last frame has to come after the first." }
  }

  minutes_per_frame = Minutes.of(@minutes_per_frame else 0.0)
    else fail Problem { message: "Enter the minutes between frames, from 0.001 to 100,000." }
  Film { first_frame, last_frame, minutes_per_frame }
}

fn frame_of(number: Int?, which: Str) -> Frame fails Problem {
  Frame.of(number else -1)
    else fail Problem { message: "Enter the {which} frame, from 0 to {max_frame.with_commas()}." }
}

fn SettingsDraft.named_treatments(self) -> List<Treatment> fails Problem {
  named = @treatments.map(it => Treatment { ..it, name: unicode.trim(it.name) })
  if named.is_empty() or named.any(it => it.name.is_empty()) {
    fail Problem { message: "Give each treatment a name." }
  }

  if Set.of(named.map(it => unicode.name_key(it.name))).size < named.size {
    fail Problem { message: "Two treatments have the same name." }
  }

  named
}
