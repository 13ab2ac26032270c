import ./experiment { Experiment }
import ./fixtures { empty, trial }

fn problem(change: fn(edit SettingsDraft)) -> Text {
  var draft = SettingsDraft.of(empty().settings)
  change(edit draft)
  _ = draft.finish() catch e { return e.message }
  ""
}

expect SettingsDraft.of(empty().settings).finish() == empty().settings

test "each mistake is named" {
  expect problem(it => it.title = " ") == "Give the experiment a name."
  expect problem(it => it.first_frame = -1) == "Enter the first frame, from 0 to 999,999."
  expect problem(it => it.last_frame = none) == "Enter the last frame, from 0 to 999,999."
  expect problem(it => it.last_frame = 1) == "The last frame has to come after the first."
  expect problem(it => it.minutes_per_frame = 0.0).starts_with("Enter the minutes")
  expect problem(it => _ = it.add_treatment()) == "Give each treatment a name."
  expect problem(it => it.treatments[1].name = "control ") == "Two treatments have the same name."
}

type Edit = add | remove(u8) | rename(u8)
type Edits = List<Edit> where it.size <= 12

// The model follows the rows of the dialog, and knows nothing of ids.
data Row { was: Text?, name: Text }

test "a family's treatment changes only if its own row is renamed" (edits: Edits) {
  var experiment = Experiment(trial().settings)
  var draft = SettingsDraft.of(experiment.settings)
  var rows = draft.treatments.map(it => Row { was: it.name, name: it.name })
  for number, change in edits {
    name = "Name {number}"
    match change {
      :add => {
        _ = draft.add_treatment()
        draft.treatments[rows.size].name = name
        rows.push(Row { was: none, name })
      }
      :remove(choice) => if rows.size > 1 {
        at = Int(choice) % rows.size
        _ = (draft.treatments.remove(at), rows.remove(at))
      }
      :rename(choice) => {
        at = Int(choice) % rows.size
        (draft.treatments[at].name, rows[at].name) = (name, name)
      }
    }
  }

  // Meanwhile another tab has started a family, in any of the treatments.
  used = copy experiment.settings.treatments[each(0..3)]
  experiment.add_family(1, used.id)
  expected = rows.first_where(it => it.was == used.name)?.name
  finished = draft.finish()
  experiment.change_settings(finished) catch why {
    expect expected is none and why == :treatment_in_use(used.name)
    return
  }

  expect expected == experiment.settings.treatment_name(experiment.families[0].treatment)
}

test "six treatments have six colors, however often one is replaced" {
  var draft = SettingsDraft.of(empty().settings)
  for _ in 0..4 { _ = draft.add_treatment() }
  for position in [1, 5, 0, 2] {
    _ = draft.treatments.remove(position)
    _ = draft.add_treatment()
    expect draft.treatments.map(it => hue(it.id)).sorted() == [0, 1, 2, 3, 4, 5]
  }
}
