import ./fixtures { empty }

fn problem(change: fn(edit SettingsDraft)) -> Text {
  var draft = SettingsDraft.of(empty().settings)
  change(edit draft)
  _ = draft.finish() catch e { return e.message }
  ""
}

expect SettingsDraft.of(empty().settings).finish() == empty().settings

test "each mistake is named" {
  expect problem(it => it.title = " ") == "Give the experiment a name."
  expect problem(it => it.first_frame = -1) == "Enter the first frame, from 0 to 999,999."
  expect problem(it => it.last_frame = none) == "Enter the last frame, from 0 to 999,999."
  expect problem(it => it.last_frame = 1) == "The last frame has to come after the first."
  expect problem(it => it.minutes_per_frame = 0.0).starts_with("Enter the minutes")
  expect problem(it => _ = it.add_treatment()) == "Give each treatment a name."
  expect problem(it => it.treatments[1].name = "control ") == "Two treatments have the same name."
}
