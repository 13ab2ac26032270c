import json
import ./fixtures { Tap, empty, id, tapped }
import ./settings { Film }

const one_division = `{"settings":{"title":"Trial",`
  + `"film":{"first_frame":1,"last_frame":100,"minutes_per_frame":30},`
  + `"treatments":[{"id":0,"name":"Control"}]},"families":[{"number":1,"treatment":0}],"cells":[`
  + `{"family":1,"path":"","outcome":{"divided":10},"note":""},`
  + `{"family":1,"path":"a","outcome":{"died":20},"note":"upper"},`
  + `{"family":1,"path":"b","outcome":"unfinished","note":""}]}`

fn is_refused(from: Str, to: Str) -> Bool {
  json.try_decode<Experiment>(one_division.replace(from, to)) is none
}

test "an experiment reads back as it was written" (taps: List<Tap>, note: Text) {
  var experiment = tapped(taps)
  experiment.set_note(id("1"), note)
  expect json.decode<Experiment>(json.encode(experiment)) == experiment
}

test "a file that breaks a rule is refused" {
  expect Lives(json.decode<Experiment>(one_division)).find(id("1a"))?.note == "upper"
  expect is_refused(`{"died":20}`, `{"died":10}`)
  expect is_refused(`{"died":20}`, `{"died":101}`)
  expect is_refused(`{"died":20}`, `{"divided":20}`)
  expect is_refused(`{"divided":10}`, `{"left":10}`)
  expect is_refused(`"path":"b"`, `"path":"a"`)
  expect is_refused(`"path":"b"`, `"path":"c"`)
  expect is_refused(`"treatment":0`, `"treatment":1`)
  expect is_refused(`"first_frame":1`, `"first_frame":100`)
}

test "a line of 300 generations reads back" {
  film = Film { first_frame: 0, last_frame: 1000, minutes_per_frame: 1.0 }
  var experiment = Experiment(Settings { ..empty().settings, film }), mother = id("1")
  experiment.add_family(1, 0)
  for frame in 1..=300 {
    experiment.record(mother, :divided(frame))
    mother = mother.daughter(:a)
  }

  expect json.decode<Experiment>(json.encode(experiment)) == experiment
}
