import ./fixtures { trial }
import ./lives { Lives }

fn watches_in(treatment: Size, births: Births) -> List<Watch> {
  experiment = trial()
  watches(Lives(experiment, treatment: treatment).all, births, experiment.settings.film)
}

// The controls are 1a, 1aa, 1ab, 1b, 1ba, 1baa, 1bab, 1bb, 2a and 2b.
test "a daughter is watched to her event, to the end, or to the frame before she left" {
  expect watches_in(0, Births {}).map(it => it.last_age) == [30, 30, 29, 40, 50, 0, 0, 50, 30, 0]
}

test "starting cells, unfinished ones and those born in other frames don't count" {
  expect watches_in(1, Births {}).map(it => it.family) == [3, 3, 3, 3, 4]
  expect watches_in(1, Births { from: 20, up_to: 30 }).map(it => it.last_age) == [60, 80, 70]
  expect watches_in(1, Births { from: 21, up_to: 29 }).is_empty()
}

test "a cell that's last seen at an age is among those watched for that age's events" {
  expect tallies(watches_in(0, Births {})) == [
    Tally { age: 30, watched: 6, divided: 1, died: 1 },
    Tally { age: 40, watched: 3, divided: 1, died: 0 },
    Tally { age: 50, watched: 2, divided: 1, died: 0 },
  ]
  expect tallies([]).is_empty()
}
