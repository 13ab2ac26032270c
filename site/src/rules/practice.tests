import ./lives { Lives }

fn unfinished(experiment: Experiment) -> List<Text> {
  Lives(experiment).all.filter(it => it.outcome is :unfinished).map(it => it.id.name())
}

test "the practice experiment has three branches left to follow" {
  expect unfinished(truth()).is_empty()
  expect unfinished(half_tracked()) == ["1ab", "1b", "9"]
}

test "the first family shows every kind of outcome" {
  outcomes = Lives(truth()).all.filter(it => it.id.family == 1).map(it => it.outcome)
  expect outcomes.any(it => it is :died(_)) and outcomes.any(it => it is :left(_))
}
