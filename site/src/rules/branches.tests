import ./cell { Outcome }
import ./experiment { Experiment }
import ./fixtures { empty, id, pilot }
import ./lives { Lives }

fn next_after(experiment: Experiment, name: Str) -> Text? {
  next_branch(Lives(experiment).all, id(name))?.id.name()
}

test "a family is walked depth first, and then the next is begun" {
  var experiment = empty(), visited = List<Text>(), last: CellId? = none
  experiment.add_family(1, 0)
  experiment.add_family(2, 0)
  while next_branch(Lives(experiment).all, last) is some(life) {
    visited.push("{life.id.name()} at {life.born}")
    divides = life.id.family == 1 and life.id.path.size < 2
    experiment.record(life.id, if divides { :divided(life.born + 10) } else { Outcome.reached_end })
    last = life.id
  }

  expect visited.join(", ")
    == "1 at 1, 1a at 11, 1aa at 21, 1ab at 21, 1b at 11, 1ba at 21, 1bb at 21, 2 at 1"
}

test "someone who skips ahead is kept on the branch that they chose" {
  var experiment = pilot()
  experiment.record(id("3a"), :unfinished)
  expect next_after(experiment, "3bb") == "3ba"
  experiment.record(id("3ba"), :reached_end)
  expect next_after(experiment, "3ba") == "3a"
  expect next_after(experiment, "2b") == "1bb"
}
