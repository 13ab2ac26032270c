import ./fixtures { pilot }
import ./lives { Lives }

test "the last generation takes a row each, and mothers sit between their daughters" {
  layout = lay_out(Lives(pilot()).of_family(2))
  expect layout.rows == 3
  expect layout.branches.map(it => (it.life.id.name(), it.row))
    == [("2", 1.25), ("2a", 0.5), ("2aa", 0.0), ("2ab", 1.0), ("2b", 2.0)]
  expect layout.branches[0].fork == (0.5, 2.0)
}
