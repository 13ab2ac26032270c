// Where each cell goes in a drawing of its family. Time runs across, and each cell that didn't
// divide has a row to itself.
import ./lives { Life }

// A mother is halfway between the rows of her daughters, which are her `fork`.
pub data Branch { life: Life, row: F64, fork: (F64, F64)? }

pub data Layout { branches: List<Branch>, rows: Int }

// Takes one family's cells, in the order that Lives has them.
pub fn lay_out(family: [Life]) -> Layout {
  rows = family.count(life => life.outcome is not :divided(_))
  var branches = List<Branch>(), rows_left = rows

  // Going backward, a mother comes when her daughters' rows are the last two that are waiting.
  var waiting = List<F64>()
  for life in reverse family {
    branch = if life.outcome is :divided(_) {
      a = waiting.pop() else panic("a division has two daughters")
      b = waiting.pop() else panic("a division has two daughters")
      Branch { life, row: (a + b) / 2.0, fork: (a, b) }
    } else {
      rows_left -= 1
      Branch { life, row: F64(rows_left), fork: none }
    }

    waiting.push(branch.row)
    branches.push(branch)
  }

  Layout { branches: branches.reversed(), rows }
}
