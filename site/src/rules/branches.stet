// Which unfinished branch to follow next.
import ./cell { Side }
import ./experiment { CellId }
import ./lives { Life }

// Picks the unfinished cell that's most closely related to the one just recorded. After a division
// that's daughter a, and otherwise it's at the nearest fork, so the viewer is wound back the least.
pub fn next_branch(lives: [Life], after: read CellId?) -> Life? {
  // Nothing is overlooked, and nobody is sent to a cell that's done.
  claim (result is none) == every life in lives { life.outcome is not :unfinished }
  claim if result is some(next) { next.outcome is :unfinished and lives.has(next) }

  // A family is finished before another is begun.
  claim if result is some(next) and after is some(last) and next.id.family != last.family {
    every life in lives {
      life.id.family != last.family or life.outcome is not :unfinished
    }
  }

  // A branch is too: it stays below any ancestor of the last cell that has unfinished descendants.
  claim if result is some(next) and after is some(last) {
    every life in lives {
      every fork: [Side] {
        if life.outcome is :unfinished
            and is_below(life.id, last.family, fork)
            and is_below(last, last.family, fork) {
          is_below(next.id, last.family, fork)
        }
      }
    }
  }

  unfinished = lives.filter(life => life.outcome is :unfinished)
  last = after else return unfinished.first()
  unfinished.min_by(life => -shared_ancestors(life.id, last))
}

// Whether a cell is the one that `fork` leads to in this family, or a descendant of it.
spec fn is_below(id: CellId, family: Size, fork: [Side]) -> Bool {
  id.family == family and fork.is_prefix_of(id.path)
}

// Here a cell counts as one of its own ancestors.
fn shared_ancestors(one: CellId, other: CellId) -> Int {
  if one.family != other.family { return 0 }
  depth = min(one.path.size, other.path.size)
  for at in 0..depth {
    if one.path[at] != other.path[at] { return at + 1 }
  }

  depth + 1
}
