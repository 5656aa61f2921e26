// A position in each month's log. Copies share their entries, and a change makes only a few new
// ones, so any number of asks can carry the positions of any number of months.
import ./months { Month }

pub type Positions { tree: Tree }

// Each month has a path down the tree, which its bits spell out, lowest first. Its entry can be
// anywhere along that path, and if there are several, the first one counts.
type Tree = empty | entry(month: Month, position: Size, even: Frozen<Tree>, odd: Frozen<Tree>)

pub fn Positions.new() -> Positions {
  claim every month: Month { result.get(month) == 0 }

  Positions { tree: :empty }
}

// It's 0 for a month that was never set.
pub fn Positions.get(self, month: Month) -> Size { @tree.get(month, path: month) }

// Months before `oldest_month` may be forgotten, so that their entries can be used again. Their
// positions are never needed, since a node never goes back to a month that it has dropped.
pub fn Positions.set(edit self, month: Month, position: Size, oldest_month: Int) {
  claim @get(month) == position
  claim every other: Month {
    if other != month and other >= oldest_month { @get(other) == (old self).get(other) }
  }

  @tree = @tree.changed(month, path: month, to: position, oldest_month: oldest_month)
}

// `path` is what's left of the month's bits. It starts as the whole month and loses a bit at each
// level, while `wanted` stays whole, to be compared with each entry on the way.
fn Tree.get(self, wanted: Month, path: Size) -> Size {
  match self {
    :empty => 0
    :entry(month, position, _, _) if month == wanted => position
    :entry(_, _, even, _) if path % 2 == 0 => even.value.get(wanted, path / 2)
    :entry(_, _, _, odd) => odd.value.get(wanted, path / 2)
  }
}

fn Tree.changed(self, wanted: Month, path: Size, to: Size, oldest_month: Int) -> Tree {
  claim result.get(wanted, path) == to
  claim every other: Month, other_path: Size {
    if other != wanted and other >= oldest_month {
      result.get(other, other_path) == @get(other, other_path)
    }
  }

  :entry(month, position, even, odd) =
    self else return :entry(wanted, to, Frozen.of(:empty), Frozen.of(:empty))

  // Taking over a dropped month's entry keeps both of its branches, so every other month is found
  // where it was. An older entry for `wanted` may be left below, but the new one is found first.
  if month == wanted or month < oldest_month {
    :entry(wanted, to, even, odd)
  } else if path % 2 == 0 {
    :entry(month, position, Frozen.of(even.value.changed(wanted, path / 2, to, oldest_month)), odd)
  } else {
    :entry(month, position, even, Frozen.of(odd.value.changed(wanted, path / 2, to, oldest_month)))
  }
}
