// A position in each month's log. Copies share their entries, and a change makes only a few new
// ones, so any number of asks can carry the positions of any number of months.
import ./months { Month }

pub type Positions { tree: Tree }

// A month's entry is the first for it along the path that its bits spell out, lowest first.
type Tree = empty | entry(month: Month, position: Size, even: Frozen<Tree>, odd: Frozen<Tree>)

pub fn Positions.new() -> Positions {
  claim every month: Month { result.get(month) == 0 }

  Positions { tree: :empty }
}

// It's 0 for a month that was never set.
pub fn Positions.get(self, month: Month) -> Size { @tree.get(month, month) }

// Months before `oldest_month` may be forgotten, so that their entries can be used again.
pub fn Positions.set(edit self, month: Month, position: Size, oldest_month: Int) {
  claim @get(month) == position
  claim every other: Month {
    if other != month and other >= oldest_month { @get(other) == (old self).get(other) }
  }

  @tree = @tree.changed(month, month, position, oldest_month)
}

fn Tree.get(self, wanted: Month, path: Size) -> Size {
  match self {
    :empty => 0
    :entry(month, position, _, _) if month == wanted => position
    :entry(_, _, even, _) if path % 2 == 0 => even.value.get(wanted, path / 2)
    :entry(_, _, _, odd) => odd.value.get(wanted, path / 2)
  }
}

fn Tree.changed(self, wanted: Month, path: Size, to: Size, oldest_month: Int) -> Tree {
  claim result.get(wanted, path) == to
  claim every other: Month, other_path: Size {
    if other != wanted and other >= oldest_month {
      result.get(other, other_path) == @get(other, other_path)
    }
  }

  :entry(month, position, even, odd) =
    self else return :entry(wanted, to, Frozen.of(:empty), Frozen.of(:empty))

  if month == wanted or month < oldest_month {
    :entry(wanted, to, even, odd)
  } else if path % 2 == 0 {
    :entry(month, position, Frozen.of(even.value.changed(wanted, path / 2, to, oldest_month)), odd)
  } else {
    :entry(month, position, even, Frozen.of(odd.value.changed(wanted, path / 2, to, oldest_month)))
  }
}
