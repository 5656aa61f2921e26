// Whole runs in which a browser stays signed in, with all that the owner expects them to print.
import ../test_helpers/playing { expect_to_print }

test "a browser that signed in last month shares this month's allowance" {
  expect_to_print(
    """
      regions east west
      allowance 2
      seed 1
      sign-in east anon-1 ann
      wait 4
      month 2027-02
      read east ann tides
      read east ann vote
      read east anon-1 tides
      read east anon-1 opera
      """,
    """
      Readers get 2 free articles a month.

      t=0    east     anon-1 signs in as ann: 2 left in 2027-01
      t=4    east     clock says 2027-02
      t=4    west     clock says 2027-02
      t=4    east     ann reads tides: opened for a credit, 1 left in 2027-02
      t=4    east     ann reads vote: opened for a credit, 0 left in 2027-02
      t=4    east     anon-1 reads tides: opened again for free, 0 left in 2027-02
      t=4    east     anon-1 reads opera: refused, 0 left in 2027-02
      t=9    network  settles: every region is up, and has heard from the others

      month    charged  gifted  allowance  reader
      2027-01        0       0  2 left     ann + anon-1

      month    charged  gifted  allowance  reader
      2027-02        2       0  0 left     ann + anon-1

      Extra articles given away during splits: 0
      Extra articles given away while news was on its way: 0
      Refusals for lack of news: 0
      Messages: 20 sent, 0 repeated, 0 lost
      """,
  )
}

test "a browser is signed in across a split, at a region that never heard of it" {
  expect_to_print(
    """
      regions east west
      allowance 1
      seed 1
      split east | west
      sign-in east anon-1 ann
      read west ann tides
      read west anon-1 tides
      read west anon-1 vote
      """,
    """
      Readers get 1 free article a month.

      t=0    network  splits: east | west
      t=0    east     anon-1 signs in as ann: 1 left in 2027-01
      t=0    west     ann reads tides: opened for a credit, 0 left in 2027-01
      t=0    west     anon-1 reads tides: opened again for free, 0 left in 2027-01
      t=0    west     anon-1 reads vote: refused, 0 left in 2027-01
      t=5    network  settles: every region is up, and has heard from the others

      month    charged  gifted  allowance  reader
      2027-01        1       0  0 left     ann + anon-1

      Extra articles given away during splits: 0
      Extra articles given away while news was on its way: 0
      Refusals for lack of news: 0
      Messages: 9 sent, 0 repeated, 0 lost
      """,
  )
}

test "a browser stays signed in through a crash and a dropped month, and brings no article along" {
  expect_to_print(
    """
      regions east west
      allowance 1
      seed 1
      read east anon-1 tides
      sign-in east anon-1 ann
      crash east
      month 2027-04
      restart east
      read east anon-1 vote
      read east ann vote
      read east ann tides
      """,
    """
      Readers get 1 free article a month.

      t=0    east     anon-1 reads tides: opened for a credit, 0 left in 2027-01
      t=0    east     anon-1 signs in as ann: 0 left in 2027-01
      t=0    east     crashes
      t=0    east     clock says 2027-04
      t=0    west     clock says 2027-04, drops 2027-01
      t=0    east     restarts, drops 2027-01
      t=0    east     anon-1 reads vote: opened for a credit, 0 left in 2027-04
      t=0    east     ann reads vote: opened again for free, 0 left in 2027-04
      t=0    east     ann reads tides: refused, 0 left in 2027-04
      t=5    network  settles: every region is up, and has heard from the others

      month    charged  gifted  allowance  reader
      2027-04        1       0  0 left     ann + anon-1

      Extra articles given away during splits: 0
      Extra articles given away while news was on its way: 0
      Refusals for lack of news: 0
      Messages: 8 sent, 0 repeated, 0 lost
      """,
  )
}

test "in a later month, a browser joins only the latest account that a region answered for" {
  expect_to_print(
    """
      regions east west
      allowance 1
      seed 1
      sign-in east anon-1 ann
      sign-in east anon-1 bob
      crash west
      sign-in west anon-1 cleo
      month 2027-02
      read east anon-1 tides
      read east ann vote
      read east bob vote
      read east cleo vote
      """,
    """
      Readers get 1 free article a month.

      t=0    east     anon-1 signs in as ann: 1 left in 2027-01
      t=0    east     anon-1 signs in as bob: 1 left in 2027-01
      t=0    west     crashes
      t=0    west     anon-1 signs in as cleo: no answer, the region is down
      t=0    east     clock says 2027-02
      t=0    west     clock says 2027-02
      t=0    east     anon-1 reads tides: opened for a credit, 0 left in 2027-02
      t=0    east     ann reads vote: opened for a credit, 0 left in 2027-02
      t=0    east     bob reads vote: refused, 0 left in 2027-02
      t=0    east     cleo reads vote: opened for a credit, 0 left in 2027-02
      t=0    west     restarts
      t=5    network  settles: every region is up, and has heard from the others

      month    charged  gifted  allowance  reader
      2027-01        0       0  1 left     ann + anon-1 + bob
      2027-01        0       0  1 left     cleo

      month    charged  gifted  allowance  reader
      2027-02        1       0  0 left     anon-1 + bob
      2027-02        1       0  0 left     ann
      2027-02        1       0  0 left     cleo

      Extra articles given away during splits: 0
      Extra articles given away while news was on its way: 0
      Refusals for lack of news: 0
      Messages: 10 sent, 0 repeated, 0 lost
      """,
  )
}

test "news of a January sign-in leaves February alone, and a refused read still joins" {
  expect_to_print(
    """
      regions east west
      allowance 1
      seed 1
      month 2027-02 east
      read east anon-1 tides
      read east ann vote
      sign-in west anon-1 ann
      wait 4
      show
      read east anon-1 opera
      read east ann tides
      """,
    """
      Readers get 1 free article a month.

      t=0    east     clock says 2027-02
      t=0    east     anon-1 reads tides: opened for a credit, 0 left in 2027-02
      t=0    east     ann reads vote: opened for a credit, 0 left in 2027-02
      t=0    west     anon-1 signs in as ann: 1 left in 2027-01

      reader  east               west
      anon-1  0 left in 2027-02  1 left in 2027-01
      ann     0 left in 2027-02  1 left in 2027-01

      t=4    east     anon-1 reads opera: refused, 0 left (1 over) in 2027-02
      t=4    east     ann reads tides: opened again for free, 0 left (1 over) in 2027-02
      t=9    network  settles: every region is up, and has heard from the others

      month    charged  gifted  allowance  reader
      2027-01        0       0  1 left     ann + anon-1

      month    charged  gifted  allowance        reader
      2027-02        2       0  0 left (1 over)  ann + anon-1

      Extra articles given away during splits: 0
      Extra articles given away while news was on its way: 0
      Refusals for lack of news: 0
      Messages: 24 sent, 0 repeated, 0 lost
      """,
  )
}

test "the count of extras takes a browser's join as a sign-in just before its read" {
  expect_to_print(
    """
      regions east west
      allowance 1
      seed 1
      sign-in east anon-1 ann
      month 2027-02
      split east | west
      read east ann tides
      read west anon-1 vote
      heal
      wait 4
      read east ann vote
      """,
    """
      Readers get 1 free article a month.

      t=0    east     anon-1 signs in as ann: 1 left in 2027-01
      t=0    east     clock says 2027-02
      t=0    west     clock says 2027-02
      t=0    network  splits: east | west
      t=0    east     ann reads tides: opened for a credit, 0 left in 2027-02
      t=0    west     anon-1 reads vote: opened for a credit, 0 left in 2027-02 [extra]
      t=0    network  heals
      t=4    east     ann reads vote: opened again for free, 0 left (1 over) in 2027-02
      t=5    network  settles: every region is up, and has heard from the others

      month    charged  gifted  allowance  reader
      2027-01        0       0  1 left     ann + anon-1

      month    charged  gifted  allowance        reader
      2027-02        2       0  0 left (1 over)  ann + anon-1

      Extra articles given away during splits: 1
        vote to anon-1, by west in 2027-02
      Extra articles given away while news was on its way: 0
      Refusals for lack of news: 0
      Messages: 20 sent, 0 repeated, 0 lost
      """,
  )
}

test "a read by a gift link joins, and one at a region that's down doesn't" {
  expect_to_print(
    """
      regions east west
      allowance 1
      seed 1
      sign-in east anon-1 ann
      sign-in east anon-2 ann
      month 2027-02
      read east ann tides
      share east pass tides
      crash west
      read west anon-2 vote
      read east anon-1 tides via pass
      read east ann vote
      """,
    """
      Readers get 1 free article a month.

      t=0    east     anon-1 signs in as ann: 1 left in 2027-01
      t=0    east     anon-2 signs in as ann: 1 left in 2027-01
      t=0    east     clock says 2027-02
      t=0    west     clock says 2027-02
      t=0    east     ann reads tides: opened for a credit, 0 left in 2027-02
      t=0    east     makes gift link pass to tides
      t=0    west     crashes
      t=0    west     anon-2 reads vote: no answer, the region is down
      t=0    east     anon-1 reads tides via pass: opened as a gift, 1 left in 2027-02
      t=0    east     ann reads vote: opened for a credit, 0 left in 2027-02
      t=0    west     restarts
      t=5    network  settles: every region is up, and has heard from the others

      month    charged  gifted  allowance  reader
      2027-01        0       0  1 left     ann + anon-1 + anon-2

      month    charged  gifted  allowance  reader
      2027-02        1       1  0 left     ann + anon-1
      2027-02        0       0  1 left     anon-2

      Extra articles given away during splits: 0
      Extra articles given away while news was on its way: 0
      Refusals for lack of news: 0
      Messages: 10 sent, 0 repeated, 0 lost
      """,
  )
}

test "a give that makes no link joins, and a give or a refund at a region that's down doesn't" {
  expect_to_print(
    """
      regions east west
      sign-in east anon-1 ann
      sign-in east anon-2 ann
      sign-in east anon-3 ann
      month 2027-02
      read east ann tides
      crash west
      give west anon-1 pass tides
      refund west anon-2 tides
      give east anon-3 spare vote
      """,
    """
      Readers get 3 free articles a month.

      t=0    east     anon-1 signs in as ann: 3 left in 2027-01
      t=0    east     anon-2 signs in as ann: 3 left in 2027-01
      t=0    east     anon-3 signs in as ann: 3 left in 2027-01
      t=0    east     clock says 2027-02
      t=0    west     clock says 2027-02
      t=0    east     ann reads tides: opened for a credit, 2 left in 2027-02
      t=0    west     crashes
      t=0    west     anon-1 gives tides as pass: no answer, the region is down
      t=0    west     anon-2 asks for a refund of tides: no answer, the region is down
      t=0    east     anon-3 gives vote as spare: not opened, 2 to give in 2027-02
      t=0    west     restarts
      t=5    network  settles: every region is up, and has heard from the others

      month    charged  gifted  allowance  reader
      2027-01        0       0  3 left     ann + anon-1 + anon-2 + anon-3

      month    charged  gifted  allowance  reader
      2027-02        0       0  3 left     anon-1
      2027-02        1       0  2 left     ann + anon-3
      2027-02        0       0  3 left     anon-2

      Extra articles given away during splits: 0
      Extra articles given away while news was on its way: 0
      Refusals for lack of news: 0
      Messages: 10 sent, 0 repeated, 0 lost
      """,
  )
}
