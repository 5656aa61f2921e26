// Whole runs in which the month turns, with all that the owner expects them to print.
import ../test_helpers/playing { expect_to_print }

test "a new year renews the allowance, at a lone region that sends no messages" {
  expect_to_print(
    """
      regions east
      start 2030-12
      allowance 1
      read east ann tides
      read east ann vote
      wait 3
      month 2031-01
      read east ann vote
      """,
    """
      Readers get 1 free article a month.

      t=0    east     ann reads tides: opened for a credit, 0 left in 2030-12
      t=0    east     ann reads vote: refused, 0 left in 2030-12
      t=3    east     clock says 2031-01
      t=3    east     ann reads vote: opened for a credit, 0 left in 2031-01
      t=3    network  settles: every region is up, and has heard from the others

      month    charged  gifted  allowance  reader
      2030-12        1       0  0 left     ann

      month    charged  gifted  allowance  reader
      2031-01        1       0  0 left     ann

      Extra articles given away during splits: 0
      Extra articles given away while news was on its way: 0
      Refusals for lack of news: 0
      Messages: 0 sent, 0 repeated, 0 lost
      """,
  )
}
