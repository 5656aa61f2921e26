// Whole runs with splits, losses and crashes, with all that the owner expects them to print.
import ../test_helpers/playing { expect_to_print }

test "news that was sent before a restart arrives after it" {
  expect_to_print(
    """
      regions east west
      network delay 3
      read east ann tides
      read east bob vote
      wait 3
      crash east
      restart east
      wait 1
      read east ann opera
      crash east
      restart east
      wait 2
      read west ann tides
      read west bob vote
      read east ann opera
      """,
    """
      Readers get 3 free articles a month.

      t=0    network  has delay 3..3, loss 0%, repeats 0%
      t=0    east     ann reads tides: opened for a credit, 2 left in 2027-01
      t=0    east     bob reads vote: opened for a credit, 2 left in 2027-01
      t=3    east     crashes
      t=3    east     restarts
      t=4    east     ann reads opera: opened for a credit, 1 left in 2027-01
      t=4    east     crashes
      t=4    east     restarts
      t=6    west     ann reads tides: opened again for free, 2 left in 2027-01
      t=6    west     bob reads vote: opened again for free, 2 left in 2027-01
      t=6    east     ann reads opera: opened again for free, 1 left in 2027-01
      t=10   network  settles: every region is up, and has heard from the others

      month    charged  gifted  allowance  reader
      2027-01        2       0  1 left     ann
      2027-01        1       0  2 left     bob

      Extra articles given away during splits: 0
      Extra articles given away while news was on its way: 0
      Refusals for lack of news: 0
      Messages: 27 sent, 0 repeated, 0 lost
      """,
  )
}
