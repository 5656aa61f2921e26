// Whole runs with splits, losses and crashes, with all that the owner expects them to print.
import ../test_helpers/playing { expect_to_print }

test "news that was sent before a restart arrives after it" {
  expect_to_print(
    """
      regions east west
      network delay 3
      read east ann tides
      read east bob vote
      wait 3
      crash east
      restart east
      wait 1
      read east ann opera
      crash east
      restart east
      wait 2
      read west ann tides
      read west bob vote
      read east ann opera
      """,
    """
      Readers get 3 free articles a month.

      t=0    network  has delay 3..3, loss 0%, repeats 0%
      t=0    east     ann reads tides: opened for a credit, 2 left in 2027-01
      t=0    east     bob reads vote: opened for a credit, 2 left in 2027-01
      t=3    east     crashes
      t=3    east     restarts
      t=4    east     ann reads opera: opened for a credit, 1 left in 2027-01
      t=4    east     crashes
      t=4    east     restarts
      t=6    west     ann reads tides: opened again for free, 2 left in 2027-01
      t=6    west     bob reads vote: opened again for free, 2 left in 2027-01
      t=6    east     ann reads opera: opened again for free, 1 left in 2027-01
      t=10   network  settles: every region is up, and has heard from the others

      month    charged  gifted  allowance  reader
      2027-01        2       0  1 left     ann
      2027-01        1       0  2 left     bob

      Extra articles given away during splits: 0
      Extra articles given away while news was on its way: 0
      Refusals for lack of news: 0
      Messages: 27 sent, 0 repeated, 0 lost
      """,
  )
}

test "a race on one side of a split counts as during it, and an extra just after a heal doesn't" {
  expect_to_print(
    """
      regions east west north
      allowance 1
      split east
      read west ann tides
      read north ann vote
      read east bob tides
      heal
      read west bob opera
      """,
    """
      Readers get 1 free article a month.

      t=0    network  splits: east | west north
      t=0    west     ann reads tides: opened for a credit, 0 left in 2027-01
      t=0    north    ann reads vote: opened for a credit, 0 left in 2027-01 [extra]
      t=0    east     bob reads tides: opened for a credit, 0 left in 2027-01
      t=0    network  heals
      t=0    west     bob reads opera: opened for a credit, 0 left in 2027-01 [extra]
      t=5    network  settles: every region is up, and has heard from the others

      month    charged  gifted  allowance        reader
      2027-01        2       0  0 left (1 over)  ann
      2027-01        2       0  0 left (1 over)  bob

      Extra articles given away during splits: 1
        vote to ann, by north in 2027-01
      Extra articles given away while news was on its way: 1
        opera to bob, by west in 2027-01
      Refusals for lack of news: 0
      Messages: 30 sent, 0 repeated, 0 lost
      """,
  )
}

test "a second crash or restart does nothing, and a region that's down shares no link" {
  expect_to_print(
    """
      regions east west
      read east ann tides
      crash east
      crash east
      share east pass vote
      read west ann vote via pass
      show
      restart east
      restart east
      month 2026-12 east
      read east ann tides
      """,
    """
      Readers get 3 free articles a month.

      t=0    east     ann reads tides: opened for a credit, 2 left in 2027-01
      t=0    east     crashes
      t=0    east     is already down
      t=0    east     makes gift link pass to vote: no answer, the region is down
      t=0    west     ann reads vote via pass (not a valid link): opened for a credit, 2 left in 2027-01

      reader  east  west
      ann     down  2 left in 2027-01

      t=0    east     restarts
      t=0    east     is already up
      t=0    east     clock says 2026-12, but stays in 2027-01
      t=0    east     ann reads tides: opened again for free, 2 left in 2027-01
      t=5    network  settles: every region is up, and has heard from the others

      month    charged  gifted  allowance  reader
      2027-01        2       0  1 left     ann

      Extra articles given away during splits: 0
      Extra articles given away while news was on its way: 0
      Refusals for lack of news: 0
      Messages: 10 sent, 0 repeated, 0 lost
      """,
  )
}

test "a network that loses everything holds news back, until a bare network step mends it" {
  expect_to_print(
    """
      regions east west
      allowance 1
      network loss 100%
      read east ann tides
      wait 3
      read west ann vote
      read west ann tides
      network
      wait 2
      read west ann tides
      """,
    """
      Readers get 1 free article a month.

      t=0    network  has delay 1..1, loss 100%, repeats 0%
      t=0    east     ann reads tides: opened for a credit, 0 left in 2027-01
      t=3    west     ann reads vote: opened for a credit, 0 left in 2027-01 [extra]
      t=3    west     ann reads tides: refused, 0 left in 2027-01 [for lack of news]
      t=3    network  has delay 1..1, loss 0%, repeats 0%
      t=5    west     ann reads tides: opened again for free, 0 left (1 over) in 2027-01
      t=8    network  settles: every region is up, and has heard from the others

      month    charged  gifted  allowance        reader
      2027-01        2       0  0 left (1 over)  ann

      Extra articles given away during splits: 0
      Extra articles given away while news was on its way: 1
        vote to ann, by west in 2027-01
      Refusals for lack of news: 1
      Messages: 20 sent, 0 repeated, 6 lost
      """,
  )
}
