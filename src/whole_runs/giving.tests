// Whole runs in which readers give articles, with all that the owner expects them to print.
import ../test_helpers/playing { expect_to_print }

test "a reader makes two links, to what they've opened, and each has three places" {
  expect_to_print(
    """
      regions east west
      read east ann tides
      give east ann early vote
      give east ann pass tides
      give east ann second tides
      give east ann third tides
      read east anon-1 tides
      give east anon-1 stray tides
      read east ann tides via pass
      read east bob tides via third
      read east bob tides via pass
      read east cleo tides via pass
      read east dev vote via pass
      read east dev tides via pass
      read east eva tides via pass
      read east bob tides via pass
      read east bob tides via second
      """,
    """
      Readers get 3 free articles a month.

      t=0    east     ann reads tides: opened for a credit, 2 left in 2027-01
      t=0    east     ann gives vote as early: not opened, 2 to give in 2027-01
      t=0    east     ann gives tides as pass: made, 1 to give in 2027-01
      t=0    east     ann gives tides as second: made, 0 to give in 2027-01
      t=0    east     ann gives tides as third: refused, 0 to give in 2027-01
      t=0    east     anon-1 reads tides: opened for a credit, 2 left in 2027-01
      t=0    east     anon-1 gives tides as stray: not signed in, 2 to give in 2027-01
      t=0    east     ann reads tides via pass (own link): opened again for free, 2 left in 2027-01
      t=0    east     bob reads tides via third (not a valid link): opened for a credit, 2 left in 2027-01
      t=0    east     bob reads tides via pass: opened as a gift, 3 left in 2027-01
      t=0    east     cleo reads tides via pass: opened as a gift, 3 left in 2027-01
      t=0    east     dev reads vote via pass (not a valid link): opened for a credit, 2 left in 2027-01
      t=0    east     dev reads tides via pass: opened as a gift, 2 left in 2027-01
      t=0    east     eva reads tides via pass (link is full): opened for a credit, 2 left in 2027-01
      t=0    east     bob reads tides via pass: opened as a gift, 3 left in 2027-01
      t=0    east     bob reads tides via second: opened as a gift, 3 left in 2027-01
      t=5    network  settles: every region is up, and has heard from the others

      month    charged  gifted  allowance  reader
      2027-01        1       0  2 left     ann
      2027-01        1       0  2 left     anon-1
      2027-01        0       1  3 left     bob
      2027-01        0       1  3 left     cleo
      2027-01        1       1  2 left     dev
      2027-01        1       0  2 left     eva

      Extra articles given away during splits: 0
      Extra articles given away while news was on its way: 0
      Refusals for lack of news: 0
      Gift links given: 2
        pass to tides, by ann in 2027-01: 3 taken
        second to tides, by ann in 2027-01: 0 taken
      Messages: 8 sent, 0 repeated, 0 lost
      """,
  )
}

test "a split gives out a place too many, which is extra and stands" {
  expect_to_print(
    """
      regions east west
      allowance 1
      places 1
      read east ann tides
      read west cleo vote
      split east | west
      give east ann pass tides
      read east bob tides via pass
      read west cleo tides via pass
      read west dev tides via pass
      heal
      wait 4
      read east cleo tides
      read east cleo tides via pass
      """,
    """
      Readers get 1 free article a month.

      t=0    east     ann reads tides: opened for a credit, 0 left in 2027-01
      t=0    west     cleo reads vote: opened for a credit, 0 left in 2027-01
      t=0    network  splits: east | west
      t=0    east     ann gives tides as pass: made, 1 to give in 2027-01
      t=0    east     bob reads tides via pass: opened as a gift, 1 left in 2027-01
      t=0    west     cleo reads tides via pass: opened as a gift, 0 left in 2027-01 [extra]
      t=0    west     dev reads tides via pass (link is full): opened for a credit, 0 left in 2027-01
      t=0    network  heals
      t=4    east     cleo reads tides: opened again for free, 0 left in 2027-01
      t=4    east     cleo reads tides via pass: opened as a gift, 0 left in 2027-01
      t=5    network  settles: every region is up, and has heard from the others

      month    charged  gifted  allowance  reader
      2027-01        1       0  0 left     ann
      2027-01        1       1  0 left     cleo
      2027-01        0       1  1 left     bob
      2027-01        1       0  0 left     dev

      Extra articles given away during splits: 1
        tides to cleo, by west in 2027-01
      Extra articles given away while news was on its way: 0
      Refusals for lack of news: 0
      Gift links given: 1
        pass to tides, by ann in 2027-01: 2 taken (1 over)
      Messages: 16 sent, 0 repeated, 0 lost
      """,
  )
}

test "a split makes a link too many, which works, and nothing is owed next month" {
  expect_to_print(
    """
      regions east west
      allowance 1
      gifts 1
      sign-in east anon-1 ann
      read east ann tides
      give west anon-1 soon tides
      wait 4
      split east | west
      give east ann pass tides
      give west anon-1 spare tides
      heal
      wait 4
      crash east
      give east ann lost tides
      restart east
      give east ann third tides
      read east bob tides via spare
      read east cleo tides via lost
      month 2027-02
      read west ann vote
      give west anon-1 fresh vote
      """,
    """
      Readers get 1 free article a month.

      t=0    east     anon-1 signs in as ann: 1 left in 2027-01
      t=0    east     ann reads tides: opened for a credit, 0 left in 2027-01
      t=0    west     anon-1 gives tides as soon: not opened, 1 to give in 2027-01
      t=4    network  splits: east | west
      t=4    east     ann gives tides as pass: made, 0 to give in 2027-01
      t=4    west     anon-1 gives tides as spare: made, 0 to give in 2027-01
      t=4    network  heals
      t=8    east     crashes
      t=8    east     ann gives tides as lost: no answer, the region is down
      t=8    east     restarts
      t=8    east     ann gives tides as third: refused, 0 to give (1 over) in 2027-01
      t=8    east     bob reads tides via spare: opened as a gift, 1 left in 2027-01
      t=8    east     cleo reads tides via lost (not a valid link): opened for a credit, 0 left in 2027-01
      t=8    east     clock says 2027-02
      t=8    west     clock says 2027-02
      t=8    west     ann reads vote: opened for a credit, 0 left in 2027-02
      t=8    west     anon-1 gives vote as fresh: made, 0 to give in 2027-02
      t=13   network  settles: every region is up, and has heard from the others

      month    charged  gifted  allowance  reader
      2027-01        1       0  0 left     ann + anon-1
      2027-01        0       1  1 left     bob
      2027-01        1       0  0 left     cleo

      month    charged  gifted  allowance  reader
      2027-02        1       0  0 left     ann + anon-1
      2027-02        0       0  1 left     bob
      2027-02        0       0  1 left     cleo

      Extra articles given away during splits: 0
      Extra articles given away while news was on its way: 0
      Refusals for lack of news: 0
      Gift links given: 3
        pass to tides, by ann in 2027-01: 0 taken
        spare to tides, by ann in 2027-01: 1 taken
        fresh to vote, by ann in 2027-02: 0 taken
      Messages: 38 sent, 0 repeated, 0 lost
      """,
  )
}

test "a link has new places each month, works where the clock is behind, and expires" {
  expect_to_print(
    """
      regions east west
      allowance 1
      places 1
      month 2027-02 east
      read east ann tides
      give east ann pass tides
      read west bob tides via pass
      read east cleo tides via pass
      month 2027-03
      sign-in east anon-1 ann
      read east anon-1 tides via pass
      read east bob tides via pass
      read east cleo tides via pass
      month 2027-04
      read east bob vote
      read east bob tides via pass
      read east ann tides via pass
      """,
    """
      Readers get 1 free article a month.

      t=0    east     clock says 2027-02
      t=0    east     ann reads tides: opened for a credit, 0 left in 2027-02
      t=0    east     ann gives tides as pass: made, 1 to give in 2027-02
      t=0    west     bob reads tides via pass: opened as a gift, 1 left in 2027-01
      t=0    east     cleo reads tides via pass: opened as a gift, 1 left in 2027-02
      t=0    east     clock says 2027-03, drops 2027-01
      t=0    west     clock says 2027-03, drops 2027-01
      t=0    east     anon-1 signs in as ann: 1 left in 2027-03
      t=0    east     anon-1 reads tides via pass (own link): opened for a credit, 0 left in 2027-03
      t=0    east     bob reads tides via pass: opened as a gift, 1 left in 2027-03
      t=0    east     cleo reads tides via pass (link is full): opened for a credit, 0 left in 2027-03
      t=0    east     clock says 2027-04, drops 2027-02
      t=0    west     clock says 2027-04
      t=0    east     bob reads vote: opened for a credit, 0 left in 2027-04
      t=0    east     bob reads tides via pass (expired): refused, 0 left in 2027-04
      t=0    east     ann reads tides via pass (expired): opened for a credit, 0 left in 2027-04
      t=5    network  settles: every region is up, and has heard from the others

      month    charged  gifted  allowance  reader
      2027-03        1       0  0 left     ann + anon-1
      2027-03        0       1  1 left     bob
      2027-03        1       0  0 left     cleo

      month    charged  gifted  allowance  reader
      2027-04        1       0  0 left     ann
      2027-04        1       0  0 left     bob
      2027-04        0       0  1 left     cleo
      2027-04        0       0  1 left     anon-1

      Extra articles given away during splits: 0
      Extra articles given away while news was on its way: 0
      Refusals for lack of news: 0
      Gift links given: 1
        pass to tides, by ann in 2027-02: 3 taken
      Messages: 10 sent, 0 repeated, 0 lost
      """,
  )
}

test "places outlast a crash, and a join frees one" {
  expect_to_print(
    """
      regions east west
      allowance 0
      places 2
      share east promo tides
      read east ann tides via promo
      give east ann pass tides
      read east anon-1 tides via pass
      read east bob tides via pass
      crash east
      restart east
      read east cleo tides via pass
      sign-in west anon-1 bob
      read east cleo tides via pass
      wait 4
      read east cleo tides via pass
      read east dev tides via promo
      read east dev tides via pass
      """,
    """
      Readers get 0 free articles a month.

      t=0    east     makes gift link promo to tides
      t=0    east     ann reads tides via promo: opened as a gift, 0 left in 2027-01
      t=0    east     ann gives tides as pass: made, 1 to give in 2027-01
      t=0    east     anon-1 reads tides via pass: opened as a gift, 0 left in 2027-01
      t=0    east     bob reads tides via pass: opened as a gift, 0 left in 2027-01
      t=0    east     crashes
      t=0    east     restarts
      t=0    east     cleo reads tides via pass (link is full): refused, 0 left in 2027-01
      t=0    west     anon-1 signs in as bob: 0 left in 2027-01
      t=0    east     cleo reads tides via pass (link is full): refused, 0 left in 2027-01 [for lack of news]
      t=4    east     cleo reads tides via pass: opened as a gift, 0 left in 2027-01
      t=4    east     dev reads tides via promo: opened as a gift, 0 left in 2027-01
      t=4    east     dev reads tides via pass: opened as a gift, 0 left in 2027-01
      t=9    network  settles: every region is up, and has heard from the others

      month    charged  gifted  allowance  reader
      2027-01        0       1  0 left     ann
      2027-01        0       1  0 left     anon-1 + bob
      2027-01        0       1  0 left     cleo
      2027-01        0       1  0 left     dev

      Extra articles given away during splits: 0
      Extra articles given away while news was on its way: 0
      Refusals for lack of news: 1
      Gift links given: 1
        pass to tides, by ann in 2027-01: 2 taken
      Messages: 22 sent, 0 repeated, 0 lost
      """,
  )
}

test "a reader who uses two links across a split holds a place on each" {
  expect_to_print(
    """
      regions east west
      allowance 1
      places 1
      read east ann tides
      give east ann pass tides
      give east ann spare tides
      split east | west
      read east bob tides via pass
      read west bob tides via spare
      heal
      wait 4
      read east cleo tides via spare
      read west dev tides via pass
      """,
    """
      Readers get 1 free article a month.

      t=0    east     ann reads tides: opened for a credit, 0 left in 2027-01
      t=0    east     ann gives tides as pass: made, 1 to give in 2027-01
      t=0    east     ann gives tides as spare: made, 0 to give in 2027-01
      t=0    network  splits: east | west
      t=0    east     bob reads tides via pass: opened as a gift, 1 left in 2027-01
      t=0    west     bob reads tides via spare: opened as a gift, 1 left in 2027-01
      t=0    network  heals
      t=4    east     cleo reads tides via spare (link is full): opened for a credit, 0 left in 2027-01
      t=4    west     dev reads tides via pass (link is full): opened for a credit, 0 left in 2027-01
      t=9    network  settles: every region is up, and has heard from the others

      month    charged  gifted  allowance  reader
      2027-01        1       0  0 left     ann
      2027-01        0       1  1 left     bob
      2027-01        1       0  0 left     cleo
      2027-01        1       0  0 left     dev

      Extra articles given away during splits: 0
      Extra articles given away while news was on its way: 0
      Refusals for lack of news: 0
      Gift links given: 2
        pass to tides, by ann in 2027-01: 1 taken
        spare to tides, by ann in 2027-01: 1 taken
      Messages: 24 sent, 0 repeated, 0 lost
      """,
  )
}

test "a gift and its place stand when the reader turns out to be the giver" {
  expect_to_print(
    """
      regions east west
      allowance 1
      places 1
      read east ann tides
      give east ann pass tides
      read east anon-1 tides via pass
      sign-in east anon-1 ann
      read east anon-1 tides via pass
      read east bob tides via pass
      read west anon-1 tides via pass
      """,
    """
      Readers get 1 free article a month.

      t=0    east     ann reads tides: opened for a credit, 0 left in 2027-01
      t=0    east     ann gives tides as pass: made, 1 to give in 2027-01
      t=0    east     anon-1 reads tides via pass: opened as a gift, 1 left in 2027-01
      t=0    east     anon-1 signs in as ann: 1 left in 2027-01
      t=0    east     anon-1 reads tides via pass (own link): opened again for free, 1 left in 2027-01
      t=0    east     bob reads tides via pass (link is full): opened for a credit, 0 left in 2027-01
      t=0    west     anon-1 reads tides via pass (own link): opened for a credit, 0 left in 2027-01
      t=5    network  settles: every region is up, and has heard from the others

      month    charged  gifted  allowance  reader
      2027-01        0       1  1 left     ann + anon-1
      2027-01        1       0  0 left     bob

      Extra articles given away during splits: 0
      Extra articles given away while news was on its way: 0
      Refusals for lack of news: 0
      Gift links given: 1
        pass to tides, by ann in 2027-01: 1 taken
      Messages: 9 sent, 0 repeated, 0 lost
      """,
  )
}
