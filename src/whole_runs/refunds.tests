// Whole runs in which readers ask for refunds, with all that the owner expects them to print.
import ../test_helpers/playing { expect_to_print }

test "a refund gives one credit back, once, to be spent at once" {
  expect_to_print(
    """
      regions east west
      allowance 2
      read east ann tides
      read east ann vote
      read east bob tides
      read east ann opera
      refund east ann tides
      refund east ann tides
      read east ann opera
      read east ann chess
      """,
    """
      Readers get 2 free articles a month.

      t=0    east     ann reads tides: opened for a credit, 1 left in 2027-01
      t=0    east     ann reads vote: opened for a credit, 0 left in 2027-01
      t=0    east     bob reads tides: opened for a credit, 1 left in 2027-01
      t=0    east     ann reads opera: refused, 0 left in 2027-01
      t=0    east     ann asks for a refund of tides: refunded, 1 left in 2027-01
      t=0    east     ann asks for a refund of tides: not charged, 1 left in 2027-01
      t=0    east     ann reads opera: opened for a credit, 0 left in 2027-01
      t=0    east     ann reads chess: refused, 0 left in 2027-01
      t=5    network  settles: every region is up, and has heard from the others

      month    charged  gifted  allowance  reader
      2027-01        2       0  0 left     ann
      2027-01        1       0  1 left     bob

      Extra articles given away during splits: 0
      Extra articles given away while news was on its way: 0
      Refusals for lack of news: 0
      Messages: 8 sent, 0 repeated, 0 lost
      """,
  )
}

test "a gift, an unheard-of read, another's article and last month's aren't charged" {
  expect_to_print(
    """
      regions east west
      share east pass chess
      read east ann chess via pass
      refund east ann chess
      read east ann tides
      refund west ann tides
      refund east bob tides
      wait 2
      month 2027-02
      read east ann vote
      refund east ann tides
      """,
    """
      Readers get 3 free articles a month.

      t=0    east     makes gift link pass to chess
      t=0    east     ann reads chess via pass: opened as a gift, 3 left in 2027-01
      t=0    east     ann asks for a refund of chess: not charged, 3 left in 2027-01
      t=0    east     ann reads tides: opened for a credit, 2 left in 2027-01
      t=0    west     ann asks for a refund of tides: not charged, 3 left in 2027-01
      t=0    east     bob asks for a refund of tides: not charged, 3 left in 2027-01
      t=2    east     clock says 2027-02
      t=2    west     clock says 2027-02
      t=2    east     ann reads vote: opened for a credit, 2 left in 2027-02
      t=2    east     ann asks for a refund of tides: not charged, 2 left in 2027-02
      t=7    network  settles: every region is up, and has heard from the others

      month    charged  gifted  allowance  reader
      2027-01        1       1  2 left     ann
      2027-01        0       0  3 left     bob

      month    charged  gifted  allowance  reader
      2027-02        1       0  2 left     ann
      2027-02        0       0  3 left     bob

      Extra articles given away during splits: 0
      Extra articles given away while news was on its way: 0
      Refusals for lack of news: 0
      Messages: 16 sent, 0 repeated, 0 lost
      """,
  )
}

test "any joined name may ask, and a signed-in browser is joined first" {
  expect_to_print(
    """
      regions east west
      allowance 2
      read east anon-1 tides
      sign-in east anon-1 ann
      refund east ann tides
      month 2027-02
      read west ann vote
      read west ann opera
      refund west anon-1 vote
      """,
    """
      Readers get 2 free articles a month.

      t=0    east     anon-1 reads tides: opened for a credit, 1 left in 2027-01
      t=0    east     anon-1 signs in as ann: 1 left in 2027-01
      t=0    east     ann asks for a refund of tides: refunded, 2 left in 2027-01
      t=0    east     clock says 2027-02
      t=0    west     clock says 2027-02
      t=0    west     ann reads vote: opened for a credit, 1 left in 2027-02
      t=0    west     ann reads opera: opened for a credit, 0 left in 2027-02
      t=0    west     anon-1 asks for a refund of vote: refunded, 1 left in 2027-02
      t=5    network  settles: every region is up, and has heard from the others

      month    charged  gifted  allowance  reader
      2027-01        0       0  2 left     ann + anon-1

      month    charged  gifted  allowance  reader
      2027-02        1       0  1 left     ann + anon-1

      Extra articles given away during splits: 0
      Extra articles given away while news was on its way: 0
      Refusals for lack of news: 0
      Messages: 10 sent, 0 repeated, 0 lost
      """,
  )
}

test "refunds on both sides of a split give back one credit, and the extra stays counted" {
  expect_to_print(
    """
      regions east west
      allowance 2
      read east ann tides
      read east ann vote
      wait 4
      split east | west
      refund east ann tides
      refund west ann tides
      read east ann opera
      read west ann chess
      heal
      wait 2
      read east ann rugby
      refund east ann chess
      read east ann rugby
      """,
    """
      Readers get 2 free articles a month.

      t=0    east     ann reads tides: opened for a credit, 1 left in 2027-01
      t=0    east     ann reads vote: opened for a credit, 0 left in 2027-01
      t=4    network  splits: east | west
      t=4    east     ann asks for a refund of tides: refunded, 1 left in 2027-01
      t=4    west     ann asks for a refund of tides: refunded, 1 left in 2027-01
      t=4    east     ann reads opera: opened for a credit, 0 left in 2027-01
      t=4    west     ann reads chess: opened for a credit, 0 left in 2027-01 [extra]
      t=4    network  heals
      t=6    east     ann reads rugby: refused, 0 left (1 over) in 2027-01
      t=6    east     ann asks for a refund of chess: refunded, 0 left in 2027-01
      t=6    east     ann reads rugby: refused, 0 left in 2027-01
      t=11   network  settles: every region is up, and has heard from the others

      month    charged  gifted  allowance  reader
      2027-01        2       0  0 left     ann

      Extra articles given away during splits: 1
        chess to ann, by west in 2027-01
      Extra articles given away while news was on its way: 0
      Refusals for lack of news: 0
      Messages: 29 sent, 0 repeated, 0 lost
      """,
  )
}

test "a region that hasn't heard of a refund refuses for lack of news" {
  expect_to_print(
    """
      regions east west
      allowance 1
      read east ann tides
      wait 4
      refund east ann tides
      read west ann vote
      wait 2
      read west ann vote
      """,
    """
      Readers get 1 free article a month.

      t=0    east     ann reads tides: opened for a credit, 0 left in 2027-01
      t=4    east     ann asks for a refund of tides: refunded, 1 left in 2027-01
      t=4    west     ann reads vote: refused, 0 left in 2027-01 [for lack of news]
      t=6    west     ann reads vote: opened for a credit, 0 left in 2027-01
      t=11   network  settles: every region is up, and has heard from the others

      month    charged  gifted  allowance  reader
      2027-01        1       0  0 left     ann

      Extra articles given away during splits: 0
      Extra articles given away while news was on its way: 0
      Refusals for lack of news: 1
      Messages: 27 sent, 0 repeated, 0 lost
      """,
  )
}

test "a refund outlasts a crash, and a region that's down makes none" {
  expect_to_print(
    """
      regions east west
      allowance 2
      read east ann tides
      read east ann vote
      refund east ann tides
      crash east
      refund east ann vote
      restart east
      refund east ann tides
      read east ann opera
      """,
    """
      Readers get 2 free articles a month.

      t=0    east     ann reads tides: opened for a credit, 1 left in 2027-01
      t=0    east     ann reads vote: opened for a credit, 0 left in 2027-01
      t=0    east     ann asks for a refund of tides: refunded, 1 left in 2027-01
      t=0    east     crashes
      t=0    east     ann asks for a refund of vote: no answer, the region is down
      t=0    east     restarts
      t=0    east     ann asks for a refund of tides: not charged, 1 left in 2027-01
      t=0    east     ann reads opera: opened for a credit, 0 left in 2027-01
      t=5    network  settles: every region is up, and has heard from the others

      month    charged  gifted  allowance  reader
      2027-01        2       0  0 left     ann

      Extra articles given away during splits: 0
      Extra articles given away while news was on its way: 0
      Refusals for lack of news: 0
      Messages: 8 sent, 0 repeated, 0 lost
      """,
  )
}

test "the last tables show a charge whose refund was dropped before it was passed on" {
  expect_to_print(
    """
      regions east west
      read east ann tides
      wait 2
      split east
      refund east ann tides
      month 2027-03 east
      heal
      """,
    """
      Readers get 3 free articles a month.

      t=0    east     ann reads tides: opened for a credit, 2 left in 2027-01
      t=2    network  splits: east | west
      t=2    east     ann asks for a refund of tides: refunded, 3 left in 2027-01
      t=2    east     clock says 2027-03, drops 2027-01
      t=2    network  heals
      t=4    network  settles: every region is up, and has heard from the others

      month    charged  gifted  allowance  reader
      2027-01        1       0  2 left     ann

      month    charged  gifted  allowance  reader
      2027-03        0       0  3 left     ann

      Extra articles given away during splits: 0
      Extra articles given away while news was on its way: 0
      Refusals for lack of news: 0
      Messages: 11 sent, 0 repeated, 0 lost
      """,
  )
}

test "a refunded article can be read and given, and covers a name that's joined later" {
  expect_to_print(
    """
      regions east west
      allowance 2
      read east ann tides
      refund east ann tides
      read east ann tides
      give east ann pass tides
      read east anon-1 tides
      sign-in east anon-1 ann
      """,
    """
      Readers get 2 free articles a month.

      t=0    east     ann reads tides: opened for a credit, 1 left in 2027-01
      t=0    east     ann asks for a refund of tides: refunded, 2 left in 2027-01
      t=0    east     ann reads tides: opened again for free, 2 left in 2027-01
      t=0    east     ann gives tides as pass: made, 1 to give in 2027-01
      t=0    east     anon-1 reads tides: opened for a credit, 1 left in 2027-01
      t=0    east     anon-1 signs in as ann: 2 left in 2027-01
      t=5    network  settles: every region is up, and has heard from the others

      month    charged  gifted  allowance  reader
      2027-01        0       0  2 left     ann + anon-1

      Extra articles given away during splits: 0
      Extra articles given away while news was on its way: 0
      Refusals for lack of news: 0
      Gift links given: 1
        pass to tides, by ann in 2027-01: 0 taken
      Messages: 8 sent, 0 repeated, 0 lost
      """,
  )
}

test "a link to a refunded article makes it a gift, takes a place and returns no second credit" {
  expect_to_print(
    """
      regions east west
      allowance 2
      places 1
      read east ann tides
      give east ann pass tides
      read east bob tides
      read east bob vote
      refund east bob tides
      read east bob tides via pass
      read east cleo tides via pass
      """,
    """
      Readers get 2 free articles a month.

      t=0    east     ann reads tides: opened for a credit, 1 left in 2027-01
      t=0    east     ann gives tides as pass: made, 1 to give in 2027-01
      t=0    east     bob reads tides: opened for a credit, 1 left in 2027-01
      t=0    east     bob reads vote: opened for a credit, 0 left in 2027-01
      t=0    east     bob asks for a refund of tides: refunded, 1 left in 2027-01
      t=0    east     bob reads tides via pass: opened as a gift, 1 left in 2027-01
      t=0    east     cleo reads tides via pass (link is full): opened for a credit, 1 left in 2027-01
      t=5    network  settles: every region is up, and has heard from the others

      month    charged  gifted  allowance  reader
      2027-01        1       0  1 left     ann
      2027-01        1       1  1 left     bob
      2027-01        1       0  1 left     cleo

      Extra articles given away during splits: 0
      Extra articles given away while news was on its way: 0
      Refusals for lack of news: 0
      Gift links given: 1
        pass to tides, by ann in 2027-01: 1 taken
      Messages: 8 sent, 0 repeated, 0 lost
      """,
  )
}
