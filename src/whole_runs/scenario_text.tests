// Whole runs that turn on how a scenario is written, with all that the owner expects them to print.
import ../test_helpers/playing { expect_to_print }

test "a link to an article with a # in its name opens that article, and no other" {
  expect_to_print(
    """
      regions east west
      share east pass story#1
      read east ann story#1 via pass
      read east ann story#2 via pass
      """,
    """
      Readers get 3 free articles a month.

      t=0    east     makes gift link pass to story#1
      t=0    east     ann reads story#1 via pass: opened as a gift, 3 left in 2027-01
      t=0    east     ann reads story#2 via pass (not a valid link): opened for a credit, 2 left in 2027-01
      t=5    network  settles: every region is up, and has heard from the others

      month    charged  gifted  allowance  reader
      2027-01        1       1  2 left     ann

      Extra articles given away during splits: 0
      Extra articles given away while news was on its way: 0
      Refusals for lack of news: 0
      Messages: 8 sent, 0 repeated, 0 lost
      """,
  )
}

test "a # begins a comment only at the start of a word" {
  expect_to_print(
    """
      #Names with a hash.
      regions east west
      allowance 2 #small
      read east ann story#1
      read east ann story#2 # another article
      refund east ann story#3
      read east ann story
      read east ann#2 story#
      """,
    """
      Readers get 2 free articles a month.

      t=0    east     ann reads story#1: opened for a credit, 1 left in 2027-01
      t=0    east     ann reads story#2: opened for a credit, 0 left in 2027-01
      t=0    east     ann asks for a refund of story#3: not charged, 0 left in 2027-01
      t=0    east     ann reads story: refused, 0 left in 2027-01
      t=0    east     ann#2 reads story#: opened for a credit, 1 left in 2027-01
      t=5    network  settles: every region is up, and has heard from the others

      month    charged  gifted  allowance  reader
      2027-01        2       0  0 left     ann
      2027-01        1       0  1 left     ann#2

      Extra articles given away during splits: 0
      Extra articles given away while news was on its way: 0
      Refusals for lack of news: 0
      Messages: 8 sent, 0 repeated, 0 lost
      """,
  )
}

test "a no-break space after a name makes no second reader" {
  expect_to_print(
    """
      regions east west
      allowance 1
      read east ann tides
      read east ann\u{a0} vote
      \u{3000}read\u{2003}east\u{202f}ann\u{a0}tides\u{a0}# pasted
      \u{a0}
      """,
    """
      Readers get 1 free article a month.

      t=0    east     ann reads tides: opened for a credit, 0 left in 2027-01
      t=0    east     ann reads vote: refused, 0 left in 2027-01
      t=0    east     ann reads tides: opened again for free, 0 left in 2027-01
      t=5    network  settles: every region is up, and has heard from the others

      month    charged  gifted  allowance  reader
      2027-01        1       0  0 left     ann

      Extra articles given away during splits: 0
      Extra articles given away while news was on its way: 0
      Refusals for lack of news: 0
      Messages: 8 sent, 0 repeated, 0 lost
      """,
  )
}

test "a lone carriage return ends a line, and a comment" {
  expect_to_print(
    "regions east west # two regions\rread east ann tides\r\rread east ann vote # a second\r\nread east ann tides\n",
    """
      Readers get 3 free articles a month.

      t=0    east     ann reads tides: opened for a credit, 2 left in 2027-01
      t=0    east     ann reads vote: opened for a credit, 1 left in 2027-01
      t=0    east     ann reads tides: opened again for free, 1 left in 2027-01
      t=5    network  settles: every region is up, and has heard from the others

      month    charged  gifted  allowance  reader
      2027-01        2       0  1 left     ann

      Extra articles given away during splits: 0
      Extra articles given away while news was on its way: 0
      Refusals for lack of news: 0
      Messages: 8 sent, 0 repeated, 0 lost
      """,
  )
}

test "when a setting is given twice, the later one wins" {
  expect_to_print(
    """
      regions east west
      allowance 1
      allowance 2
      network delay 1 delay 5
      read east ann tides
      wait 9
      read west ann tides
      wait 1
      read west ann vote
      """,
    """
      Readers get 2 free articles a month.

      t=0    network  has delay 5..5, loss 0%, repeats 0%
      t=0    east     ann reads tides: opened for a credit, 1 left in 2027-01
      t=9    west     ann reads tides: opened for a credit, 1 left in 2027-01
      t=10   west     ann reads vote: opened for a credit, 0 left in 2027-01
      t=16   network  settles: every region is up, and has heard from the others

      month    charged  gifted  allowance  reader
      2027-01        2       0  0 left     ann

      Extra articles given away during splits: 0
      Extra articles given away while news was on its way: 0
      Refusals for lack of news: 0
      Messages: 40 sent, 0 repeated, 0 lost
      """,
  )
}
