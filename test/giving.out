Readers get 3 free articles a month.

t=0    east     ann reads tides: opened for a credit, 2 left in 2027-01
t=0    east     ann gives tides as pass: made, 1 to give in 2027-01
t=0    west     bob reads tides via pass: opened as a gift, 3 left in 2027-01
t=0    east     ann reads vote: opened for a credit, 1 left in 2027-01
t=0    east     ann asks for a refund of vote: refunded, 2 left in 2027-01
t=0    east     ann reads vote: opened again for free, 2 left in 2027-01
t=5    network  settles: every region is up, and has heard from the others

month    charged  gifted  allowance  reader
2027-01        1       0  2 left     ann
2027-01        0       1  3 left     bob

Extra articles given away during splits: 0
Extra articles given away while news was on its way: 0
Refusals for lack of news: 0
Gift links given: 1
  pass to tides, by ann in 2027-01: 1 taken
Messages: 10 sent, 0 repeated, 0 lost
