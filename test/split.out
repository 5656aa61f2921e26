Readers get 2 free articles a month.

t=0    network  splits: east | west
t=0    east     ann reads tides: opened for a credit, 1 left in 2027-01
t=0    east     ann reads vote: opened for a credit, 0 left in 2027-01
t=0    west     ann reads tides: opened for a credit, 1 left in 2027-01
t=0    west     ann reads opera: opened for a credit, 0 left in 2027-01 [extra]
t=0    east     makes gift link pass to chess
t=0    west     ann reads chess via pass: opened as a gift, 0 left in 2027-01
t=0    network  heals
t=2    east     ann reads opera: opened again for free, 0 left (1 over) in 2027-01
t=2    east     anon-1 reads vote: opened for a credit, 1 left in 2027-01
t=2    east     anon-1 signs in as ann: 0 left (1 over) in 2027-01
t=2    east     anon-1 reads rugby: refused, 0 left (1 over) in 2027-01
t=7    network  settles: every region is up, and has heard from the others

month    charged  gifted  allowance        reader
2027-01        3       1  0 left (1 over)  ann + anon-1

Extra articles given away during splits: 1
  opera to ann, by west in 2027-01
Extra articles given away while news was on its way: 0
Refusals for lack of news: 0
Messages: 17 sent, 0 repeated, 0 lost
