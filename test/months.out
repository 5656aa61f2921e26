Readers get 2 free articles a month.

t=0    network  has delay 1..3, loss 20%, repeats 30%
t=0    north    anon-1 reads tides: opened for a credit, 1 left in 2027-01
t=0    north    bob reads vote: opened for a credit, 1 left in 2027-01
t=0    north    anon-1 signs in as bob: 0 left in 2027-01
t=0    north    crashes
t=0    north    bob reads tides: no answer, the region is down
t=10   east     clock says 2027-02
t=10   east     bob reads opera: opened for a credit, 1 left in 2027-02

reader  east               west               north
anon-1  2 left in 2027-02  2 left in 2027-01  down
bob     1 left in 2027-02  2 left in 2027-01  down

t=30   west     clock says 2027-02
t=30   north    clock says 2027-02
t=30   north    restarts

reader  east               west               north
anon-1  2 left in 2027-02  2 left in 2027-02  2 left in 2027-02
bob     1 left in 2027-02  1 left in 2027-02  1 left in 2027-02

t=50   north    bob reads tides: opened for a credit, 0 left in 2027-02
t=50   east     clock says 2027-03, drops 2027-01
t=50   west     clock says 2027-03, drops 2027-01
t=50   north    clock says 2027-03, drops 2027-01
t=50   west     bob reads chess: opened for a credit, 1 left in 2027-03
t=55   network  settles: every region is up, and has heard from the others

month    charged  gifted  allowance  reader
2027-02        0       0  2 left     anon-1
2027-02        2       0  0 left     bob

month    charged  gifted  allowance  reader
2027-03        0       0  2 left     anon-1
2027-03        1       0  1 left     bob

Extra articles given away during splits: 0
Extra articles given away while news was on its way: 0
Refusals for lack of news: 0
Messages: 328 sent, 68 repeated, 131 lost
