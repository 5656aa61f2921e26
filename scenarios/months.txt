# North crashes with January's last records, and brings them back in February.
regions east west north
allowance 2
network delay 1..3 loss 20% repeats 30%

read north anon-1 tides
read north bob vote
sign-in north anon-1 bob
crash north
read north bob tides
wait 10

# East's clock is ahead.
month 2027-02 east
read east bob opera
wait 20
show
month 2027-02 west north
restart north
wait 20
show

# January's articles have to be paid for again, and March drops January.
read north bob tides
month 2027-03
read west bob chess
