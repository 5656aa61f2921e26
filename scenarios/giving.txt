# Ann gives an article to Bob, and has another refunded.
regions east west

read east ann tides
give east ann pass tides
read west bob tides via pass
read east ann vote
refund east ann vote
read east ann vote
