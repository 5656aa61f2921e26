# Ann reads on both sides of a split, gets a gift, and signs in.
regions east west
allowance 2

split east | west
read east ann tides
read east ann vote
read west ann tides
read west ann opera
share east pass chess
read west ann chess via pass
heal
wait 2
read east ann opera
read east anon-1 vote
sign-in east anon-1 ann
read east anon-1 rugby
