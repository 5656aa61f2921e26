#!/bin/sh
# Runs large scenarios through the built program, $PROGRAM, which would crawl if it were quadratic.
set -eu

"$PROGRAM" random --steps 100000 --readers 5000 > out
grep -q '^Messages: ' out

# Each of 20,000 readers uses all three credits on each side of a split, with one article in common.
awk 'BEGIN {
  print "regions east west"
  print "network delay 1..5 loss 20% repeats 20%"
  print "split east"
  for (i = 0; i < 20000; i++) {
    for (n = 1; n <= 3; n++) { print "read east r" i " a" n; print "read west r" i " a" (n + 2) }
    if (i % 100 == 0) print "wait 1"
  }
}' | "$PROGRAM" play > out
grep -qx 'Extra articles given away during splits: 40000' out
test "$(grep -c '^2027-01  *5  *0  0 left (2 over)' out)" = 20000

# A chain of sign-ins across two regions makes one reader of 20,000 browsers, beside 20,000 others.
awk 'BEGIN {
  print "regions east west"
  for (i = 0; i < 20000; i++) {
    print "read east anon-" i " a" i
    print "sign-in west anon-" i " u" i
    print "sign-in east anon-" i " u" (i + 1)
    print "read west r" i " a1"
  }
}' | "$PROGRAM" play > out
grep -q '^2027-01  *20000  *0  0 left (19997 over)' out

# 20,000 browsers sign in once, to one account, and read on both sides of a split in three months.
awk 'BEGIN {
  print "regions east west"
  print "split east"
  for (i = 0; i < 20000; i++) print "sign-in east anon-" i " ann"
  for (month = 2; month <= 4; month++) {
    print "month 2027-0" month
    for (i = 0; i < 20000; i++) { print "read east anon-" i " a" i; print "read west anon-" i " a" i }
  }
}' | "$PROGRAM" play > out
test "$(grep -c 'opened for a credit' out)" = 18
test "$(grep -c '^2027-0[34]  *3  *0  0 left  *ann + anon-0 + ' out)" = 2
grep -qx 'Extra articles given away during splits: 0' out

# One reader makes 20,000 links. 40,000 names take places on the first, across a split, and are then
# joined in pairs, and half of them are joined to the giver too.
awk 'BEGIN {
  print "regions east west"
  print "gifts 20000"
  print "places 20000"
  print "split east"
  print "read east ann tides"
  for (i = 0; i <= 20000; i++) print "give east ann l" i " tides"
  for (i = 0; i < 20000; i++) {
    print "read east anon-" i " tides via l0"
    print "read west u" i " tides via l0"
  }
  print "read west late tides via l0"
  for (i = 0; i < 20000; i++) print "sign-in east anon-" i " u" i
  for (i = 0; i < 10000; i++) print "sign-in east anon-" i " ann"
}' | "$PROGRAM" play > out
grep -q 'late reads tides via l0 (link is full)' out
grep -qx 'Gift links given: 20000' out
grep -qx '  l0 to tides, by ann in 2027-01: 10001 taken' out

# One reader pays for 40,000 articles, and has all but one refunded on both sides of a split.
awk 'BEGIN {
  print "regions east west"
  print "allowance 40000"
  for (i = 0; i < 40000; i++) print "read east ann a" i
  print "wait 2"
  print "split east"
  for (i = 1; i < 40000; i++) { print "refund east ann a" i; print "refund west ann a" i }
  print "crash east"
}' | "$PROGRAM" play > out
test "$(grep -c ': refunded, ' out)" = 79998
grep -q '^2027-01  *1  *0  39999 left' out
