#!/bin/sh
# Restarts a region with 40,000 records 1,000 times, while all its news is still on the way.
set -eu

awk 'BEGIN {
  print "regions east west"
  print "network delay 1000"
  for (i = 0; i < 40000; i++) print "read east r" i " tides"
  print "wait 1000"
  for (i = 0; i < 1000; i++) print "crash east\nrestart east\nwait 1"
}' | "$PROGRAM" play > out
test "$(grep -c '^2027-01  *1  *0  2 left' out)" = 40000
grep -qx 'Messages: 7005 sent, 0 repeated, 0 lost' out
