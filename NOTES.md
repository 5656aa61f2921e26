# Notes

## Open questions about the spec
- **How long does a sign-in join two histories?** Here, for the month in which it happens. If it
  lasted longer, a sign-in that arrived late from January could lower February's allowance, which
  the spec forbids. The cost is that a browser starts each month with an allowance of its own, until
  it signs in again.
- **What if two accounts sign in on one browser?** All three become one reader for that month, with
  one allowance. Choosing one account would take articles back from the other when regions merge.
- **What does a region do with a gift link that was made across a split?** It honors it at once,
  since a link is signed and any region can check it. What the regions merge is each use of a link.
  A link works for any number of readers and never expires, as the spec gives no limit.
- **Which articles count as extra?** Those that a region opened, but would have refused if it had
  known all that every region had done so far. A sign-in can also put a reader over the limit, with
  no split at all. That shows in the reader's allowance, and isn't counted as extra.

## Rules that must always hold
1. **Nobody is charged twice.** An article uses at most one of my credits in a month, however often
   I open it, in whichever regions, signed in or not.
2. **A gift is free.** An article that I open by a gift link uses none of my credits.
3. **Nothing is taken back.** Once a region knows that I opened an article, I can read it there for
   the rest of the month, even if a merge puts me over the limit or the region crashes.
4. **A new month is a fresh start.** Nothing from another month uses this month's credits, however
   late it arrives.
5. **I get my allowance, and no more.** A region answers by itself, even in a split. It refuses me a
   new article exactly when it knows that I've used all my credits.
6. **The regions end up agreeing.** Once they have heard from each other, they give me the same
   answers, whatever was delayed, repeated or lost on the way.

## Other rules
- A gift link to an article that has already used a credit gives that credit back, even if the two
  reads were in different regions.
- A link to a different article, or one whose region was down when it was shared, is ignored, and
  the request is decided like any other.
- An article that was opened last month, even as a gift, is a new article this month.
- A reader who is over the limit has no credits left, and owes nothing next month.
- A region goes by its own clock, and never goes back to an earlier month. Records from a month that
  it hasn't reached wait there until it does.
- A region keeps last month's records, for regions whose clocks are behind. It drops older ones,
  whether or not they have been passed on.
- Every month that a region drops is printed, also when it restarts after the last step.
- A region that's down answers nobody, and a read or a sign-in that's sent to it leaves no record.
- A region that restarts goes by what its clock says then, whatever it said while it was down.
- The last tables lack any record that was dropped before it was passed on. The count of extras
  still goes by every record that was ever made.
- An extra article counts as "during splits" if the network was split as it was opened. It stays
  counted even if a gift later returns its credit.
