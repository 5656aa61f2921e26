# Notes

## Open questions about the spec
- **How long does a sign-in join two histories?** Here, for the month in which it happens. If it
  lasted longer, a sign-in that arrived late from January could lower February's allowance, which
  the spec forbids. The cost is that a browser starts each month with an allowance of its own, until
  it signs in again. Till then, an article that both it and its account open uses a credit of each.
- **What if two accounts sign in on one browser?** All three become one reader for that month, with
  one allowance. Choosing one account would take articles back from the other when regions merge.
- **What does a region do with a gift link that was made across a split?** It honors it at once,
  since a link is signed and any region can check it. What the regions merge is each use of a link.
  A link works for any number of readers and never expires, as the spec gives no limit.
- **Which articles count as extra?** Those that a region opened, but would have refused if it had
  known all that every region had done so far. A sign-in can also put a reader over the limit, with
  no split at all. That shows in the reader's allowance, and isn't counted as extra.
- **Does "during splits" mean the time, or the cause?** Here the time: the network was split as the
  article was opened. So it counts a race between two regions on the same side, and an extra just
  after a heal goes under "while news was on its way". By cause, those two would change places.
- **Can a clock that jumps ahead by mistake be put right?** Not here, as a region never goes back.
  After `month 2072-01 east`, east drops this month's articles, and its readers get one allowance to
  last until 2072. Refusing a jump of over a month would limit that, but would also hold back a
  region that has been down for months.
- **May a region drop records that it hasn't passed on?** Here it does, once they're two months old,
  so that a region that never returns can't make the others keep everything. A region that's still
  in that month then never hears of them. The last tables lack them, though the count of extras goes
  by every record that was ever made. The alternative is to keep a month until all have left it.
- **Should a run's length have a limit?** Here `wait`, `delay` and `--steps` go up to 4,294,967,295.
  The longest `wait` takes about nine minutes with two regions. With as long a delay it would run
  out of memory, as would that many steps. A lower limit would refuse those at once.

## Rules that must always hold
1. **Nobody is charged twice.** An article uses at most one of my credits in a month, however often
   I open it, in whichever regions, signed in or not.
2. **A gift is free.** An article that I open by a gift link uses none of my credits.
3. **Nothing is taken back.** Once a region knows that I opened an article, I can read it there for
   the rest of the month, even if a merge puts me over the limit or the region crashes.
4. **A new month is a fresh start.** Nothing from another month uses this month's credits, however
   late it arrives.
5. **I get my allowance, and no more.** A region answers by itself, even in a split. It refuses me a
   new article exactly when it knows that I've used all my credits.
6. **The regions end up agreeing.** Once they have heard from each other, they give me the same
   answers, whatever was delayed, repeated or lost on the way.

## Other rules
- A gift link to an article that has already used a credit gives that credit back, even if the two
  reads were in different regions.
- A link to a different article, or one whose region was down when it was shared, is ignored, and
  the request is decided like any other.
- An article that was opened last month, even as a gift, is a new article this month.
- A reader who is over the limit has no credits left, and owes nothing next month.
- A region goes by its own clock, and never goes back to an earlier month. Records from a month that
  it hasn't reached wait there until it does.
- A region keeps last month's records, for regions whose clocks are behind, and drops older ones.
- Every month that a region drops is printed, also when it restarts after the last step.
- A region that's down answers nobody, and a read or a sign-in that's sent to it leaves no record.
- A region that restarts goes by what its clock says then, whatever it said while it was down.
- An extra article stays counted even if a gift later returns its credit.
- Names are compared byte for byte, so `Tides` and `tides` are two articles. A `#` begins a comment
  even inside a name.
