# Notes

## Open questions about the spec
None.

## Rules that must always hold
1. **Nobody is charged twice.** An article uses at most one of my credits in a month, however often
   I open it, in whichever regions, signed in or not.
2. **A gift is free.** An article that I open by a gift link uses none of my credits.
3. **Nothing is taken back.** Once a region knows that I opened an article, I can read it there for
   the rest of the month, even if a merge puts me over the limit or the region crashes.
4. **A new month is a fresh start.** Nothing from another month uses this month's credits, however
   late it arrives.
5. **I get my allowance, and no more.** A region answers by itself, even in a split. It refuses me a
   new article exactly when it knows that I've used all my credits.
6. **The regions end up agreeing.** Once they have heard from each other, they give me the same
   answers, whatever was delayed, repeated or lost on the way.
7. **My browser shares my account's allowance.** Once my browser is signed in, a region never
   charges it for an article that it knows my account has opened that month, nor opens a new one for
   a credit when it knows that my account has none left, in any month and even in a split.
8. **Staying signed in carries nothing over.** It carries no article, charge or gift from one month
   into another, and takes back nothing that I've opened.

## Other rules
Signing in:
- A browser is signed in to the account of its latest sign-in that a region answered. There's no
  sign-out. The browser itself remembers this, and says so with every read, so it holds at every
  region at once, and through splits, crashes and dropped months.
- When a signed-in browser reads at a region that's up, the region first joins it to that account,
  in the region's own month, just as a sign-in there would. Then it decides. The join stands even if
  the article is refused or is a gift.
- So whether the account has a credit left is judged after that join, in which a gift that the
  browser has had this month can give one back.
- That join prints no line. The marks and the count of extras treat it as a sign-in just before the
  read.
- Nothing else carries a join into another month: not news of an old sign-in, and not the account's
  own reading.
- Two accounts that are joined to one browser within a month are one reader for that month, with one
  allowance. In later months the browser joins only the latest.

Gifts:
- A gift link is honored at once in every region, for any number of readers, and doesn't expire.
- A gift link to an article that has already used a credit gives that credit back, even if the two
  reads were in different regions.
- A link to a different article, or one whose region was down when it was shared, is ignored, and
  the request is decided like any other.

Months:
- An article that was opened last month, even as a gift, is a new article this month.
- A reader who is over the limit has no credits left, and owes nothing next month.
- A region goes by its own clock, and never goes back to an earlier month, even after its clock
  jumped ahead by mistake. Records from a month that it hasn't reached wait there until it does.
- A region keeps last month's records, for regions whose clocks are behind, and drops older ones,
  even if it hasn't passed them on.
- Every month that a region drops is printed, also when it restarts after the last step.

Crashes:
- A region that's down answers nobody. A read or a sign-in that's sent to it leaves no record, joins
  nothing, and doesn't change which account a browser is signed in to.
- A region that restarts goes by what its clock says then, whatever it said while it was down.

Extras:
- An article is extra if a region opened it, but would have refused it had it known all that every
  region had done so far. A join that puts a reader over the limit shows in their allowance, and
  isn't counted as extra.
- "During splits" means the time, not the cause: the network was split as the article was opened. So
  it counts a race between two regions on one side, and not an extra just after a heal.
- An extra article stays counted even if a gift later returns its credit.

Scenarios:
- `wait`, `delay` and `--steps` go up to 4,294,967,295, and a run's length has no lower limit than
  that.
- Names are compared byte for byte, so `Tides` and `tides` are two articles. A `#` begins a comment
  even inside a name.
