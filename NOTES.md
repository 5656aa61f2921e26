# Notes

## Rules that must always hold
1. **Nobody is charged twice.** An article uses at most one of my credits in a month, however often
   I open it, in whichever regions, signed in or not.
2. **A gift is free.** An article that I open by a gift link that works uses none of my credits.
3. **Nothing is taken back.** Once a region knows that I opened an article, I can read it there for
   the rest of the month, even if a merge puts me over the limit or the region crashes.
4. **A new month is a fresh start.** Nothing from another month uses this month's credits, however
   late it arrives.
5. **I get my allowance, and no more.** A region answers by itself, even in a split. It refuses me a
   new article exactly when it knows that I've used all my credits.
6. **The regions end up agreeing.** Once they have heard from each other, they give me the same
   answers, whatever was delayed, repeated or lost on the way.
7. **My browser shares my account's allowance.** Once my browser is signed in, a region never
   charges it for an article that it knows my account has opened that month, nor opens a new one for
   a credit when it knows that my account has none left, in any month and even in a split.
8. **Staying signed in carries nothing over.** It carries no article, charge, gift or refund from
   one month into another, and takes back nothing that I've opened.
9. **Giving has limits.** No region makes a link or gives out a place when it knows that none is
   left, and once the regions have heard from each other they agree on both counts.
10. **An old link, or my own, gets me nothing.** An expired link, or one that the region knows is my
    own, never gains me an article or a credit.
11. **A charge is refunded once.** One charge gives me back one credit at most, however often and in
    however many regions I ask.
12. **My refund is mine alone.** It changes no other reader's allowance, and none in another month.
13. **What I write is what's played.** Every word that I write outside a comment is played as I
    wrote it, or I'm told of a mistake. The kind of space or line end never changes what's played.
14. **Memory keeps in step.** It grows with the messages plus the records, however slow the network
    is and however often regions restart.
15. **I keep a refunded article.** For the rest of that month, at any region that knows I opened it,
    it opens again for free, and I can give it like any other.
16. **A refund covers all my names.** It also undoes that month's charge for the article to a name
    that's joined to mine later.

## Other rules
Signing in:
- A browser is signed in to the account of its latest sign-in that a region answered. There's no
  sign-out. The browser itself remembers this, and says so with every read, give or refund, so it
  holds at every region at once, and through splits, crashes and dropped months.
- When a signed-in browser reads, gives or asks for a refund at a region that's up, the region first
  joins it to that account, in the region's own month, just as a sign-in there would. Then it
  decides. The join stands even if the article is refused or is a gift, or no link or refund is made.
- So whether the account has a credit left is judged after that join, in which a gift or a refund
  that the browser has had this month can give one back.
- That join prints no line. The marks and the count of extras treat it as a sign-in just before the
  read, give or refund.
- Nothing else carries a join into another month: not news of an old sign-in, and not the account's
  own reading.
- Two accounts that are joined to one browser within a month are one reader for that month, with one
  allowance. In later months the browser joins only the latest.

Gifts:
- A gift link is honored at once in every region, even one that's cut off or whose clock is behind.
- The newspaper's links (`share`) are for any number of readers, and don't expire.
- A gift link to an article that has already used a credit gives that credit back, even if the two
  reads were in different regions.
- A link that doesn't work is ignored, and the request is decided like any other. A link to a
  different article, or one that wasn't made, is "not a valid link".

Links that readers give:
- A reader may make `gifts` links a month, by the region's month and knowledge, to articles that the
  region knows they have that month. Joined names share them, every link counts, and none uses a
  credit. The giver is always an account. A link's name is used up even if the link wasn't made.
- Links that a split or a join put over the limit all work, and nothing is owed next month.
- A link has `places` places in each month, by the month of the region that's asked, even one before
  the link's own. It has expired at a region whose month is two or more after the link's.
- A reader takes a place unless the region knows that they have the article as a gift that month.
  Joined names hold one place on a link between them, so a join can free one.
- A link is a reader's own if they and its giver are one reader in the region's month. An own or
  expired link is ignored even if the reader needs no place.
- A gift stands, and so does its place, whatever later news or a later sign-in shows. So a browser
  that uses a link and then signs in as its giver keeps the place, and returns the giver's credit.
- Links and places are records of their month: they outlast crashes, and travel and are dropped with
  the others.

Refunds:
- A region refunds an article just if it knows that it's using one of the reader's credits, under
  any joined name, in the region's month. A request that finds no charge isn't kept. There's no limit.
- A refund covers the article for that reader and month, so it also undoes a charge for it that's
  made by a region that hasn't heard.
- A refund isn't a gift. A reader who then opens the article by a link has it as a gift, takes a
  place as usual, and gets no second credit.
- Refunds are records of their month: they outlast crashes, and travel and are dropped with the
  others. The marks count them among all the records, and a refund has no mark of its own.

Months:
- An article that was opened last month, even as a gift, is a new article this month.
- A reader who is over the limit has no credits left, and owes nothing next month.
- A region goes by its own clock, and never goes back to an earlier month, even after its clock
  jumped ahead by mistake. Records from a month that it hasn't reached wait there until it does.
- A region keeps last month's records, for regions whose clocks are behind, and drops older ones,
  even if it hasn't passed them on.
- Every month that a region drops is printed, also when it restarts after the last step.

Crashes:
- A region that's down answers nobody. A read, a give, a refund or a sign-in that's sent to it
  leaves no record, joins nothing, and doesn't change which account a browser is signed in to.
- A region that restarts goes by what its clock says then, whatever it said while it was down.

Extras:
- An article is extra if a region opened it, but would have refused it had it known all that every
  region had done so far. A join that puts a reader over the limit shows in their allowance, and
  isn't counted as extra.
- That judges a link's places and whose it is by all the records too, but never whether it should
  have been made. So a read that's charged because its link seemed full isn't extra if the link
  really had a place, even when the charge puts the reader over the limit.
- A link's places taken, and those over the limit, are counted for each month from all the records,
  dropped ones too, and summed.
- "During splits" means the time, not the cause: the network was split as the article was opened. So
  it counts a race between two regions on one side, and not an extra just after a heal.
- An extra article stays counted even if a gift or a refund later returns its credit.

Scenarios:
- `wait`, `delay` and `--steps` go up to 4,294,967,295, and a run's length has no lower limit than
  that.
- A comment may hold any character, even a control character, and only a line end closes it. So
  U+0085, U+2028 and U+2029 don't.
