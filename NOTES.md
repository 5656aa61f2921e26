# Notes

## Rules that must always hold
1. **Nobody is charged twice.** An article uses at most one of my credits in a month, however often
   I open it, in whichever regions, signed in or not.
2. **A gift is free.** An article that I open by a gift link that works uses none of my credits.
3. **Nothing is taken back.** Once a region knows that I opened an article, I can read it there for
   the rest of the month, and give it like any other. That holds even if it's refunded, a merge or a
   sign-in puts me over the limit, or the region crashes.
4. **A new month is a fresh start.** Nothing from another month uses this month's credits, however
   late it arrives. Staying signed in carries no article, charge, gift or refund into another month.
5. **I get my allowance, and no more.** A region answers by itself, even in a split. It refuses me a
   new article exactly when it knows that I've used all my credits.
6. **The regions end up agreeing.** Once they have heard from each other, they give me the same
   answers and have the same counts of links and places, whatever was delayed, repeated or lost.
7. **My browser shares my account's allowance.** Once my browser is signed in, a region never
   charges it for an article that it knows my account has opened that month, nor opens a new one for
   a credit when it knows that my account has none left, in any month and even in a split.
8. **Giving has limits.** No region makes a link or gives out a place when it knows that none is
   left.
9. **An old link, or my own, gets me nothing.** An expired link, or one that the region knows is my
   own, never gains me an article or a credit.
10. **A charge is refunded once.** One charge gives me back one credit at most, however often and in
    however many regions I ask.
11. **My refund covers all my names, and nobody else.** It undoes that month's charge for the
    article even to a name that's joined to mine later. It changes no other reader's allowance, and
    none in another month.
12. **What I write is what's played.** Every word that I write outside a comment is played as I
    wrote it, or I'm told of a mistake. The kind of space or line end never changes what's played.
13. **Memory keeps in step.** It grows with the messages plus the records, however slow the network
    is and however often regions restart.

## Other rules
Signing in:
- There's no sign-out. A browser stays signed in at every region at once, and through splits,
  crashes and dropped months.

Gifts:
- A gift link to an article that has already used a credit gives that credit back, even if the two
  reads were in different regions.
- Joined names share a month's `gifts`, and each link counts, even a second one to an article. A
  signed-in browser gives in its account's name.
- A link's name is used up even if the link wasn't made.
- Links that a split or a join put over the limit all work, and nothing is owed next month.
- A place is counted in the month of the region that's asked, even one before the link's own.
- Joined names hold one place on a link between them, so a join can free one.
- A gift stands, and so does its place, whatever later news or a later sign-in shows. So a browser
  that uses a link and then signs in as its giver keeps the place, and returns the giver's credit.

Refunds:
- A refund also undoes a charge for that article and month that's made by a region that hasn't
  heard of it.
- A refund isn't a gift. A reader who then opens the article by a link has it as a gift, takes a
  place as usual, and gets no second credit.

Months:
- An article that was opened last month, even as a gift, is a new article this month.
- A reader who is over the limit has no credits left, and owes nothing next month.
- A region stays in its month even after its clock jumped ahead by mistake and was put right.
  Records from a month that it hasn't reached wait there until it does.
- Every month that a region drops is printed, also when it restarts after the last step.

Crashes:
- Links, places and refunds outlast crashes, and travel and are dropped with their month's other
  records.
- A region that's down answers nobody. A read, a give, a refund or a sign-in that's sent to it
  leaves no record, joins nothing, and doesn't change which account a browser is signed in to.
- A region that restarts goes by what its clock says then, whatever it said while it was down.

Extras:
- The marks and the count of extras treat a browser's join as a sign-in just before its read, give
  or refund. A join that puts a reader over the limit shows only in their allowance.
- They judge a link's places and whose it is by all the records, but never whether it should have
  been made.
- "During splits" means the time, not the cause: the network was split as the article was opened. So
  it counts a race between two regions on one side, and not an extra just after a heal.
- An extra article stays counted even if a gift or a refund later returns its credit.

Scenarios:
- `wait`, `delay` and `--steps` go up to 4,294,967,295, and a run's length has no lower limit than
  that.
- A comment may hold any character, even a control character, and only a line end closes it. So
  U+0085, U+2028 and U+2029 don't.
