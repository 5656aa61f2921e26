# Free articles across regions

A newspaper gives each reader a few free articles a month. Each region's paywall node answers by
itself, even when it's cut off, and the nodes merge their reading histories, gifts and sign-ins
later. This command runs those nodes on a simulated network with delays, repeats, losses, splits and
crashes. It prints every access decision, each remaining allowance and the extra articles that were
given away.

    stet build
    tmp/main play scenarios/split.txt     # or give a scenario on standard input
    tmp/main random --seed 7              # makes up a scenario and plays it
    tmp/main random --steps 500 --readers 10 --print-scenario

Playing [scenarios/split.txt](scenarios/split.txt) prints:

    Readers get 2 free articles a month.

    t=0    network  splits: east | west
    t=0    east     ann reads tides: opened for a credit, 1 left in 2027-01
    t=0    east     ann reads vote: opened for a credit, 0 left in 2027-01
    t=0    west     ann reads tides: opened for a credit, 1 left in 2027-01
    t=0    west     ann reads opera: opened for a credit, 0 left in 2027-01 [extra]
    t=0    east     makes gift link pass to chess
    t=0    west     ann reads chess via pass: opened as a gift, 0 left in 2027-01
    t=0    network  heals
    t=2    east     ann reads opera: opened again for free, 0 left (1 over) in 2027-01
    t=2    east     anon-1 reads vote: opened for a credit, 1 left in 2027-01
    t=2    east     anon-1 signs in as ann: 0 left (1 over) in 2027-01
    t=2    east     anon-1 reads rugby: refused, 0 left (1 over) in 2027-01
    t=7    network  settles: every region is up, and has heard from the others

    month    charged  gifted  allowance        reader
    2027-01        3       1  0 left (1 over)  ann + anon-1

    Extra articles given away during splits: 1
      opera to ann, by west in 2027-01
    Extra articles given away while news was on its way: 0
    Refusals for lack of news: 0
    Messages: 17 sent, 0 repeated, 0 lost

`[extra]` marks an article that the region would have refused if it had known everything, and
`[for lack of news]` marks a refusal that it wouldn't have made. The exit code is 1 for a mistake in
the scenario, 2 for a wrong option or a file that can't be read, and 3 if output was lost. A closed
pipe, as with `| head`, ends it quietly with 141.

## Scenarios
A scenario has one step on each line. It starts with `regions NAME...`, and may then set
`allowance 3`, `gifts 2`, `places 3`, `seed 1` and `start 2027-01`, which are the defaults. When a
setting is given twice, as with two `allowance` lines or in `network delay 1 delay 5`, the later one
wins, and that's no mistake.

A line ends at LF, CR LF or a lone CR, in any mix, and a mistake's line number counts all three.
A `#` at the start of a word begins a comment, to the end of the line. Anywhere else it's part of
the word, so `story#1` is a name and `wait 2#later` is a mistake.

Words are separated by spaces, tabs and form feeds, and by the spaces that come with pasted text:
U+00A0, U+1680, U+2000 to U+200A, U+202F, U+205F and U+3000. Any other control character outside a
comment is a mistake, and so are U+2028, U+2029 and the marks that change the direction of text.

Names are compared byte for byte, so **names that only look alike are different**, and nothing warns
of it. `Ann` isn't `ann`, and nor is `ann` with a Cyrillic `а` or a zero-width space (U+200B) in it.
An `é` that's one character differs from an `e` with a combining accent.

| Step | What happens |
|-|-|
| `read REGION READER ARTICLE [via LINK]` | A browser or an account asks for an article. |
| `share REGION LINK ARTICLE` | The newspaper makes a gift link with no limits, which later steps call LINK. |
| `give REGION READER LINK ARTICLE` | A reader makes a gift link, within limits. No two links have the same name. |
| `refund REGION READER ARTICLE` | The charge for an article is undone, and the reader keeps the article. |
| `sign-in REGION BROWSER ACCOUNT` | Two histories are joined, and the browser stays signed in. A browser's name begins with `anon-`. |
| `wait TICKS` | Time passes, and at each tick the nodes ask each other for news. No other step takes time. |
| `network [delay 1..4] [loss 10%] [repeats 10%]` | Sets the faults. What's left out goes back to a delay of 1 tick, and 0%. |
| `split east \| west`, `heal` | Only regions on one side can talk. Any that aren't named form a side of their own, together. |
| `crash REGION`, `restart REGION` | The node stops answering, and loses all that it hadn't written down. |
| `month 2027-02 [REGION...]` | Sets those regions' clocks, or all of them. |
| `show` | Prints each reader's allowance, as each region sees it now. |

A browser remembers the account of its latest sign-in that was answered, and says so with every
read, give or refund. The region joins the two for its own month before it decides, and prints no
line for that. Nothing else carries a join into another month. So until the browser does one of
those or signs in that month, `show` and the last tables list it apart from its account.

A `refund` prints `ann asks for a refund of tides: refunded, 1 left in 2027-01`, if the region knows
that the article is using one of the reader's credits in its month. Otherwise it prints `not charged`
in place of `refunded`, and the request isn't kept. The credit can be spent at once. The article
opens again for free for the rest of the month, and the last tables count it under neither `charged`
nor `gifted`. It can still be given, and a name that's joined later has its own charge for it undone
too. There's no limit on refunds, and `random` makes up none.

A reader may make `gifts` links a month, to articles that they have that month, for no credit. A
`give` prints `ann gives tides as pass: made, 1 to give in 2027-01`, or in place of `made`, the
first that applies of `not signed in`, `not opened` and `refused`. The link works at once in every
region, and has `places` places in each month. A reader takes one unless they already have the
article as a gift. A link that doesn't work is ignored, for the first of these reasons:

| Reason | When |
|-|-|
| `(not a valid link)` | It wasn't made, or is for another article. |
| `(expired)` | The region's month is two or more after the link's. |
| `(own link)` | The reader and the giver are one reader in the region's month. |
| `(link is full)` | The reader needs a place, and the region knows of none free. |

The report lists the links that readers made, each with its places, as in `4 taken (1 over)`.
Those are counted for each month from all the records, even dropped ones, and summed.

After the last step the faults end, every node restarts, and they run until they agree. A region may
drop old records that it hasn't passed on, and **the last tables can lack any such record**: a read,
a gift, a sign-in or a refund. So they can lack reads that the count of extras includes, and can
show a charge that the reader was told was `refunded`.

Every tick is played, with a message from each region to each other, so a `wait` of a billion takes
minutes. A very long wait with as long a delay can run out of memory. A restart reads all of its
region's records again.

## How it works
A node (src/node.stet) keeps a ledger for each month: a log of grants, refunds, sign-ins, links and
places, and an index of who has what. Credits are never counted down. They're the number of
different articles that a reader's joined history has, less those that were gifted or refunded, so
records can be merged in any order and any number of times. Links and places are counted in the same
way. A reader's link carries its own name, giver and month under a signature, so a region can judge
one that it has never heard of.
Nodes fetch the parts of each other's logs that they haven't seen (src/gossip.stet).
[NOTES.md](NOTES.md) has the rules, and the choices made where the spec is silent.

## What's proved, and what's tested
A reader here means all the browsers and accounts that are joined in that month, so two people who
sign in on one browser are one reader. A signed-in browser's read, give or refund joins it to its
account first. Like any sign-in, that join can change the allowance of every name that it joins,
even if the answer is `refused` or `not charged`.

Proved of one node, by what it knows, for any records in any order:
- The credits that a reader has used are the different articles that they opened that month, apart
  from those that were gifted or refunded. So an article uses at most one credit, and a gifted or
  refunded one uses none.
- A read is refused exactly when the article is new to the reader, no gift link works for it, and
  they have no credit left. It never costs a credit that the reader doesn't have at that node.
- A signed-in browser's read is decided on what it and its account have between them that month. So
  it's never charged or refused for an article that the account has. If the account has no credit
  left, the browser can't spend one, unless it had a gift or a refund of an article that the account
  paid for, which gives that credit back.
- A read joins nobody else, and gives no article, gift or refund to any other reader. A sign-in
  pools just what its two readers had, and leaves everyone else as they were. A merge makes up no
  record.
- A refund is made exactly when the article is using one of the reader's credits. It leaves them one
  charge fewer, and the same articles and gifts. It changes no other reader's charges. One that's
  answered `not charged` leaves no record, apart from the browser's join.
- Once a node has refunded an article, it never charges that reader for it again that month, so it
  can't refund it twice. News of any number of one reader's refunds of one article gives that reader
  one credit at most, and nobody else any.
- A link is made exactly when the reader has an account, the article and a link left to give. It's
  counted, and uses no credit or place.
- A link with a good signature is ignored exactly when it's expired, the reader's own or full, as
  above. A reader who needs a place takes one.
- A node makes no link and gives out no place beyond the limit, by its own count. Regions that
  haven't heard from each other can still go over it between them.
- An expired link, or the reader's own, gets the same decision and leaves the same records as no
  link.
- No read, give, refund, sign-in or merge takes away an article, a gift, a refund or a reader's
  place of the current month. A node that restarts from its logs has the same month, and the same
  articles, charges, gifts, refunds, joined names and counts of links and places in it.
- Reads, gives, refunds, sign-ins and merged records change only their own month, and a new month
  starts with only its own records. Last month is kept, and the months before it are dropped.

Proved of the regions together, through any delays, repeats, losses, splits and crashes:
- A region that's up answers a read, a give or a refund without using the network. It writes down
  each article that it opens, and never refuses one that it has written down for that reader and
  month. It writes down the join in a signed-in browser's read too.
- Only a sign-in at a region that's up changes which account a browser is signed in to, and it
  always does. A read, a give or a refund tells the region that account, and no other.
- No region goes back a month, or loses a record of a month that it still keeps. A running region is
  never behind its clock, and moves on only as far as that clock says.
- Passing news on, crashing and restarting make up no record, and move none to another month.
- A region never skips a record as it catches up with another on a month that both keep, even if
  either crashed while the news was on its way.
- After the last step, once the regions have settled, each knows all that the others do of the
  months that it keeps. Two that are in the same month give a reader the same balance, and the same
  answer to a read. Two that have a month agree on how many links each reader made in it, and how
  many places each link gave out. That news spreads earlier, during a `wait`, is only tested.

Proved of the count of extras, which has the records that every region has made so far:
- An opened article is counted exactly when those records would have refused it: it was new to the
  reader, no link worked for it, and they had no credit left.
- A charge that takes a reader over the limit is counted, unless those records say that its link
  should have worked. A join that takes them over isn't counted, even when it's part of a read.
- A refusal is put down to lack of news exactly when those records would have let the reader in.
- A refund is added to those records, and changes neither count.

The proofs stop there, and say nothing of a run that panics or never ends. These are only tested:
- That settling comes to an end, and that no scenario makes the program panic.
- The code between the scenario and the proved rules:
  - Each step reaches the right node, a node is handed just the news that it was sent, and only a
    `month` step sets a clock.
  - The count of extras hears of just the reads, refunds and joins that happened.
  - Nothing is joined at a region that's down.
- All that's printed, including which extras were "during splits", and the report's sums of places.
  Drawn scenarios with every kind of step, and clocks up to four months apart, are compared line by
  line with a slow model (src/slow_models/world.tests). Where delays and losses are random, the model is told
  which records got through, and works out the rest.
- That memory grows with the messages plus the records, however slow the network is and however
  often regions restart. Drawn runs with crashes, or with clocks hundreds of months apart, are
  played under such a limit (src/memory.tests).
- The padding, the time taken to settle and the count of messages, on the two sample scenarios.
- That a link's signature is good for its own article, name, giver and month, and for no others.
- The reading of scenarios. Drawn names are written with drawn spaces, comments and line ends, and
  have to be read back just as they were.
- The network's timing and rates of faults, and the exit codes.

The disk is simulated too. A crash comes between steps, and never tears or loses a write. The proofs
about crashes rely on that.
