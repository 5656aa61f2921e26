# Free articles across regions

A newspaper gives each reader a few free articles a month, and wants its pages to load even when its
regions can't reach each other. So each region has a paywall of its own, called a node, which
answers readers by itself and swaps news with the others later.

This program has the rules that those nodes follow, and a command that tries them on a simulated
network with delays, repeats, losses, splits and crashes. It prints every decision, what each reader
has left, and the extra articles that were given away because a region hadn't heard the news.

A few words have a special meaning here:
- A reader's **allowance** is a number of **credits** each month, and a new article costs one.
- A **name** is an account, such as `ann`, or an anonymous browser, such as `anon-1`.
- When a browser signs in to an account, the two names are **joined** for that month. They become
  one **reader**, with one history and one allowance. So two people who sign in on one browser are
  one reader too.
- A **gift link** opens one article for no credit. The newspaper can make one, and so can a reader,
  whose link has only a few **places** for others to take.
- A **record** is what a node writes down and passes on to the others: an article that was opened,
  a sign-in, a refund, a gift link that a reader made, or a place that someone took on such a link.
  Each record belongs to one month.

## The main promises
These are proved of the nodes, for any records in any order, and through any faults of the network.
- **Nobody is charged twice.** The credits that a reader has used are the different articles that
  they opened that month, apart from any that were gifted or refunded.
- **A reader gets their allowance, and no more.** A region that's up answers without using the
  network. It refuses a read exactly when, by what it knows, the article is new to the reader, no
  gift link works for it, and they have no credit left.
- **Nothing is taken back.** Once a region knows that a reader has an article, it never refuses them
  that article that month, even if it crashes or later news puts them over the limit.
- **A new month is a fresh start.** A record changes only its own month, however late it arrives.
- **The regions end up agreeing.** Once they have settled at the end of a run, two regions that are
  in the same month give a reader the same balance, and the same answer to a read.

Reading a scenario, taking its steps to the nodes and printing the results are only tested. The
[last section](#whats-proved-and-whats-only-tested) has the full lists.

## Running it
A scenario is a text file that says what happens, with one step on each line. This one is
[scenarios/split.txt](scenarios/split.txt):

    # Ann reads on both sides of a split, gets a gift, and signs in.
    regions east west
    allowance 2

    split east | west
    read east ann tides
    read east ann vote
    read west ann tides
    read west ann opera
    share east pass chess
    read west ann chess via pass
    heal
    wait 2
    read east ann opera
    read east anon-1 vote
    sign-in east anon-1 ann
    read east anon-1 rugby

Build the program, and play that scenario:

    stet build
    tmp/main play scenarios/split.txt

It prints this:

    Readers get 2 free articles a month.

    t=0    network  splits: east | west
    t=0    east     ann reads tides: opened for a credit, 1 left in 2027-01
    t=0    east     ann reads vote: opened for a credit, 0 left in 2027-01
    t=0    west     ann reads tides: opened for a credit, 1 left in 2027-01
    t=0    west     ann reads opera: opened for a credit, 0 left in 2027-01 [extra]
    t=0    east     makes gift link pass to chess
    t=0    west     ann reads chess via pass: opened as a gift, 0 left in 2027-01
    t=0    network  heals
    t=2    east     ann reads opera: opened again for free, 0 left (1 over) in 2027-01
    t=2    east     anon-1 reads vote: opened for a credit, 1 left in 2027-01
    t=2    east     anon-1 signs in as ann: 0 left (1 over) in 2027-01
    t=2    east     anon-1 reads rugby: refused, 0 left (1 over) in 2027-01
    t=7    network  settles: every region is up, and has heard from the others

    month    charged  gifted  allowance        reader
    2027-01        3       1  0 left (1 over)  ann + anon-1

    Extra articles given away during splits: 1
      opera to ann, by west in 2027-01
    Extra articles given away while news was on its way: 0
    Refusals for lack of news: 0
    Messages: 17 sent, 0 repeated, 0 lost

Each line that begins with `t=` gives the time in ticks, the region, and what happened there.
`[extra]` marks an article that the region would have refused if it had known everything, and
`[for lack of news]` marks a refusal that it wouldn't have made.

After the last step the regions **settle**: the faults end, any node that's down restarts, and they
swap news until they agree. The program then prints **the last tables**, one for each month that's
still kept, and the totals.

In [scenarios/giving.txt](scenarios/giving.txt), a reader gives an article and asks for a refund:

    # Ann gives an article to Bob, and has another refunded.
    regions east west

    read east ann tides
    give east ann pass tides
    read west bob tides via pass
    read east ann vote
    refund east ann vote
    read east ann vote

`tmp/main play scenarios/giving.txt` prints this:

    Readers get 3 free articles a month.

    t=0    east     ann reads tides: opened for a credit, 2 left in 2027-01
    t=0    east     ann gives tides as pass: made, 1 to give in 2027-01
    t=0    west     bob reads tides via pass: opened as a gift, 3 left in 2027-01
    t=0    east     ann reads vote: opened for a credit, 1 left in 2027-01
    t=0    east     ann asks for a refund of vote: refunded, 2 left in 2027-01
    t=0    east     ann reads vote: opened again for free, 2 left in 2027-01
    t=5    network  settles: every region is up, and has heard from the others

    month    charged  gifted  allowance  reader
    2027-01        1       0  2 left     ann
    2027-01        0       1  3 left     bob

    Extra articles given away during splits: 0
    Extra articles given away while news was on its way: 0
    Refusals for lack of news: 0
    Gift links given: 1
      pass to tides, by ann in 2027-01: 1 taken
    Messages: 10 sent, 0 repeated, 0 lost

With no file, `play` reads a scenario from standard input. The `random` command makes up a scenario
and plays it, or prints it for you to save and edit:

    tmp/main random --seed 7
    tmp/main random --steps 500 --readers 10 --print-scenario

The exit code is 1 for a mistake in the scenario, 2 for a wrong option or a file that can't be read,
and 3 if output was lost. A closed pipe, as with `| head`, ends the program quietly with 141.

## Writing a scenario
A scenario starts with `regions NAME...`. Before its first step, it may set `allowance 3`,
`gifts 2`, `places 3`, `seed 1` and `start 2027-01`, which are the defaults. When a setting is given
twice, as with two `allowance` lines or in `network delay 1 delay 5`, the later one wins, and that's
no mistake.

| Step | What happens |
|-|-|
| `read REGION READER ARTICLE [via LINK]` | A browser or an account asks for an article. |
| `share REGION LINK ARTICLE` | The newspaper makes a gift link, which later steps call LINK. It's for any number of readers, and never expires. |
| `give REGION READER LINK ARTICLE` | A reader makes a gift link, within limits. No two links have the same name. |
| `refund REGION READER ARTICLE` | The charge for an article is undone, and the reader keeps the article. |
| `sign-in REGION BROWSER ACCOUNT` | The two names are joined, and the browser stays signed in. A browser's name begins with `anon-`. |
| `wait TICKS` | Time passes, and at each tick the nodes ask each other for news. No other step takes time. |
| `network [delay 1..4] [loss 10%] [repeats 10%]` | The network gets these faults. What's left out goes back to a delay of 1 tick, and 0%. |
| `split east \| west`, `heal` | Until the split heals, only regions on one side can talk. Any that aren't named form a side of their own, together. |
| `crash REGION`, `restart REGION` | The node stops answering until it restarts, and loses all that it hadn't written down. |
| `month 2027-02 [REGION...]` | Those regions' clocks are set, or all of them if none is named. |
| `show` | The program prints each reader's allowance, as each region sees it now. |

A line ends at LF, CR LF or a lone CR, in any mix, and a mistake's line number counts all three.
A `#` at the start of a word begins a comment, to the end of the line. Anywhere else it's part of
the word, so `story#1` is a name and `wait 2#later` is a mistake.

Words are separated by spaces, tabs and form feeds, and by the spaces that come with pasted text:
U+00A0, U+1680, U+2000 to U+200A, U+202F, U+205F and U+3000. Any other control character outside a
comment is a mistake, and so are U+2028, U+2029 and the marks that change the direction of text.

### Signing in
A browser remembers the account of its latest sign-in that was answered, and says so with every
read, give or refund. The region joins the two for its own month before it decides, and prints no
line for that. The join stands even if the answer is `refused` or `not charged`, and like any
sign-in, it can change the allowance of every name that it joins.

Nothing else carries a join into another month. So until the browser reads, gives, asks for a refund
or signs in that month, `show` and the last tables list it apart from its account.

### Gift links
A reader may make `gifts` links a month, to articles that they have that month, for no credit. A
`give` prints `made`, or else the first that applies of `not signed in`, `not opened` and `refused`.
The link has `places` places in each month, and a reader who uses it takes one, unless they already
have the article as a gift.

Any gift link works at once in every region, even one that's cut off or whose clock is behind. One
that doesn't work is ignored, and the read is decided like any other. Its line gives the first of
these reasons:

| Reason | When |
|-|-|
| `(not a valid link)` | It wasn't made, or is for another article. |
| `(expired)` | The region's month is two or more after the link's. |
| `(own link)` | The reader and the giver are one reader in the region's month. |
| `(link is full)` | The reader needs a place, and the region knows of none free. |

The totals list the links that readers made, each with its places, as in `4 taken (1 over)`. Those
are counted for each month from all the records, even ones that were dropped, and summed.

### Refunds
A `refund` prints `refunded` if the region knows that the article is using one of the reader's
credits in its month. Otherwise it prints `not charged`, and the request isn't kept. The credit can
be spent at once. The article opens again for free for the rest of the month, and the last tables
count it under neither `charged` nor `gifted`. It can still be given, and a name that's joined later
has its own charge for it undone too. There's no limit on refunds, and `random` makes up none.

## Warnings and limits
- Names are compared byte for byte, so **names that only look alike are different**, and nothing
  warns of it. `Ann` isn't `ann`, and nor is `ann` with a Cyrillic `а` or a zero-width space
  (U+200B) in it. An `é` that's one character differs from an `e` with a combining accent.
- A region keeps last month's records, and drops older ones even if it hasn't passed them on.
  **The last tables can lack any such record**: a read, a gift, a sign-in or a refund. So they can
  lack reads that the count of extras includes, and can show a charge that the reader was told was
  `refunded`.
- Regions that haven't heard from each other can between them go over a reader's allowance, or over
  the limits on links and places.
- Every tick is played, with a message from each region to each other, so a `wait` of a billion
  takes minutes. A very long wait with as long a delay can run out of memory. A restart reads all of
  its region's records again.
- The disk is simulated too. A crash comes between steps, and never tears or loses a write. The
  proofs about crashes rely on that.

## How it works
A node keeps a ledger for each month, which is a log of records and an index of who has what.
Credits are never counted down. They're worked out from the articles that a reader has, so records
can be merged in any order and any number of times. Links and places are counted in the same way. A
reader's link carries its own name, giver and month under a signature, so a region can judge one
that it has never heard of. Nodes fetch the parts of each other's logs that they haven't seen.

| Where | What's there |
|-|-|
| src/node.stet, src/node/ | These are one node's rules, with a file for each of its jobs. |
| src/ledger.stet, src/gossip.stet | These keep a month's records, and pass them on. |
| src/cluster.stet, src/network.stet | These run several nodes on the simulated network. |
| src/scenario.stet, src/simulation.stet | These read a scenario and play it. src/audit.stet counts the extras. |
| src/proofs/ | These are the lemmas and the longer proofs. |
| src/whole_runs/, src/memory.tests | These test whole runs. Every other .tests file in src/ itself tests the module of its name. |
| src/slow_models/, src/test_helpers/ | These are the models that tests compare against, and the helpers that they share. |
| test/ | These scripts try the built program, on the sample scenarios and on large ones. |

`stet prove --thorough` checks the proofs, and `stet test --thorough --scripts` runs the tests.
[NOTES.md](NOTES.md) has the rules that must always hold, and the finer ones that aren't given here.

## What's proved, and what's only tested
[The main promises](#the-main-promises) are proved, and so is what follows. The proofs say nothing
of a run that panics or never ends.

These are proved of one node, by what it knows:
- **Reads.** A read never costs a credit that the reader doesn't have. It joins nobody but a browser
  and its account, and gives no article, gift or refund to any other reader.
- **Sign-ins.** A sign-in pools just what its two readers had, and leaves everyone else as they
  were. A signed-in browser is never charged or refused for an article that its account has. It
  can't spend a credit that the account lacks, unless its own gift or refund gives one back.
- **Refunds.** A refund is made exactly when the article is using one of the reader's credits. It
  leaves them one charge fewer and the same articles and gifts, and changes no other reader's
  charges. One that's `not charged` leaves no record but the browser's join. A refunded article is
  never charged again that month, and news of any number of one reader's refunds of it returns one
  credit at most, to that reader alone.
- **Links.** A link is made exactly when the reader has an account, the article and a link left to
  give. It's counted, and uses no credit or place. A link with a good signature is ignored exactly
  when it's expired, the reader's own or full. A reader who needs a place takes one, and no link or
  place goes beyond the limit. An expired link, or the reader's own, gets the same decision and
  leaves the same records as no link.
- **Records.** No gift, refund or reader's place of the current month is ever taken away. A node
  that restarts from its logs has the same month, and the same articles, charges, gifts, refunds,
  joined names and counts of links and places in it. Last month is kept, and older ones are dropped.

These are proved of the regions together:
- **Visits.** A region that's up answers a give or a refund without the network, as it does a read.
  It writes down each article that it opens, and the join in a signed-in browser's read. A browser's
  account changes exactly when it signs in at a region that's up, and its visits name no other.
- **Clocks.** No region goes back a month. A running one is never behind its clock, and moves on
  only as far as that clock says.
- **News.** Passing news on, crashing and restarting make up no record, move none to another month,
  and lose none of a month that's still kept. A region never skips a record as it catches up with
  another on a month that both keep. Once they have settled, each knows all that the others do of
  the months that it keeps, and they agree on those months' counts of links and places.
- **Extras.** An opened article is counted as extra exactly when all the regions' records so far
  would have refused it, and a refusal is marked exactly when they would have let the reader in. So
  a charge that takes a reader over the limit is counted, unless its link should have worked. A join
  or a refund is added to those records, and changes neither count.

These are only tested:
- Settling comes to an end, news spreads during a `wait`, and no scenario makes the program panic.
- Each step reaches the right node, a node is handed just the news that it was sent, and only a
  `month` step sets a clock. The count of extras hears of just the reads, refunds and joins that
  happened, and nothing is joined at a region that's down.
- All that's printed is right, including which extras were "during splits", and the sums of places.
  Drawn scenarios with every kind of step, and clocks up to four months apart, are compared line by
  line with a slow model. Where delays and losses are random, the model is told which records got
  through. The padding, the time taken to settle and the count of messages are only checked on fixed
  scenarios.
- Memory grows with the messages plus the records, however slow the network is and however often
  regions restart. Drawn runs with crashes, or with clocks hundreds of months apart, are played
  under such a limit.
- A link's signature is good for its own article, name, giver and month, and for no others.
- A scenario is read as it was written, whatever its names, spaces, comments and line ends are.
- The network has the timing and the rates of faults that it's given, and the exit codes are right.
