# Reviews

## 2027-01-08, after refunds (0a33aa7)

**No bug found.**

What was tried, on the built program:
- 20,000 drawn scenarios against a new model, written from README.md and NOTES.md. They had one to
  four regions, limits from 0 up, shared browsers, refunds, links, splits, crashes, fixed delays,
  repeats, total loss, and clocks that jump or go back. Every decision, mark, balance and count of
  extras and places matched, and so did the last tables. The 22 given cases match too.
- 3,000 `random` scenarios with refunds added, half with one word spoiled. None panicked. `random`
  prints the same as before refunds, for 300 seeds.
- Odd input: CR LF, a byte-order mark, tabs, names in other scripts or spelled like steps, the first
  and last months, the largest delay, allowance and seed, a link, a pipe and a full disk.
- Size: 50,000 each of refunds, gives, sign-ins, waits and other steps, after 200,000 steps, ran in
  under 2 s. So did a delay of up to 5,000 ticks. 2,000,000 readers took 9 s and 3.1 GB, and 50
  regions with 20,000 reads took 6 s. 100 restarts after those 200,000 steps took 26 s.

### For the owner to decide
Each of these follows NOTES.md, and each could hurt a reader or the newspaper. The scenarios begin
with `regions east west` and `allowance 2`, and `;` separates their lines.

1. **A shared browser makes two people one reader, now for refunds too.**
   `read east ann tides; read east ann vote; sign-in east anon-1 ann; sign-in east anon-1 bob`.
   Bob has read nothing, and is refused his first article. `refund east bob tides` then undoes Ann's
   charge, and he can give her articles. Nothing parts them until the month ends.
2. **Asking for a refund can use up another account's allowance, by that join.**
   `read east ann tides; read east ann vote; sign-in east anon-1 ann; month 2027-02 west;
   sign-in west anon-1 bob; refund east anon-1 opera`. It prints `not charged`, but at east Bob goes
   from 2 left to 0 in January, though he signed in only in February. The ticket asks for the join,
   and also that a refund change no other reader's allowance. A read does the same.
3. **One refund can undo two charges.**
   `read east ann tides; refund east ann tides; read east anon-1 tides; sign-in east anon-1 ann`
   ends with 2 left. And since a refunded article stays readable, refunds allow unlimited reading.
   These are the two open questions in NOTES.md.
4. **A reader can still give themselves a credit back.**
   `read east ann tides; give east ann pass tides; read east anon-9 tides via pass;
   sign-in east anon-9 ann` ends with 2 left. A friend who gives the article back does the same. So
   each link that a reader may make is worth one more article.
5. **A `#` in a name silently cuts it short.** `read east ann story#1; read east ann story#2` is one
   article, for one credit, and `refund east ann story#3` refunds it. A name that's pasted with a
   no-break space after it is another reader, who looks the same in the tables.
6. **The last tables can show a charge that was refunded.**
   `read east ann tides; wait 2; split east; refund east ann tides; month 2027-03 east; heal` lists
   Ann with 1 charged in January, as east dropped the refund before passing it on. README.md warns
   only of missing reads.
7. **A link made under a wrong clock lasts for decades.** After `month 2072-01 east`, a link that's
   given at east still works at west in 2030, with new places every month.
8. **A reader can go over the limit with no extra counted.** `places 2; read east gil tides;
   give east gil pass tides; read east anon-1 tides via pass; read east bob tides via pass;
   sign-in west anon-1 bob; read west ann vote; read west ann opera; read east ann tides via pass`.
   East charges Ann, as the link seems full. She ends `0 left (1 over)`, and every count is 0.

## 2027-01-08, a second look (38e89c9)

**One minor bug, in the use of memory. No wrong answer found.**

### Bug: on a slow network, memory grows with the restarts times the records
The input is a region that keeps crashing while its news is on the way:

    awk 'BEGIN {
      print "regions east west\nnetwork delay 1000"
      for (i = 0; i < 40000; i++) print "read east r" i " tides"
      print "wait 1000"
      for (i = 0; i < 1000; i++) print "crash east\nrestart east\nwait 1"
    }' | tmp/main play

**What's right:** about 100 MB. README.md says that "memory grows with the messages plus the records,
however slow the network is", and this run has 7,005 messages and 40,000 records. README.md warns
only of a very long wait, and that a restart reads its records again.

**What it did:** it ended normally, but took 5,660 MB at its peak. That doubles with the reads, and
also with the restarts:

| Reads | Restarts | Delay | Peak memory |
|-|-|-|-|
| 10,000 | 0 | 1000 | 26 MB |
| 10,000 | 1,000 | 1 | 26 MB |
| 10,000 | 500 | 1000 | 716 MB |
| 10,000 | 1,000 | 1000 | 1,416 MB |
| 40,000 | 1,000 | 1 | 106 MB |
| 40,000 | 1,000 | 1000 | 5,660 MB |

It's minor because it takes many restarts within one delay. A `random` scenario of 100,000 steps and
25 restarts stayed under 120 MB, even with `delay 1..20000`.

### What else was tried, on the built program
- Random delays and partial loss, which the last review's model left out: 5,000 scenarios of two to
  eight regions and up to 400 steps, across a new year. No region refused or charged again for an
  article that it had opened, or refunded one twice. After a long `wait` that still lost messages,
  `show` had every balance that the printed decisions imply. The last tables matched too, and so did
  the marks on reads without a link.
- Each of those printed the same decisions and totals when played again, with readers and articles
  renamed, and with a `show` after every step.
- The network itself: the rates of loss and repeats over 200,000 messages, and the tick at which news
  arrives, for fixed delays and a range.
- Both sample scenarios cut at every byte, malformed numbers and months, joiners and direction marks
  in names, a name of 200,000 bytes, UTF-16, closed streams, odd file names, and output added to the
  scenario's own file. None panicked. `random --print-scenario` piped into `play` matched `random`
  for 300 seeds. Lines that end in a lone CR are taken as one line, so such a file can play nothing
  and exit with 0.
- Size: 1,200 months with one clock stuck, or one reader with 100,000 browsers and gifts, took 2 s.
  Dropping a million records with their news on the way took 5 s, and 10,000,000 `random` steps 21 s.
  With one read in each region, 300 regions took 4 s, and 1,000 took 96 s.

### For the owner to decide
These follow NOTES.md too. They're written as the eight above are, and none repeats one of those.

9. **One wrong clock stops a region's allowances from renewing.**
   `read east ann tides; month 2072-01 east; month 2027-01 east; read east ann tides;
   read east ann vote; month 2027-03; read east ann opera`. Ann pays for tides again, and in March
   east still refuses her, as it will until February 2072, though its clock was put right. She has a
   second allowance at west all that time, and no extra or refusal is counted.
10. **One refund's credit can be spent on both sides of a split.**
    `read east ann tides; read east ann vote; wait 2; split east; refund east ann tides;
    refund west ann tides; read east ann opera; read west ann chess`. Both say `refunded, 1 left`,
    and both new articles open. The second is marked extra and she ends 1 over, so "one credit at
    most, in however many regions" holds of her balance, and not of what she gets to read.
11. **A link that doesn't work spends a credit without asking.**
    `places 1; read east ann tides; give east ann pass tides; read east anon-1 tides via pass;
    read east bob tides via pass`. Bob follows what he was told is a gift, and is charged. The same
    happens with a link that has expired.
12. **A failed sign-in leaves the next person on the last one's account.**
    `sign-in east anon-1 ann; crash west; sign-in west anon-1 bob; read east anon-1 opera;
    read east anon-1 chess; read east ann rent`. Bob's two reads use Ann's credits, and she's refused.
    There's no sign-out, so this goes on in later months, until a sign-in is answered.
