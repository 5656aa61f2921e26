# Reviews

## 2027-01-08, after refunds (0a33aa7)

**No bug found.**

What was tried, on the built program:
- 20,000 drawn scenarios against a new model, written from README.md and NOTES.md. They had one to
  four regions, limits from 0 up, shared browsers, refunds, links, splits, crashes, fixed delays,
  repeats, total loss, and clocks that jump or go back. Every decision, mark, balance and count of
  extras and places matched, and so did the last tables. The 22 given cases match too.
- 3,000 `random` scenarios with refunds added, half with one word spoiled. None panicked. `random`
  prints the same as before refunds, for 300 seeds.
- Odd input: CR LF, a byte-order mark, tabs, names in other scripts or spelled like steps, the first
  and last months, the largest delay, allowance and seed, a link, a pipe and a full disk.
- Size: 50,000 each of refunds, gives, sign-ins, waits and other steps, after 200,000 steps, ran in
  under 2 s. So did a delay of up to 5,000 ticks. 2,000,000 readers took 9 s and 3.1 GB, and 50
  regions with 20,000 reads took 6 s. 100 restarts after those 200,000 steps took 26 s.

### For the owner to decide
Each of these follows NOTES.md, and each could hurt a reader or the newspaper. The scenarios begin
with `regions east west` and `allowance 2`, and `;` separates their lines.

1. **A shared browser makes two people one reader, now for refunds too.**
   `read east ann tides; read east ann vote; sign-in east anon-1 ann; sign-in east anon-1 bob`.
   Bob has read nothing, and is refused his first article. `refund east bob tides` then undoes Ann's
   charge, and he can give her articles. Nothing parts them until the month ends.
2. **Asking for a refund can use up another account's allowance, by that join.**
   `read east ann tides; read east ann vote; sign-in east anon-1 ann; month 2027-02 west;
   sign-in west anon-1 bob; refund east anon-1 opera`. It prints `not charged`, but at east Bob goes
   from 2 left to 0 in January, though he signed in only in February. The ticket asks for the join,
   and also that a refund change no other reader's allowance. A read does the same.
3. **One refund can undo two charges.**
   `read east ann tides; refund east ann tides; read east anon-1 tides; sign-in east anon-1 ann`
   ends with 2 left. And since a refunded article stays readable, refunds allow unlimited reading.
   These are the two open questions in NOTES.md.
4. **A reader can still give themselves a credit back.**
   `read east ann tides; give east ann pass tides; read east anon-9 tides via pass;
   sign-in east anon-9 ann` ends with 2 left. A friend who gives the article back does the same. So
   each link that a reader may make is worth one more article.
5. **A `#` in a name silently cuts it short.** `read east ann story#1; read east ann story#2` is one
   article, for one credit, and `refund east ann story#3` refunds it. A name that's pasted with a
   no-break space after it is another reader, who looks the same in the tables.
6. **The last tables can show a charge that was refunded.**
   `read east ann tides; wait 2; split east; refund east ann tides; month 2027-03 east; heal` lists
   Ann with 1 charged in January, as east dropped the refund before passing it on. README.md warns
   only of missing reads.
7. **A link made under a wrong clock lasts for decades.** After `month 2072-01 east`, a link that's
   given at east still works at west in 2030, with new places every month.
8. **A reader can go over the limit with no extra counted.** `places 2; read east gil tides;
   give east gil pass tides; read east anon-1 tides via pass; read east bob tides via pass;
   sign-in west anon-1 bob; read west ann vote; read west ann opera; read east ann tides via pass`.
   East charges Ann, as the link seems full. She ends `0 left (1 over)`, and every count is 0.
