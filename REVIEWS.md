# Reviews

## 2027-01-07, at a758b07 (reissues)
**No bug found.**

### What was tried
- 2,000 random files of purchases, rulings and reissues, against a model that was written for this
  review and has no checkpoints. They had up to 500 rows, more shops than slots, the smallest and
  largest ids and amounts, and late and overturned rulings on closed numbers. Every line of
  `compare --profiles --tally` matched.
- About 60 odd files: ways of writing amounts and ids, a byte order mark, CR LF, UTF-16, blank lines,
  stray quotes, repeated columns, the same rows twice, and each misuse of a card's number. Each was
  read rightly, or refused with its line and exit code 2.
- A file reached by a link, one overwritten during the run, a pipe that stalls for two minutes, the
  program's output piped into itself, a full disk, a paused run, and killing the C module's process.
- A million purchases (11 s), the same with all 33,467 reports at the end (50 s), and five million
  cards (63 s and 3.5 GB).

### For the owner to decide
None of these breaks a rule, but each could hurt a user. *Five usual purchases* are #1 to #5 on card
1, each of 40.00 at shop 10.

1. **A report can still give a successor the free 5000.00 that reissues were meant to end.** After
   five usual purchases, `reissue,1,2,,` and `fraud,5,,,`, the new system approves 5000.00 on card 2
   at shop 666. It learns that, so it also approves 3000.00 there once the warm-up is over. The old
   system declines both, and both are listed as changed. The warm-up was settled before reissues,
   and this case also rests on the open question in NOTES.md.
2. **One attempt on a closed number ends the whole run,** with no summary or tally for any card. The
   ticket asks for that, but a thief who tries a stolen card again would put such a row in a real
   feed. So would replacing a card that has no purchase in the file. One refund has the whole file
   refused.
3. **A file that's cut short can give a wrong answer with exit code 0.** Cut
   `examples/stolen-card.csv` in the middle of #9's `120.00`, leaving `12`. That's read as 12.00, and
   the summary says that no decision changed. A last row with no line ending is valid CSV, so the
   program could only warn of it.
4. **Many late rulings on one card take minutes,** as README.md's figures imply. Take the purchases
   from `invent --cards 1 --purchases 10000`, and add a `genuine` row for each at the end. That takes
   139 s (19 s for 4,000), although the card has no report and no row changes its profile.
5. **A cardholder who's wrongly declined by both systems stays declined, and isn't in the tally.**
   After five usual purchases, 75.00 at shop 11 is declined every time, even after three such
   purchases are ruled genuine. Or let two frauds of 1.00 at shop 10 come before an honest 65.00 at
   shop 11, and then report them. The report says that the 65.00 "would have been approved", but the
   tally doesn't list it as one to ring. The profile is left at 40.00 and shop 10, where a run with no
   fraud has 44.17 and both shops. These follow from "a decline is final", which is settled.
