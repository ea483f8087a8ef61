# Reviews

## 2027-01-07, at a758b07 (reissues)
**No bug found.**

### What was tried
- 2,000 random files of purchases, rulings and reissues, against a model that was written for this
  review and has no checkpoints. They had up to 500 rows, more shops than slots, the smallest and
  largest ids and amounts, and late and overturned rulings on closed numbers. Every line of
  `compare --profiles --tally` matched.
- About 60 odd files: ways of writing amounts and ids, a byte order mark, CR LF, UTF-16, blank lines,
  stray quotes, repeated columns, the same rows twice, and each misuse of a card's number. Each was
  read rightly, or refused with its line and exit code 2.
- A file reached by a link, one overwritten during the run, a pipe that stalls for two minutes, the
  program's output piped into itself, a full disk, a paused run, and killing the C module's process.
- A million purchases (11 s), the same with all 33,467 reports at the end (50 s), and five million
  cards (63 s and 3.5 GB).

### For the owner to decide
None of these breaks a rule, but each could hurt a user. *Five usual purchases* are #1 to #5 on card
1, each of 40.00 at shop 10.

1. **A report can still give a successor the free 5000.00 that reissues were meant to end.** After
   five usual purchases, `reissue,1,2,,` and `fraud,5,,,`, the new system approves 5000.00 on card 2
   at shop 666. It learns that, so it also approves 3000.00 there once the warm-up is over. The old
   system declines both, and both are listed as changed. The warm-up was settled before reissues,
   and this case also rests on the open question in NOTES.md.
2. **One attempt on a closed number ends the whole run,** with no summary or tally for any card. The
   ticket asks for that, but a thief who tries a stolen card again would put such a row in a real
   feed. So would replacing a card that has no purchase in the file. One refund has the whole file
   refused.
3. **A file that's cut short can give a wrong answer with exit code 0.** Cut
   `examples/stolen-card.csv` in the middle of #9's `120.00`, leaving `12`. That's read as 12.00, and
   the summary says that no decision changed. A last row with no line ending is valid CSV, so the
   program could only warn of it.
4. **Many late rulings on one card take minutes,** as README.md's figures imply. Take the purchases
   from `invent --cards 1 --purchases 10000`, and add a `genuine` row for each at the end. That takes
   139 s (19 s for 4,000), although the card has no report and no row changes its profile.
5. **A cardholder who's wrongly declined by both systems stays declined, and isn't in the tally.**
   After five usual purchases, 75.00 at shop 11 is declined every time, even after three such
   purchases are ruled genuine. Or let two frauds of 1.00 at shop 10 come before an honest 65.00 at
   shop 11, and then report them. The report says that the 65.00 "would have been approved", but the
   tally doesn't list it as one to ring. The profile is left at 40.00 and shop 10, where a run with no
   fraud has 44.17 and both shops. These follow from "a decline is final", which is settled.

## 2027-01-07, at 19d635f (a second look)
**One small bug:** a good file is refused. No wrong score, decision or total was found.

### Bug
1. **Two extra columns with different names are refused as having the same name,** in some files that
   aren't UTF-8. These are `fee (€)` and `fee (£)` in Windows-1252, a usual encoding for a
   spreadsheet's CSV:

       printf 'event,id,card,shop,amount,fee (\200),fee (\243)\npurchase,1,1,10,40.00,,\n' | tmp/main compare

   - **Right answer:** the summary for 1 purchase, and exit code 0. NOTES.md says that other columns
     are ignored, and nothing asks for UTF-8. The program gives that answer with the `fee (£)` column
     alone, and accepts both columns in UTF-8.
   - **What it did:** it printed `unlearn: two columns have the same name, on line 1`, ran nothing,
     and exited with 2. No two names are the same, so the message doesn't say what to mend.
   - It also refuses `Дата,Банк` in Windows-1251, `Χώρα,Πόλη` in Windows-1253 and `日期,城市` in GBK.

### What was tried
- The options at their limits, odd file names, closed standard streams, and `demo` against
  `invent | compare` for 24 mixes of seed and cards.
- Extra columns: notes that look like rows, line numbers after notes of several lines, names such as
  `amount.units`, six older encodings, a cell of 100 MB, and 200,000 columns.
- Eight runs at once, one core, a busy machine, three signals while reading and while running, named
  and non-blocking pipes, a terminal, and the program moved and started through a link on the PATH.
- A 4.6 GB file, ids that share their low bits, a million purchases on one card (10 s), and inventing
  twenty million (9 s).
- A release, built in a fresh clone. It passes the 16 given cases, matches `stet build` on a million
  purchases, and has the bug too.

### For the owner to decide
None of these clearly breaks a rule. *Five usual purchases* are as in the first review.

1. **A second report can teach the profile a thief's purchase again, and take it off the tally.**
   After five usual purchases, add #6 of 55.00 and #7 of 95.00 at shop 666. `fraud,6,,,` unlearns #7,
   lists it as one to ring, and would have 100.00 at that shop declined. Now add `fraud,5,,,`. That
   moves #7 into the warm-up, so it's "learned again", the 100.00 passes, and the tally is empty.
   README.md's warning doesn't say that the warm-up reaches past purchases, however old the card is.
2. **One old report can unlearn nearly all of a card's history.** Let #1 be 40.00 at shop 666, then
   five purchases of 5.00 at shop 10, and then a thousand of 40.00 at shop 20. `fraud,1,,,` unlearns
   all thousand, and the next hundred like them are all declined. The tally has 1,100 lines for that
   one cardholder. This follows from judging open purchases again, which is settled. In a million
   invented purchases on a thousand cards, no report unlearned more than seven.
3. **Two ditto marks in a column of notes hide the rows between them, with exit code 0.** Give #2 and
   #3 a last cell of just `"`, and put `fraud,1,,,,` between them. The report and #3 are read as #2's
   note, and the summary says "2 purchases, 0 confirmed as fraud". It's valid CSV, so the program
   could only warn of it.
4. **Ignored columns still count in two ways.** Two that are both named `note` have the file refused.
   And a million purchases with long notes, 4.6 GB in all, take 8.7 GB of memory where README.md gives
   160 MB.
