# Notes

## Rules that must always hold
A purchase's *ruling* is its latest `fraud` or `genuine` row. A purchase with no ruling is *open*.
A reissue gives a card a new number, and a *card* here is the same one under all of its numbers. A
purchase row on a number that's already closed is an *attempt*, and doesn't count as a purchase.

1. A card's new profile depends only on its purchases, the decisions made at the time and the
   current rulings, however late or often those changed. A purchase now ruled fraud leaves no trace,
   even if it was once ruled genuine: the profile is exactly one that never saw it, and that had the
   same other purchases declined and confirmed as genuine.
2. A declined purchase never makes a shop familiar, not even in a rebuild or once it's ruled genuine.
3. Each purchase is scored before it can affect the profile, so it never vouches for itself.
4. Until a card's first fraud report, the old and new systems give it the same scores, decisions and
   profile. If they don't, the run stops and says so.
5. After that, every decision on which the two systems differ is listed, and no other.
6. What happens on one card never changes another card's profile.
7. A genuine purchase that the new system approved is never unlearned. It's learned in its original
   place, whatever a rebuild would score it.
8. The tally counts each changed decision exactly once, and lists every open purchase that is changed
   or unlearned, and no other.
9. A successor starts, in each system, with exactly the profile of the card that was closed.
10. A closed number is never used again, for a purchase or for another card.
11. An attempt on a closed number, ruled on or not, changes no profile, decision or total, and never
    reopens the number.
12. A ruling on a purchase made before its number was closed reaches the successor.
13. A file that's accepted gets a warning for just those rows that take several lines or lack a line
    ending.
14. The names of ignored columns never change an answer.

## Other rules
- A decline is final, even if only the fraud caused it. Later purchases are scored without the
  declined one, so one of them can be unlearned although a run with no fraud approves it.
- After a ruling that learns or unlearns its own purchase, the card's later open purchases are
  judged again. Those that would have been declined are unlearned, though nobody has reported them.
  Any other ruling takes no longer on a long history than on a short one.
- A report can put a card back in its warm-up, where any amount passes.
- Each system learns by its own decisions, so a purchase that only the old one declined makes its
  shop familiar in the new one. The old one is told of no ruling.
- Any purchase may be ruled on, even a declined one. Each kind of ruling overturns the other, any
  number of times, and a row that repeats the current ruling is ignored.
- Below a ruling come the open purchases whose hindsight it changed, and never one that has a ruling.
- Any report ends the need to agree on its card for good, even if it's withdrawn or its purchase was
  never learned. A `genuine` row doesn't end it.
- A rebuild goes on through the successors' purchases, and a report ends the need to agree on them
  too, whether it came before or after the reissue.
- A number is in use from its first purchase, even one that's later ruled fraud, so a card can't be
  reissued before that, or as itself.
- A `changed` line is for a different decision. A different score alone isn't listed.
- The summary counts the current rulings, and mentions genuine ones only if there are any. It and the
  tally count the `changed` lines, and not the past purchases that are listed under a ruling.
- The tally goes by the rulings and the hindsight at the end of the input. Its sums are exact,
  however large. It lists the largest amount first, across all cards, and ties in order of arrival.
- Averages are shown to the nearest cent.
- Averages and shops fade with each learned purchase, and not with time. A thirteenth shop pushes
  out the weakest.
- An amount is from 0.01 to 9999999999.99, so refunds and zero-amount checks are refused.
- Columns may be in any order. Others are ignored, even if they share a name or are in an older
  encoding that keeps ASCII as it is. A header that names one of the five twice is refused, by name.
- Ids are numbers, so 007 and 7 are the same.
- A malformed row is refused before anything runs. A repeated id, of a purchase or an attempt, a
  ruling with no earlier purchase or attempt, or a reissue of a number that isn't in use or as one
  that ever was, stops the run at that line. A run that stops prints no summary and no tally.
- A file with a malformed row gets no warnings. A run that stops at an event has printed them all.
- A last row that takes several lines and has no line ending gets both warnings.
- A line ends in LF or CR LF, so a CR alone inside a quoted cell doesn't start another.
- Nothing is saved between runs.
