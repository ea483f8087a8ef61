# Notes

## Rules that must always hold
README.md explains the terms. A *card* here is the same one under all of its numbers, and an attempt
on a closed number doesn't count as a purchase.

1. A card's new profile depends only on its purchases, the decisions made at the time and the
   current rulings, however late or often those changed. A purchase now ruled fraud leaves no trace,
   even if it was once ruled genuine: the profile is exactly one that never saw it, and that had the
   same other purchases declined and confirmed as genuine.
2. A declined purchase never makes a shop familiar, not even in a rebuild or once it's ruled
   genuine.
3. Each purchase is scored before it can affect the profile, so it never vouches for itself.
4. Until a card's first fraud report, the old and new systems give it the same scores, decisions and
   profile. If they don't, the run stops and says so. Any report ends that need for good, under all
   of the card's numbers, even if it's withdrawn or its purchase was never learned. Nothing else
   does.
5. After that, every decision on which the two systems differ is listed, and no other. A different
   score alone isn't listed.
6. What happens on one card never changes another card's profile.
7. A genuine purchase that the new system approved is never unlearned. It's learned in its original
   place, whatever a rebuild would score it.
8. The tally counts each changed decision exactly once, and lists every open purchase that is
   changed or unlearned, and no other.
9. A successor starts, in each system, with exactly the profile of the card that was closed. A
   ruling on a purchase made before that reaches the successor, and a rebuild goes on through its
   purchases.
10. A closed number is never used again, for a purchase or for another card. An attempt on one,
    ruled on or not, changes no profile, decision or total.
11. A file that's accepted gets a warning for just those rows that take several lines or lack a line
    ending. A last row that does both gets both warnings.
12. The names of ignored columns never change an answer, even if they're repeated or are in an older
    encoding that keeps ASCII as it is.

## Other rules
- Each system learns by its own decisions, so a purchase that only the old one declined makes its
  shop familiar in the new one.
- Any purchase may be ruled on, even a declined one, and each kind of ruling overturns the other any
  number of times.
- A number is in use from its first purchase, even one that's later ruled fraud. A card can't be
  reissued as itself.
- The summary counts the current rulings, and mentions genuine ones only if there are any. It and
  the tally count the `changed` lines, and not the past purchases that are listed under a ruling.
- The tally goes by the hindsight at the end of the input, and has one list for all the cards.
- Averages are shown to the nearest cent.
- Averages and shops fade with each learned purchase, and not with time. A thirteenth shop pushes
  out the weakest.
- Columns may be in any order. A header that names one of the five twice is refused, by name.
- Ids are numbers, so 007 and 7 are the same.
- A file with a malformed row gets no warnings. A run that stops at an event has printed them all.
- A line ends in LF or CR LF, so a CR alone inside a quoted cell doesn't start another.
