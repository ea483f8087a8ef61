# Notes

## Open questions
- **What if a purchase was declined only because of the fraud?** Two of SPEC.md's rules then pull
  apart. A profile that never saw the fraud would have approved that purchase and learned its shop,
  but a declined purchase must never make a shop familiar. We keep the safer rule: a decline is
  final. The rebuilt profile equals one that never saw the fraud and had the same purchases
  declined. The command lists each such purchase.
- **What if a purchase was approved only because of the fraud?** We take "never saw it" literally. A
  rebuild scores the later purchases again, and leaves out those that it would have declined, even
  though nobody has reported them. The command lists these too.

## Rules that must always hold
1. Once a purchase is confirmed as fraud, the card's new profile is exactly one that never saw it,
   however late the report comes.
2. A declined purchase never makes a shop familiar, not even in a rebuild.
3. Each purchase is scored before it can affect the profile, so it never vouches for itself.
4. Until a card has a fraud report, the old and new systems give it the same scores, decisions and
   profile. If they don't, the run stops and says so.
5. After that, every decision on which the two systems differ is listed, and no other.
6. What happens on one card never changes another card's profile.

## Other rules
- Each system learns by its own decisions. After a report, one may learn a purchase that the other
  declined.
- A `changed` line is for a different decision. A different score alone isn't listed.
- A card's first five learned purchases score 0. If reports leave it with fewer, that applies again.
- Averages and shops fade with each learned purchase, and not with time. A thirteenth shop pushes
  out the weakest.
- A declined purchase may be reported. A second report of a purchase is ignored, and a report can't
  be withdrawn.
- An amount is from 0.01 to 9999999999.99, so refunds and zero-amount checks are refused.
- A malformed row is refused before anything runs. A repeated purchase id, or a report with no
  earlier purchase, stops the run at that line, with no summary.
- Nothing is saved between runs.
