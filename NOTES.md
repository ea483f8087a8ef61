# Notes

## Open questions
- **What if a purchase was declined only because of the fraud?** Two of SPEC.md's rules then pull
  apart. A profile that never saw the fraud would have approved that purchase and learned its shop,
  but a declined purchase must never make a shop familiar. We keep the safer rule: a decline is
  final. The rebuilt profile equals one that never saw the fraud and had the same purchases
  declined. The command lists each such purchase. Later purchases are scored without it too, so one
  can be unlearned, and listed as "would have been declined", although a run with no fraud approves
  it. The alternative is to learn whatever a rebuild approves, which always matches that run.
- **What if a purchase was approved only because of the fraud?** We take "never saw it" literally. A
  rebuild scores the later purchases again, and leaves out those that it would have declined, even
  though nobody has reported them. The command lists these too. The alternative is to keep every
  decision as it was made, and take out only the reported purchase.
- **Should a report put a card back in its warm-up?** A card with fewer than five learned purchases
  scores 0, and a profile that never saw the fraud may have fewer. So a report can let the thief's
  next purchase through, at any amount, where the old system declines it. That's listed as changed.
  The alternative is to score or hold such a card's purchases, which changes the scoring.
- **Whose decline counts, once the two systems differ?** Each learns by its own decisions, so a
  purchase that only the old system declined makes its shop familiar in the new one. The alternative
  is for the new one to learn only what both approve.

## Rules that must always hold
1. Once a purchase is confirmed as fraud, the card's new profile is exactly one that never saw it,
   however late the report comes. Where this conflicts with rule 2, rule 2 wins (see above).
2. A declined purchase never makes a shop familiar, not even in a rebuild.
3. Each purchase is scored before it can affect the profile, so it never vouches for itself.
4. Until a card has a fraud report, the old and new systems give it the same scores, decisions and
   profile. If they don't, the run stops and says so.
5. After that, every decision on which the two systems differ is listed, and no other.
6. What happens on one card never changes another card's profile.

## Other rules
- A `changed` line is for a different decision. A different score alone isn't listed.
- The summary counts the `changed` lines, and not the past purchases that are listed under a report.
- Any report ends the need to agree on its card, even a report of a purchase that was never learned.
- Averages are shown to the nearest cent.
- Averages and shops fade with each learned purchase, and not with time. A thirteenth shop pushes
  out the weakest.
- A declined purchase may be reported. A second report of a purchase is ignored, and a report can't
  be withdrawn.
- An amount is from 0.01 to 9999999999.99, so refunds and zero-amount checks are refused.
- Columns may be in any order, and others are ignored. Ids are numbers, so 007 and 7 are the same.
- A malformed row is refused before anything runs. A repeated purchase id, or a report with no
  earlier purchase, stops the run at that line, with no summary.
- Nothing is saved between runs.
