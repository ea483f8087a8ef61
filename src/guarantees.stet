// The rules about the replacement's half of any card, whatever purchases and rulings it has had.
// This file is all proof, and none of it runs.

import ./legacy { Decision }
import ./profile { Profile, Purchase }
import ./replacement { Entry, ReplacementCard, is_scored_in_order, replay }

pub data Lesson { purchase: Purchase, is_genuine: Bool }

// The profile of a new card that's shown only these purchases, and has never had a report. It takes
// the genuine ones on trust, and learns any other if it approves it.
pub spec fn shown_only(lessons: [Lesson], decide: fn(Profile, Purchase) -> Decision) -> Profile {
  last = lessons.last() else return Profile {}
  before = shown_only(lessons[..lessons.size - 1], decide)
  is_accepted = last.is_genuine or decide(before, last.purchase) == :approved
  if is_accepted { before.with_purchase(last.purchase) } else { before }
}

// A proof can't see into C, so these rules are about any function that gives the answers that the C
// module gave. There is one, as long as it always answers the same question in the same way.
pub spec fn is_scored_by(entries: [Entry], decide: fn(Profile, Purchase) -> Decision) -> Bool {
  every entry in entries {
    entry.hindsight() == decide(entry.verdict.profile, entry.verdict.purchase)
  }
}

// The purchases that were approved at the time and aren't now ruled fraud. This reads nothing
// that a rebuild works out.
pub spec fn approved_and_not_fraud(entries: [Entry]) -> [Lesson] {
  last = entries.last() else return []
  before = approved_and_not_fraud(entries[..entries.size - 1])
  if last.decision == :declined or last.ruling == :fraud { return before }
  before + [Lesson { purchase: last.purchase, is_genuine: last.ruling == :genuine }]
}

// So it makes no difference when the rulings came, or what they overturned.
pub proof fn profile_depends_only_on_current_rulings(
  card: ReplacementCard,
  decide: fn(Profile, Purchase) -> Decision,
) {
  require is_scored_by(card.entries, decide)
  claim card.profile == shown_only(approved_and_not_fraud(card.entries), decide)

  replay_depends_only_on_current_rulings(card.entries, decide)
}

// Every purchase that isn't now ruled fraud, even a declined one, unless its decline has turned out
// to be wrong: it's genuine, or it would be approved now. A new card would learn such a purchase,
// but a decline is final.
pub spec fn all_but_fraud_and_wrong_declines(entries: [Entry]) -> [Lesson] {
  last = entries.last() else return []
  before = all_but_fraud_and_wrong_declines(entries[..entries.size - 1])
  is_genuine = last.ruling == :genuine
  is_wrongly_declined = last.decision == :declined and (is_genuine or last.hindsight() == :approved)
  if last.ruling == :fraud or is_wrongly_declined { return before }
  before + [Lesson { purchase: last.purchase, is_genuine }]
}

// The rule above hides every declined purchase from the new card. This one shows it those that were
// rightly declined, and it has to decline them by itself. So if no decline was wrong, the profile
// is exactly that of the same history with only the fraud taken out, which is what SPEC.md asks
// for.
pub proof fn profile_never_saw_the_fraud(
  card: ReplacementCard,
  decide: fn(Profile, Purchase) -> Decision,
) {
  require is_scored_by(card.entries, decide)
  claim card.profile == shown_only(all_but_fraud_and_wrong_declines(card.entries), decide)

  replay_never_saw_the_fraud(card.entries, decide)
}

// A card's profile is the replay of all its entries. This holds whatever the C module answers.
pub proof fn approved_genuine_purchase_is_learned_in_place(card: ReplacementCard, position: Size) {
  require position < card.entries.size
  require card.entries[position].decision == :approved and card.entries[position].ruling == :genuine
  claim replay(card.entries[..position + 1])
    == replay(card.entries[..position]).with_purchase(card.entries[position].purchase)
}

pub proof fn only_approved_purchases_make_a_shop_familiar(card: ReplacementCard, shop: u64) {
  require card.profile.is_familiar(shop)
  claim any entry in card.entries {
    entry.purchase.shop == shop and entry.decision == :approved and entry.ruling != :fraud
  }

  familiar_shop_was_learned(card.entries, shop)
}

// However often a shop has been tried, it gets its full points until a purchase there is approved,
// and again once those have all been reported. The numbers are written out, so that they don't
// follow a change to the code's constants.
pub proof fn declines_and_fraud_earn_a_shop_nothing(card: ReplacementCard, position: Size) {
  require position < card.entries.size
  require card.entries[..position].count(earlier => earlier.is_learned()) >= 5
  require every earlier in card.entries[..position] {
    earlier.purchase.shop != card.entries[position].purchase.shop
      or earlier.decision == :declined
      or earlier.ruling == :fraud
  }

  claim card.entries[position].verdict.assessment.score >= 300

  samples_count_what_was_learned(card.entries[..position])
  familiar_shop_was_learned(card.entries[..position], card.entries[position].purchase.shop)
}

// The rest are the inductions behind those rules, and are here only for the prover.

proof fn replay_depends_only_on_current_rulings(
  entries: [Entry],
  decide: fn(Profile, Purchase) -> Decision,
) {
  require is_scored_in_order(entries) and is_scored_by(entries, decide)
  claim replay(entries) == shown_only(approved_and_not_fraud(entries), decide)

  if not entries.is_empty() {
    replay_depends_only_on_current_rulings(entries[..entries.size - 1], decide)
  }
}

proof fn replay_never_saw_the_fraud(entries: [Entry], decide: fn(Profile, Purchase) -> Decision) {
  require is_scored_in_order(entries) and is_scored_by(entries, decide)
  claim replay(entries) == shown_only(all_but_fraud_and_wrong_declines(entries), decide)

  if not entries.is_empty() {
    replay_never_saw_the_fraud(entries[..entries.size - 1], decide)
  }
}

proof fn familiar_shop_was_learned(entries: [Entry], shop: u64) {
  claim if replay(entries).is_familiar(shop) {
    any entry in entries { entry.purchase.shop == shop and entry.is_learned() }
  }

  if not entries.is_empty() { familiar_shop_was_learned(entries[..entries.size - 1], shop) }
}

proof fn samples_count_what_was_learned(entries: [Entry]) {
  claim replay(entries).samples == min(entries.count(entry => entry.is_learned()), 8)

  if not entries.is_empty() { samples_count_what_was_learned(entries[..entries.size - 1]) }
}
