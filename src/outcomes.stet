// What each event has to do to the two systems, in terms of the cards' histories. `Shadow.apply` is
// proved to do just this. None of this file runs.

import ./legacy { Assessment, LegacyCard }
import ./replacement { Entry, Ruling, is_same_record, revisions_between }
import ./shadow { Card, Comparison, Finding, Place, Reissue, Sale, Shadow, Standing, Totals }

// A card is named here by its first number, whichever of its numbers an event gives.
pub spec fn card_of(shadow: Shadow, number: u64) -> u64 { first_of(shadow.first_numbers, number) }

pub spec fn first_of(first_numbers: Map<u64, u64>, number: u64) -> u64 {
  if first_numbers.get(number) is some(first) { first } else { number }
}

pub spec fn is_in_use(shadow: Shadow, number: u64) -> Bool {
  shadow.cards.get(card_of(shadow, number)) is some(pair) and pair.number == number
}

pub spec fn is_closed(shadow: Shadow, number: u64) -> Bool {
  shadow.cards.get(card_of(shadow, number)) is some(pair) and pair.number != number
}

// A card's purchases so far, in the replacement.
pub spec fn history(cards: Map<u64, Card>, card: u64) -> [Entry] {
  if cards.get(card) is some(pair) { pair.replacement.entries } else { [] }
}

pub spec fn has_purchase(shadow: Shadow, id: u64) -> Bool {
  any _, pair in shadow.cards {
    any entry in pair.replacement.entries { entry.id == id }
  }
}

// Whether there's a purchase with this id in the replacement's profile of its card.
pub spec fn is_learned(shadow: Shadow, id: u64) -> Bool {
  place = shadow.places.get(id) else return false
  entry = history(shadow.cards, card_of(shadow, place.card)).get(place.position) else return false
  entry.is_learned()
}

// Every other card is exactly as it was, in both systems.
pub spec fn changes_only(card: u64, before: Shadow, now: Shadow) -> Bool {
  every other: u64 {
    other == card or identical(now.cards.get(other), before.cards.get(other))
  }
}

// Every card, number, purchase and total is exactly as it was, in both systems.
pub spec fn leaves_no_trace(before: Shadow, now: Shadow) -> Bool {
  identical(now.cards, before.cards)
    and identical(now.first_numbers, before.first_numbers)
    and identical(now.places, before.places)
    and now.totals == before.totals
}

// A ruling acts on the purchase with its id, wherever that is and whatever was decided about it,
// even if its number has been closed. Only a repeat of its current ruling is ignored.
pub spec fn acts_on_ruling(
  id: u64,
  ruling: Ruling,
  before: Shadow,
  now: Shadow,
  finding: Finding?,
) -> Bool {
  every card, pair in before.cards {
    every position, entry in pair.replacement.entries {
      if entry.id == id { rules_on(card, position, ruling, before, now, finding) }
    }
  }
}

pub spec fn rules_on(
  card: u64,
  position: Int,
  ruling: Ruling,
  before: Shadow,
  now: Shadow,
  finding: Finding?,
) -> Bool {
  entry = history(before.cards, card).get(position) else return false
  if entry.ruling == ruling { return finding is none and identical(now, before) }
  records_ruling(card, position, ruling, before, now)
    and counts_ruling(ruling, entry.ruling, before.totals, now.totals)
    and finding is some(:rebuilt(rebuild))
    and before.places.get(entry.id) is some(place)
    and rebuild.sale == Sale { id: entry.id, card: place.card, purchase: entry.purchase }
    and rebuild.ruling == ruling
    and rebuild.overturned == entry.ruling
    and rebuild.revisions
      == revisions_between(history(before.cards, card), history(now.cards, card))
}

// That one purchase gets the ruling, and the older system isn't told. Only a report ends the need
// to agree, and nothing brings it back.
spec fn records_ruling(
  card: u64,
  position: Int,
  ruling: Ruling,
  before: Shadow,
  now: Shadow,
) -> Bool {
  earlier = history(before.cards, card)
  entries = history(now.cards, card)
  entries.size == earlier.size
    and (every at, entry in entries {
      is_same_record(entry, earlier[at], new_ruling: if at == position { ruling } else { none })
    })
    and changes_only(card, before, now)
    and identical(now.places, before.places)
    and identical(now.first_numbers, before.first_numbers)
    and now.cards.get(card)?.number == before.cards.get(card)?.number
    and identical(now.cards.get(card)?.legacy, before.cards.get(card)?.legacy)
    and has_report(now, card) == (has_report(before, card) or ruling == :fraud)
}

// The new ruling is counted in place of any that it overturns.
spec fn counts_ruling(ruling: Ruling, overturned: Ruling?, before: Totals, now: Totals) -> Bool {
  now.frauds == before.frauds + one_if(ruling == :fraud) - one_if(overturned == :fraud)
    and now.genuine == before.genuine + one_if(ruling == :genuine) - one_if(overturned == :genuine)
    and now == Totals { ..before, frauds: now.frauds, genuine: now.genuine }
}

// The sale goes at the end of its own card's history, with the replacement's decision.
pub spec fn records_sale(sale: Sale, before: Shadow, now: Shadow) -> Bool {
  card = card_of(before, sale.card)
  earlier = history(before.cards, card)
  entries = history(now.cards, card)
  entries.size == earlier.size + 1
    and earlier.is_prefix_of(entries)
    and entries.last() is some(added)
    and added.id == sale.id
    and added.purchase == sale.purchase
    and added.decision == added.hindsight()
    and added.ruling is none
    and changes_only(card, before, now)
    and has_report(now, card) == has_report(before, card)
    and identical(now.first_numbers, before.first_numbers)
    and is_in_use(now, sale.card)
}

// The sale goes after all the earlier ones, and is remembered as changed just if it's listed so.
pub spec fn records_arrival(sale: Sale, before: Shadow, now: Shadow, finding: Finding?) -> Bool {
  changed_to = if finding is some(:changed(change)) {
    some(change.replacement.decision)
  } else {
    none
  }

  earlier = before.places.values()
  places = now.places.values()
  places.size == earlier.size + 1
    and earlier.is_prefix_of(places)
    and places.last() is some(added)
    and added.card == sale.card
    and added.position == history(before.cards, card_of(before, sale.card)).size
    and added.changed_to == changed_to
}

// The successor has the closed card's profile in each system, its history and its need to agree. No
// other number, card, purchase or total changes.
pub spec fn records_reissue(reissue: Reissue, before: Shadow, now: Shadow) -> Bool {
  card = card_of(before, reissue.closed)
  closed = before.cards.get(card) else return false
  successor = now.cards.get(card_of(now, reissue.successor)) else return false
  identical(successor.legacy, closed.legacy)
    and identical(successor.replacement, closed.replacement)
    and successor.has_report == closed.has_report
    and is_in_use(now, reissue.successor)
    and is_closed(now, reissue.closed)
    and (every number: u64 {
      card_of(now, number)
        == if number == reissue.successor { card } else { card_of(before, number) }
    })
    and changes_only(card, before, now)
    and identical(now.places, before.places)
    and now.totals == before.totals
}

// What the tally is told about the purchase at this place.
pub spec fn stands_as(standing: Standing, place: Place, shadow: Shadow) -> Bool {
  entry = history(shadow.cards, card_of(shadow, place.card)).get(place.position) else return false
  standing.sale == Sale { id: entry.id, card: place.card, purchase: entry.purchase }
    and standing.ruling == entry.ruling
    and standing.changed_to == place.changed_to
    and if entry.ruling is none {
      standing.is_unlearned == (entry.decision == :approved and entry.hindsight() == :declined)
    }
}

// Whether the card has ever had a report. `records_ruling`, `records_sale` and `records_reissue`
// say when that changes.
pub spec fn has_report(shadow: Shadow, card: u64) -> Bool {
  shadow.cards.get(card) is some(pair) and pair.has_report
}

// Both systems gave the latest sale the same score and decision, and were left with the same whole
// profile.
pub spec fn agrees(card: u64, now: Shadow) -> Bool {
  replacement = now.cards[card].replacement
  (last LegacyCard.authorize returned answer and answer == latest_assessment(card, now))
    and (last LegacyCard.profile returned profile and profile == replacement.profile)
}

// This says more than `not agrees`, which would be true if the older system were never asked.
pub spec fn disagrees(card: u64, now: Shadow) -> Bool {
  replacement = now.cards[card].replacement
  (last LegacyCard.authorize returned answer and answer != latest_assessment(card, now))
    or (last LegacyCard.profile returned profile and profile != replacement.profile)
}

// A sale is listed if the two decisions differ, and only then. Each total counts what its name
// says.
pub spec fn lists_and_counts(
  sale: Sale,
  legacy: Assessment,
  before: Shadow,
  now: Shadow,
  finding: Finding?,
) -> Bool {
  replacement = latest_assessment(card_of(before, sale.card), now) else return false
  is_newly_declined = legacy.decision == :approved and replacement.decision == :declined
  is_newly_approved = legacy.decision == :declined and replacement.decision == :approved
  is_listed_rightly = if is_newly_declined or is_newly_approved {
    finding == Finding.changed(Comparison { sale, legacy, replacement })
  } else {
    finding is none
  }

  had_to_agree = not has_report(before, card_of(before, sale.card))
  is_listed_rightly
    and now.totals.purchases == before.totals.purchases + 1
    and now.totals.frauds == before.totals.frauds
    and now.totals.genuine == before.totals.genuine
    and now.totals.required_to_agree == before.totals.required_to_agree + one_if(had_to_agree)
    and now.totals.newly_declined == before.totals.newly_declined + one_if(is_newly_declined)
    and now.totals.newly_approved == before.totals.newly_approved + one_if(is_newly_approved)
}

spec fn latest_assessment(card: u64, shadow: Shadow) -> Assessment? {
  history(shadow.cards, card).last()?.verdict.assessment
}

spec fn one_if(condition: Bool) -> Int {
  if condition { 1 } else { 0 }
}
