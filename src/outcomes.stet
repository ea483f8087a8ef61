// What each event has to do to the two systems, in terms of the cards' histories. `Shadow.apply` is
// proved to do just this. None of this file runs.

import ./legacy { Assessment, Legacy, LegacyCard }
import ./replacement { Entry, Ruling, is_same_record, revisions_between }
import ./shadow {
  BadEvent, Card, Comparison, Event, Finding, Place, Reissue, Sale, Shadow, Standing, Totals,
}

// What an event turns out to be, given those before it. `Shadow.apply` has a claim for each case.
pub spec type Case =
  | refused(BadEvent)
  | purchase(Sale)
  | attempt(Sale)
  | ruling_on_attempt
  | ruling(id: u64, ruling: Ruling)
  | reissue(Reissue)

pub spec fn case_of(event: Event, shadow: Shadow) -> Case {
  match event {
    :purchase(sale) => if has_purchase(shadow, sale.id) or shadow.turned_away.has(sale.id) {
      :refused(:repeated_purchase(sale.id))
    } else if is_closed(shadow, sale.card_number) {
      :attempt(sale)
    } else {
      :purchase(sale)
    }
    :ruling(id, ruling) => if shadow.turned_away.has(id) {
      :ruling_on_attempt
    } else if has_purchase(shadow, id) {
      :ruling(id, ruling)
    } else {
      :refused(:unknown_purchase(id, ruling))
    }
    :reissue(reissue) => if not is_in_use(shadow, reissue.closed) {
      :refused(:reissue_of_unused(reissue.closed))
    } else if is_in_use(shadow, reissue.successor) or is_closed(shadow, reissue.successor) {
      :refused(:reissue_as_used(reissue.successor))
    } else {
      :reissue(reissue)
    }
  }
}

// The first number of the card that has or had this number. A number that's unused gives itself.
pub spec fn first_number_of(shadow: Shadow, number: u64) -> u64 {
  first_number_in(shadow.first_numbers, number)
}

// This and `history` take a single map only for the prover. Shadow's own claims use them, and take
// much longer to prove if they're given the whole Shadow.
pub spec fn first_number_in(first_numbers: Map<u64, u64>, number: u64) -> u64 {
  if first_numbers.get(number) is some(first_number) { first_number } else { number }
}

spec fn is_in_use(shadow: Shadow, number: u64) -> Bool {
  shadow.cards.get(first_number_of(shadow, number)) is some(card) and card.number_in_use == number
}

pub spec fn is_closed(shadow: Shadow, number: u64) -> Bool {
  shadow.cards.get(first_number_of(shadow, number)) is some(card) and card.number_in_use != number
}

// A card's purchases so far, in the replacement.
pub spec fn history(cards: Map<u64, Card>, first_number: u64) -> [Entry] {
  if cards.get(first_number) is some(card) { card.replacement.entries } else { [] }
}

spec fn has_purchase(shadow: Shadow, id: u64) -> Bool {
  any _, card in shadow.cards {
    any entry in card.replacement.entries { entry.id == id }
  }
}

// Whether there's a purchase with this id in the replacement's profile of its card.
pub spec fn is_learned(shadow: Shadow, id: u64) -> Bool {
  place = shadow.places.get(id) else return false
  entry = history(shadow.cards, first_number_of(shadow, place.card_number)).get(place.position)
    else return false
  entry.is_learned()
}

// Every other card is exactly as it was, in both systems.
spec fn changes_only(first_number: u64, before: Shadow, now: Shadow) -> Bool {
  every other: u64 {
    other == first_number or identical(now.cards.get(other), before.cards.get(other))
  }
}

// Neither system is asked for a score.
pub spec fn scores_nothing() -> Bool {
  LegacyCard.authorize never called and Legacy.score never called
}

// The attempt is listed, and takes its id. Every card, number, purchase and total is exactly as it
// was, in both systems.
pub spec fn turns_away(sale: Sale, before: Shadow, now: Shadow, finding: Finding?) -> Bool {
  finding == Finding.turned_away(sale)
    and (every id: u64 {
      now.turned_away.has(id) == (before.turned_away.has(id) or id == sale.id)
    })
    and identical(now.cards, before.cards)
    and identical(now.first_numbers, before.first_numbers)
    and identical(now.places, before.places)
    and now.totals == before.totals
}

// A ruling acts on the purchase with its id, wherever that is and whatever was decided about it,
// even if its number has been closed. Only a repeat of its current ruling is ignored.
pub spec fn acts_on_ruling(
  id: u64,
  ruling: Ruling,
  before: Shadow,
  now: Shadow,
  finding: Finding?,
) -> Bool {
  every first_number, card in before.cards {
    every position, entry in card.replacement.entries {
      if entry.id == id {
        rules_on(first_number, position, ruling, before, now, finding)
      }
    }
  }
}

pub spec fn rules_on(
  first_number: u64,
  position: Int,
  ruling: Ruling,
  before: Shadow,
  now: Shadow,
  finding: Finding?,
) -> Bool {
  entry = history(before.cards, first_number).get(position) else return false
  if entry.ruling == ruling { return finding is none and identical(now, before) }
  records_ruling(first_number, position, ruling, before, now)
    and counts_ruling(ruling, entry.ruling, before.totals, now.totals)
    and finding is some(:ruled(new_ruling))
    and before.places.get(entry.id) is some(place)
    and new_ruling.sale
      == Sale { id: entry.id, card_number: place.card_number, purchase: entry.purchase }
    and new_ruling.ruling == ruling
    and new_ruling.overturned == entry.ruling
    and new_ruling.revisions
      == revisions_between(history(before.cards, first_number), history(now.cards, first_number))
}

// That one purchase gets the ruling, and the older system isn't told. Only a report ends the need
// to agree, and nothing brings it back.
spec fn records_ruling(
  first_number: u64,
  position: Int,
  ruling: Ruling,
  before: Shadow,
  now: Shadow,
) -> Bool {
  earlier = history(before.cards, first_number)
  entries = history(now.cards, first_number)
  entries.size == earlier.size
    and (every at, entry in entries {
      is_same_record(entry, earlier[at], new_ruling: if at == position { ruling } else { none })
    })
    and changes_only(first_number, before, now)
    and identical(now.places, before.places)
    and identical(now.first_numbers, before.first_numbers)
    and now.cards.get(first_number)?.number_in_use == before.cards.get(first_number)?.number_in_use
    and identical(now.cards.get(first_number)?.legacy, before.cards.get(first_number)?.legacy)
    and has_report(now, first_number) == (has_report(before, first_number) or ruling == :fraud)
}

// The new ruling is counted in place of any that it overturns.
spec fn counts_ruling(ruling: Ruling, overturned: Ruling?, before: Totals, now: Totals) -> Bool {
  now.frauds == before.frauds + one_if(ruling == :fraud) - one_if(overturned == :fraud)
    and now.genuine == before.genuine + one_if(ruling == :genuine) - one_if(overturned == :genuine)
    and now == Totals { ..before, frauds: now.frauds, genuine: now.genuine }
}

// The sale goes at the end of its own card's history, with the replacement's decision.
pub spec fn records_sale(sale: Sale, before: Shadow, now: Shadow) -> Bool {
  first_number = first_number_of(before, sale.card_number)
  earlier = history(before.cards, first_number)
  entries = history(now.cards, first_number)
  entries.size == earlier.size + 1
    and earlier.is_prefix_of(entries)
    and entries.last() is some(added)
    and added.id == sale.id
    and added.purchase == sale.purchase
    and added.decision == added.hindsight()
    and added.ruling is none
    and changes_only(first_number, before, now)
    and has_report(now, first_number) == has_report(before, first_number)
    and identical(now.first_numbers, before.first_numbers)
    and is_in_use(now, sale.card_number)
}

// The run goes on only if the card has had a report or the two systems agree, and the sale is then
// listed and counted by their two decisions.
pub spec fn goes_on_rightly(sale: Sale, before: Shadow, now: Shadow, finding: Finding?) -> Bool {
  first_number = first_number_of(before, sale.card_number)
  (has_report(before, first_number) or agrees(first_number, now))
    and (last LegacyCard.authorize returned legacy
      and lists_and_counts(sale, legacy, before, now, finding))
    and records_arrival(sale, before, now, finding)
}

// The run stops only if the card has had no report, and the two systems differ.
pub spec fn stops_rightly(sale: Sale, before: Shadow, now: Shadow) -> Bool {
  first_number = first_number_of(before, sale.card_number)
  not has_report(before, first_number) and disagrees(first_number, now)
}

// The sale goes after all the earlier ones, and is remembered as changed just if it's listed so.
spec fn records_arrival(sale: Sale, before: Shadow, now: Shadow, finding: Finding?) -> Bool {
  changed_to = if finding is some(:changed(change)) {
    some(change.replacement.decision)
  } else {
    none
  }

  earlier = before.places.values()
  places = now.places.values()
  places.size == earlier.size + 1
    and earlier.is_prefix_of(places)
    and places.last() is some(added)
    and added.card_number == sale.card_number
    and added.position == history(before.cards, first_number_of(before, sale.card_number)).size
    and added.changed_to == changed_to
}

// The successor has the closed card's profile in each system, its history and its need to agree. No
// other number, card, purchase or total changes.
pub spec fn records_reissue(reissue: Reissue, before: Shadow, now: Shadow) -> Bool {
  first_number = first_number_of(before, reissue.closed)
  closed = before.cards.get(first_number) else return false
  successor = now.cards.get(first_number_of(now, reissue.successor)) else return false
  identical(successor.legacy, closed.legacy)
    and identical(successor.replacement, closed.replacement)
    and successor.has_report == closed.has_report
    and is_in_use(now, reissue.successor)
    and is_closed(now, reissue.closed)
    and (every number: u64 {
      first_number_of(now, number)
        == if number == reissue.successor { first_number } else { first_number_of(before, number) }
    })
    and changes_only(first_number, before, now)
    and identical(now.places, before.places)
    and now.totals == before.totals
}

// What the tally is told about the purchase at this place.
pub spec fn stands_as(standing: Standing, place: Place, shadow: Shadow) -> Bool {
  entry = history(shadow.cards, first_number_of(shadow, place.card_number)).get(place.position)
    else return false
  standing.sale == Sale { id: entry.id, card_number: place.card_number, purchase: entry.purchase }
    and standing.ruling == entry.ruling
    and standing.changed_to == place.changed_to
    and if entry.ruling is none {
      standing.is_unlearned == (entry.decision == :approved and entry.hindsight() == :declined)
    }
}

// Whether the card has ever had a report. `records_ruling`, `records_sale` and `records_reissue`
// say when that changes.
spec fn has_report(shadow: Shadow, first_number: u64) -> Bool {
  shadow.cards.get(first_number) is some(card) and card.has_report
}

// Both systems gave the latest sale the same score and decision, and were left with the same whole
// profile.
spec fn agrees(first_number: u64, now: Shadow) -> Bool {
  replacement = now.cards[first_number].replacement
  (last LegacyCard.authorize returned answer and answer == latest_assessment(first_number, now))
    and (last LegacyCard.profile returned profile and profile == replacement.profile)
}

// This says more than `not agrees`, which would be true if the older system were never asked.
spec fn disagrees(first_number: u64, now: Shadow) -> Bool {
  replacement = now.cards[first_number].replacement
  (last LegacyCard.authorize returned answer and answer != latest_assessment(first_number, now))
    or (last LegacyCard.profile returned profile and profile != replacement.profile)
}

// A sale is listed if the two decisions differ, and only then. Each total counts what its name
// says.
spec fn lists_and_counts(
  sale: Sale,
  legacy: Assessment,
  before: Shadow,
  now: Shadow,
  finding: Finding?,
) -> Bool {
  replacement = latest_assessment(first_number_of(before, sale.card_number), now) else return false
  is_newly_declined = legacy.decision == :approved and replacement.decision == :declined
  is_newly_approved = legacy.decision == :declined and replacement.decision == :approved
  is_listed_rightly = if is_newly_declined or is_newly_approved {
    finding == Finding.changed(Comparison { sale, legacy, replacement })
  } else {
    finding is none
  }

  had_to_agree = not has_report(before, first_number_of(before, sale.card_number))
  is_listed_rightly
    and now.totals.purchases == before.totals.purchases + 1
    and now.totals.frauds == before.totals.frauds
    and now.totals.genuine == before.totals.genuine
    and now.totals.required_to_agree == before.totals.required_to_agree + one_if(had_to_agree)
    and now.totals.newly_declined == before.totals.newly_declined + one_if(is_newly_declined)
    and now.totals.newly_approved == before.totals.newly_approved + one_if(is_newly_approved)
}

spec fn latest_assessment(first_number: u64, shadow: Shadow) -> Assessment? {
  history(shadow.cards, first_number).last()?.verdict.assessment
}

spec fn one_if(condition: Bool) -> Int {
  if condition { 1 } else { 0 }
}
