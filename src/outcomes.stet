// What each event has to do to the two systems, in terms of the cards' histories. `Shadow.apply` is
// proved to do just this. None of this file runs.

import ./card { Entry, is_same_record, revisions_between }
import ./shadow { Finding, Pair, Sale, Shadow, Totals }

// A card's purchases so far, in the replacement.
pub spec fn history(cards: Map<u64, Pair>, card: u64) -> [Entry] {
  if cards.get(card) is some(pair) { pair.replacement.entries } else { [] }
}

pub spec fn has_purchase(shadow: Shadow, id: u64) -> Bool {
  any _, pair in shadow.cards {
    any entry in pair.replacement.entries { entry.id == id }
  }
}

// Every other card is exactly as it was, in both systems.
pub spec fn changes_only(card: u64, before: Shadow, now: Shadow) -> Bool {
  every other: u64 {
    other == card or identical(now.cards.get(other), before.cards.get(other))
  }
}

// A report acts on the purchase with its id, wherever that is and whatever was decided about it.
// Only a second report of it is ignored.
pub spec fn acts_on_report(id: u64, before: Shadow, now: Shadow, finding: Finding?) -> Bool {
  every card, pair in before.cards {
    every position, entry in pair.replacement.entries {
      if entry.id == id {
        if entry.is_fraud {
          finding is none and identical(now, before)
        } else {
          marks_as_fraud(card, position, before, now)
            and finding is some(:rebuilt(rebuild))
            and rebuild.fraud == Sale { id, card, purchase: entry.purchase }
            and rebuild.revisions
              == revisions_between(history(before.cards, card), history(now.cards, card))
        }
      }
    }
  }
}

// That one purchase is marked and counted, and the older system isn't told.
spec fn marks_as_fraud(card: u64, position: Int, before: Shadow, now: Shadow) -> Bool {
  earlier = history(before.cards, card)
  entries = history(now.cards, card)
  entries.size == earlier.size
    and (every at, entry in entries {
      is_same_record(entry, earlier[at], is_reported: at == position)
    })
    and changes_only(card, before, now)
    and identical(now.cards.get(card)?.legacy, before.cards.get(card)?.legacy)
    and now.totals.frauds == before.totals.frauds + 1
    and now.totals == Totals { ..before.totals, frauds: now.totals.frauds }
}
