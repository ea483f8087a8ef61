// Runs the older C module and its replacement side by side, on the same events.
//
// A reissue gives a card a new number, so one card can have had several. The latest is in use, and
// the others are closed. An event may give any of them, but the card is always kept under its
// first.

import ./legacy { Assessment, Decision, Legacy, LegacyCard }
import ./outcomes {
  acts_on_ruling, case_of, first_number_in, first_number_of, goes_on_rightly, history, is_closed,
  is_learned, records_reissue, records_sale, rules_on, scores_nothing, stands_as, stops_rightly,
  turns_away,
}
import ./profile { Purchase }
import ./replacement { ReplacementCard, Revision, Ruling }

// `card_number` is the number that the purchase was made on.
pub data Sale { id: u64, card_number: u64, purchase: Purchase }

pub data Reissue { closed: u64, successor: u64 }
pub type Event = purchase(Sale) | ruling(id: u64, ruling: Ruling) | reissue(Reissue)

// What each system made of one purchase.
pub data Comparison { sale: Sale, legacy: Assessment, replacement: Assessment }

// A ruling that isn't a repeat, and any open purchases for which it changed the hindsight.
pub data NewRuling { sale: Sale, ruling: Ruling, overturned: Ruling?, revisions: List<Revision> }

pub type Finding = changed(Comparison) | ruled(NewRuling) | reissued(Reissue) | turned_away(Sale)

// How a purchase stands, by the rulings so far.
pub data Standing {
  sale: Sale,
  ruling: Ruling?,
  changed_to: Decision?,  // The replacement's decision, if the older system made the other one.
  is_unlearned: Bool,     // The replacement approved it, but has since left it out of the profile.
}

pub type BadEvent =
  | repeated_purchase(id: u64)
  | unknown_purchase(id: u64, ruling: Ruling)
  | reissue_of_unused(number: u64)
  | reissue_as_used(number: u64)

// The two systems differed on a card that has had no report, so one of them has a bug.
pub type Disagreement = on_score(Comparison) | on_profile(Sale)

pub data Totals {
  purchases: Int = 0,
  frauds: Int = 0,  // This and the next count the current rulings.
  genuine: Int = 0,
  required_to_agree: Int = 0,
  newly_declined: Int = 0,
  newly_approved: Int = 0,
}

// One card, in both systems. A reissue changes only its number, so a late ruling still reaches it.
pub type Card {
  pub readonly number_in_use: u64,
  pub readonly legacy: LegacyCard,
  pub readonly replacement: ReplacementCard,
  pub readonly has_report: Bool = false,  // It stays true if the reports are withdrawn.
}
  claim @has_report or every entry in @replacement.entries { entry.ruling != :fraud }

// A number is in use from its first purchase, or the reissue that gives it to a card, until it's
// closed.
type NumberStatus = never_used | in_use | closed

// The number that a purchase was made on, and its position among all of that card's purchases.
pub data Place { card_number: u64, position: Size, changed_to: Decision? = none }

pub type Shadow {
  pub readonly cards: Map<u64, Card> = Map(),         // By the card's first number.
  pub readonly first_numbers: Map<u64, u64> = Map(),  // By each successor, even a closed one.
  pub readonly totals: Totals = Totals {},
  pub readonly places: Map<u64, Place> = Map(),  // By the purchase's id, in order of arrival.
  pub readonly turned_away: Set<u64> = Set(),    // The ids of the attempts on closed numbers.
}
  // A successor belongs to a card that exists, and is no card's first number. Each card is found by
  // the number that it has in use, so no two cards share one.
  claim every successor, first_number in @first_numbers {
    @cards.has(first_number) and not @cards.has(successor)
  }
  claim every first_number, card in @cards {
    first_number_in(@first_numbers, card.number_in_use) == first_number
  }

  // `places` finds every purchase and nothing else, so no two purchases share an id.
  claim every id, place in @places {
    history(@cards, first_number_in(@first_numbers, place.card_number)).get(place.position)
        is some(entry)
      and entry.id == id
  }
  claim every first_number, card in @cards {
    every position, entry in card.replacement.entries {
      @places.get(entry.id) is some(place)
        and first_number_in(@first_numbers, place.card_number) == first_number
        and place.position == position
    }
  }

  // Nor does a purchase share one with an attempt that was turned away.
  claim every id in @turned_away { not @places.has(id) }

  // The summary and the tally count the same changed decisions.
  claim @totals.newly_declined == @places.values().count(place => place.changed_to == :declined)
  claim @totals.newly_approved == @places.values().count(place => place.changed_to == :approved)

  // A closed number stays closed, and never passes to another card.
  claim every method {
    every number: u64 {
      if is_closed(old self, number) {
        is_closed(self, number)
          and first_number_of(self, number) == first_number_of(old self, number)
      }
    }
  }

pub fn Shadow.new() -> Shadow {
  claim result.cards.is_empty() and result.turned_away.is_empty() and result.totals == Totals {}

  Shadow {}
}

// Returns what there is to tell about the event, if anything.
pub fn Shadow.apply(edit self, event: Event) -> Finding? {
  spec case = case_of(event, old self)

  claim if case is :refused(reason) {
    fails BadEvent(given) and given == reason and identical(self, old self) and scores_nothing()
  }

  // A purchase is recorded even if the two systems then disagree.
  claim if case is :purchase(sale) {
    records_sale(sale, old self, self)
      and if succeeds {
        goes_on_rightly(sale, old self, self, result)
      } else {
        fails Disagreement(_) and stops_rightly(sale, old self, self)
      }
  }

  // The older system keeps one profile for each card. It's shown each purchase once, on its own
  // card, and it's that card's final profile that's compared.
  claim LegacyCard.authorize.calls.size <= 1
  claim before LegacyCard.open() {
    event is :purchase(sale) and not (old @cards).has(first_number_of(old self, sale.card_number))
  }

  claim before LegacyCard.authorize(handle, purchase) {
    event is :purchase(sale)
      and purchase == sale.purchase
      and if (old @cards).get(first_number_of(old self, sale.card_number)) is some(card) {
        identical(handle, card.legacy)
      }
  }

  claim before LegacyCard.profile(_) { LegacyCard.authorize called }
  claim every LegacyCard.profile(handle) returned _ {
    event is :purchase(sale)
      and identical(handle, @cards[first_number_of(old self, sale.card_number)].legacy)
  }

  // Whoever still holds a closed number can't spend on it, sway a profile or stop the run.
  claim if case is :attempt(sale) {
    succeeds and turns_away(sale, old self, self, result) and scores_nothing()
  } else {
    identical(@turned_away, old @turned_away)
  }

  claim if case is :ruling_on_attempt {
    succeeds and result is none and identical(self, old self) and scores_nothing()
  }

  // A ruling that neither learns nor unlearns its own purchase has nothing scored again.
  claim if case is :ruling(id, ruling) {
    succeeds
      and acts_on_ruling(id, ruling, old self, self, result)
      and if is_learned(self, id) == is_learned(old self, id) { scores_nothing() }
  }

  claim if case is :reissue(reissue) {
    succeeds and result == Finding.reissued(reissue) and records_reissue(reissue, old self, self)
  }

  // Whatever the event, no purchase that has been made is moved to another cardholder's card.
  claim every _, place in old @places {
    first_number_of(self, place.card_number) == first_number_of(old self, place.card_number)
  }

  match event {
    :purchase(sale) => @receive(sale)
    :ruling(id, ruling) => @rule(id, ruling)
    :reissue(reissue) => @reissue(reissue)
  }
}

// Every purchase, in order of arrival.
pub fn Shadow.standings(self) -> List<Standing> {
  claim result.size == @places.size
  claim every at, place in @places.values() { stands_as(result[at], place, self) }
  claim result.count(standing => standing.changed_to == :declined) == @totals.newly_declined
  claim result.count(standing => standing.changed_to == :approved) == @totals.newly_approved

  @places.map((_, place) => @standing_at(place))
}

fn Shadow.standing_at(self, place: Place) -> Standing {
  entry = @cards[@find_first_number(place.card_number)].replacement.entries[place.position]
  Standing {
    sale: Sale { id: entry.id, card_number: place.card_number, purchase: entry.purchase },
    ruling: entry.ruling,
    changed_to: place.changed_to,
    is_unlearned: entry.decision == :approved and not entry.is_learned(),
  }
}

// A purchase row is an attempt if its number is closed, and is otherwise a purchase. Either one
// takes its id for good.
fn Shadow.receive(edit self, sale: Sale) -> Finding? {
  if @places.has(sale.id) or @turned_away.has(sale.id) { fail BadEvent.repeated_purchase(sale.id) }

  match @status_of(sale.card_number) {
    :never_used | :in_use => @authorize(sale)
    :closed => {
      @turned_away.add(sale.id)
      :turned_away(sale)
    }
  }
}

// Shows a purchase to both systems, on a new card if its number has never been used. Returns none
// if they make the same decision.
fn Shadow.authorize(edit self, sale: Sale) -> Finding? {
  proved require not @places.has(sale.id) and not @turned_away.has(sale.id)
  proved require not is_closed(self, sale.card_number)

  // This is here only for the prover, as a step towards what `apply` claims of a purchase.
  claim records_sale(sale, old self, self)

  number = sale.card_number
  edit card = @cards.get_or_insert_by(@find_first_number(number), () => Card.open(number))
  @places[sale.id] = Place { card_number: number, position: card.replacement.entries.size }
  comparison = card.authorize(sale)
  @totals.purchases += 1

  if not card.has_report {
    card.check_agreement(comparison)
    @totals.required_to_agree += 1
  }

  decision = comparison.replacement.decision
  if decision == comparison.legacy.decision { return none }
  @places[sale.id].changed_to = decision
  @totals.count_change(decision)
  :changed(comparison)
}

// The older module has no way to use a ruling, so only the replacement is told. Returns none if the
// purchase has this ruling already, or was turned away.
fn Shadow.rule(edit self, id: u64, ruling: Ruling) -> Finding? {
  // This is here only for the prover, as a step towards what `apply` claims of a ruling.
  claim if (old @places).get(id) is some(place) {
    first_number = first_number_of(old self, place.card_number)
    succeeds and rules_on(first_number, place.position, ruling, old self, self, result)
  }

  if @turned_away.has(id) { return none }

  place = @places.get(id) else fail BadEvent.unknown_purchase(id, ruling)
  edit card =
    @cards.get(@find_first_number(place.card_number)) else panic("every purchase's card is kept")
  entry = card.replacement.entries[place.position]
  if entry.ruling == ruling { return none }

  if ruling == :fraud { card.has_report = true }
  if entry.ruling is some(overturned) { @totals.count_ruling(overturned, -1) }
  @totals.count_ruling(ruling, 1)
  :ruled(NewRuling {
    sale: Sale { id, card_number: place.card_number, purchase: entry.purchase },
    ruling,
    overturned: entry.ruling,
    revisions: card.replacement.rule(place.position, ruling),
  })
}

fn Shadow.reissue(edit self, reissue: Reissue) -> Finding {
  Reissue { closed, successor } = reissue
  if @status_of(closed) != :in_use { fail BadEvent.reissue_of_unused(closed) }
  if @status_of(successor) != :never_used { fail BadEvent.reissue_as_used(successor) }

  first_number = @find_first_number(closed)
  @cards[first_number].number_in_use = successor
  @first_numbers[successor] = first_number
  :reissued(reissue)
}

fn Shadow.status_of(self, number: u64) -> NumberStatus {
  card = @cards.get(@find_first_number(number)) else return :never_used
  if card.number_in_use == number { :in_use } else { :closed }
}

// Where `cards` has the card with this number, or will have it if the number is new.
fn Shadow.find_first_number(self, number: u64) -> u64 { @first_numbers.get(number) else number }

fn Card.open(number: u64) -> Card {
  Card { number_in_use: number, legacy: LegacyCard.open(), replacement: ReplacementCard() }
}

// Each system scores the purchase, and learns it by its own decision.
fn Card.authorize(edit self, sale: Sale) -> Comparison {
  legacy = @legacy.authorize(sale.purchase)
  replacement = @replacement.authorize(sale.id, sale.purchase)
  Comparison { sale, legacy, replacement }
}

// Fails unless the two systems gave the latest purchase the same answer, and now have the same
// profile.
fn Card.check_agreement(self, latest: Comparison) {
  if latest.legacy != latest.replacement { fail Disagreement.on_score(latest) }
  if @legacy.profile() != @replacement.profile { fail Disagreement.on_profile(latest.sale) }
}

fn Totals.count_change(edit self, changed_to: Decision) {
  match changed_to {
    :declined => @newly_declined += 1
    :approved => @newly_approved += 1
  }
}

fn Totals.count_ruling(edit self, ruling: Ruling, change: Int) {
  match ruling {
    :fraud => @frauds += change
    :genuine => @genuine += change
  }
}
