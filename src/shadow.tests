import random
import ./legacy { Decision, Legacy }
import ./profile { Cents, Profile }
import ./reference { legacy_after }

fn buy(id: u64, card_number: u64, shop: u64, cents: Cents) -> Event {
  :purchase(Sale { id, card_number, purchase: Purchase { shop, cents } })
}

// Cards 1 and 2 each usually spend 40.00 at shop 1. Purchase 100, on card 1, is at shop 66.
fn shadow_with_hidden_fraud() -> Shadow {
  var shadow = Shadow()
  for id in 0..16 {
    expect shadow.apply(buy(u64(id), u64(1 + id % 2), 1, 40_00)) is none
  }

  expect shadow.apply(buy(100, 1, 66, 40_00)) is none
  shadow
}

// Card 1 usually spends 40.00 at shop 1, so a new shop is declined from 70.00. It then makes these
// purchases, whose ids count from 100.
fn shadow_after(purchases: [(u64, Cents)]) -> Shadow {
  var shadow = Shadow()
  for id in 0..8 { _ = shadow.apply(buy(u64(id), 1, 1, 40_00)) }
  for at, (shop, cents) in purchases { _ = shadow.apply(buy(u64(100 + at), 1, shop, cents)) }
  shadow
}

// What a report lists: each revised purchase's id, its decision and its hindsight.
fn Shadow.report(edit self, id: u64) -> List<(u64, Decision, Decision)> {
  some(:ruled(new_ruling)) = @apply(:ruling(id, :fraud)) else panic("the report was ignored")
  expect new_ruling.sale.id == id
  new_ruling.revisions.map(revised => (revised.id, revised.decision, revised.hindsight))
}

fn purchases_on(card_number: u64, sales: [Sale]) -> List<Purchase> {
  sales.filter(sale => sale.card_number == card_number).map(sale => sale.purchase)
}

test "after a report, a thief's return is declined only by the replacement" {
  var shadow = shadow_with_hidden_fraud()
  expect shadow.apply(:ruling(100, :fraud)) is some(:ruled(new_ruling))
    and new_ruling.sale.card_number == 1
  expect shadow.apply(buy(101, 1, 66, 80_00)) is some(:changed(change))
    and change.legacy == Assessment { score: 400, decision: :approved }
    and change.replacement == Assessment { score: 700, decision: :declined }
  expect shadow.totals
    == Totals { purchases: 18, frauds: 1, required_to_agree: 17, newly_declined: 1 }
}

test "a different score stops the run if the card has had no report" {
  var shadow = shadow_with_hidden_fraud()
  Legacy.score.answer_next(Assessment { score: 1, decision: :approved })
  expect shadow.apply(buy(101, 1, 1, 40_00)) fails Disagreement.on_score(_)
}

test "a different profile stops the run, even after a report on another card" {
  var shadow = shadow_with_hidden_fraud()
  _ = shadow.apply(:ruling(100, :fraud))
  LegacyCard.profile.answer_next(Profile {})
  expect shadow.apply(buy(101, 2, 1, 40_00)) fails Disagreement.on_profile(_)
}

test "a repeated report is ignored, and a repeated or unknown purchase is refused" {
  var shadow = shadow_with_hidden_fraud()
  _ = shadow.apply(:ruling(100, :fraud))
  totals = shadow.totals
  expect shadow.apply(:ruling(100, :fraud)) is none
  expect shadow.apply(:ruling(101, :fraud)) fails BadEvent.unknown_purchase(101, :fraud)
  expect shadow.apply(buy(100, 2, 1, 40_00)) fails BadEvent.repeated_purchase(100)
  expect shadow.totals == totals
}

test "lists just the decisions that differ, with the cards kept apart" (seed: u32) {
  set_time_limit(120s)
  var rng = random.new(seed), shadow = Shadow()
  var every_sale = List<Sale>(), standing = List<Sale>()
  for id in 0..60 {
    cents = if rng.chance(0.3) { rng.between(50_00, 150_00) } else { rng.between(30_00, 50_00) }
    purchase = Purchase { shop: u64(rng.below(6)), cents }
    sale = Sale { id: u64(id), card_number: u64(rng.below(3)), purchase }
    var with_fraud = legacy_after(purchases_on(sale.card_number, every_sale))
    var without_fraud = legacy_after(purchases_on(sale.card_number, standing))
    legacy = with_fraud.authorize(purchase)
    replacement = without_fraud.authorize(purchase)

    finding = shadow.apply(:purchase(sale))
    if legacy.decision == replacement.decision {
      expect finding is none
    } else {
      expect finding == Finding.changed(Comparison { sale, legacy, replacement })
    }

    every_sale.push(sale)
    if replacement.decision == :approved { standing.push(sale) }
    if rng.chance(0.1) {
      fraud = u64(rng.between(0, id))
      _ = shadow.apply(:ruling(fraud, :fraud))
      standing.retain(kept => kept.id != fraud)
    }
  }

  for first_number, card in shadow.cards {
    expect card.replacement.profile == legacy_after(purchases_on(first_number, standing)).profile()
  }
}

test "fraud that was already unlearned in hindsight is never learned again" {
  var shadow = shadow_after([(1, 30_00), (66, 40_00), (66, 69_00)])
  expect shadow.report(101) == [(102, :approved, :declined)]
  expect shadow.report(102).is_empty()

  // Without the small purchase, 102 would be approved again.
  expect shadow.report(100).is_empty()
  expect shadow.cards[1].replacement.profile == shadow_after([]).cards[1].replacement.profile
  expect shadow.totals.frauds == 3
}

test "a report of a declined purchase is acted on" {
  var shadow = shadow_after([(1, 30_00), (66, 69_00)])
  expect shadow.report(101).is_empty()
  expect shadow.apply(buy(200, 1, 1, 40_00)) is none
  expect shadow.totals == Totals { purchases: 11, frauds: 1, required_to_agree: 10 }

  // Nobody is told that confirmed fraud should have been approved.
  expect shadow.report(100).is_empty()
}

test "a report lists the declined purchases that it revises" {
  var shadow = shadow_after([(1, 50_00), (1, 20_00), (8, 71_00)])
  expect shadow.report(101) == [(102, :declined, :approved)]
  expect shadow.report(100) == [(102, :declined, :declined)]
}

// This and the next test show what follows from two limits in README.md: a decline is final, and a
// report can put a card back in its warm-up.
test "hindsight takes the earlier declines as final" {
  later: List<(u64, Cents)> = [(8, 69_00), (66, 72_00)]
  unrobbed = shadow_after(later)
  expect unrobbed.cards[1].replacement.entries.all(entry => entry.decision == :approved)

  var shadow = shadow_after([(66, 30_00), later[0], later[1]])
  expect shadow.report(100) == [(101, :declined, :approved), (102, :approved, :declined)]
  expect shadow.cards[1].replacement.profile == shadow_after([]).cards[1].replacement.profile
}

test "a report that leaves four learned purchases lets any amount through" {
  var shadow = Shadow()
  for id in 0..4 { _ = shadow.apply(buy(u64(id), 1, 1, 40_00)) }
  _ = shadow.apply(buy(100, 1, 66, 40_00))
  _ = shadow.report(100)
  expect shadow.apply(buy(101, 1, 66, 5_000_00)) is some(:changed(change))
    and change.legacy == Assessment { score: 700, decision: :declined }
    and change.replacement == Assessment { score: 0, decision: :approved }
}

test "a decision that's now approved is listed and counted as that" {
  var shadow = shadow_after([(1, 30_00)])
  _ = shadow.report(100)
  expect shadow.apply(buy(200, 1, 8, 69_00)) is some(:changed(change))
    and change.legacy == Assessment { score: 612, decision: :declined }
    and change.replacement == Assessment { score: 590, decision: :approved }
  expect shadow.totals
    == Totals { purchases: 10, frauds: 1, required_to_agree: 9, newly_approved: 1 }
}

test "a difference in any part of the profiles stops the run" {
  var shadow = shadow_after([]), wrong = shadow_after([(1, 40_00)]).cards[1].legacy.profile()
  match each(0..5) {
    0 => wrong.samples -= 1
    1 => wrong.mean += 1
    2 => wrong.deviation += 1
    3 => wrong.slots[each(0, 11)].weight += 1
    else => wrong.slots[each(0, 11)].shop += 1
  }

  LegacyCard.profile.answer_next(wrong)
  expect shadow.apply(buy(100, 1, 1, 40_00)) fails Disagreement.on_profile(_)
}

test "a genuine row doesn't end the need to agree" {
  var shadow = shadow_with_hidden_fraud()
  expect shadow.apply(:ruling(100, :genuine)) is some(:ruled(_))
  LegacyCard.profile.answer_next(Profile {})
  expect shadow.apply(buy(101, 1, 1, 40_00)) fails Disagreement.on_profile(_)
}

test "withdrawing every report doesn't bring back the need to agree" {
  var shadow = shadow_with_hidden_fraud()
  _ = shadow.report(100)
  expect shadow.apply(buy(101, 1, 66, 80_00)) is some(:changed(_))
  _ = shadow.apply(:ruling(100, :genuine))
  expect shadow.apply(buy(102, 1, 1, 40_00)) is none
  expect shadow.cards[1].legacy.profile() != shadow.cards[1].replacement.profile
  expect shadow.totals
    == Totals { purchases: 19, genuine: 1, required_to_agree: 17, newly_declined: 1 }
}

test "a successor has to agree if its card has had no report" {
  var shadow = shadow_with_hidden_fraud()
  _ = shadow.report(100)
  _ = shadow.apply(:reissue(Reissue { closed: 2, successor: 3 }))
  LegacyCard.profile.answer_next(Profile {})
  expect shadow.apply(buy(101, 3, 1, 40_00)) fails Disagreement.on_profile(Sale {
    card_number: 3,
    ..,
  })
}

// There are few numbers, so that every kind of clash comes up.
test "just the rows that misuse a number are refused or turned away" (seed: u32) {
  set_time_limit(120s)
  var rng = random.new(seed), shadow = Shadow(), in_use = Set<u64>(), ever_used = Set<u64>()
  for id in 0..30 {
    number = u64(rng.below(10))
    if rng.chance(0.3) {
      purchase = buy(u64(id), number, 1, 40_00)
      if ever_used.has(number) and not in_use.has(number) {
        expect shadow.apply(purchase) is some(:turned_away(sale)) and sale.card_number == number
      } else {
        expect shadow.apply(purchase) is none
        in_use.add(number)
      }
    } else {
      reissue = Reissue { closed: number, successor: u64(rng.below(10)) }
      if not in_use.has(number) {
        expect shadow.apply(:reissue(reissue)) fails BadEvent.reissue_of_unused(_)
      } else if ever_used.has(reissue.successor) {
        expect shadow.apply(:reissue(reissue)) fails BadEvent.reissue_as_used(_)
      } else {
        expect shadow.apply(:reissue(reissue)) == Finding.reissued(reissue)
        in_use.swap_remove(number)
        in_use.add(reissue.successor)
      }
    }

    ever_used.add_all(in_use)
    expect shadow.cards.map((_, card) => card.number_in_use).sorted() == in_use.keys().sorted()
  }
}
