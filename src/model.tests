// A slow model of the whole program: purchases, rulings, reissues, attempts and the tally. It keeps
// only a fact for each purchase, in order of arrival, and works out the rest from the start each
// time. Keep it apart from the code that it checks.
import random
import ./legacy { Decision, Legacy }
import ./profile { Profile, Purchase }
import ./reference { legacy_after }
import ./replacement { Ruling }
import ./shadow { Reissue, Sale, Shadow, Standing }
import ./tally { Split, Subtotal, Tally }

data Fact {
  sale: Sale,
  number_in_use: u64,  // Its card's number now. `sale` keeps the one that it was made on.
  by_old: Decision,
  by_new: Decision,
  had_to_agree: Bool,
  ruling: Ruling? = none,
  was_reported: Bool = false,
}

// A card's profile, and the hindsight on each of its open purchases, by id.
data Model { profile: Profile = Profile {}, hindsight: Map<u64, Decision> = Map() }

fn model_of(number_in_use: u64, facts: [Fact]) -> Model {
  var model = Model {}
  for fact in facts.filter(fact => fact.number_in_use == number_in_use and fact.ruling != :fraud) {
    if fact.ruling is none {
      hindsight = Legacy.score(model.profile, fact.sale.purchase).decision
      model.hindsight[fact.sale.id] = hindsight
      if hindsight == :declined { continue }
    }

    if fact.by_new == :approved {
      model.profile = model.profile.with_purchase(fact.sale.purchase)
    }
  }

  model
}

fn purchases_on(number_in_use: u64, facts: [Fact]) -> List<Purchase> {
  facts.filter(fact => fact.number_in_use == number_in_use).map(fact => fact.sale.purchase)
}

// The old and the new profile of the card that has this number now.
fn profiles_of(number_in_use: u64, shadow: Shadow) -> (Profile, Profile) {
  for _, card in shadow.cards {
    if card.number_in_use == number_in_use {
      return (card.legacy.profile(), card.replacement.profile)
    }
  }

  panic("the number isn't in use")
}

fn buy_in_both(edit shadow: Shadow, edit facts: List<Fact>, sale: Sale) {
  var legacy = legacy_after(purchases_on(sale.card_number, facts))
  by_old = legacy.authorize(sale.purchase).decision
  by_new = Legacy.score(model_of(sale.card_number, facts).profile, sale.purchase).decision
  expect (shadow.apply(:purchase(sale)) is some(:changed(_))) == (by_old != by_new)
  had_to_agree = not facts.any(fact => fact.number_in_use == sale.card_number and fact.was_reported)
  facts.push(Fact { sale, number_in_use: sale.card_number, by_old, by_new, had_to_agree })
}

fn reissue_in_both(edit shadow: Shadow, edit facts: List<Fact>, reissue: Reissue) {
  legacy = legacy_after(purchases_on(reissue.closed, facts))
  expected = (legacy.profile(), model_of(reissue.closed, facts).profile)
  expect shadow.apply(:reissue(reissue)) is some(:reissued(_))
  expect profiles_of(reissue.successor, shadow) == expected
  for edit fact in facts {
    if fact.number_in_use == reissue.closed { fact.number_in_use = reissue.successor }
  }
}

// The model has no fact for an attempt on a closed number, or for a ruling on one.
fn attempt_in_both(edit shadow: Shadow, sale: Sale, ruling: Ruling) {
  expect shadow.apply(:purchase(sale)) is some(:turned_away(attempt)) and attempt == sale
  expect shadow.apply(:ruling(sale.id, ruling)) is none
}

fn rule_in_both(edit shadow: Shadow, edit facts: List<Fact>, at: Size, ruling: Ruling) {
  was = facts[at]
  before = model_of(was.number_in_use, facts)
  facts[at].ruling = ruling
  if ruling == :fraud { facts[at].was_reported = true }
  now = model_of(was.number_in_use, facts)
  finding = shadow.apply(:ruling(was.sale.id, ruling))
  expect profiles_of(was.number_in_use, shadow).1 == now.profile
  if was.ruling == ruling {
    expect finding is none
  } else {
    revised = now.hindsight.filter_map((id, hindsight) => {
      if hindsight != before.hindsight[id] { (id, hindsight) } else { none }
    })

    expect finding is some(:ruled(new_ruling))
      and new_ruling.sale == was.sale
      and new_ruling.overturned == was.ruling
      and new_ruling.revisions.map(revision => (revision.id, revision.hindsight)) == revised
  }
}

fn model_tally(facts: [Fact], numbers_in_use: [u64], amounts: [Int]) -> Tally {
  models = Map.of(numbers_in_use, number_in_use => (number_in_use, model_of(number_in_use, facts)))
  var to_ring = List<Standing>()
  for cents in reverse amounts {
    for fact in facts.filter(fact => fact.sale.purchase.cents == cents and fact.ruling is none) {
      hindsight = models[fact.number_in_use].hindsight[fact.sale.id]
      is_unlearned = fact.by_new == :approved and hindsight == :declined
      changed_to = if fact.by_old != fact.by_new { some(fact.by_new) } else { none }
      if changed_to is none and not is_unlearned { continue }
      to_ring.push(Standing { sale: fact.sale, ruling: none, changed_to, is_unlearned })
    }
  }

  Tally {
    now_declined: model_split(facts, :declined),
    now_approved: model_split(facts, :approved),
    to_ring,
  }
}

fn model_split(facts: [Fact], by_new: Decision) -> Split {
  var parts = [Subtotal { count: 0, cents: 0 }; 3]
  for fact in facts.filter(fact => fact.by_new == by_new and fact.by_old != by_new) {
    edit part = parts[if fact.ruling is none { 2 } else if fact.ruling == :fraud { 0 } else { 1 }]
    part.count += 1
    part.cents += fact.sale.purchase.cents
  }

  Split { fraud: parts[0], genuine: parts[1], open: parts[2] }
}

test "any mix of purchases, rulings and reissues agrees with the model" (seed: u32) {
  set_time_limit(120s)
  amounts = [20_00, 30_00, 40_00, 50_00, 70_00, 90_00, 120_00]  // Few, so that there are ties.
  var rng = random.new(seed), shadow = Shadow(), facts = List<Fact>()
  var numbers_in_use: [u64; 2] = [0, 1]
  for arrival in 0..80 {
    cents = amounts[rng.below(rng.between(3, amounts.size))]
    purchase = Purchase { shop: u64(rng.below(9)), cents }

    // The ids aren't in order of arrival, and the first card is busy enough to pass a checkpoint.
    sale = Sale {
      id: u64(arrival * 37 % 101),
      card_number: numbers_in_use[rng.below(3) / 2],
      purchase,
    }

    buy_in_both(edit shadow, edit facts, sale)
    while rng.chance(0.3) {
      ruling = if rng.chance(0.6) { Ruling.fraud } else { :genuine }
      rule_in_both(edit shadow, edit facts, rng.below(facts.size), ruling)
    }

    if rng.chance(0.05) {
      edit number_in_use = numbers_in_use[rng.below(2)]
      if facts.any(fact => fact.number_in_use == number_in_use) {
        successor = u64(1000 - arrival)
        reissue_in_both(edit shadow, edit facts, Reissue { closed: number_in_use, successor })
        attempt = Sale { id: successor, card_number: number_in_use, purchase }
        attempt_in_both(edit shadow, attempt, Ruling.all[arrival % 2])
        number_in_use = successor
      }
    }
  }

  expect shadow.totals.required_to_agree == facts.count(fact => fact.had_to_agree)
  expect shadow.totals.frauds == facts.count(fact => fact.ruling == :fraud)
  expect shadow.totals.genuine == facts.count(fact => fact.ruling == :genuine)
  expect tally.of(shadow.standings()) == model_tally(facts, numbers_in_use, amounts)
}
