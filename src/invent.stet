// Makes up cardholders, their purchases, and thieves whose purchases are reported late.

import random { Rng }
import ./profile { Cents, Purchase }
import ./shadow { Event, Sale }

pub type CardCount = Int where it >= 1

// Honest shops are numbered from 1. Thieves use others, so that they're easy to spot in the output.
const honest_shops = 200
const first_thieves_shop = 9000

// A thief starts with an amount that's close to the cardholder's, and asks for more each time.
type Thief { shop: u64, next_cents: Cents, tries_left: Int }

type Report { id: u64, due: Int }

type Holder {
  usual_cents: Int,
  favorite_shops: List<u64>,
  thief: Thief? = none,
  reports: List<Report> = [],
  purchase_count: Int = 0,  // Reports fall due by this count, so any number of cards will do.
}

// The same arguments always give the same events. Purchases are numbered from 1.
pub fn events(seed: Int, card_count: CardCount, purchase_count: Size) -> List<Event> {
  var rng = random.new(seed), holders = Map<u64, Holder>(), invented = List<Event>()
  for id in 1..=purchase_count {
    card_number = u64(rng.between(1, card_count))
    if not holders.has(card_number) { holders[card_number] = new_holder(edit rng) }
    edit holder = holders[card_number]

    purchase = holder.next_purchase(u64(id), edit rng)
    invented.push(:purchase(Sale { id: u64(id), card_number, purchase }))
    for fraud in holder.take_due_reports() { invented.push(:ruling(fraud, :fraud)) }
  }

  invented
}

fn new_holder(edit rng: Rng) -> Holder {
  var favorite_shops = List<u64>()
  for _ in 0..rng.between(3, 6) { favorite_shops.push(any_shop(edit rng)) }
  Holder { usual_cents: rng.between(10_00, 90_00), favorite_shops }
}

fn any_shop(edit rng: Rng) -> u64 { u64(rng.between(1, honest_shops)) }

fn Holder.next_purchase(edit self, id: u64, edit rng: Rng) -> Purchase {
  @purchase_count += 1
  if @thief is none and rng.chance(0.01) {
    @thief = Thief {
      shop: u64(first_thieves_shop + rng.below(100)),
      next_cents: @usual_cents * rng.between(100, 150) / 100,
      tries_left: rng.between(3, 7),
    }
  }

  if @thief is some(thief) and rng.chance(0.2) {
    // Some fraud is never noticed.
    if rng.chance(0.85) {
      @reports.push(Report { id, due: @purchase_count + rng.between(3, 40) })
    }

    purchase = Purchase { shop: thief.shop, cents: thief.next_cents }
    @thief = thief.after_try()
    return purchase
  }

  @honest_purchase(edit rng)
}

fn Thief.after_try(self) -> Thief? {
  if @tries_left == 1 { return none }
  Thief { shop: @shop, next_cents: @next_cents * 13 / 10, tries_left: @tries_left - 1 }
}

fn Holder.honest_purchase(self, edit rng: Rng) -> Purchase {
  favorite = rng.choice(@favorite_shops) else panic("every holder has favorite shops")
  shop = if rng.chance(0.1) { any_shop(edit rng) } else { favorite }
  percent = if rng.chance(0.03) { rng.between(150, 300) } else { rng.between(50, 150) }
  Purchase { shop, cents: @usual_cents * percent / 100 }
}

fn Holder.take_due_reports(edit self) -> List<u64> {
  now = @purchase_count
  due = @reports.filter(report => report.due <= now).map(report => report.id)
  @reports.retain(report => report.due > now)
  due
}
