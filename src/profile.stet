// What the fraud unit knows about a card's habits, and the purchases that it learns them from.

// Card networks carry an amount in twelve digits. The C module's arithmetic relies on this limit.
const max_cents = 999_999_999_999

// Averages are whole numbers of 256ths of a cent, so that two profiles can be compared exactly.
pub const units_per_cent = 256

// The newest purchase has at least one part in this many of each average.
const average_window = 8

const shop_slots = 12

// A purchase adds this much to its shop's weight, and every weight then loses a 32nd at each later
// purchase.
const visit_weight = 1000
const shop_window = 32

pub type Cents = Int where 1 <= it <= max_cents
pub type Average = Int where 0 <= it <= max_cents * units_per_cent
pub type Samples = Int where 0 <= it <= average_window
pub type Weight = Int where 0 <= it <= visit_weight * shop_window

pub data Purchase { shop: u64, cents: Cents }

// A slot whose weight is 0 is free.
pub data Slot { shop: u64 = 0, weight: Weight = 0 }
pub type Slots = [Slot; shop_slots]

pub data Profile {
  samples: Samples = 0,  // How many purchases have been learned, up to the averages' window.
  mean: Average = 0,
  deviation: Average = 0,  // How far an amount usually is from the mean.
  slots: Slots = [Slot {}; shop_slots],
}

pub fn Profile.is_familiar(self, shop: u64) -> Bool {
  @slots.any(slot => slot.shop == shop and slot.weight > 0)
}

// The profile after it has learned a purchase. This has to round and break ties just as the C
// module does.
pub fn Profile.with_purchase(self, purchase: Purchase) -> Profile {
  claim never panics

  // The purchase's shop becomes familiar, and no other does.
  claim result.is_familiar(purchase.shop)
  claim every shop: u64 {
    if result.is_familiar(shop) { shop == purchase.shop or @is_familiar(shop) }
  }

  samples = min(@samples + 1, average_window)
  amount = purchase.cents * units_per_cent
  distance = (amount - @mean).abs()
  Profile {
    samples,
    mean: blend(@mean, amount, samples),
    // The first amount has no mean to be far from.
    deviation: if samples > 1 { blend(@deviation, distance, samples) } else { @deviation },
    slots: with_visit(@slots, purchase.shop),
  }
}

// Moves an average towards a value, by one part in `parts` of the gap.
fn blend(average: Average, value: Average, parts: Samples) -> Average {
  require parts > 0

  average + (value - average) / parts
}

// Fades every shop, and adds a visit to this one. A new shop takes the first of the weakest slots.
fn with_visit(earlier: Slots, shop: u64) -> Slots {
  var slots = earlier
  for edit slot in slots { slot.weight = slot.weight * (shop_window - 1) / shop_window }

  if slots.find_where(slot => slot.shop == shop) is some(at) {
    slots[at].weight += visit_weight
  } else {
    weakest = slots.find_min_by(slot => slot.weight) else panic("a profile has slots")
    slots[weakest] = Slot { shop, weight: visit_weight }
  }

  slots
}
