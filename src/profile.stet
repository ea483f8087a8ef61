// What the fraud unit knows about a card's habits, and the purchases that it learns them from.

// Card networks carry an amount in twelve digits. The C module's arithmetic relies on this limit.
const max_cents = 999_999_999_999

// Averages are whole numbers of 256ths of a cent, so that two profiles can be compared exactly.
pub const units_per_cent = 256

// The newest purchase has at least one part in this many of each average.
const average_window = 8

pub const shop_slots = 12

// A purchase adds this much to its shop's weight, and every weight then loses a 32nd at each later
// purchase.
const visit_weight = 1000
const shop_window = 32

pub type Cents = Int where 1 <= it <= max_cents
pub type Average = Int where 0 <= it <= max_cents * units_per_cent
pub type Samples = Int where 0 <= it <= average_window
pub type Weight = Int where 0 <= it <= visit_weight * shop_window

pub data Purchase { shop: u64, cents: Cents }

// A slot whose weight is 0 is free.
pub data Slot { shop: u64 = 0, weight: Weight = 0 }

pub data Profile {
  samples: Samples = 0,  // How many purchases have been learned, up to the averages' window.
  mean: Average = 0,
  deviation: Average = 0,  // How far an amount usually is from the mean.
  slots: [Slot; shop_slots] = [Slot {}; shop_slots],
}
