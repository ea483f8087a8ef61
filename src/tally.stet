// Whether the changed decisions caught thieves or turned cardholders away, and whom to ring next.

import ./replacement { Ruling }
import ./shadow { Standing }

// Ten million of the largest amounts would overflow an Int.
pub data Subtotal { count: Size, cents: i128 }

pub data Split { fraud: Subtotal, genuine: Subtotal, open: Subtotal }
pub data Tally { now_declined: Split, now_approved: Split, to_ring: List<Standing> }

// The standings are in order of arrival, which the sort keeps among equal amounts.
pub fn of(standings: [Standing]) -> Tally {
  claim is_split_of(result.now_declined, standings.filter(each => each.changed_to == :declined))
  claim is_split_of(result.now_approved, standings.filter(each => each.changed_to == :approved))

  // The open purchases that are changed or unlearned are listed once each, and no others.
  spec wanted = standings.filter(standing => {
    standing.ruling is none and (standing.changed_to is not none or standing.is_unlearned)
  })

  claim is_permutation(result.to_ring, wanted)
  claim result.to_ring.sorted(is_larger) and keeps_ties(result.to_ring, wanted, is_larger)

  Tally {
    now_declined: split(standings.filter(each => each.changed_to == :declined)),
    now_approved: split(standings.filter(each => each.changed_to == :approved)),
    to_ring: standings.filter(needs_a_call).sorted_by(standing => -standing.sale.purchase.cents),
  }
}

fn needs_a_call(standing: Standing) -> Bool {
  standing.ruling is none and (standing.changed_to is not none or standing.is_unlearned)
}

fn split(changed: [Standing]) -> Split {
  claim is_split_of(result, changed)

  Split {
    fraud: subtotal(changed, :fraud),
    genuine: subtotal(changed, :genuine),
    open: subtotal(changed, none),
  }
}

fn subtotal(standings: [Standing], ruling: Ruling?) -> Subtotal {
  claim adds_up(result, standings, ruling)

  ruled = standings.filter(standing => standing.ruling == ruling)
  Subtotal { count: ruled.size, cents: ruled.sum(standing => i128(standing.sale.purchase.cents)) }
}

// Each changed decision is counted once, under its own ruling.
spec fn is_split_of(parts: Split, changed: [Standing]) -> Bool {
  parts.fraud.count + parts.genuine.count + parts.open.count == changed.size
    and adds_up(parts.fraud, changed, :fraud)
    and adds_up(parts.genuine, changed, :genuine)
    and adds_up(parts.open, changed, none)
}

spec fn adds_up(part: Subtotal, standings: [Standing], ruling: Ruling?) -> Bool {
  part.count == standings.count(standing => standing.ruling == ruling)
    and part.cents == standings.sum(standing => {
      if standing.ruling == ruling { standing.sale.purchase.cents } else { 0 }
    })
}

spec fn is_larger(a: Standing, b: Standing) -> Bool {
  a.sale.purchase.cents > b.sale.purchase.cents
}
