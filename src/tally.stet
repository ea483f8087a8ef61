// Whether the changed decisions caught thieves or turned cardholders away, and whom to ring next.

import ./card { Ruling }
import ./legacy { Decision }
import ./shadow { Standing }

// Ten million of the largest amounts would overflow an Int.
pub data Subtotal { count: Size, cents: i128 }

pub data Split { fraud: Subtotal, genuine: Subtotal, open: Subtotal }
pub data Tally { now_declined: Split, now_approved: Split, to_ring: List<Standing> }

// The standings are in order of arrival, which the sort keeps among equal amounts.
pub fn of(standings: [Standing]) -> Tally {
  Tally {
    now_declined: split(standings, :declined),
    now_approved: split(standings, :approved),
    to_ring: standings.filter(needs_a_call).sorted_by(standing => -standing.sale.purchase.cents),
  }
}

fn needs_a_call(standing: Standing) -> Bool {
  standing.ruling is none and (standing.changed_to is not none or standing.is_unlearned)
}

fn split(standings: [Standing], changed_to: Decision) -> Split {
  changed = standings.filter(standing => standing.changed_to == changed_to)
  Split {
    fraud: subtotal(changed, :fraud),
    genuine: subtotal(changed, :genuine),
    open: subtotal(changed, none),
  }
}

fn subtotal(standings: [Standing], ruling: Ruling?) -> Subtotal {
  ruled = standings.filter(standing => standing.ruling == ruling)
  Subtotal { count: ruled.size, cents: ruled.sum(standing => i128(standing.sale.purchase.cents)) }
}
