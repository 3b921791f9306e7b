// Works out what a price cut is worth on one unit. In this module, `credits` are those that the
// unit has had since it was bought for `paid`, and that haven't been taken back.
import json { Json }
import sql { Row }
import time { Date }
import ./values { Money, Price }

pub data Cut is Json, Row {
  id: Int,
  product_id: Int,
  effective_on: Date,
  old_price: Price,
  new_price: Price,
  shipped_since: Date?,  // Units that were shipped before this aren't eligible.
}

pub data Credit is Row {
  id: Int,
  dealer_id: Int,
  claim_id: Int,
  shipment_id: Int,
  cut_id: Int,
  cut_day: Date,
  cut_price: Price,
  amount: Price,
}

// What had effectively been paid for the unit, counting the cuts up to and including that day's.
pub fn net_cost(paid: Price, credits: [Credit], day: Date) -> Money {
  claim result == cost_after(paid, credits, day)

  paid - credits.filter(credit => credit.cut_day <= day).sum(credit => credit.amount)
}

pub spec fn cost_after(paid: Price, credits: [Credit], day: Date) -> Money {
  paid - credits.sum(credit => if credit.cut_day <= day { credit.amount } else { 0 })
}

pub fn amount_due(paid: Price, credits: [Credit], cut: Cut) -> Price {
  spec cost = cost_after(paid, credits, cut.effective_on)
  spec total = credits.sum(credit => credit.amount)

  // It's the drop from what was effectively paid, or from the old price if that's less. Only a
  // later cut's credit can reduce it, and then to just what brings the unit to that cut's price.
  claim result <= max(min(cost, cut.old_price) - cut.new_price, 0)
  claim result == max(min(cost, cut.old_price) - cut.new_price, 0) or any later in credits {
    later.cut_day >= cut.effective_on
      and result == max(cost_after(paid, credits, later.cut_day) - later.cut_price, 0)
  }

  // No cut's price is undercut, in whatever order the cuts are claimed.
  claim every later in credits {
    if result > 0 and later.cut_day >= cut.effective_on {
      cost_after(paid, credits, later.cut_day) - result >= later.cut_price
    }
  }

  // So all of the unit's credits together leave it costing at least the newest price.
  claim if result > 0 and credits.all(credit => credit.cut_day <= cut.effective_on) {
    paid - total - result >= cut.new_price
  }

  claim every newest in credits {
    if result > 0
        and newest.cut_day >= cut.effective_on
        and credits.all(credit => credit.cut_day <= newest.cut_day) {
      paid - total - result >= newest.cut_price
    }
  }

  var due = min(net_cost(paid, credits, cut.effective_on), cut.old_price) - cut.new_price
  for later in credits {
    if later.cut_day >= cut.effective_on {
      due = min(due, net_cost(paid, credits, later.cut_day) - later.cut_price)
    }
  }

  max(due, 0)
}

// The credits that would take the unit below their cut's price, had it been bought for `paid`.
// Every cut counts, since a late report can take the newest one's credit back.
pub fn excessive(paid: Price, credits: [Credit]) -> List<Credit> {
  claim every credit in result { credits.has(credit) }
  claim every credit in credits {
    result.has(credit) == (cost_after(paid, credits, credit.cut_day) < credit.cut_price)
  }

  // If there are none, all of the unit's credits together leave it costing at least the newest
  // price.
  claim every newest in credits {
    if result.is_empty() and credits.all(credit => credit.cut_day <= newest.cut_day) {
      paid - credits.sum(credit => credit.amount) >= newest.cut_price
    }
  }

  credits.filter(credit => net_cost(paid, credits, credit.cut_day) < credit.cut_price)
}
