// Decides what a unit earns on a claim, and which of its credits the records no longer support.
import time { Date }
import ./history { Holding, Movement, Purchase }
import ./holdings { Absence }
import ./pricing { Credit, Cut }
import ./values { Code, Money, Price }

// All that's known of a unit, apart from voided movements and credits that were taken back.
pub data Unit { serial: Code, movements: List<Movement> = [], credits: List<Credit> = [] }

// A unit that goes back to the manufacturer and is shipped again starts afresh.
pub fn Unit.credits_on(self, purchase: Purchase) -> List<Credit> {
  @credits.filter(credit => credit.shipment_id == purchase.shipment_id)
}

pub data Support { holding: Holding, net_cost: Money, amount: Price }

pub type Refusal =
  | not_held(Absence)
  | other_product
  | shipped_too_early(Date)
  | already_credited
  | nothing_due(net_cost: Money)

pub type Verdict = supported(Support) | refused(Refusal)

spec fn is_covered(purchase: Purchase, cut: Cut) -> Bool {
  purchase.product_id == cut.product_id
    and (if cut.shipped_since is some(since) { purchase.shipped_on >= since })
}

pub fn assess(unit: Unit, dealer_id: Int, cut: Cut) -> Verdict {
  spec is_credited = unit.credits.any(credit => credit.cut_id == cut.id)

  // A unit earns a cut's credit once, whoever had it.
  claim if is_credited { result is :refused(_) }

  // No dealer is paid for a unit that it says had gone by then. This goes by the records alone. The
  // next claim doesn't say as much, since it takes `standing`'s word, as the code does.
  claim if not holdings.is_on_books(unit.movements, dealer_id, cut.effective_on) {
    result is :refused(_)
  }

  // Any other unit that's held and eligible gets just what's due.
  claim match holdings.standing(unit.movements, dealer_id, cut.effective_on) {
    :absent(why) => result == :refused(:not_held(why))
    :held(holding) => {
      since = unit.credits.filter(credit => credit.shipment_id == holding.purchase.shipment_id)
      due = pricing.amount_due(holding.purchase.price, since, cut)
      if is_covered(holding.purchase, cut) and not is_credited and due > 0 {
        result is :supported(support) and support.amount == due and support.holding == holding
      } else {
        result is :refused(_)
      }
    }
  }

  // The net cost that a dealer is told is the one on the day of the cut.
  claim if result is :refused(:nothing_due(told)) | :supported(Support { net_cost: told, .. }) {
    holdings.standing(unit.movements, dealer_id, cut.effective_on) is :held(held)
      and told
        == pricing.cost_after(held.purchase.price, unit.credits_on(held.purchase), cut.effective_on)
  }

  holding = match holdings.standing(unit.movements, dealer_id, cut.effective_on) {
    :held(held) => held
    :absent(why) => return :refused(:not_held(why))
  }

  purchase = holding.purchase
  if purchase.product_id != cut.product_id { return :refused(:other_product) }
  if cut.shipped_since is some(since) and purchase.shipped_on < since {
    return :refused(:shipped_too_early(purchase.shipped_on))
  }

  if unit.credits.any(credit => credit.cut_id == cut.id) { return :refused(:already_credited) }

  credits = unit.credits_on(purchase)
  amount = pricing.amount_due(purchase.price, credits, cut)

  // The dealer is shown this, so it leaves out later cuts' credits, which may be another dealer's.
  net_cost = pricing.net_cost(purchase.price, credits, cut.effective_on)
  if amount == 0 { return :refused(:nothing_due(net_cost)) }
  :supported(Support { holding, net_cost, amount })
}

// At that price, none of the shipment's credits takes its unit below its cut's price.
pub spec fn keeps_to_cuts(units: [Unit], shipment_id: Int, price: Price) -> Bool {
  every unit in units {
    since = unit.credits.filter(credit => credit.shipment_id == shipment_id)
    every credit in since {
      pricing.cost_after(price, since, credit.cut_day) >= credit.cut_price
    }
  }
}

// Returns a credit that would be excessive if the shipment had that price. It's one of the
// earliest, since without it the later ones may fit.
pub fn first_excessive(units: [Unit], shipment_id: Int, price: Price) -> Credit? {
  claim (result is none) == keeps_to_cuts(units, shipment_id, price)

  units
    .flat_map(unit => {
      pricing.excessive(price, unit.credits.filter(credit => credit.shipment_id == shipment_id))
    })
    .min_by(credit => (credit.cut_day, credit.id))
}

// Returns the credits to take back, now that the unit's movements have changed.
pub fn unsupported_credits(unit: Unit) -> List<Credit> {
  // Each is a credit that the unit received, as it was given.
  claim every credit in result { unit.credits.has(credit) }

  // No dealer keeps a credit for a unit that it says had gone by then. As in `assess`, this goes by
  // the records alone, and the next claim by `standing`.
  claim every credit in unit.credits {
    if not holdings.is_on_books(unit.movements, credit.dealer_id, credit.cut_day) {
      result.has(credit)
    }
  }

  claim every credit in unit.credits {
    result.has(credit) == not still_stands(unit.movements, credit)
  }

  unit.credits.filter(credit => not still_stands(unit.movements, credit))
}

fn still_stands(movements: [Movement], credit: Credit) -> Bool {
  claim result
    == (holdings.standing(movements, credit.dealer_id, credit.cut_day) is :held(held)
      and held.purchase.shipment_id == credit.shipment_id)

  :held(holding) = holdings.standing(movements, credit.dealer_id, credit.cut_day) else return false
  holding.purchase.shipment_id == credit.shipment_id
}

// Nothing that happens on or after the day of a cut can cost a dealer its credit.
pub proof fn later_movements_are_harmless(movements: [Movement], later: Movement, credit: Credit) {
  require later.day >= credit.cut_day, movements.size < 1 << 40

  claim still_stands(movements + [later], credit) == still_stands(movements, credit)
}
