// Turns the verdicts on a claim's units into the lines that a reviewer and the dealer read.
import json { Json }
import sql { Row }
import ./assessment { Refusal, Support, Unit, Verdict }
import ./holdings { Absence }
import ./pricing { Cut }
import ./values { Code, Money, Price }

// A refusal's name in the API, and in the lines that are stored.
pub type Reason =
  | sold
  | returned
  | transferred
  | shipped_elsewhere
  | sent_too_late
  | unconfirmed
  | contradicted
  | never_held
  | other_product
  | shipped_too_early
  | already_credited
  | nothing_due

pub Reason is Json
pub Reason is Row

pub data Line is Json, Row {
  serial: Code,
  amount: Price,
  refusal: Reason? = none,
  explanation: Text,
  // The rest is for a unit that isn't refused. The net cost is from before this credit.
  shipment_id: Int? = none,
  unit_price: Price? = none,
  net_cost: Money? = none,
  in_transit: Bool? = none,
}

pub fn lines(units: [Unit], dealer_id: Int, cut: Cut) -> List<Line> {
  // Each unit has its own line, with the amount that it's due or else a reason.
  claim result.size == units.size
  claim every at, unit in units {
    result[at].serial == unit.serial and match assessment.assess(unit, dealer_id, cut) {
      :supported(support) => result[at].amount == support.amount and result[at].refusal is none
      :refused(_) => result[at].amount == 0 and result[at].refusal is not none
    }
  }

  // A credit is saved from its line, and later stands or falls with the shipment that's named
  // there.
  claim every at, unit in units {
    if assessment.assess(unit, dealer_id, cut) is :supported(support) {
      result[at].shipment_id == some(support.holding.purchase.shipment_id)
        and result[at].unit_price == some(support.holding.purchase.price)
    }
  }

  units.map(unit => line(unit.serial, assessment.assess(unit, dealer_id, cut), cut))
}

pub fn total(all: [Line]) -> Money { all.sum(each => each.amount) }

fn line(serial: Code, verdict: Verdict, cut: Cut) -> Line {
  match verdict {
    :refused(refusal) => {
      (reason, explanation) = explain(refusal, cut)
      Line { serial, amount: 0, refusal: reason, explanation }
    }
    :supported(support) => {
      Line {
        serial,
        amount: support.amount,
        explanation: explain_support(support, cut),
        shipment_id: support.holding.purchase.shipment_id,
        unit_price: support.holding.purchase.price,
        net_cost: support.net_cost,
        in_transit: support.holding.is_in_transit(cut.effective_on),
      }
    }
  }
}

fn explain_support(support: Support, cut: Cut) -> Text {
  Support { holding, net_cost, amount } = support
  place = if holding.is_in_transit(cut.effective_on) { "in transit" } else { "in stock" }
  found = "It was {place} when {cut.effective_on} began, at a net cost of {net_cost}."
  if amount == net_cost - cut.new_price { return found }
  if amount == cut.old_price - cut.new_price { return "{found} The price only fell by {amount}." }
  "{found} Any more than {amount} would take it below a later cut's price."
}

fn explain(refusal: Refusal, cut: Cut) -> (Reason, Text) {
  match refusal {
    :not_held(absence) => explain_absence(absence)
    :other_product => (:other_product, "It isn't the product whose price was cut.")
    :shipped_too_early(day) =>
      (:shipped_too_early, "It was shipped on {day}, which is earlier than this cut covers.")
    :already_credited => (:already_credited, "It has already earned this cut's credit.")
    :nothing_due(cost) => (
      :nothing_due,
      if cost <= cut.new_price {
        "Its net cost is {cost}, which isn't above the new price of {cut.new_price}."
      } else {
        "Its credits have already brought it down to a later cut's price."
      },
    )
  }
}

fn explain_absence(absence: Absence) -> (Reason, Text) {
  match absence {
    :sold(day) => (:sold, "It was sold on {day}.")
    :returned(day) => (:returned, "It was returned to the manufacturer on {day}.")
    :transferred(to, day) => (:transferred, "It was transferred to dealer {to} on {day}.")
    :shipped_elsewhere => (:shipped_elsewhere, "The manufacturer had since shipped it elsewhere.")
    :sent_too_late(day) => (:sent_too_late, "It wasn't sent to this dealer until {day}.")
    :unconfirmed => (:unconfirmed, "The records don't show that the dealer who sent it had it.")
    :contradicted => (
      :contradicted,
      "This dealer reported parting with it, on a day that doesn't fit its history.",
    )
    :never_held => (:never_held, "There is no record of it being sent to this dealer.")
  }
}
