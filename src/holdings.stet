// Says whether a dealer had a unit when a day began, and if not, why.
part proofs/trails

import time { Date }
import ./history { Holding, Movement, Purchase, Replay }

pub type Absence =
  | sold(Date)
  | returned(Date)
  | transferred(to: Int, on: Date)
  | shipped_elsewhere
  | sent_too_late(Date)
  | unconfirmed   // The dealer was sent it by one who didn't have it.
  | contradicted  // The dealer reported parting with it, on a day that doesn't fit.
  | never_held

pub type Standing = held(Holding) | absent(Absence)

spec fn is_arrival(movement: Movement, dealer_id: Int) -> Bool {
  (movement.dealer_id == dealer_id and movement.change is :shipment(_, _) | :customer_return)
    or (movement.change is :transfer(to, _) and to == dealer_id)
}

spec fn is_departure(movement: Movement, dealer_id: Int) -> Bool {
  movement.dealer_id == dealer_id and movement.change is not :shipment(_, _) | :customer_return
}

// Before the day, the unit is said to have come to the dealer more often than the dealer says that
// it left. That isn't enough to hold it, since those arrivals may not have taken effect.
pub spec fn is_on_books(movements: [Movement], dealer_id: Int, day: Date) -> Bool {
  came = movements.count(each => each.day < day and is_arrival(each, dealer_id))
  left = movements.count(each => each.day < day and is_departure(each, dealer_id))
  came > left
}

pub fn standing(movements: [Movement], dealer_id: Int, day: Date) -> Standing {
  claim if result is :held(holding) {
    holding.dealer_id == dealer_id and is_on_books(movements, dealer_id, day)
  }

  // A trail of the earlier movements ends in the dealer's stock. It brings the unit there more
  // often than the dealer says that it left, on the trail or off it.
  spec earlier = movements.filter(each => each.day < day)
  spec trail = history.replay(earlier).applied
  claim if result is :held(holding) { history.trail_end(trail) == some(:stock(holding)) }
  claim (result is :held(_))
    == (history.trail_end(trail) is some(:stock(end))
      and end.dealer_id == dealer_id
      and trail.count(each => is_arrival(each, dealer_id))
        > earlier.count(each => is_departure(each, dealer_id)))

  replayed = history.replay(movements.filter(each => each.day < day))
  holding = replayed.place.in_stock_at(dealer_id)
    else return :absent(explain_absence(movements, replayed, dealer_id, day))

  // The replay ignores a report that doesn't fit, such as a sale that's dated before its shipment.
  // But the dealer has still said that the unit is gone, and only an arrival that took effect can
  // bring it back.
  arrivals = replayed.applied.count(each => each.brings_to(dealer_id))
  departures = movements.count(each => each.day < day and each.takes_from(dealer_id))
  prove arrivals == trail.count(each => is_arrival(each, dealer_id))
  prove departures == earlier.count(each => is_departure(each, dealer_id))
  prove arrivals <= earlier.count(each => is_arrival(each, dealer_id))
  prove earlier.count(each => is_arrival(each, dealer_id))
    == movements.count(each => each.day < day and is_arrival(each, dealer_id))
  prove departures == movements.count(each => each.day < day and is_departure(each, dealer_id))
  if arrivals > departures { :held(holding) } else { :absent(:contradicted) }
}

// The dealer reads this, so it doesn't say who else had the unit, or whether it exists.
fn explain_absence(movements: [Movement], replayed: Replay, dealer_id: Int, day: Date) -> Absence {
  if replayed.applied.last_where(each => each.brings_to(dealer_id) or each.takes_from(dealer_id))
      is some(last) {
    if not last.takes_from(dealer_id) { return :shipped_elsewhere }
    if last.change is :transfer(to, _) { return :transferred(to, last.day) }
    return if last.change is :sale { :sold(last.day) } else { :returned(last.day) }
  }

  deliveries =
    movements.filter(each => each.brings_to(dealer_id) and each.change is not :customer_return)
  first = deliveries.min_by(each => each.day) else return :never_held
  if first.day < day { :unconfirmed } else { :sent_too_late(first.day) }
}

// ## What a dealer and the manufacturer can count on, whatever else is reported

pub proof fn has_one_holder(movements: [Movement], first: Int, second: Int, day: Date) {
  require first != second

  claim standing(movements, first, day) is :absent(_)
    or standing(movements, second, day) is :absent(_)
}

// A unit is held at the price of a real shipment, and there was none on a later day.
pub proof fn is_held_from_last_shipment(movements: [Movement], dealer_id: Int, day: Date) {
  claim if standing(movements, dealer_id, day) is :held(holding) {
    any sent in movements {
      sent.day < day
        and sent.change is :shipment(purchase, _)
        and purchase == holding.purchase
        and every other in movements {
          if other.day < day and other.change is :shipment(_, _) { other.day <= sent.day }
        }
    }
  }

  earlier = movements.filter(each => each.day < day)
  if history.replay(earlier) returns replayed
      and history.trail_end(replayed.applied) is some(:stock(_)) {
    trail_keeps_purchase(replayed.applied)
    if replayed.applied.find_last_where(each => each.change is :shipment(_, _)) is some(at) {
      prove every other in movements {
        if other.day < day and other.change is :shipment(_, _) { replayed.applied.has(other) }
      }

      prove earlier.has(replayed.applied[at])
    }
  }
}

// A dealer who was the last to be shipped a unit, and hasn't reported parting with it, holds it.
pub proof fn kept_unit_is_held(movements: [Movement], sent: Movement, day: Date) {
  require movements.has(sent), sent.day < day, sent.change is :shipment(_, _)
  require every other in movements {
    if other.day < day {
      not is_departure(other, sent.dealer_id)
        and (other.change is not :shipment(_, _) or other == sent or other.day < sent.day)
    }
  }

  claim standing(movements, sent.dealer_id, day) is :held(holding)
    and sent.change == :shipment(holding.purchase, holding.arrives_on)

  earlier = movements.filter(each => each.day < day)
  if history.replay(earlier) returns replayed {
    trail = replayed.applied
    prove earlier.has(sent)
    prove every each in trail { earlier.has(each) }
    if trail.find(sent) is some(at) { trail_stays_put(trail, at) }
    prove earlier.count(each => is_departure(each, sent.dealer_id)) == 0
    prove trail.count(each => is_arrival(each, sent.dealer_id)) > 0
  }
}

// If the records tell an unbroken story, with one movement a day at most, the unit is held by just
// the dealer that it ends with. Stray reports by dealers who were never sent it change nothing.
pub proof fn true_story_is_believed(
  movements: [Movement],
  story: [Movement],
  strays: [Movement],
  dealer_id: Int,
  day: Date,
) {
  require is_permutation(story + strays, movements.filter(each => each.day < day))
  require is_plain(story), every stray in strays { is_stray(stray, story) }

  claim match standing(movements, dealer_id, day) {
    :held(holding) => history.trail_end(story) == some(:stock(holding))
    :absent(_) => not (history.trail_end(story) is some(:stock(end)) and end.dealer_id == dealer_id)
  }

  earlier = movements.filter(each => each.day < day)
  if history.replay(earlier) returns replayed {
    trail_follows_story(replayed.applied, replayed.ignored, story, strays, 0)
    trail_balances(story, dealer_id)
    if history.trail_end(story) is some(:stock(end)) and end.dealer_id == dealer_id {
      prove story.count(each => is_arrival(each, dealer_id)) > 0
      prove strays.count(each => is_departure(each, dealer_id)) == 0
      prove earlier.count(each => is_departure(each, dealer_id))
        == story.count(each => is_departure(each, dealer_id))
    }
  }
}

spec fn is_plain(story: [Movement]) -> Bool {
  history.trail_end(story) is not none and every later in 0..story.size {
    every earlier in 0..later { story[earlier].day < story[later].day }
  }
}

spec fn is_stray(report: Movement, story: [Movement]) -> Bool {
  report.change is not :shipment(_, _)
    and every each in story { not is_arrival(each, report.dealer_id) }
}

// A dealer who says that it parted with a unit before the unit's only shipment can't get it back
// by any other report, its own or another dealer's.
pub proof fn early_departure_is_final(movements: [Movement], gone: Movement, day: Date) {
  require movements.has(gone), gone.day < day, is_departure(gone, gone.dealer_id)
  require movements.count(each => each.change is :shipment(_, _)) <= 1
  require every each in movements {
    if each.change is :shipment(_, _) { gone.day < each.day }
  }

  claim standing(movements, gone.dealer_id, day) is :absent(_)

  earlier = movements.filter(each => each.day < day)
  if history.replay(earlier) returns replayed {
    trail = replayed.applied
    prove earlier.has(gone)
    prove every each in trail { earlier.has(each) }
    trail_starts_with_shipment(trail)
    prove not trail.has(gone)
    prove replayed.ignored.has(gone)
    prove replayed.ignored.count(each => is_departure(each, gone.dealer_id)) > 0
    prove trail.count(each => is_departure(each, gone.dealer_id))
      < earlier.count(each => is_departure(each, gone.dealer_id))
    prove earlier.count(each => each.change is :shipment(_, _)) <= 1
    prove trail.count(each => each.change is :shipment(_, _)) <= 1
    trail_balances(trail, gone.dealer_id)
  }
}

// A dealer who was never sent a unit gets one answer, so it learns nothing of other dealers' stock.
pub proof fn stranger_learns_nothing(movements: [Movement], dealer_id: Int, day: Date) {
  require was_never_sent(movements, dealer_id)

  claim standing(movements, dealer_id, day) == :absent(:never_held)

  earlier = movements.filter(each => each.day < day)
  if history.replay(earlier) returns replayed {
    prove every each in replayed.applied { earlier.has(each) }
    trail_leaves_out_stranger(replayed.applied, dealer_id)
    trail_delivers(replayed.applied)
  }
}

spec fn was_never_sent(movements: [Movement], dealer_id: Int) -> Bool {
  every each in movements {
    not is_arrival(each, dealer_id) or each.change is :customer_return
  }
}
