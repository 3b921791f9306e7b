// Facts about an unbroken trail of movements, for the proofs in holdings.stet.
part of holdings

proof fn trail_starts_with_shipment(trail: [Movement]) {
  claim if history.trail_end(trail) is not none and trail.size > 0 {
    trail[0].change is :shipment(_, _)
  }

  if trail.size > 0 { trail_starts_with_shipment(trail[..trail.size - 1]) }
}

proof fn trail_keeps_purchase(trail: [Movement]) {
  claim if history.trail_end(trail) is some(:stock(holding) | :sold(holding)) {
    any at in 0..trail.size {
      trail[at].change is :shipment(purchase, _)
        and purchase == holding.purchase
        and every later in at + 1..trail.size { trail[later].change is not :shipment(_, _) }
    }
  }

  if trail.size > 0 { trail_keeps_purchase(trail[..trail.size - 1]) }
}

proof fn trail_stays_put(trail: [Movement], at: Int) {
  require 0 <= at < trail.size, trail[at].change is :shipment(_, _)
  require history.trail_end(trail) is not none
  require every later in at + 1..trail.size {
    not is_departure(trail[later], trail[at].dealer_id)
      and (trail[later].change is not :shipment(_, _) or trail[later] == trail[at])
  }

  claim history.trail_end(trail) is some(:stock(holding))
    and holding.dealer_id == trail[at].dealer_id
    and trail[at].change == :shipment(holding.purchase, holding.arrives_on)

  if at < trail.size - 1 { trail_stays_put(trail[..trail.size - 1], at) }
}

// Arrivals and departures take turns, unless another shipment takes the unit away.
proof fn trail_balances(trail: [Movement], dealer_id: Int) {
  spec spare = trail.count(each => is_arrival(each, dealer_id))
    - trail.count(each => is_departure(each, dealer_id))
  claim if history.trail_end(trail) is some(end) {
    has = Int(end is :stock(holding) and holding.dealer_id == dealer_id)
    has <= spare <= has + max(trail.count(each => each.change is :shipment(_, _)) - 1, 0)
  }

  if trail.size > 0 {
    trail_balances(trail[..trail.size - 1], dealer_id)
    trail_starts_with_shipment(trail[..trail.size - 1])
  }
}
