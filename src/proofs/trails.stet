// Facts about an unbroken trail of movements, for the proofs in holdings.stet.
part of holdings

proof fn trail_starts_with_shipment(trail: [Movement]) {
  claim if history.trail_end(trail) is not none and trail.size > 0 {
    trail[0].change is :shipment(_, _)
  }

  if trail.size > 0 { trail_starts_with_shipment(trail[..trail.size - 1]) }
}

proof fn trail_keeps_purchase(trail: [Movement]) {
  claim if history.trail_end(trail) is some(:stock(holding) | :sold(holding)) {
    any at in 0..trail.size {
      trail[at].change is :shipment(purchase, _)
        and purchase == holding.purchase
        and every later in at + 1..trail.size { trail[later].change is not :shipment(_, _) }
    }
  }

  if trail.size > 0 { trail_keeps_purchase(trail[..trail.size - 1]) }
}

proof fn trail_stays_put(trail: [Movement], at: Int) {
  require 0 <= at < trail.size, trail[at].change is :shipment(_, _)
  require history.trail_end(trail) is not none
  require every later in at + 1..trail.size {
    not is_departure(trail[later], trail[at].dealer_id)
      and (trail[later].change is not :shipment(_, _) or trail[later] == trail[at])
  }

  claim history.trail_end(trail) is some(:stock(holding))
    and holding.dealer_id == trail[at].dealer_id
    and trail[at].change == :shipment(holding.purchase, holding.arrives_on)

  if at < trail.size - 1 { trail_stays_put(trail[..trail.size - 1], at) }
}

// Arrivals and departures take turns, unless another shipment takes the unit away.
proof fn trail_balances(trail: [Movement], dealer_id: Int) {
  spec spare = trail.count(each => is_arrival(each, dealer_id))
    - trail.count(each => is_departure(each, dealer_id))
  claim if history.trail_end(trail) is some(end) {
    has = Int(end is :stock(holding) and holding.dealer_id == dealer_id)
    has <= spare <= has + max(trail.count(each => each.change is :shipment(_, _)) - 1, 0)
  }

  if trail.size > 0 {
    trail_balances(trail[..trail.size - 1], dealer_id)
    trail_starts_with_shipment(trail[..trail.size - 1])
  }
}

proof fn trail_has_no_gap(trail: [Movement], size: Int) {
  require 0 <= size <= trail.size, history.trail_end(trail) is not none

  claim history.trail_end(trail[..size]) is not none

  if size < trail.size { trail_has_no_gap(trail[..trail.size - 1], size) }
}

proof fn trail_delivers(trail: [Movement]) {
  claim if history.trail_end(trail) is some(:stock(holding) | :sold(holding)) {
    any each in trail {
      is_arrival(each, holding.dealer_id) and each.change is not :customer_return
    }
  }

  if trail.size > 0 { trail_delivers(trail[..trail.size - 1]) }
}

proof fn trail_stops_at(trail: [Movement], size: Int, day: Date) {
  require 0 <= size <= trail.size, size == 0 or trail[size - 1].day <= day
  require every at in size..trail.size { trail[at].day > day }

  claim history.trail_end_on(trail, day) == history.trail_end(trail[..size])

  if size < trail.size { trail_stops_at(trail[..trail.size - 1], size, day) }
}

// The two agree up to `at`. The story's next movement fits, so it isn't ignored, and nothing else
// can come before it.
proof fn trail_follows_story(
  trail: [Movement],
  ignored: [Movement],
  story: [Movement],
  strays: [Movement],
  at: Int,
) {
  require history.trail_end(trail) is not none, history.is_in_day_order(trail)
  require every each in ignored { history.is_misfit(each, trail) }
  require is_plain(story), every stray in strays { is_stray(stray, story) }
  require 0 <= at <= trail.size, at <= story.size, trail[..at] == story[..at]
  require is_permutation(trail[at..] + ignored, story[at..] + strays)
  decreases story.size - at

  claim trail == story

  if at < trail.size {
    trail_has_no_gap(trail, at + 1)
    trail_delivers(story[..at])
    prove not is_stray(trail[at], story)
    prove (trail[at..] + ignored).has(trail[at])
    prove story[at..].has(trail[at])
  }

  if at < story.size {
    next = story[at]
    if at == trail.size or trail[at].day > next.day {
      trail_stops_at(trail, at, next.day)
      trail_has_no_gap(story, at + 1)
      prove not history.is_misfit(next, trail)
      prove (story[at..] + strays).has(next)
      prove not trail[at..].has(next)
      prove ignored.has(next)
    }

    // That case can't happen, so the trail goes on with the same movement.
    prove at < trail.size and trail[at] == next
    trail_follows_story(trail, ignored, story, strays, at + 1)
  }
}

proof fn trail_leaves_out_stranger(trail: [Movement], dealer_id: Int) {
  require history.trail_end(trail) is not none, was_never_sent(trail, dealer_id)

  claim every each in trail {
    not is_arrival(each, dealer_id) and not is_departure(each, dealer_id)
  }

  if trail.size > 0 {
    trail_leaves_out_stranger(trail[..trail.size - 1], dealer_id)
  }
}
