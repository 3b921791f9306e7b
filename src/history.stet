// Rebuilds where a unit was from the records of its movements, which may have come in any order.
import time { Date }
import ./day_order
import ./values { Price }

// What the manufacturer charged for a unit. It stays with the unit when that passes between
// dealers.
pub data Purchase { shipment_id: Int, product_id: Int, shipped_on: Date, price: Price }

pub type Change =
  | shipment(purchase: Purchase, arrives_on: Date)
  | sale
  | customer_return
  | manufacturer_return
  | transfer(receiver_id: Int, arrives_on: Date)

// The dealer is the one who is sent a shipment, or who reports anything else.
pub data Movement { id: Int, dealer_id: Int, day: Date, change: Change }

pub fn Movement.brings_to(self, dealer: Int) -> Bool {
  match @change {
    :shipment(_, _) | :customer_return => @dealer_id == dealer
    :transfer(receiver_id, _) => receiver_id == dealer
    :sale | :manufacturer_return => false
  }
}

pub fn Movement.takes_from(self, dealer: Int) -> Bool {
  @dealer_id == dealer and @change is :sale | :manufacturer_return | :transfer(_, _)
}

// A unit is its receiver's from the day that it's sent, even before it arrives.
pub data Holding { dealer_id: Int, purchase: Purchase, arrives_on: Date }

// Like the stock itself, this is as the day begins.
pub fn Holding.is_in_transit(self, day: Date) -> Bool { @arrives_on >= day }

pub type Place = manufacturer | stock(Holding) | sold(Holding)

// Where the movement leaves the unit, or none if it can't have happened to a unit that's in that
// place. A shipment always can, since the manufacturer knows what it sent even if a dealer hasn't
// reported the unit's return.
pub spec fn step(place: Place, movement: Movement) -> Place? {
  by = movement.dealer_id
  match (place, movement.change) {
    (_, :shipment(purchase, arrives_on)) => :stock(Holding { dealer_id: by, purchase, arrives_on })
    (:stock(had), :sale) if had.dealer_id == by => :sold(had)
    (:stock(had), :manufacturer_return) if had.dealer_id == by => :manufacturer
    (:stock(had), :transfer(to, arrives_on)) if had.dealer_id == by =>
      :stock(Holding { dealer_id: to, purchase: had.purchase, arrives_on })
    (:sold(had), :customer_return) if had.dealer_id == by =>
      :stock(Holding { ..had, arrives_on: movement.day })
    else => none
  }
}

// Where a new unit ends after these movements, or none unless each fits where the last one left it.
pub spec fn trail_end(trail: [Movement]) -> Place? {
  last = trail.last() else return :manufacturer
  step(try trail_end(trail[..trail.size - 1]), last)
}

// The same for the part of a trail that's up to and including the day.
pub spec fn trail_end_on(trail: [Movement], day: Date) -> Place? {
  if trail.last() is some(last) and last.day > day {
    trail_end_on(trail[..trail.size - 1], day)
  } else {
    trail_end(trail)
  }
}

// The movement can't have happened to the unit where the trail had left it by the end of that day.
pub spec fn is_misfit(movement: Movement, trail: [Movement]) -> Bool {
  trail_end_on(trail, movement.day) is some(place) and step(place, movement) is none
}

pub spec fn is_in_day_order(trail: [Movement]) -> Bool {
  every later in 0..trail.size {
    every earlier in 0..later { trail[earlier].day <= trail[later].day }
  }
}

fn Place.after(self, movement: Movement) -> Place? {
  claim result == step(self, movement)

  // No dealer's report can move a unit that isn't that dealer's, or change what was paid for it.
  claim if result is some(next) and movement.change is not :shipment(_, _) {
    self is :stock(had) | :sold(had)
      and had.dealer_id == movement.dealer_id
      and (if next is :stock(has) | :sold(has) { has.purchase == had.purchase })
  }

  dealer_id = movement.dealer_id
  match movement.change {
    :shipment(purchase, arrives_on) => :stock(Holding { dealer_id, purchase, arrives_on })
    :sale => :sold(try @in_stock_at(dealer_id))
    :customer_return => :stock(Holding { ..try @sold_by(dealer_id), arrives_on: movement.day })
    :manufacturer_return => @in_stock_at(dealer_id).map(_ => Place.manufacturer)
    :transfer(receiver_id, arrives_on) =>
      :stock(Holding { ..try @in_stock_at(dealer_id), dealer_id: receiver_id, arrives_on })
  }
}

pub fn Place.in_stock_at(self, dealer_id: Int) -> Holding? {
  if self is :stock(holding) and holding.dealer_id == dealer_id { holding } else { none }
}

fn Place.sold_by(self, dealer_id: Int) -> Holding? {
  if self is :sold(holding) and holding.dealer_id == dealer_id { holding } else { none }
}

pub data Replay {
  place: Place = :manufacturer,
  // The movements that took effect, in the order that they did.
  applied: List<Movement> = [],
  // The ids of reports that had no effect, and of shipments of a unit that hadn't come back. A late
  // report may yet explain them.
  conflicts: List<Int> = [],
  // The reports that had no effect, for claims to name.
  ignored: ProofOnly<List<Movement>> = proof_only([]),
}

pub fn replay(movements: [Movement]) -> Replay {
  // The unit is where an unbroken trail of its own movements leads, taken in order of their days.
  claim trail_end(result.applied) == some(result.place)
  claim is_in_day_order(result.applied)

  // No movement is made up or used twice. One is only left out if it doesn't fit.
  claim is_permutation(result.applied + result.ignored, movements)
  claim every movement in result.ignored { is_misfit(movement, result.applied) }
  claim every movement in result.ignored { movement.change is not :shipment(_, _) }

  in_order = movements.sorted_by(each => (each.day, day_order.precedence(each.change), each.id))
  prove is_in_day_order(in_order)
  var replayed = Replay {}, done: Size = 0
  while done < in_order.size {
    invariant is_permutation(replayed.applied + replayed.ignored, in_order[..done])

    same_day = first_day(in_order[done..])
    replayed.apply_day(in_order[done].day, day_order.likeliest(replayed.place, same_day))
    done += same_day.size
  }

  replayed
}

fn first_day(in_order: [Movement]) -> [Movement] {
  require in_order.size > 0
  claim 0 < result.size <= in_order.size and result == in_order[..result.size]
  claim every each in result { each.day == in_order[0].day }
  claim result.size == in_order.size or in_order[result.size].day != in_order[0].day

  in_order[..in_order.find_where(each => each.day != in_order[0].day) else in_order.size]
}

fn Replay.apply_day(edit self, day: Date, take waiting: List<Movement>) {
  proved require trail_end(@applied) == some(@place)
  proved require is_in_day_order(@applied) and every each in @applied { each.day <= day }
  proved require every each in waiting { each.day == day }
  proved require every each in @ignored { each.day < day and is_misfit(each, @applied) }
  claim trail_end(@applied) == some(@place)
  claim is_in_day_order(@applied) and every each in @applied { each.day <= day }
  claim is_permutation(@applied + @ignored, old @applied + old @ignored + old waiting)
  claim every each in @ignored { each.day <= day and is_misfit(each, @applied) }

  while waiting.find_where(each => @place.after(each) is not none) is some(at) {
    invariant trail_end(@applied) == some(@place)
    invariant every each in waiting { each.day == day }
    invariant every each in @ignored { is_misfit(each, @applied) }
    invariant is_permutation(@applied + waiting, old @applied + old waiting)

    movement = waiting.remove(at)
    if movement.change is :shipment(_, _) and @place is not :manufacturer {
      @conflicts.push(movement.id)
    }

    @place = @place.after(movement) else panic("it was chosen because it can come next")
    @applied.push(movement)
  }

  for movement in waiting { @conflicts.push(movement.id) }
  @ignored = proof_only(@ignored + waiting)
}
