// Rebuilds where a unit was from the records of its movements, which may have come in any order.
import time { Date }
import ./values { Price }

// What the manufacturer charged for a unit. It stays with the unit when that passes between
// dealers.
pub data Purchase { shipment_id: Int, product_id: Int, shipped_on: Date, price: Price }

pub type Change =
  | shipment(purchase: Purchase, arrives_on: Date)
  | sale
  | customer_return
  | manufacturer_return
  | transfer(receiver_id: Int, arrives_on: Date)

// The dealer is the one who is sent a shipment, or who reports anything else.
pub data Movement { id: Int, dealer_id: Int, day: Date, change: Change }

pub fn Movement.brings_to(self, dealer: Int) -> Bool {
  match @change {
    :shipment(_, _) | :customer_return => @dealer_id == dealer
    :transfer(receiver_id, _) => receiver_id == dealer
    :sale | :manufacturer_return => false
  }
}

pub fn Movement.takes_from(self, dealer: Int) -> Bool {
  @dealer_id == dealer and @change is :sale | :manufacturer_return | :transfer(_, _)
}

// A unit is its receiver's from the day that it's sent, even before it arrives.
pub data Holding { dealer_id: Int, purchase: Purchase, arrives_on: Date }

// Like the stock itself, this is as the day begins.
pub fn Holding.is_in_transit(self, day: Date) -> Bool { @arrives_on >= day }

pub type Place = manufacturer | stock(Holding) | sold(Holding)

// Where the movement leaves the unit, or none if it can't have happened to a unit that's in that
// place. A shipment always can, since the manufacturer knows what it sent even if a dealer hasn't
// reported the unit's return.
pub spec fn step(place: Place, movement: Movement) -> Place? {
  by = movement.dealer_id
  match (place, movement.change) {
    (_, :shipment(purchase, arrives_on)) => :stock(Holding { dealer_id: by, purchase, arrives_on })
    (:stock(had), :sale) if had.dealer_id == by => :sold(had)
    (:stock(had), :manufacturer_return) if had.dealer_id == by => :manufacturer
    (:stock(had), :transfer(to, arrives_on)) if had.dealer_id == by =>
      :stock(Holding { dealer_id: to, purchase: had.purchase, arrives_on })
    (:sold(had), :customer_return) if had.dealer_id == by =>
      :stock(Holding { ..had, arrives_on: movement.day })
    else => none
  }
}

// Where a new unit ends after these movements, or none unless each fits where the last one left it.
pub spec fn trail_end(trail: [Movement]) -> Place? {
  last = trail.last() else return :manufacturer
  step(try trail_end(trail[..trail.size - 1]), last)
}

// The same for the part of a trail that's up to and including the day.
pub spec fn trail_end_on(trail: [Movement], day: Date) -> Place? {
  if trail.last() is some(last) and last.day > day {
    trail_end_on(trail[..trail.size - 1], day)
  } else {
    trail_end(trail)
  }
}

// The movement can't have happened to the unit where the trail had left it by the end of that day.
pub spec fn is_misfit(movement: Movement, trail: [Movement]) -> Bool {
  trail_end_on(trail, movement.day) is some(place) and step(place, movement) is none
}

pub spec fn is_in_day_order(trail: [Movement]) -> Bool {
  every later in 0..trail.size {
    every earlier in 0..later { trail[earlier].day <= trail[later].day }
  }
}

fn Place.after(self, movement: Movement) -> Place? {
  claim result == step(self, movement)

  // No dealer's report can move a unit that isn't that dealer's, or change what was paid for it.
  claim if result is some(next) and movement.change is not :shipment(_, _) {
    self is :stock(had) | :sold(had)
      and had.dealer_id == movement.dealer_id
      and (if next is :stock(has) | :sold(has) { has.purchase == had.purchase })
  }

  dealer_id = movement.dealer_id
  match movement.change {
    :shipment(purchase, arrives_on) => :stock(Holding { dealer_id, purchase, arrives_on })
    :sale => :sold(try @in_stock_at(dealer_id))
    :customer_return => :stock(Holding { ..try @sold_by(dealer_id), arrives_on: movement.day })
    :manufacturer_return => @in_stock_at(dealer_id).map(_ => Place.manufacturer)
    :transfer(receiver_id, arrives_on) =>
      :stock(Holding { ..try @in_stock_at(dealer_id), dealer_id: receiver_id, arrives_on })
  }
}

pub fn Place.in_stock_at(self, dealer_id: Int) -> Holding? {
  if self is :stock(holding) and holding.dealer_id == dealer_id { holding } else { none }
}

fn Place.sold_by(self, dealer_id: Int) -> Holding? {
  if self is :sold(holding) and holding.dealer_id == dealer_id { holding } else { none }
}

// As much of a place as decides which movements can start there.
type Stop = manufacturer | stock(dealer_id: Int) | sold(dealer_id: Int)

fn Place.stop(self) -> Stop {
  match self {
    :manufacturer => :manufacturer
    :stock(holding) => :stock(holding.dealer_id)
    :sold(holding) => :sold(holding.dealer_id)
  }
}

data Leg { movement_id: Int, start: Stop, end: Stop }

fn Movement.leg(self) -> Leg {
  (start, end): (Stop, Stop) = match @change {
    :shipment(_, _) => (:manufacturer, :stock(@dealer_id))
    :sale => (:stock(@dealer_id), :sold(@dealer_id))
    :customer_return => (:sold(@dealer_id), :stock(@dealer_id))
    :manufacturer_return => (:stock(@dealer_id), :manufacturer)
    :transfer(receiver_id, _) => (:stock(@dealer_id), :stock(receiver_id))
  }

  Leg { movement_id: @id, start, end }
}

// Records have no time of day, so this chooses among those of one day that could each come next. A
// sale is first, so that a sold unit isn't credited. A shipment is last, so that it follows a
// return.
table precedence(change: Change) -> Int {
  :sale                => 0
  :customer_return     => 1
  :transfer(_, _)      => 2
  :manufacturer_return => 3
  :shipment(_, _)      => 4
}

pub data Replay {
  place: Place = :manufacturer,
  // The movements that took effect, in the order that they did.
  applied: List<Movement> = [],
  // The ids of reports that had no effect, and of shipments of a unit that hadn't come back. A late
  // report may yet explain them.
  conflicts: List<Int> = [],
  // The reports that had no effect, for claims to name.
  ignored: ProofOnly<List<Movement>> = proof_only([]),
}

pub fn replay(movements: [Movement]) -> Replay {
  // The unit is where an unbroken trail of its own movements leads, taken in order of their days.
  claim trail_end(result.applied) == some(result.place)
  claim is_in_day_order(result.applied)

  // No movement is made up or used twice. One is only left out if it doesn't fit.
  claim is_permutation(result.applied + result.ignored, movements)
  claim every movement in result.ignored { is_misfit(movement, result.applied) }
  claim every movement in result.ignored { movement.change is not :shipment(_, _) }

  in_order = movements.sorted_by(each => (each.day, precedence(each.change), each.id))
  prove is_in_day_order(in_order)
  var replayed = Replay {}, done: Size = 0
  while done < in_order.size {
    invariant is_permutation(replayed.applied + replayed.ignored, in_order[..done])

    same_day = first_day(in_order[done..])
    replayed.apply_day(in_order[done].day, in_likeliest_order(replayed.place, same_day))
    done += same_day.size
  }

  replayed
}

fn first_day(in_order: [Movement]) -> [Movement] {
  require in_order.size > 0
  claim 0 < result.size <= in_order.size and result == in_order[..result.size]
  claim every each in result { each.day == in_order[0].day }
  claim result.size == in_order.size or in_order[result.size].day != in_order[0].day

  in_order[..in_order.find_where(each => each.day != in_order[0].day) else in_order.size]
}

// Precedence alone could sell a unit before it had been to another dealer and back, or before it
// was shipped. This only proposes an order: `apply_day` checks each step.
fn in_likeliest_order(start: Place, same_day: [Movement]) -> List<Movement> {
  claim is_permutation(result, same_day)

  if same_day.size == 1 { return copy same_day }

  // What isn't on the route comes after it, still in order of precedence.
  var ranks = Map<Int, Int>()
  for at, id in start.route_with_every_shipment(same_day) { ranks[id] = at }
  same_day.sorted_by(each => ranks.get(each.id) else same_day.size)
}

// A shipment takes effect even if the unit hadn't come back. Left until last, it would undo the
// day's sale or transfer, so it goes before all of the reports that can follow it.
fn Place.route_with_every_shipment(self, same_day: [Movement]) -> List<Int> {
  var waiting = copy same_day, later = List<Int>()
  loop {
    route = @stop().route(waiting)
    if last_shipment_off(route, waiting) is none { return route + later }

    // A sold unit can't have been shipped until its customer had returned it.
    first_id = if self is :sold(_) { route.first() } else { none }
    restart = route_from_manufacturer(waiting.filter(each => each.id != first_id))
    waiting.retain(each => not restart.has(each.id))
    later = restart + later
  }
}

// If no route has all of the shipments, this is one for the last to be recorded.
fn route_from_manufacturer(movements: [Movement]) -> List<Int> {
  route = Stop.manufacturer.route(movements)
  last = last_shipment_off(route, movements) else return route
  Stop.manufacturer.route(movements.sorted_by(each => each.id != last.id))
}

fn last_shipment_off(route: [Int], movements: [Movement]) -> Movement? {
  movements.last_where(each => each.change is :shipment(_, _) and not route.has(each.id))
}

// The legs that start at each stop, last first. So no step of a search reads other dealers'
// reports.
type Exits = Map<Stop, List<Leg>>

// The ids of the movements that the unit follows from here, in order. As in Hierholzer's algorithm,
// it goes on until nothing fits, and then works backwards, fitting in round trips.
fn Stop.route(self, movements: [Movement]) -> List<Int> {
  var waiting = movements.map(each => each.leg()).reversed().group_by(leg => leg.start)
  var legs = List<Leg>(), backwards = List<Int>()
  while (legs.last()?.end else self).set_out(edit waiting) is some(leg) { legs.push(leg) }

  loop {
    here = legs.last()?.end else self
    if waiting.has(here) { legs.append(here.round_trips(edit waiting)) }
    leg = legs.pop() else return backwards.reversed()
    backwards.push(leg.movement_id)
  }
}

// Takes every round trip from here, and then drops this stop, since no other can pass through it.
fn Stop.round_trips(self, edit waiting: Exits) -> List<Leg> {
  // What's a dead end for one trip is one for the next too.
  var untried = copy waiting, legs = List<Leg>()
  while @way_to(self, edit untried) is some(trip) { legs.append(trip.reversed()) }
  for leg in legs {
    if edit waiting.get(leg.start) is some(exits) {
      exits.retain(each => each.movement_id != leg.movement_id)
    }
  }

  waiting.swap_remove(self)
  legs
}

// Takes the first leg that starts here.
fn Stop.set_out(self, edit waiting: Exits) -> Leg? {
  claim leg_count(waiting) == leg_count(old waiting) - Int(result is not none)

  edit exits = waiting.get(self) else return none
  exits.pop()
}

spec fn leg_count(exits: Exits) -> Int { exits.values().sum(legs => legs.size) }

// Returns the legs, last first. It backs out of a movement that leads nowhere, since that may be a
// mistaken report.
fn Stop.way_to(self, goal: Stop, edit untried: Exits) -> List<Leg>? {
  claim terminates
  claim leg_count(untried) <= leg_count(old untried)
  decreases leg_count(untried)

  while @set_out(edit untried) is some(leg) {
    decreases leg_count(untried)

    if leg.end == goal { return [leg] }

    // allow(deep-input): it's one level for each of a day's movements, and only staff have no quota.
    var rest = leg.end.way_to(goal, edit untried) else continue
    rest.push(leg)
    return rest
  }

  none
}

fn Replay.apply_day(edit self, day: Date, take waiting: List<Movement>) {
  proved require trail_end(@applied) == some(@place)
  proved require is_in_day_order(@applied) and every each in @applied { each.day <= day }
  proved require every each in waiting { each.day == day }
  proved require every each in @ignored { each.day < day and is_misfit(each, @applied) }
  claim trail_end(@applied) == some(@place)
  claim is_in_day_order(@applied) and every each in @applied { each.day <= day }
  claim is_permutation(@applied + @ignored, old @applied + old @ignored + old waiting)
  claim every each in @ignored { each.day <= day and is_misfit(each, @applied) }

  while waiting.find_where(each => @place.after(each) is not none) is some(at) {
    invariant trail_end(@applied) == some(@place)
    invariant every each in waiting { each.day == day }
    invariant every each in @ignored { is_misfit(each, @applied) }
    invariant is_permutation(@applied + waiting, old @applied + old waiting)

    movement = waiting.remove(at)
    if movement.change is :shipment(_, _) and @place is not :manufacturer {
      @conflicts.push(movement.id)
    }

    @place = @place.after(movement) else panic("it was chosen because it can come next")
    @applied.push(movement)
  }

  for movement in waiting { @conflicts.push(movement.id) }
  @ignored = proof_only(@ignored + waiting)
}
