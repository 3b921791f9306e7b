// Records have no time of day, so this searches for the order in which one day's movements most
// likely happened. Which order it finds is only tested. `history.replay` checks each step, so its
// proofs hold whatever is proposed here.
import ./history { Change, Movement, Place }

// This chooses among movements that could each come next. A sale is first, so that a sold unit
// isn't credited. A shipment is last, so that it follows a return.
pub table precedence(change: Change) -> Int {
  :sale                => 0
  :customer_return     => 1
  :transfer(_, _)      => 2
  :manufacturer_return => 3
  :shipment(_, _)      => 4
}

// Precedence alone could sell a unit before it had been to another dealer and back, or before it
// was shipped. The day's movements are given in order of precedence, and then of id.
pub fn likeliest(start: Place, same_day: [Movement]) -> List<Movement> {
  claim is_permutation(result, same_day)

  if same_day.size == 1 { return copy same_day }

  // What isn't on the route comes after it, still in order of precedence.
  var ranks = Map<Int, Int>()
  for at, id in route_with_every_shipment(start, same_day) { ranks[id] = at }
  same_day.sorted_by(each => ranks.get(each.id) else same_day.size)
}

// A shipment takes effect even if the unit hadn't come back. Left until last, it would undo the
// day's sale or transfer, so it goes before all of the reports that can follow it.
fn route_with_every_shipment(start: Place, same_day: [Movement]) -> List<Int> {
  var unplaced = copy same_day, later = List<Int>()
  loop {
    route = stop_at(start).route(unplaced)
    if last_shipment_off(route, unplaced) is none { return route + later }

    // A sold unit can't have been shipped until its customer had returned it.
    first_id = if start is :sold(_) { route.first() } else { none }
    restart = route_from_manufacturer(unplaced.filter(each => each.id != first_id))
    unplaced.retain(each => not restart.has(each.id))
    later = restart + later
  }
}

// If no route has all of the shipments, this is one for the last to be recorded.
fn route_from_manufacturer(movements: [Movement]) -> List<Int> {
  route = Stop.manufacturer.route(movements)
  last = last_shipment_off(route, movements) else return route

  // A route sets out with the first movement that fits, so that shipment goes to the front.
  Stop.manufacturer.route([last] + movements.filter(each => each.id != last.id))
}

fn last_shipment_off(route: [Int], movements: [Movement]) -> Movement? {
  movements.last_where(each => each.change is :shipment(_, _) and not route.has(each.id))
}

// ## Finding a route
// Each movement is a leg from one stop to another. In the examples, the unit begins the day in
// Ann's stock, and these are the day's movements, in order of precedence:
//
//     1  Ann sells it
//     2  Ann transfers it to Cy, which is a mistaken report
//     3  Ann transfers it to Bo
//     4  Bo transfers it to Ann

// As much of a place as decides which movements can start there.
type Stop = manufacturer | stock(dealer_id: Int) | sold(dealer_id: Int)

fn stop_at(place: Place) -> Stop {
  match place {
    :manufacturer => :manufacturer
    :stock(holding) => :stock(holding.dealer_id)
    :sold(holding) => :sold(holding.dealer_id)
  }
}

data Leg { movement_id: Int, start: Stop, end: Stop }

fn leg_of(movement: Movement) -> Leg {
  by = movement.dealer_id
  (start, end): (Stop, Stop) = match movement.change {
    :shipment(_, _) => (:manufacturer, :stock(by))
    :sale => (:stock(by), :sold(by))
    :customer_return => (:sold(by), :stock(by))
    :manufacturer_return => (:stock(by), :manufacturer)
    :transfer(receiver_id, _) => (:stock(by), :stock(receiver_id))
  }

  Leg { movement_id: movement.id, start, end }
}

// The legs that start at each stop, last first. So no step of a search reads other dealers'
// reports.
type Exits = Map<Stop, List<Leg>>

// The ids of the movements that the unit follows from here, in order. As in Hierholzer's algorithm,
// it goes on until nothing fits, and then works backwards, fitting in round trips.
//
// In the example it takes 1, after which nothing fits. It backs up to Ann's stock, and there fits
// in the round trip of 3 and 4. So the route is [3, 4, 1], and 2 is left off.
fn Stop.route(self, movements: [Movement]) -> List<Int> {
  var exits = movements.map(each => leg_of(each)).reversed().group_by(leg => leg.start)
  var legs = List<Leg>(), backwards = List<Int>()
  while (legs.last()?.end else self).set_out(edit exits) is some(leg) { legs.push(leg) }

  loop {
    here = legs.last()?.end else self
    if exits.has(here) { legs.append(here.round_trips(edit exits)) }
    leg = legs.pop() else return backwards.reversed()
    backwards.push(leg.movement_id)
  }
}

// Takes every round trip from here, and then drops this stop, since no other can pass through it.
// From Ann's stock there is one, so this returns 3 and 4.
fn Stop.round_trips(self, edit exits: Exits) -> List<Leg> {
  // What's a dead end for one trip is one for the next too.
  var untried = copy exits, legs = List<Leg>()
  while @way_to(self, edit untried) is some(trip) { legs.append(trip.reversed()) }
  for leg in legs {
    if edit exits.get(leg.start) is some(from_there) {
      from_there.retain(each => each.movement_id != leg.movement_id)
    }
  }

  exits.swap_remove(self)
  legs
}

// Returns the legs from here to the goal, last first. It backs out of a movement that leads
// nowhere, since that may be a mistaken report. From Ann's stock back to itself, it tries 2, finds
// no way on from Cy, and returns 4 and 3. Each leg that it tries is used up, including 2.
fn Stop.way_to(self, goal: Stop, edit untried: Exits) -> List<Leg>? {
  claim terminates
  claim leg_count(untried) <= leg_count(old untried)
  decreases leg_count(untried)

  while @set_out(edit untried) is some(leg) {
    decreases leg_count(untried)

    if leg.end == goal { return [leg] }

    // allow(deep-input): it's one level for each of a day's movements, and only staff have no quota.
    var rest = leg.end.way_to(goal, edit untried) else continue
    rest.push(leg)
    return rest
  }

  none
}

// Takes the first leg that starts here.
fn Stop.set_out(self, edit exits: Exits) -> Leg? {
  claim leg_count(exits) == leg_count(old exits) - Int(result is not none)

  edit from_here = exits.get(self) else return none
  from_here.pop()
}

spec fn leg_count(exits: Exits) -> Int { exits.values().sum(legs => legs.size) }
