import ./samples { ann, bo, cy, january, report, shipment, transfer }

// Returns why the dealer didn't have the unit when the 10th began, or none if it did.
fn absence(movements: [Movement], dealer_id: Int) -> Absence? {
  if standing(movements, dealer_id, january(10)) is :absent(why) { why } else { none }
}

test "stock is counted as the day begins" {
  expect absence([shipment(1, 9, ann)], ann) is none
  expect absence([shipment(1, 10, ann)], ann) == :sent_too_late(january(10))
  expect absence([shipment(1, 1, ann), report(2, 10, ann, :sale)], ann) is none
  expect absence([shipment(1, 1, ann), report(2, 9, ann, :sale)], ann) == :sold(january(9))
}

test "a unit in transit is its receiver's alone" {
  movements = [shipment(1, 1, ann), report(2, 9, ann, :transfer(bo, january(20)))]
  expect absence(movements, bo) is none
  expect absence(movements, ann) == :transferred(bo, january(9))
  expect absence(movements, cy) == :never_held
}

test "a customer's return puts a unit back in stock, and a dealer's takes it out" {
  back = [shipment(1, 1, ann), report(2, 2, ann, :sale), report(3, 3, ann, :customer_return)]
  expect absence(back, ann) is none
  expect absence(back + [report(4, 4, ann, :manufacturer_return)], ann) == :returned(january(4))
}

test "records that disagree give the unit to at most one dealer" {
  expect absence([shipment(1, 1, ann), shipment(2, 2, bo)], ann) == :shipped_elsewhere
  expect absence([shipment(1, 1, ann), transfer(2, 2, cy, bo)], bo) == :unconfirmed
  expect absence([shipment(1, 5, ann), report(2, 4, ann, :sale)], ann) == :contradicted
}

test "an arrival that never took effect doesn't cancel a dealer's own sale" {
  day = each(1, 4, 5, 6)
  arrival = each(report(3, day, ann, :customer_return), transfer(3, day, cy, ann))
  expect absence([shipment(1, 5, ann), report(2, 4, ann, :sale), arrival], ann) == :contradicted
}

test "a round trip on the day of a sale doesn't count against either dealer" {
  back = [
    shipment(1, 1, ann),
    transfer(2, 2, ann, bo),
    transfer(3, 2, bo, ann),
    report(4, 2, ann, :sale),
    report(5, 3, ann, :customer_return),
  ]

  expect absence(back, ann) is none
  expect absence(back + [transfer(6, 4, ann, bo)], bo) is none
}

test "a report that's entered twice doesn't cost the dealer of that day's round trip its unit" {
  repeat_id = each(3, 6)
  movements = [
    shipment(1, 1, ann),
    transfer(2, 5, ann, cy),
    transfer(repeat_id, 5, ann, cy),
    transfer(4, 5, ann, bo),
    transfer(5, 5, bo, ann),
    transfer(7, 7, cy, bo),
  ]

  expect absence(movements, bo) is none
}

expect absence([], ann) == :never_held

type DealerId = Int where 1 <= it <= 3
type Day = Int where 7 <= it <= 11
type Act = shipped | sold | taken_back | sent_back | sent_to(DealerId)
data Record { day: Day, dealer_id: DealerId, act: Act }

fn movements_of(records: [Record]) -> List<Movement> {
  var movements = List<Movement>()
  for id, record in records {
    Record { day, dealer_id, act } = record
    movements.push(match act {
      :shipped => shipment(id, day, dealer_id)
      :sold => report(id, day, dealer_id, :sale)
      :taken_back => report(id, day, dealer_id, :customer_return)
      :sent_back => report(id, day, dealer_id, :manufacturer_return)
      :sent_to(to) => transfer(id, day, dealer_id, to)
    })
  }

  movements
}

fn holders(movements: [Movement]) -> List<Int> {
  [ann, bo, cy].filter(dealer_id => absence(movements, dealer_id) is none)
}

test "whatever is reported, two dealers never hold one unit" (records: List<Record>) {
  expect holders(movements_of(records)).size <= 1
}

test "an arrival that can't have happened changes nobody's stock" (
  records: List<Record>,
  day: Day,
) {
  (movements, stranger, before_all) = (movements_of(records), 4, 6)
  for dealer_id in [ann, bo, cy] {
    for arrival in [
      transfer(-1, day, stranger, dealer_id),
      report(-1, before_all, dealer_id, :customer_return),
    ] {
      expect holders(movements + [arrival]) == holders(movements)
    }
  }
}

// Customers return units, so that's the one thing on the day of a sale that can undo it.
test "whatever is reported, a dealer's sale stands until a later day brings the unit back" (
  records: List<Record>,
  seller: DealerId,
  day: Day,
) {
  others = movements_of(records).filter(each => {
    is_undoing = if each.day == january(day) {
      each.dealer_id == seller and each.change is :customer_return
    } else {
      each.day > january(day) and each.brings_to(seller)
    }

    not is_undoing
  })

  sold = others + [report(records.size, day, seller, :sale)]
  expect standing(sold, seller, january(12)) is :absent(_)
}

// The unit goes to a dealer who has no other part in its history, and comes straight back.
test "whatever else is reported that day, a round trip takes effect" (
  records: List<Record>,
  day: Day,
) {
  (movements, partner) = (movements_of(records), 4)
  :stock(had) = history.replay(movements.filter(each => each.day < january(day))).place else return

  for id in [-2, records.size] {
    trip = [
      transfer(id, day, had.dealer_id, partner),
      transfer(id + 1, day, partner, had.dealer_id),
    ]
    applied = history.replay(movements + trip).applied
    expect trip.all(leg => applied.has(leg))
  }
}
