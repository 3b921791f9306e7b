import ./history { replay }
import ./samples { ann, bo, cy, report, shipment, transfer }

test "one day's movements are put in an order that works" {
  replayed = replay([transfer(1, 1, bo, cy), transfer(2, 1, ann, bo), shipment(3, 1, ann)])
  expect replayed.applied.map(movement => movement.id) == [3, 2, 1]
}

test "a sale wins over a transfer of the same day" {
  replayed = replay([shipment(1, 1, ann), transfer(2, 5, ann, bo), report(3, 5, ann, :sale)])
  expect replayed.place is :sold(holding) and holding.dealer_id == ann
  expect replayed.conflicts == [2]
}

test "a round trip fits in before the movement that ends the day" {
  ending = each(report(2, 5, ann, :sale), transfer(2, 5, ann, cy))
  replayed = replay([shipment(1, 1, ann), ending, transfer(3, 5, ann, bo), transfer(4, 5, bo, ann)])
  expect replayed.applied.map(movement => movement.id) == [1, 3, 4, 2]
}

test "a round trip is found past a mistaken transfer, as in the comments' example" {
  day = [
    report(1, 5, ann, :sale),
    transfer(2, 5, ann, cy),
    transfer(3, 5, ann, bo),
    transfer(4, 5, bo, ann),
  ]

  expect Stop.stock(ann).route(day) == [3, 4, 1]
}

test "a unit can be returned, shipped again and passed on in one day" {
  replayed = replay([
    shipment(1, 1, ann),
    transfer(2, 5, ann, bo),
    report(3, 5, ann, :manufacturer_return),
    shipment(4, 5, ann, price: 70),
  ])

  expect replayed.place.in_stock_at(bo)?.purchase.price == 70
  expect replayed.conflicts.is_empty()
}

test "a round trip that the unit never set out on moves nothing" {
  replayed = replay([shipment(1, 1, ann), transfer(2, 1, bo, cy), transfer(3, 1, cy, bo)])
  expect replayed.conflicts == [2, 3]
}

test "a shipment of a unit that hadn't come back goes before the reports that can follow it" {
  again = [
    shipment(1, 1, ann),
    shipment(2, 5, bo),
    transfer(3, 5, bo, ann),
    report(4, 5, ann, :sale),
  ]
  expect replay(again).applied.map(movement => movement.id) == [1, 2, 3, 4]
  expect replay(again).conflicts == [2]
}

test "a customer's return goes before a shipment of the unit that had been sold" {
  sold = [shipment(1, 1, ann), report(2, 2, ann, :sale)]
  again = [shipment(3, 5, ann), report(4, 5, ann, :sale), report(5, 5, ann, :customer_return)]
  expect replay(sold[..] + again).applied.map(movement => movement.id) == [1, 2, 5, 3, 4]
}

test "of one day's shipments that don't fit, the last to be recorded stands" {
  twice = [shipment(3, 5, bo, price: 70), shipment(2, 5, cy), transfer(4, 5, bo, ann)]
  for records in [copy twice[..], twice[..] + [shipment(1, 1, ann)]] {
    expect replay(records).place.in_stock_at(ann)?.purchase.price == 70
  }
}
