import ./samples { ann, bo, cy, january, report, shipment, transfer }

// Returns why the dealer didn't have the unit when the 10th began, or none if it did.
fn absence(movements: [Movement], dealer_id: Int) -> Absence? {
  if standing(movements, dealer_id, january(10)) is :absent(why) { why } else { none }
}

test "stock is counted as the day begins" {
  expect absence([shipment(1, 9, ann)], ann) is none
  expect absence([shipment(1, 10, ann)], ann) == :sent_too_late(january(10))
  expect absence([shipment(1, 1, ann), report(2, 10, ann, :sale)], ann) is none
  expect absence([shipment(1, 1, ann), report(2, 9, ann, :sale)], ann) == :sold(january(9))
}

test "a unit in transit is its receiver's alone" {
  movements = [shipment(1, 1, ann), report(2, 9, ann, :transfer(bo, january(20)))]
  expect absence(movements, bo) is none
  expect absence(movements, ann) == :transferred(bo, january(9))
  expect absence(movements, cy) == :never_held
}

test "a customer's return puts a unit back in stock, and a dealer's takes it out" {
  back = [shipment(1, 1, ann), report(2, 2, ann, :sale), report(3, 3, ann, :customer_return)]
  expect absence(back, ann) is none
  expect absence(back + [report(4, 4, ann, :manufacturer_return)], ann) == :returned(january(4))
}

test "records that disagree give the unit to at most one dealer" {
  expect absence([shipment(1, 1, ann), shipment(2, 2, bo)], ann) == :shipped_elsewhere
  expect absence([shipment(1, 1, ann), transfer(2, 2, cy, bo)], bo) == :unconfirmed
  expect absence([shipment(1, 5, ann), report(2, 4, ann, :sale)], ann) == :contradicted
}

expect absence([], ann) == :never_held

type DealerId = Int where 1 <= it <= 3
type Day = Int where 7 <= it <= 11
type Act = shipped | sold | taken_back | sent_back | sent_to(DealerId)
data Record { day: Day, dealer_id: DealerId, act: Act }

test "whatever is reported, two dealers never hold one unit" (records: List<Record>) {
  var movements = List<Movement>()
  for id, record in records {
    Record { day, dealer_id, act } = record
    movements.push(match act {
      :shipped => shipment(id, day, dealer_id)
      :sold => report(id, day, dealer_id, :sale)
      :taken_back => report(id, day, dealer_id, :customer_return)
      :sent_back => report(id, day, dealer_id, :manufacturer_return)
      :sent_to(to) => transfer(id, day, dealer_id, to)
    })
  }

  expect [ann, bo, cy].count(dealer_id => absence(movements, dealer_id) is none) <= 1
}
