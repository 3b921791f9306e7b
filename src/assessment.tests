import ./samples { ann, bo, credit, january, report, shipment, transfer }

fn to_90() -> Cut { samples.cut(1, 10, 100, 90) }
fn to_80() -> Cut { samples.cut(2, 20, 90, 80) }

fn unit(movements: [Movement], credits: [Credit] = []) -> Unit {
  Unit { serial: "A1", movements: copy movements, credits: copy credits }
}

test "a unit that changes hands carries its cost and its credits" {
  passed_on = unit([shipment(1, 1, ann), transfer(2, 15, ann, bo)], [credit(to_90(), 10)])
  expect assess(passed_on, ann, to_90()) == :refused(:already_credited)
  expect assess(passed_on, bo, to_90()) == :refused(:not_held(:sent_too_late(january(15))))
  expect assess(passed_on, bo, to_80()) is :supported(Support { net_cost: 90, amount: 10, .. })
}

test "a unit has to be eligible" {
  held = unit([shipment(1, 5, ann)])
  expect assess(held, ann, Cut { ..to_90(), product_id: 2 }) == :refused(:other_product)
  expect assess(held, ann, Cut { ..to_90(), shipped_since: january(5) }) is :supported(_)
  expect assess(held, ann, Cut { ..to_90(), shipped_since: january(6) })
    == :refused(:shipped_too_early(january(5)))
  expect assess(unit([shipment(1, 5, ann, price: 90)]), ann, to_90()) == :refused(:nothing_due(90))
}

test "a unit that's shipped again leaves its old credits behind" {
  movements = [
    shipment(1, 1, ann),
    report(2, 12, ann, :manufacturer_return),
    shipment(3, 13, bo, price: 88),
  ]
  reshipped = unit(movements, [credit(to_90(), 10)])
  expect assess(reshipped, bo, to_80()) is :supported(Support { net_cost: 88, amount: 8, .. })
  expect unsupported_credits(reshipped).is_empty()
}

test "a late sale undoes the credits of the cuts that came after it" {
  (day, lost) = each((9, 2), (10, 1), (19, 1), (20, 0))
  credits = [credit(to_90(), 10), credit(to_80(), 10)]
  sold = unit([shipment(1, 1, ann), report(2, day, ann, :sale)], credits)
  expect unsupported_credits(sold) == credits.last_items(lost)
}

test "a credit goes with the shipment that it was worked out from" {
  movements = [shipment(1, 1, ann), shipment(2, 5, ann, price: 91)]
  expect unsupported_credits(unit(movements, [credit(to_90(), 10)])).size == 1
}
