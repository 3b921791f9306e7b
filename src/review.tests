import ./history { Movement }
import ./samples { ann, bo, credit, january, report, shipment, transfer }

fn to_90() -> Cut { samples.cut(1, 10, 100, 90) }

fn anns_line(movements: [Movement], credits: [pricing.Credit] = [], cut: Cut = to_90()) -> Line {
  lines([Unit { serial: "A1", movements: copy movements, credits: copy credits }], ann, cut)[0]
}

test "a unit that arrives on the day was still in transit when it began" {
  (arrival, place) = each((9, "in stock"), (10, "in transit"))
  shown =
    anns_line([shipment(1, 1, bo, price: 97), report(2, 5, bo, :transfer(ann, january(arrival)))])
  expect shown.amount == 7 and shown.in_transit == (arrival == 10)
  expect shown.explanation == "It was {place} when 2026-01-10 began, at a net cost of 97.00."
}

test "each refusal has its own reason" {
  held = shipment(1, 2, ann)
  refused = [
    anns_line([held, report(2, 3, ann, :sale)]),
    anns_line([held, report(2, 3, ann, :manufacturer_return)]),
    anns_line([held, transfer(2, 3, ann, bo)]),
    anns_line([held, shipment(2, 3, bo)]),
    anns_line([shipment(1, 10, ann)]),
    anns_line([transfer(2, 3, bo, ann)]),
    anns_line([held, report(2, 1, ann, :sale)]),
    anns_line([shipment(1, 2, bo)]),
    anns_line([held], cut: Cut { ..to_90(), product_id: 2 }),
    anns_line([held], cut: Cut { ..to_90(), shipped_since: january(3) }),
    anns_line([held], [credit(to_90(), 10)]),
    anns_line([shipment(1, 2, ann, price: 90)]),
  ]

  expect refused.filter_map(shown => shown.refusal) == Reason.all
  expect refused[2].explanation == "It was transferred to dealer 2 on 2026-01-03."
  expect refused[11].explanation
    == "Its net cost is 90.00, which isn't above the new price of 90.00."
}

test "a dealer can't tell another's unit from one that doesn't exist" {
  expect anns_line([shipment(1, 2, bo)], [credit(to_90(), 10, bo)]) == anns_line([])
}

test "a refusal doesn't show what the unit's next dealer was credited" {
  passed_on = [shipment(1, 2, ann, price: 90), transfer(2, 15, ann, bo)]
  expect anns_line(passed_on, [credit(samples.cut(2, 20, 90, 80), 10, bo)]) == anns_line(passed_on)
}

test "a unit can be refused for the sake of a later cut's price" {
  shown = anns_line([shipment(1, 2, ann)], [credit(samples.cut(2, 20, 110, 95), 5)])
  expect shown.explanation == "Its credits have already brought it down to a later cut's price."
}

test "a line says why it doesn't cover the whole gap to the new price" {
  dear = anns_line([shipment(1, 2, ann, price: 120)])
  expect dear.explanation.ends_with("120.00. The price only fell by 10.00.")

  capped = anns_line([shipment(1, 2, ann)], [credit(samples.cut(2, 20, 95, 80), 15)])
  expect capped.explanation.ends_with("Any more than 5.00 would take it below a later cut's price.")
}
