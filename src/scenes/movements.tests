// Recording shipments and reports.
import time { Date }
import server/scenarios { wait }
import /src/main { with_server }
import /src/samples { january }
import ./helpers/api {
  add_product, add_user, admin, conflict_code, post_report, post_shipment, report, report_body,
  ship, shipment_body, transfer,
}
import ./helpers/casts { Cast, with_stock }

with main

test "a shipment is recorded once, and only its dealer and staff see it" {
  with_server(() => {
    (ann, bo, _) = (add_user("ann"), add_user("bo"), add_product())
    id = ship(ann, january(1), ["B", "A"], price: 99.50)
    expect post_shipment(shipment_body(ann, january(1), ["B"])).text_at("code") == "reference_taken"

    shown = ann.client.get("/movements/{id}")
    expect shown.json_at("serials") == `["A","B"]` and shown.json_at("conflicts") == "[]"
    expect shown.json_at("unit_price") == "99.50" and shown.text_at("kind") == "shipment"
    expect bo.client.get("/movements/{id}").status() == 404
    expect bo.client.get("/movements?dealer_id={ann.id}").int_at("items.size") == 0
    expect admin().get("/movements?dealer_id={ann.id}").int_at("items.size") == 1
    expect admin().get("/movements?dealer_id={bo.id}").int_at("items.size") == 0

    // Bo isn't told that another dealer had A.
    again = post_shipment(shipment_body(bo, january(2), ["A", "C"]))
    expect again.json_at("conflicts") == `["A"]`
    expect bo.client.get("/movements/{again.int_at("id")}").json_at("conflicts") == "[]"
  })
}

test "a shipment has to make sense" {
  with_server(() => {
    (ann, rita) = (add_user("ann"), add_user("rita", "reviewer"))
    (_, radio, day) = (add_product(), add_product("RADIO"), january(5))
    _ = ship(ann, january(1), ["A"])
    expect post_shipment(shipment_body(ann, day, [])).status() == 400
    expect post_shipment(shipment_body(ann, day, ["B", "B"])).status() == 400
    expect post_shipment(shipment_body(ann, day, ["B/1"])).status() == 400
    expect post_shipment(shipment_body(ann, day, ["B"]).put("arrives_on", january(4))).status()
      == 400
    expect post_shipment(shipment_body(rita, day, ["B"])).text_at("code") == "unknown_dealer"
    expect post_shipment(shipment_body(ann, day, ["B"], 1, 99)).text_at("code") == "unknown_product"
    expect post_shipment(shipment_body(ann, day, ["A"], 1, radio)).text_at("code") == "serial_taken"

    tomorrow = Date { year: 2027, month: 3, day: 2 }
    expect post_shipment(shipment_body(ann, tomorrow, ["B"])).text_at("code") == "future_day"
    wait(1h)  // It's now tomorrow in Kiribati.
    expect post_shipment(shipment_body(ann, tomorrow, ["B"])).status() == 201
  })
}

test "a shipment is refused for its units, then for its dates, and only then for its reference" {
  with_stock((Cast { ann, .. }) => {
    (radio, future) = (add_product("RADIO"), Date { year: 2027, month: 4, day: 1 })
    expect post_shipment(shipment_body(ann, future, ["A"], 1, radio)).text_at("code")
      == "serial_taken"
    expect post_shipment(shipment_body(ann, future, ["A"]).put("arrives_on", january(1)))
        .text_at("code")
      == "future_day"

    repeated = shipment_body(ann, january(1), ["A"])
    expect conflict_code(post_shipment(repeated)) == "reference_taken"
    expect post_shipment(repeated.put("arrives_on", Date { year: 2025, month: 12, day: 31 }))
        .status()
      == 400
  })
}

test "a report is a conflict until a late one explains it" {
  with_server(() => {
    (ann, bo, _) = (add_user("ann"), add_user("bo"), add_product())
    _ = ship(ann, january(1), ["A"])
    sale = report(bo, "sale", january(9), ["A", "TYPO"])
    expect sale.json_at("conflicts") == `["A","TYPO"]`

    transfer_id = transfer(ann, bo, january(5), ["A"]).int_at("id")
    expect bo.client.get("/movements/{sale.int_at("id")}").json_at("conflicts") == `["TYPO"]`
    expect bo.client.get("/movements/{transfer_id}").status() == 200
    expect ann.client.get("/movements/{sale.int_at("id")}").status() == 404
  })
}

test "staff can report for a dealer, and another dealer can't" {
  with_server(() => {
    (ann, bo, rita) = (add_user("ann"), add_user("bo"), add_user("rita", "reviewer"))
    body = report_body("sale", january(2), ["A"]).finish()
    expect bo.client.post("/dealers/{ann.id}/reports", body).status() == 403
    expect rita.client.post("/dealers/{rita.id}/reports", body).status() == 404
    expect rita.client.post("/dealers/{ann.id}/reports", body).int_at("recorded_by") == rita.id
    expect ann.client.post("/dealers/{ann.id}/reports", body).text_at("code") == "reference_taken"
  })
}

test "a report has just the fields of its kind" {
  with_server(() => {
    (ann, bo) = (add_user("ann"), add_user("bo"))
    to = "to_dealer_id"
    expect post_report(ann, report_body("shipment", january(2), ["A"])).status() == 400
    expect post_report(ann, report_body("sale", january(2), ["A"]).put(to, bo.id)).status() == 400
    expect post_report(ann, report_body("transfer", january(2), ["A"])).status() == 400
    expect post_report(ann, report_body("transfer", january(2), ["A"]).put(to, ann.id)).status()
      == 400
    expect post_report(ann, report_body("transfer", january(2), ["A"]).put(to, 1)).status() == 422
  })
}
