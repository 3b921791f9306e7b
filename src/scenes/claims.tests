// Filing claims, and deciding them.
import tasks
import time { Date }
import /src/main
import /src/samples { february, january }
import ./helpers/api {
  User, add_cut, add_user, admin, approve, balance, collect, file, post_claim, post_shipment,
  reject, report, ship, shipment_body, transfer,
}
import ./helpers/casts { Cast, with_stock, with_x }

with main

// ## Filing

test "a claim has an amount or a reason for each unit, and follows late reports" {
  with_stock((Cast { ann, bo, rita, to_90, .. }) => {
    _ = report(ann, "sale", january(9), ["B"])
    _ = post_shipment(shipment_body(ann, january(8), ["D"], 94.50).put("arrives_on", january(12)))
    path = "/claims/{file(ann, to_90, ["D", "B", "A", "X"])}"

    shown = rita.client.get(path)
    expect shown.json_at("supported_amount") == "14.50" and shown.text_at("status") == "pending"
    expect shown.text_at("lines.0.serial") == "D" and shown.json_at("lines.0.in_transit") == "true"
    expect shown.text_at("lines.1.explanation") == "It was sold on 2026-01-09."
    expect shown.json_at("lines.2.in_transit") == "false"
    expect shown.text_at("lines.3.refusal") == "never_held"

    // Bo says that he sold A, which Ann has yet to say that she sent him.
    _ = report(bo, "sale", january(15), ["A"])
    expect rita.client.get(path).json_at("conflicts") == `["A"]`
    expect not ann.client.get(path).contains("conflicts")

    _ = transfer(ann, bo, january(5), ["A"])
    expect rita.client.get(path).json_at("conflicts") == "[]"
    expect ann.client.get(path).json_at("supported_amount") == "4.50"
  })
}

test "only a dealer files a claim, for a cut that has taken effect" {
  with_stock((Cast { ann, bo, rita, to_90, to_80 }) => {
    future = add_cut(Date { year: 2027, month: 4, day: 1 }, 80, 70)
    expect post_claim(ann, future, ["A"]).text_at("code") == "future_day"
    expect post_claim(ann, 99, ["A"]).text_at("code") == "unknown_cut"
    expect post_claim(ann, to_90, ["A", "A"]).status() == 400
    expect post_claim(rita, to_90, ["A"]).status() == 403

    (anns, _) = (file(ann, to_90, ["A"]), file(bo, to_80, ["A"]))
    expect bo.client.get("/claims/{anns}").status() == 404
    expect bo.client.get("/claims").int_at("items.size") == 1
    expect rita.client.get("/claims?status=pending").int_at("items.size") == 2
    expect rita.client.get("/claims?dealer_id={ann.id}").int_at("items.size") == 1
    expect rita.client.get("/claims?cut_id={to_80}").int_at("items.0.dealer_id") == bo.id
  })
}

// ## Deciding

test "a reviewer pays only the amount that they saw, and only once" {
  with_stock((Cast { ann, rita, to_90, .. }) => {
    id = file(ann, to_90, ["C", "B", "A"])
    _ = report(ann, "sale", january(9), ["B"])
    expect approve(ann, id, 20).status() == 403
    expect approve(rita, id, 30).text_at("code") == "amount_differs"
    expect approve(rita, id, 10).text_at("error") == "The records now support 20.00."
    expect ann.client.get("/credits").int_at("items.size") == 0

    lines = ann.client.get("/claims/{id}").json_at("lines")
    expect approve(rita, id, 20).int_at("decided_by") == rita.id
    expect approve(rita, id, 0).text_at("code") == "already_decided"
    expect ann.client.get("/claims/{id}").json_at("lines") == lines
    expect ann.client.get("/credits?claim_id={id}").int_at("items.size") == 2
  })
}

test "a rejected claim pays nothing, and its units can be claimed again" {
  with_stock((Cast { ann, rita, to_90, .. }) => {
    id = file(ann, to_90, ["A"])
    expect reject(ann, id).status() == 403
    expect reject(rita, id).text_at("status") == "rejected"
    expect approve(rita, id, 10).text_at("code") == "already_decided"
    expect ann.client.get("/claims/{id}").text_at("note") == "Please count your stock."
    expect ann.client.get("/credits").int_at("items.size") == 0
    _ = collect(ann, to_90, ["A"], 10)
  })
}

test "a claim on a withdrawn cut follows late reports until it's rejected, and no longer" {
  with_x(x => {
    (bo, rita) = (add_user("bo"), add_user("rita", "reviewer"))
    _ = ship(bo, february(1), ["B1", "B2"], 500)
    id = file(bo, x, ["B1", "B2"])
    expect admin().delete("/price-cuts/{x}").status() == 204
    expect bo.client.get("/price-cuts?product_id=1").json_at("items") == "[]"
    expect bo.client.get("/claims/{id}").json_at("supported_amount") == "100.00"

    _ = report(bo, "sale", february(10), ["B2"])
    expect reject(rita, id).json_at("supported_amount") == "50.00"

    _ = report(bo, "sale", february(10), ["B1"])
    for user in [bo, rita] {
      shown = user.client.get("/claims/{id}")
      expect shown.json_at("supported_amount") == "50.00"
      expect not shown.json_at("lines.0").contains("refusal")
      expect shown.text_at("lines.1.refusal") == "sold"
    }

    expect balance(bo) == "0.00"
  })
}

test "only staff see a decided claim's conflicts, which follow late reports" {
  with_stock((Cast { ann, bo, rita, to_90, .. }) => {
    approved = collect(ann, to_90, ["A", "B"], 20)
    expect approved.json_at("conflicts") == "[]"

    _ = report(bo, "sale", january(15), ["B"])
    path = "/claims/{approved.int_at("id")}"
    expect rita.client.get(path).json_at("conflicts") == `["B"]`
    expect not ann.client.get(path).contains("conflicts")
  })
}

test "a unit that's passed between dealers earns each credit once" {
  with_stock((Cast { ann, bo, to_90, to_80, .. }) => {
    _ = transfer(ann, bo, january(15), ["A", "B"])
    _ = collect(ann, to_90, ["A"], 10)
    expect collect(ann, to_90, ["A"], 0).text_at("lines.0.refusal") == "already_credited"
    expect collect(bo, to_90, ["A"], 0).text_at("lines.0.refusal") == "sent_too_late"
    expect collect(ann, to_80, ["A"], 0).text_at("lines.0.refusal") == "transferred"

    second = collect(bo, to_80, ["A", "B"], 20)
    expect second.json_at("lines.0.net_cost") == "90.00"
    expect second.json_at("lines.1.net_cost") == "100.00"
    _ = collect(ann, to_90, ["B"], 10)
  })
}

test "when claims for one unit are approved at once, only one is paid" {
  with_stock((Cast { ann, rita, to_90, .. }) => {
    (first, second) = (file(ann, to_90, ["A"]), file(ann, to_90, ["A"]))
    statuses = tasks.map([first, second, first], id => approve(rita, id, 10).status())
    expect statuses.sorted() == [200, 409, 409]
    expect ann.client.get("/credits").int_at("items.size") == 1
  })
}

test "an approval that's retried after a lost reply is paid once" {
  set_time_limit(120s)
  with_stock((Cast { ann, rita, to_90, .. }) => {
    id = file(ann, to_90, ["A"])
    careful = User { ..rita, client: rita.client.with_header("idempotency-key", "k") }
    _ = simulate(only: [:lost_reply], () => approve(careful, id, 10))
    expect approve(careful, id, 10).status() == 200
    expect ann.client.get("/credits").int_at("items.size") == 1
  })
}
