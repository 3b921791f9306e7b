// Reversing an approved claim.
import sql
import tasks
import server/scenarios { wait }
import /src/main { with_server, with_upgrade }
import /src/samples { april, february, january, march, may }
import ./helpers/api {
  User, add_cut, add_product, add_user, admin, approve, balance, collect, conflict_code, file,
  later, list_credits, reject, report, reverse_claim, ship, stock_on, totals, transfer,
}
import ./helpers/casts { Cast, with_stock, with_x }
import ./helpers/postgres { Forgery, is_refused, stored_before_reversals }

with main

test "a reversed claim keeps its lines and its approval, and its dealer sees who reversed it" {
  with_stock((Cast { ann, bo, rita, to_90, .. }) => {
    (id, al) = (file(ann, to_90, ["A", "X"]), add_user("al", "admin"))
    approved = rita.client.post("/claims/{id}/approve", `{"amount":10,"note":"Counted."}`)
    expect not approved.contains("revers")

    wait(1m)
    expect reverse_claim(al.client, id).status() == 200
    shown = ann.client.get("/claims/{id}")
    for field in ["lines", "supported_amount", "filed_at", "decided_by", "decided_at", "note"] {
      expect shown.json_at(field) == approved.json_at(field)
    }

    expect shown.text_at("status") == "reversed" and shown.text_at("reversal_note") == "Mistyped"
    expect shown.int_at("reversed_by") == al.id
    expect shown.text_at("reversed_at") > shown.text_at("decided_at")
    expect ann.client.get("/claims?status=approved").int_at("items.size") == 0
    expect bo.client.get("/claims?status=reversed").int_at("items.size") == 0
  })
}

test "a claim can be reversed with no credit standing, even once its cut is withdrawn" {
  with_stock((Cast { ann, to_90, to_80, .. }) => {
    (undone, unpaid) = (collect(ann, to_80, ["A"], 10), collect(ann, to_90, ["X"], 0))
    _ = report(ann, "sale", january(15), ["A"])
    expect admin().delete("/price-cuts/{to_80}").status() == 204

    credits = admin().get("/credits").body
    for approved in [undone, unpaid] {
      expect reverse_claim(admin(), approved.int_at("id")).text_at("status") == "reversed"
    }

    expect admin().get("/credits").body == credits
  })
}

test "a reversal leaves alone the credit that a later claim got for the same unit and cut" {
  with_stock((Cast { ann, to_90, .. }) => {
    first = collect(ann, to_90, ["A", "B"], 20).int_at("id")
    _ = (report(ann, "sale", january(3), ["A"]), report(ann, "customer_return", january(4), ["A"]))
    second = collect(ann, to_90, ["A", "C"], 20).int_at("id")

    credits = admin().get("/credits?claim_id={second}").body
    expect reverse_claim(admin(), first).status() == 200
    expect admin().get("/credits?claim_id={second}").body == credits and balance(ann) == "20.00"
  })
}

test "a credit that a mistyped cut reduced is only made up by reversing its claim too" {
  with_stock((Cast { ann, to_80, .. }) => {
    mistyped = add_cut(january(15), 100, 83)
    (wrong, short) = (collect(ann, mistyped, ["A"], 17), collect(ann, to_80, ["A"], 3))
    expect reverse_claim(admin(), wrong.int_at("id")).status() == 200
    expect admin().delete("/price-cuts/{mistyped}").status() == 204
    _ = collect(ann, add_cut(january(15), 100, 93), ["A"], 7)
    expect collect(ann, to_80, ["A"], 0).text_at("lines.0.refusal") == "already_credited"
    expect balance(ann) == "10.00"

    expect reverse_claim(admin(), short.int_at("id")).status() == 200
    _ = collect(ann, to_80, ["A"], 10)
    expect balance(ann) == "17.00"
  })
}

test "a mistyped cut is put right, and its units keep their other credits" {
  with_server(() => {
    (ann, _, serials) = (add_user("ann"), add_product(), ["A1", "A2"])
    _ = ship(ann, february(1), serials, 550)
    _ = collect(ann, add_cut(march(1), 550, 500), serials, 100)
    mistyped = add_cut(april(1), 500, 45)
    id = collect(ann, mistyped, serials, 910).int_at("id")
    expect admin().delete("/price-cuts/{mistyped}").text_at("code") == "cut_credited"

    reply = reverse_claim(admin(), id)
    expect reply.status() == 200 and reply.text_at("status") == "reversed"
    expect reply.json_at("supported_amount") == "910.00"
    expect reply.text_at("reversal_note") == "Mistyped"
    expect totals(ann)
      == `{"credited":1010.00,"taken_back":910.00,"net":100.00,"settled":0.00,"outstanding":100.00}`
    listed = admin().get("/claims?status=reversed")
    expect listed.int_at("items.size") == 1 and listed.int_at("items.0.id") == id

    expect admin().delete("/price-cuts/{mistyped}").status() == 204
    _ = collect(ann, add_cut(april(1), 500, 450), serials, 100)
    expect balance(ann) == "200.00"
    expect stock_on(ann, april(2)) == ["A1 550.00 450.00", "A2 550.00 450.00"]
  })
}

test "a reversal between two late sales takes each credit back once, and no other dealer's" {
  with_x(x => {
    (ann, bo) = (add_user("ann"), add_user("bo"))
    _ = (ship(ann, february(1), ["A1"], 500), collect(ann, x, ["A1"], 50))
    _ = ship(bo, february(5), ["B1", "B2"], 500)
    id = collect(bo, x, ["B1", "B2"], 100).int_at("id")
    sale = report(bo, "sale", february(20), ["B2"])
    expect sale.json_at("taken_back.0.amount") == "50.00"

    wait(1m)
    reply = reverse_claim(admin(), id)
    settled = `{"credited":100.00,"taken_back":100.00,"net":0.00,"settled":0.00,"outstanding":0.00}`
    expect totals(bo) == settled
    credits = bo.client.get("/credits?claim_id={id}")
    expect credits.json_at("items.1") == sale.json_at("taken_back.0")
    expect credits.int_at("items.1.taken_back_for") == sale.int_at("id")
    expect credits.text_at("items.0.taken_back_at") == reply.text_at("reversed_at")
    expect not credits.json_at("items.0").contains("taken_back_for")

    expect report(bo, "sale", february(21), ["B1"]).json_at("taken_back") == "[]"
    expect totals(bo) == settled and balance(ann) == "50.00"
  })
}

test "only an admin reverses only an approved claim, which can't then be decided again" {
  with_stock((Cast { ann, rita, to_90, .. }) => {
    id = collect(ann, to_90, ["A", "B"], 20).int_at("id")
    for user in [rita, ann] { expect reverse_claim(user.client, id).status() == 403 }
    for body in ["\{}", `{"note":""}`] {
      expect admin().post("/claims/{id}/reverse", body).status() == 400
    }

    expect balance(ann) == "20.00"

    (pending, rejected) = (file(ann, to_90, ["A"]), file(ann, to_90, ["B"]))
    expect reject(rita, rejected).status() == 200 and reverse_claim(admin(), id).status() == 200
    for other in [pending, rejected, id] {
      expect conflict_code(reverse_claim(admin(), other)) == "not_approved"
    }

    expect reverse_claim(admin(), 99).status() == 404
    for refusal in [approve(rita, id, 0), reject(rita, id)] {
      expect conflict_code(refusal) == "already_decided"
    }
  })
}

test "a reversal leaves the next dealer's credit, and the unit can be claimed again once" {
  with_server(() => {
    (ann, bo, _) = (add_user("ann"), add_user("bo"), add_product())
    _ = ship(ann, march(5), ["C1"], 500)
    in_april = add_cut(april(1), 500, 450)
    id = collect(ann, in_april, ["C1"], 50).int_at("id")
    _ = transfer(ann, bo, april(10), ["C1"])
    _ = collect(bo, add_cut(may(1), 450, 400), ["C1"], 50)

    expect reverse_claim(admin(), id).status() == 200
    expect (balance(ann), balance(bo)) == ("0.00", "50.00")
    _ = collect(ann, in_april, ["C1"], 50)
    expect collect(ann, in_april, ["C1"], 0).text_at("lines.0.refusal") == "already_credited"
  })
}

// ## Races and retries

test "when a reversal and a late sale come at once, each credit is taken back once" {
  set_time_limit(120s)

  // The sale has more to do, so it only wins if it starts well ahead.
  head_start = each(0ms, 15ms, 30ms, 45ms, 60ms, 90ms)
  with_stock((Cast { ann, to_90, to_80, .. }) => {
    id = collect(ann, to_90, ["A", "B"], 20).int_at("id")
    _ = collect(ann, to_80, ["B"], 10)
    (sale, reversals) = simulate(
      only: [],
      () => tasks.all(
        () => report(ann, "sale", january(9), ["A"]),
        () => later(head_start, () => tasks.map_index(2, _ => reverse_claim(admin(), id))),
      ),
    )

    expect reversals.map(reply => reply.status()).sorted() == [200, 409]
    expect totals(ann)
      == `{"credited":30.00,"taken_back":20.00,"net":10.00,"settled":0.00,"outstanding":10.00}`

    // The sale only says that it took A's credit if that's how the credit stays.
    is_for_sale = sale.int_at("taken_back.size") == 1
    expect list_credits().map(credit => credit.taken_back_for)
      == [if is_for_sale { some(sale.int_at("id")) } else { none }, none, none]
  })
}

test "a claim that's reversed during its approval is paid in full or not at all" {
  set_time_limit(120s)
  with_stock((Cast { ann, rita, to_90, .. }) => {
    id = file(ann, to_90, ["A", "B"])
    (approval, reversal) = simulate(
      only: [],
      () => tasks.all(() => approve(rita, id, 20), () => reverse_claim(admin(), id)),
    )

    expect (approval.status(), reversal.status(), balance(ann)) is (200, 200, "0.00")
      | (200, 409, "20.00")
  })
}

test "a reversal that's retried after a lost reply is answered as if it were the first" {
  set_time_limit(120s)
  with_stock((Cast { ann, to_90, .. }) => {
    id = collect(ann, to_90, ["A"], 10).int_at("id")
    careful = admin().with_header("idempotency-key", "k")
    _ = simulate(only: [:lost_reply], () => reverse_claim(careful, id))
    expect reverse_claim(careful, id).status() == 200
    expect totals(ann)
      == `{"credited":10.00,"taken_back":10.00,"net":0.00,"settled":0.00,"outstanding":0.00}`
  })
}

// ## In the database

test "a claim that was stored before there were reversals reads as it did, and can be reversed" {
  with_upgrade(:before_reversals, stored_before_reversals, () => {
    expect admin().get("/claims").json_at("items.0")
      == `{"id":1,"dealer_id":2,"cut_id":1,"status":"approved",`
        + `"filed_at":"2026-01-11T00:00:00.000Z",`
        + `"decided_by":1,"decided_at":"2026-01-12T00:00:00.000Z"}`
    ann = User { id: 2, client: admin() }
    expect totals(ann)
      == `{"credited":20.00,"taken_back":10.00,"net":10.00,"settled":0.00,"outstanding":10.00}`

    sold = admin().get("/credits").json_at("items.1")
    expect reverse_claim(admin(), 1).json_at("supported_amount") == "20.00"
    expect totals(ann)
      == `{"credited":20.00,"taken_back":20.00,"net":0.00,"settled":0.00,"outstanding":0.00}`
    expect admin().get("/credits").json_at("items.1") == sold
  })
}

test "the database itself keeps a reversal and its take-backs together" {
  with_stock((Cast { ann, to_90, .. }) => {
    id = collect(ann, to_90, ["A"], 10).int_at("id")
    unpaid = collect(ann, to_90, ["X"], 0).int_at("id")
    marking: sql.Fragment<Forgery> =
      "status = 'reversed', reversed_by = 1, reversed_at = now(), reversal_note = 'Forged'"
    expect is_refused("update claim set {marking} where id = {id}")
    expect is_refused("update claim set status = 'reversed' where id = {unpaid}")
    expect not is_refused("update claim set {marking} where id = {unpaid}")
    expect is_refused("update credit set taken_back_at = now()")

    expect reverse_claim(admin(), id).status() == 200
    expect is_refused("update credit set taken_back_at = null")
    expect is_refused("update credit set taken_back_for = 1")
    expect is_refused("""
      update claim set status = 'approved', reversed_by = null, reversed_at = null, reversal_note = null
      where id = {id}
      """)
  })
}
