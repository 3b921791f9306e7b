// Correcting a shipment's price.
import tasks
import server/scenarios { wait }
import /src/main { with_upgrade }
import /src/samples { april, february, january }
import /src/values { Price }
import ./helpers/api {
  User, add_cut, add_user, admin, approve, balance, close, collect, conflict_code, correct,
  created_id, drafts, file, later, outcome, post_claim, report, reprice, reverse_claim, ship,
  stock_on, transfer, void,
}
import ./helpers/casts { Cast, with_stock, with_x_and_y }
import ./helpers/postgres { Forgery, is_refused, stored_before_reversals }

with main

// ## The shipment

test "a shipment keeps its other fields, and shows its latest correction wherever it's shown" {
  with_stock((Cast { ann, rita, .. }) => {
    (al, entered) = (add_user("al", "admin"), admin().get("/movements/1"))
    expect not entered.contains("first_unit_price") and not entered.contains("reprice")

    same = correct(1, 100, "Checked")
    expect same.json_at("first_unit_price") == "100.00" and same.int_at("repriced_by") == 1

    wait(1h)
    corrected = reprice(al.client, 1, 0)
    repriced_at = corrected.text_at("repriced_at")
    expect repriced_at.starts_with("2027-03-01T10:")
    gained = `"first_unit_price":100.00,"repriced_by":5,`
      + "\"repriced_at\":\"{repriced_at}\","
      + `"reprice_note":"Mistyped"`
    expect corrected.body
      == entered.body
        .replace(`"unit_price":100.00`, `"unit_price":0.00`)
        .replace(`"serials"`, gained + `,"serials"`)

    expect admin().get("/movements/1").body == corrected.body
    for shown in [
      ann.client.get("/movements/1"),
      ann.client.get("/movements"),
      rita.client.get("/units/A"),
      void(admin(), 1),
    ] {
      expect shown.body.contains(gained) and shown.body.contains(`"unit_price":0.00`)
    }
  })
}

test "a price that's corrected twice keeps the first price and the second note" {
  with_x_and_y((x, y) => {
    ed = add_user("ed")
    id = ship(ed, february(1), ["E1"], 500)
    _ = (correct(id, 460, "First"), correct(id, 440, "Second"))
    shown = ed.client.get("/movements/{id}")
    expect shown.json_at("unit_price") == "440.00" and shown.json_at("first_unit_price") == "500.00"
    expect shown.text_at("reprice_note") == "Second"
    expect post_claim(ed, x, ["E1"]).text_at("lines.0.refusal") == "nothing_due"
    expect post_claim(ed, y, ["E1"]).json_at("supported_amount") == "20.00"
  })
}

test "a correction has the limits of a shipment's price and a void's note" {
  with_stock(_ => {
    for body in [
      `{"note":"Mistyped"}`,
      `{"unit_price":1000000000.01,"note":"Mistyped"}`,
      `{"unit_price":0.001,"note":"Mistyped"}`,
      `{"unit_price":1,"note":""}`,
    ] {
      expect admin().post("/movements/1/reprice", body).status() == 400
    }

    expect reprice(admin(), 1, 1, "é".repeat(2001)).status() == 400
    _ = correct(1, 1_000_000_000, "é".repeat(2000))
  })
}

test "a unit's later shipment keeps its price, and only an admin corrects only a valid shipment" {
  with_x_and_y((x, _) => {
    (flo, rita) = (add_user("flo"), add_user("rita", "reviewer"))
    first = ship(flo, january(10), ["F1"], 480)
    return_id = created_id(report(flo, "manufacturer_return", january(20), ["F1"]))
    second = ship(flo, february(1), ["F1"], 500)
    entered = admin().get("/movements/{second}")

    _ = correct(first, 400)
    expect stock_on(flo, january(15)) == ["F1 400.00 400.00"]
    expect stock_on(flo, february(15)) == ["F1 500.00 500.00"]
    expect post_claim(flo, x, ["F1"]).json_at("supported_amount") == "50.00"

    for user in [rita, flo] { expect reprice(user.client, second, 490).status() == 403 }
    for body in [`{"unit_price":490}`, `{"unit_price":-1,"note":"Mistyped"}`] {
      expect admin().post("/movements/{second}/reprice", body).status() == 400
    }

    expect admin().get("/movements/{second}").body == entered.body
    expect not entered.contains("first_unit_price")

    expect conflict_code(reprice(admin(), return_id, 490)) == "not_a_shipment"
    expect [second, return_id].all(id => void(admin(), id).status() == 200)
    voided = admin().get("/movements").body
    expect conflict_code(reprice(admin(), second, 490)) == "already_voided"
    expect conflict_code(reprice(admin(), return_id, 490)) == "not_a_shipment"
    expect reprice(admin(), 99, 490).status() == 404
    expect admin().get("/movements").body == voided
  })
}

// ## Claims and credits

test "a pending claim follows a corrected price" {
  with_x_and_y((x, _) => {
    (ann, rita) = (add_user("ann"), add_user("rita", "reviewer"))
    id = ship(ann, february(1), ["A1", "A2"], 470)
    filed = post_claim(ann, x, ["A1", "A2"])
    expect filed.json_at("supported_amount") == "40.00"

    for (shown, at) in [(correct(id, 500), ""), (ann.client.get("/movements"), "items.0.")] {
      expect shown.int_at("{at}id") == id and shown.json_at("{at}unit_price") == "500.00"
      expect shown.json_at("{at}first_unit_price") == "470.00"
      expect shown.int_at("{at}repriced_by") == 1
      expect shown.text_at("{at}reprice_note") == "Mistyped"
    }

    claim_id = filed.int_at("id")
    expect ann.client.get("/claims/{claim_id}").json_at("supported_amount") == "100.00"
    expect conflict_code(approve(rita, claim_id, 40)) == "amount_differs"
    expect approve(rita, claim_id, 100).status() == 200
  })
}

test "two dealers keep their credits when a price of 5000 is corrected to 500" {
  with_x_and_y((x, y) => {
    (bo, cy) = (add_user("bo"), add_user("cy"))
    id = ship(bo, february(1), ["B1", "B2"], 5000)
    _ = transfer(bo, cy, february(10), ["B2"])
    (approved, _) = (collect(bo, x, ["B1"], 50), collect(cy, x, ["B2"], 50))
    expect outcome(close(bo, 50)) == (1, "50.00", "0.00")

    credits = admin().get("/credits").body
    expect correct(id, 500).json_at("taken_back") == "[]"
    expect admin().get("/credits").body == credits and drafts(bo.client).is_empty()
    shown = admin().get("/claims/{approved.int_at("id")}")
    expect shown.body == approved.body and shown.json_at("lines.0.unit_price") == "5000.00"
    expect stock_on(cy, april(1)) == ["B2 500.00 450.00"]
    _ = (collect(bo, y, ["B1"], 30), collect(cy, y, ["B2"], 30))
  })
}

test "a credit from too low a price is only made up once its claim is reversed" {
  with_x_and_y((x, _) => {
    (di, rita) = (add_user("di"), add_user("rita", "reviewer"))
    id = ship(di, february(1), ["D1"], 470)
    first = collect(di, x, ["D1"], 20).int_at("id")
    _ = correct(id, 500)
    expect balance(di) == "20.00" and stock_on(di, april(1)) == ["D1 500.00 480.00"]

    again = post_claim(di, x, ["D1"])
    expect again.text_at("lines.0.refusal") == "already_credited"
    expect reverse_claim(admin(), first).status() == 200
    expect di.client.get("/claims/{again.int_at("id")}").json_at("supported_amount") == "50.00"
    expect approve(rita, again.int_at("id"), 50).status() == 200
  })
}

test "once a price is raised, an earlier cut can be claimed under a later one's credit" {
  with_stock((Cast { ann, to_90, to_80, .. }) => {
    id = ship(ann, january(1), ["D"], price: 85)
    _ = (collect(ann, to_80, ["D"], 5), correct(id, 100), collect(ann, to_90, ["D"], 10))
    expect stock_on(ann, january(21)).last() == "D 100.00 85.00"

    // Each credit is taken back for what it paid, at whichever price it was worked out.
    taken_back = void(admin(), id)
    expect [0, 1].map(at => taken_back.json_at("taken_back.{at}.amount")) == ["5.00", "10.00"]
  })
}

test "a price can't fall below what its units' credits rest on, until their claims are reversed" {
  with_stock((Cast { ann, bo, to_90, to_80, .. }) => {
    _ = (transfer(ann, bo, january(5), ["B"]), collect(ann, to_80, ["A"], 10))
    bos = collect(bo, to_90, ["B"], 10).int_at("id")
    (entered, credits) = (admin().get("/movements/1").body, admin().get("/credits").body)
    for price in [Price(0), 99.99] {
      refusal = reprice(admin(), 1, price)
      expect conflict_code(refusal) == "credits_exceed_price"
      expect refusal.text_at("error")
        == "At that price, claim {bos} would take a unit below its cut's price. Reverse it first."
    }

    expect admin().get("/movements/1").body == entered and admin().get("/credits").body == credits
    _ = correct(1, 100)

    expect reverse_claim(admin(), bos).status() == 200
    expect conflict_code(reprice(admin(), 1, 89.99)) == "credits_exceed_price"
    _ = (correct(1, 90), correct(1, 94), collect(bo, to_90, ["B"], 4))
    expect stock_on(ann, january(21)) == ["A 94.00 84.00", "C 94.00 94.00"]
      and stock_on(bo, january(21)) == ["B 94.00 90.00"]
  })
}

test "a price has to keep to an earlier cut too, since a late sale can make that the newest" {
  with_stock((Cast { ann, to_90, .. }) => {
    _ = (collect(ann, to_90, ["A"], 10), collect(ann, add_cut(january(25), 80, 70), ["A"], 10))
    expect conflict_code(reprice(admin(), 1, 90)) == "credits_exceed_price"
    expect report(ann, "sale", january(15), ["A"]).int_at("taken_back.size") == 1
    expect stock_on(ann, january(15)).first() == "A 100.00 90.00"
  })
}

test "a unit's credits only hold up the price of the shipment that they're from" {
  with_stock((Cast { ann, bo, to_90, to_80, .. }) => {
    _ = (collect(ann, to_90, ["A"], 10), report(ann, "manufacturer_return", january(12), ["A"]))
    later = ship(bo, january(13), ["A"], price: 90)
    _ = (correct(later, 0), correct(later, 200), collect(bo, to_80, ["A"], 10))
    expect conflict_code(reprice(admin(), 1, 99)) == "credits_exceed_price"

    expect reverse_claim(admin(), 1).status() == 200
    _ = correct(1, 0)
    expect stock_on(bo, january(21)) == ["A 200.00 190.00"]
  })
}

// ## Races and retries

test "a price that's corrected during an approval is never too low for the credit" {
  set_time_limit(120s)
  head_start = each(0ms, 30ms, 60ms, 90ms)
  with_stock((Cast { ann, rita, to_90, .. }) => {
    id = file(ann, to_90, ["A"])
    (approval, correction) = simulate(
      only: [],
      () => tasks.all(
        () => approve(rita, id, 10),
        () => later(head_start, () => reprice(admin(), 1, 94)),
      ),
    )

    if approval.status() == 200 {
      expect conflict_code(correction) == "credits_exceed_price"
      expect stock_on(ann, january(11)).first() == "A 100.00 90.00"
    } else {
      expect conflict_code(approval) == "amount_differs" and correction.status() == 200
      expect approve(rita, id, 4).status() == 200
      expect stock_on(ann, january(11)).first() == "A 94.00 90.00"
    }
  })
}

test "two corrections and a void at once keep the first price, and none follows the void" {
  set_time_limit(120s)
  head_start = each(0ms, 60ms, 120ms)
  with_stock(_ => {
    (to_110, to_120, voiding) = simulate(
      only: [],
      () => tasks.all(
        () => reprice(admin(), 1, 110),
        () => reprice(admin(), 1, 120),
        () => later(head_start, () => void(admin(), 1)),
      ),
    )

    expect admin().get("/movements/1").body == voiding.body
    for reply in [to_110, to_120] {
      if reply.status() == 200 {
        expect [reply, voiding].all(shown => shown.json_at("first_unit_price") == "100.00")
      } else {
        expect conflict_code(reply) == "already_voided"
      }
    }
  })
}

test "a correction can be retried after a lost reply, and its repeat doesn't undo a later one" {
  set_time_limit(120s)
  with_stock(_ => {
    careful = admin().with_header("idempotency-key", "k")
    _ = simulate(only: [:lost_reply], () => reprice(careful, 1, 110))
    first = reprice(careful, 1, 110)
    expect first.json_at("first_unit_price") == "100.00"

    _ = correct(1, 120)
    expect reprice(careful, 1, 110).body == first.body
    expect admin().get("/movements/1").json_at("unit_price") == "120.00"
  })
}

// ## In the database

test "a shipment that was stored and credited before there were corrections can be corrected" {
  with_upgrade(:before_reversals, stored_before_reversals, () => {
    expect not admin().get("/movements").contains("first_unit_price")
    credits = admin().get("/credits").body
    expect correct(1, 120).json_at("first_unit_price") == "100.00"
    expect stock_on(User { id: 2, client: admin() }, january(11)) == ["A 120.00 110.00"]
    expect admin().get("/credits").body == credits
  })
}

// Changes the first shipment's price without the server.
fn is_price_refused(price: Price, first_price: Price? = 100) -> Bool {
  is_refused("""
    update movement
    set unit_price = {price}, first_unit_price = {first_price},
      repriced_by = 1, repriced_at = now(), reprice_note = 'Forged'
    where id = 1
    """)
}

test "the database itself keeps the price that a shipment was entered with" {
  with_stock((Cast { ann, .. }) => {
    expect is_refused("update movement set unit_price = 110")
    expect is_refused("update movement set unit_price = 110, first_unit_price = 100")
    expect is_price_refused(110, none) and is_price_refused(110, 110)
    expect not is_price_refused(110)

    expect is_price_refused(120, 110)
    expect is_refused("""
      update movement set first_unit_price = null, repriced_by = null, repriced_at = null, reprice_note = null
      """)
    expect not is_price_refused(120)

    sale_id = report(ann, "sale", january(2), ["A"]).int_at("id")
    expect is_refused("""
      update movement set first_unit_price = 100, repriced_by = 1, repriced_at = now(), reprice_note = 'Forged'
      where id = {sale_id}
      """)
  })
}

test "the database itself holds credits to their shipment's latest price" {
  with_stock((Cast { ann, to_90, .. }) => {
    _ = collect(ann, to_90, ["A"], 10)
    expect is_price_refused(99.99) and not is_price_refused(105)

    expect Forgery { unit_price: 100 }.is_refused()
    expect Forgery { unit_price: 105, amount: 15.01 }.is_refused()
    expect not Forgery { unit_price: 105, amount: 15 }.is_refused()
    expect is_price_refused(104.99)

    // B's first credit keeps to its own cut's price, but would undercut the later one's.
    expect not Forgery { serial: "B", unit_price: 105, amount: 20 }.is_refused()
    earlier = Forgery { serial: "B", unit_price: 105, cut_id: to_90, cut_day: 10, cut_price: 90 }
    expect Forgery { ..earlier, amount: 5.01 }.is_refused()
    expect not Forgery { ..earlier, amount: 5 }.is_refused()

    _ = report(ann, "sale", january(15), ["A", "B"])
    expect is_price_refused(99.99) and not is_price_refused(100)
  })
}
