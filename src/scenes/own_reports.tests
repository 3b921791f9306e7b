// The two rules for a report that a dealer sends itself, which staff aren't held to.
import time { Date }
import /src/main { with_server }
import /src/samples { april, february, january, march }
import /src/units { Kind }
import ./helpers/api {
  add_cut, add_product, add_user, admin, balance, collect, conflict_code, created_id, list_credits,
  movement_body, post_claim, post_movement, post_report, report, report_body, ship, void,
}
import ./helpers/casts { Cast, with_stock, with_x, with_x_and_y }

with main

// ## The quota

test "a dealer can't pile up reports about one unit" {
  with_server(() => {
    (ann, bo) = (add_user("ann"), add_user("bo"))
    for day in 1..=25 {
      for kind in ["sale", "customer_return"] { _ = report(ann, kind, january(day), ["A"]) }
    }

    expect post_report(ann, report_body("sale", january(26), ["B", "A"])).text_at("code")
      == "too_many_reports"
    _ = (report(ann, "sale", january(26), ["B"]), report(bo, "sale", january(26), ["A"]))
  })
}

test "staff's reports count towards a dealer's quota, but are never refused for it" {
  with_server(() => {
    (ann, rita) = (add_user("ann"), add_user("rita", "reviewer"))
    (by_rita, by_admin) = (ann.through(rita.client), ann.through(admin()))
    for day in 1..=25 {
      _ = (
        report(by_rita, "sale", january(day), ["A"]),
        report(ann, "customer_return", january(day), ["A"]),
      )
    }

    own = report_body("sale", january(28), ["A"])
    expect post_report(ann, own).text_at("code") == "too_many_reports"
    _ = (
      report(by_rita, "sale", january(26), ["B", "A"]),
      report(by_admin, "customer_return", january(27), ["A"]),
    )
    expect post_report(ann, own).text_at("code") == "too_many_reports"
  })
}

test "a report is refused for the quota before its dates are looked at" {
  with_stock((Cast { ann, bo, .. }) => {
    for day in 1..=25 {
      for kind in ["sale", "customer_return"] { _ = report(ann, kind, january(day), ["A"]) }
    }

    future = report_body("sale", Date { year: 2027, month: 4, day: 1 }, ["A"])
    backwards = report_body("transfer", january(26), ["A"])
      .put("to_dealer_id", bo.id)
      .put("arrives_on", january(25))
    for body in [future, backwards] {
      expect conflict_code(post_report(ann, body)) == "too_many_reports"
    }

    expect post_report(ann.through(admin()), future).text_at("code") == "future_day"
    expect post_report(ann.through(admin()), backwards).status() == 400
  })
}

test "a dealer can't keep a credit by using up its quota of reports" {
  with_server(() => {
    (cy, rita, _) = (add_user("cy"), add_user("rita", "reviewer"), add_product())
    _ = ship(cy, march(5), ["D1"], 500)
    paid = collect(cy, add_cut(april(1), 500, 450), ["D1"], 50)
    for number in 0..50 {
      kind = ["sale", "customer_return"][number % 2]
      body = report_body(kind, april(2), ["D1"], reference: "{number}")
      expect post_report(cy, body).status() == 201
    }

    sale = report_body("sale", march(20), ["D1"])
    own = post_report(cy, sale)
    expect own.status() == 409 and own.text_at("code") == "too_many_reports"

    late = post_report(cy.through(rita.client), sale)
    expect late.status() == 201 and late.int_at("taken_back.size") == 1
    expect late.int_at("taken_back.0.claim_id") == paid.int_at("id")
    expect late.json_at("taken_back.0.amount") == "50.00" and balance(cy) == "0.00"
  })
}

// ## Returns under a credit

test "a paid dealer can't cancel a late sale in advance" {
  with_x_and_y((x, _) => {
    bo = add_user("bo")
    _ = (ship(bo, february(1), ["B1", "B2"], 500), collect(bo, x, ["B1"], 50))
    returned = report_body("customer_return", february(28), ["B2", "B1"])
    refusal = post_report(bo, returned)
    expect conflict_code(refusal) == "return_under_credit"
    expect refusal.text_at("error")
      == "Unit B1 has a credit for a cut after that day. Report its sale first, or ask staff to record the return."
    expect bo.client.get("/movements").int_at("items.size") == 1

    late = report(bo.through(admin()), "sale", february(10), ["B1"])
    expect late.json_at("taken_back.0.amount") == "50.00"
    again = post_report(bo, returned)
    expect again.status() == 201 and again.json_at("conflicts") == `["B2"]`
    expect balance(bo) == "0.00"
    expect post_claim(bo, x, ["B1"]).json_at("supported_amount") == "50.00"
  })
}

test "a return is taken if it's on the cut's day, or is staff's, or the credit is another dealer's" {
  with_x_and_y((x, _) => {
    (di, ed, rita) = (add_user("di"), add_user("ed"), add_user("rita", "reviewer"))
    _ = (ship(di, february(1), ["D1", "D2"], 500), collect(di, x, ["D1", "D2"], 100))
    for reply in [
      post_report(di, report_body("sale", march(1), ["D1"])),
      post_report(di, report_body("customer_return", march(1), ["D1"])),
      post_report(di.through(rita.client), report_body("customer_return", february(28), ["D2"])),
      post_report(ed, report_body("customer_return", february(28), ["D1"])),
    ] {
      expect reply.status() == 201
    }

    expect balance(di) == "100.00"
  })
}

table Timing  | day: Int {
  before_both | 9
  on_first    | 10
  between     | 19
  on_second   | 20
}

data Ploy { kind: Kind, when: Timing, is_by_accomplice: Bool }

// Each unit has its own ploys, so that one run tries eight. Half of the units are sold before both
// cuts, and half between them.
test "whatever dealers report once a unit is credited, its late sale takes the credits back" (
  ploys: [[Ploy; 2]; 8],
) {
  set_time_limit(10m)
  with_stock((Cast { ann, bo, to_90, to_80, .. }) => {
    serials: [Str; 8] = ["U0", "U1", "U2", "U3", "U4", "U5", "U6", "U7"]
    _ = (
      ship(ann, january(1), serials),
      collect(ann, to_90, serials, 80),
      collect(ann, to_80, serials, 80),
    )
    for unit, reports in ploys {
      serial = serials[unit]
      for number, ploy in reports {
        // Only the manufacturer records a shipment.
        kind: Kind = if ploy.kind is :shipment { :customer_return } else { ploy.kind }
        (by, other) = if ploy.is_by_accomplice { (bo, ann) } else { (ann, bo) }
        body = movement_body(january(ploy.when.day), [serial], reference: "{serial} {number}")
        reply = post_movement(kind, body, by, other, 100)
        expect reply.status() == 201 or conflict_code(reply) == "return_under_credit"
      }
    }

    by_staff = ann.through(admin())
    _ = (
      report(by_staff, "sale", january(5), serials[..4]),
      report(by_staff, "sale", january(15), serials[4..]),
    )
    kept = list_credits().filter(credit => credit.taken_back_for is none)
    expect kept.all(credit => credit.cut_id == to_90 and serials[4..].has(credit.serial))
  })
}

// ## Both at once

test "a return is refused for the quota, then for a credit, and only then for its reference" {
  with_x(x => {
    (ann, rita) = (add_user("ann"), add_user("rita", "reviewer"))
    _ = (ship(ann, february(1), ["A1"], 500), collect(ann, x, ["A1"], 50))
    ids = List.filled_by(50, at => {
      kind = ["sale", "customer_return"][at % 2]
      created_id(post_report(ann, report_body(kind, march(2), ["A1"], reference: "R{at + 1}")))
    })

    backdated = report_body("customer_return", february(28), ["A1"], reference: "R2")
    expect conflict_code(post_report(ann, backdated)) == "too_many_reports"
    expect void(rita.client, ids[49]).status() == 200
    expect conflict_code(post_report(ann, backdated)) == "return_under_credit"

    repeated = report_body("customer_return", march(2), ["A1"], reference: "R2")
    expect conflict_code(post_report(ann, repeated)) == "reference_taken"
    freed = report_body("customer_return", march(2), ["A1"], reference: "R50")
    expect post_report(ann, freed).status() == 201 and balance(ann) == "50.00"
  })
}
