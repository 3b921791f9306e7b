// The rules that the database keeps about credits, whatever the server does.
import sql
import /src/main
import /src/samples { january }
import ./helpers/api { add_cut, add_product, admin, collect, report, ship, void }
import ./helpers/casts { Cast, with_stock }
import ./helpers/postgres { Forgery, is_refused }

with main

test "the database itself refuses a credit that breaks a rule" {
  with_stock((Cast { ann, to_90, .. }) => {
    _ = collect(ann, to_90, ["A"], 10)

    // B's true credit is for its second shipment, so this keeps to the price, and only repeats it.
    _ = (ship(ann, january(9), ["B"]), collect(ann, to_90, ["B"], 10))
    expect Forgery { serial: "B", cut_id: to_90, cut_day: 10, cut_price: 90 }.is_refused()
    expect Forgery { amount: 10.01 }.is_refused()
    expect not Forgery {}.is_refused()

    expect is_refused("update credit set amount = 9, taken_back_at = now(), taken_back_for = 1")
    expect is_refused("delete from credit")
    expect not is_refused("update credit set taken_back_at = now(), taken_back_for = 1")
    expect is_refused("update credit set taken_back_at = null, taken_back_for = null")
  })
}

test "the database ties a credit to its cut, its shipment and its approved claim" {
  with_stock((Cast { ann, bo, to_90, .. }) => {
    (radio, withdrawn, voided) =
      (add_product("RADIO"), add_cut(january(21), 90, 80), ship(ann, january(1), ["V"]))
    _ = (admin().delete("/price-cuts/{withdrawn}"), void(admin(), voided))
    for forgery in [
      Forgery { cut_day: 19 },
      Forgery { cut_price: 70 },
      Forgery { unit_price: 110 },
      Forgery { serial: "X" },
      Forgery { shipment_id: report(ann, "sale", january(2), ["A"]).int_at("id") },
      Forgery { serial: "R", shipment_id: ship(ann, january(1), ["R"], 100, radio) },
      Forgery { serial: "L", shipment_id: ship(ann, january(20), ["L"]) },
      Forgery { serial: "V", shipment_id: voided },
      Forgery { cut_id: withdrawn, cut_day: 21 },
      Forgery { status: "rejected" },
      Forgery { claim_dealer_id: bo.id },
      Forgery { claim_cut_id: to_90 },
      Forgery { line_amount: 9 },
    ] {
      expect forgery.is_refused()
    }

    expect not Forgery {}.is_refused()
    expect is_refused("update price_cut set new_price = 85 where id = 2")
    expect is_refused("update price_cut set effective_on = '2026-01-19' where id = 2")
    expect is_refused("update movement set unit_price = 85 where id = 1")
    expect is_refused("update claim_line set amount = 9")
  })
}

test "a take-back can't change a credit's terms, even to ones that are true of another" {
  with_stock((Cast { ann, to_90, to_80, .. }) => {
    _ = collect(ann, to_90, ["A"], 10)

    // Each of these has a line for A, for the same amount.
    (same_cut, other_cut) = (collect(ann, to_90, ["A"], 0), collect(ann, to_80, ["A"], 10))
    expect not is_refused("update claim_line set amount = 10, refusal = null, shipment_id = 1")
    changes: List<sql.Fragment<Forgery>> = [
      "claim_id = {same_cut.int_at("id")}",
      "claim_id = {other_cut.int_at("id")}, cut_id = {to_80}, cut_day = {january(20)}, cut_price = 80",
      "cut_price = 1",
      "unit_price = 200",
      "credited_at = now() + interval '1 day'",
      "id = 99",
    ]

    for change in changes {
      expect is_refused(
        "update credit set taken_back_at = now(), taken_back_for = 1, {change} where id = 1"
      )
    }

    expect not is_refused(
      "update credit set taken_back_at = now(), taken_back_for = 1 where id = 1"
    )
  })
}
