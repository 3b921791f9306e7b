// Voiding a mistaken movement.
import tasks
import /src/main
import /src/samples { february, january }
import ./helpers/api {
  add_user, admin, approve, balance, collect, conflict_code, file, report, ship, transfer, void,
}
import ./helpers/casts { Cast, with_stock, with_x }

with main

test "once a reviewer voids a mistaken sale, the unit can be claimed again" {
  with_stock((Cast { ann, rita, to_90, .. }) => {
    _ = collect(ann, to_90, ["A"], 10)
    id = report(ann, "sale", january(3), ["A"]).int_at("id")
    expect void(ann.client, id).status() == 403
    expect void(rita.client, id).int_at("voided_by") == rita.id
    expect void(rita.client, id).text_at("code") == "already_voided"
    _ = collect(ann, to_90, ["A"], 10)
    expect balance(ann) == "10.00"
    _ = report(ann, "sale", january(3), ["A"])  // Its reference is free again.
  })
}

test "voiding a movement takes back the credits that rested on it" {
  with_stock((Cast { ann, bo, rita, to_90, .. }) => {
    (shipment_id, transfer_id) =
      (ship(ann, january(2), ["D"]), transfer(ann, bo, january(5), ["A"]).int_at("id"))
    _ = (collect(ann, to_90, ["B", "D"], 20), collect(bo, to_90, ["A"], 10))
    expect void(rita.client, transfer_id).int_at("taken_back.0.dealer_id") == bo.id
    expect void(rita.client, shipment_id).status() == 403
    expect void(admin(), shipment_id).text_at("taken_back.0.serial") == "D"
    expect (balance(ann), balance(bo)) == ("10.00", "0.00")
  })
}

test "a void is refused for a missing movement, then for its caller, and then as a repeat" {
  with_x(_ => {
    (hal, rita) = (add_user("hal"), add_user("rita", "reviewer"))
    id = ship(hal, february(1), ["H1"], 500)
    expect void(admin(), id).status() == 200
    expect void(rita.client, id).status() == 403
    expect conflict_code(void(admin(), id)) == "already_voided"
    expect void(rita.client, 99).status() == 404
  })
}

test "a shipment that's voided during an approval leaves no credit" {
  set_time_limit(120s)
  with_stock((Cast { ann, rita, to_90, .. }) => {
    (shipment_id, id) = (ship(ann, january(2), ["D"]), file(ann, to_90, ["D"]))
    (approval, voiding) = simulate(
      only: [],
      () => tasks.all(() => approve(rita, id, 10), () => void(admin(), shipment_id)),
    )

    expect approval.status() is 200 | 409 and voiding.status() == 200
    expect balance(ann) == "0.00"
  })
}
