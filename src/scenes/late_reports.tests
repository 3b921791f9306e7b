// What a late report does to the credits that have been granted.
import json
import tasks
import /src/main
import /src/samples { february, january }
import ./helpers/api {
  ClaimedLines, add_user, approve, balance, collect, file, report, ship, stock_on, transfer,
}
import ./helpers/casts { Cast, with_stock, with_x }

with main

test "a late sale takes back just what that unit received, once" {
  with_stock((Cast { ann, to_90, to_80, .. }) => {
    _ = ship(ann, january(2), ["D"], price: 94.50)
    _ = collect(ann, to_90, ["A", "B", "D"], 24.50)
    _ = collect(ann, to_80, ["A", "B", "D"], 30)

    late = report(ann, "sale", january(9), ["D"])
    expect late.int_at("taken_back.size") == 2 and late.json_at("taken_back.0.amount") == "4.50"
    expect report(ann, "sale", january(8), ["D"]).int_at("taken_back.size") == 0
    expect report(ann, "sale", january(20), ["A"]).int_at("taken_back.size") == 0

    between = report(ann, "sale", january(19), ["B"])
    expect between.int_at("taken_back.size") == 1 and between.int_at("taken_back.0.cut_id") == to_80
    expect ann.client.get("/dealers/{ann.id}/balance").body
      == `{"credited":54.50,"taken_back":24.50,"net":30.00,"settled":0.00,"outstanding":30.00}`
  })
}

test "a late sale on the day that a unit was shipped again takes its credit back" {
  with_stock((Cast { ann, to_90, .. }) => {
    _ = ship(ann, january(5), ["A"])  // Ann has yet to report that she sent it back.
    _ = collect(ann, to_90, ["A"], 10)
    expect report(ann, "sale", january(5), ["A"]).int_at("taken_back.size") == 1
    expect collect(ann, to_90, ["A"], 0).text_at("lines.0.refusal") == "sold"
  })
}

test "a late transfer takes the credit from the sender, and the receiver can claim it" {
  with_stock((Cast { ann, bo, to_90, .. }) => {
    _ = collect(ann, to_90, ["A"], 10)

    // Bo didn't have it, so this can't cost Ann anything.
    _ = report(bo, "sale", january(2), ["A"])
    expect balance(ann) == "10.00"

    _ = collect(ann, to_90, ["B"], 10)
    id = transfer(ann, bo, january(5), ["B"]).int_at("id")
    expect bo.client.get("/movements/{id}").int_at("taken_back.size") == 0
    _ = collect(bo, to_90, ["B"], 10)
    expect (balance(ann), balance(bo)) == ("10.00", "10.00")
  })
}

test "one dealer's late sale takes a credit back from the dealer who received it" {
  with_stock((Cast { ann, bo, to_90, .. }) => {
    _ = transfer(ann, bo, january(5), ["A"])
    _ = collect(bo, to_90, ["A"], 10)
    late = report(ann, "sale", january(3), ["A"])
    expect late.int_at("taken_back.size") == 0  // Ann isn't shown Bo's credit.
    expect bo.client.get("/credits").int_at("items.0.taken_back_for") == late.int_at("id")
    expect (balance(ann), balance(bo)) == ("0.00", "0.00")
  })
}

test "a late customer's return lets a dealer claim a credit again" {
  with_stock((Cast { ann, to_90, .. }) => {
    _ = collect(ann, to_90, ["A"], 10)
    _ = report(ann, "sale", january(3), ["A"])
    _ = report(ann, "customer_return", january(4), ["A"])
    expect balance(ann) == "0.00"
    _ = collect(ann, to_90, ["A"], 10)
    expect balance(ann) == "10.00"
  })
}

test "a report that moves nothing can't get a sold unit paid for" {
  with_stock((Cast { ann, bo, to_90, .. }) => {
    _ = (ship(ann, january(5), ["D", "E"]), report(ann, "sale", january(4), ["D", "E"]))
    _ = (report(ann, "customer_return", january(1), ["D"]), transfer(bo, ann, january(6), ["E"]))
    refused = collect(ann, to_90, ["D", "E"], 0)
    for at in 0..2 {
      expect refused.text_at("lines.{at}.refusal") == "contradicted"
    }

    expect stock_on(ann, january(10)) == ["A 100.00 100.00", "B 100.00 100.00", "C 100.00 100.00"]
  })
}

test "a sale of a serial number in another case is a conflict, and takes nothing back" {
  with_x(x => {
    di = add_user("di")
    _ = (ship(di, february(1), ["D1"], 500), collect(di, x, ["D1"], 50))
    sale = report(di, "sale", february(10), ["d1"])
    expect sale.json_at("conflicts") == `["d1"]` and sale.json_at("taken_back") == "[]"
    expect balance(di) == "50.00"
  })
}

test "a backdated transfer displaces a sale that staff recorded, and they see the conflict" {
  with_x(x => {
    (ed, flo, rita) = (add_user("ed"), add_user("flo"), add_user("rita", "reviewer"))
    _ = (ship(ed, february(1), ["E1"], 500), collect(ed, x, ["E1"], 50))
    sale_id = report(ed.through(rita.client), "sale", february(10), ["E1"]).int_at("id")
    transfer_id = transfer(ed, flo, february(5), ["E1"]).int_at("id")
    expect balance(ed) == "0.00"

    shown = rita.client.get("/claims/{file(flo, x, ["E1"])}")
    expect shown.json_at("supported_amount") == "50.00" and shown.json_at("conflicts") == `["E1"]`
    expect rita.client.get("/units/E1").json_at("conflicts") == "[{sale_id}]"
    listed = rita.client.get("/movements?dealer_id={flo.id}")
    expect listed.int_at("items.size") == 1 and listed.int_at("items.0.id") == transfer_id
  })
}

test "units that have to be loaded in batches each get their line, conflict and take-back" {
  with_stock((Cast { ann, bo, rita, to_90, .. }) => {
    serials = List.filled_by(150, at => "N{at.zero_pad(3)}")
    named = serials.map(serial => serial[..])
    _ = ship(ann, january(1), named)
    for day in 1..=25 {
      _ = (
        report(bo, "sale", january(day), named),
        report(bo, "customer_return", january(day), named),
      )
    }

    paid = rita.client.get("/claims/{file(ann, to_90, named)}")
    expect json.decode<ClaimedLines>(paid.body).lines.map(line => line.serial) == serials
    expect paid.json_at("conflicts") == json.encode(serials)
    expect approve(rita, paid.int_at("id"), 1500).status() == 200
    expect bo.client.get("/movements/3").json_at("conflicts") == json.encode(serials)
    expect report(ann, "sale", january(9), named).int_at("taken_back.size") == 150
  })
}

test "a sale that's reported during an approval leaves no credit" {
  set_time_limit(120s)
  with_stock((Cast { ann, rita, to_90, .. }) => {
    id = file(ann, to_90, ["A"])
    (approval, _) = simulate(
      only: [],
      () => tasks.all(() => approve(rita, id, 10), () => report(ann, "sale", january(9), ["A"])),
    )

    expect approval.status() is 200 | 409
    expect balance(ann) == "0.00"
  })
}
