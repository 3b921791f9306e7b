// Changes to one unit take turns, and a slow one isn't undone by others.
import error
import tasks
import server/scenarios { Reply, wait }
import /src/main
import /src/samples { january }
import ./helpers/api {
  add_product, admin, approve, balance, collect, conflict_code, file, later, post_report,
  post_shipment, report, report_body, reverse_claim, ship, shipment_body, void,
}
import ./helpers/casts { Cast, with_stock }
import ./helpers/postgres { stall }

with main

// `second` is sent once `first` has made its checks, and before it has saved anything.
fn overlap(first: fn() -> Reply, second: fn() -> Reply) -> List<Text> {
  (_, first_reply, second_reply) =
    tasks.all(() => stall(:commits, 2s), () => later(500ms, first), () => later(1s, second))
  [first_reply, second_reply].map(reply => if reply.status() < 300 {
    "done"
  } else {
    conflict_code(reply)
  })
}

test "a change sees all of another to the same unit, claim or cut that was under way" {
  with_stock((Cast { ann, bo, rita, to_90, to_80 }) => {
    (radio, note) = (add_product("RADIO"), `{"note":"No."}`)
    expect overlap(
      () => post_shipment(shipment_body(ann, january(1), ["N"])),
      () => post_shipment(shipment_body(bo, january(1), ["N"], 20, radio)),
    ) == ["done", "serial_taken"]

    (paid, sold) = (file(ann, to_90, ["A"]), file(ann, to_90, ["B"]))
    expect overlap(() => approve(rita, paid, 10), () => report(ann, "sale", january(9), ["A"]))
      == ["done", "done"]
    expect overlap(() => report(ann, "sale", january(9), ["B"]), () => approve(rita, sold, 10))
      == ["done", "amount_differs"]
    expect balance(ann) == "0.00"

    (first, last) = (file(ann, to_90, ["C"]), file(ann, to_80, ["C"]))
    returned = report_body("customer_return", january(9), ["C"])
    expect overlap(() => approve(rita, first, 10), () => post_report(ann, returned))
      == ["done", "return_under_credit"]
    expect overlap(() => approve(rita, last, 10), () => admin().delete("/price-cuts/{to_80}"))
      == ["done", "cut_credited"]
    expect overlap(() => approve(rita, sold, 0), () => admin().post("/claims/{sold}/reject", note))
      == ["done", "already_decided"]
    expect overlap(() => void(admin(), 1), () => void(admin(), 1)) == ["done", "already_voided"]

    for day in 1..=25 {
      for kind in ["sale", "customer_return"].first_items(if day < 25 { 2 } else { 1 }) {
        _ = report(bo, kind, january(day), ["Q"])
      }
    }

    expect overlap(
      () => post_report(bo, report_body("sale", january(26), ["Q"])),
      () => post_report(bo, report_body("sale", january(27), ["Q"])),
    ) == ["done", "too_many_reports"]
  })
}

type Undoing = own_sale | sale_by_staff | late_shipment | voided_shipment | reversal
type Errand = reporting | reporting_on_that_unit | being_shipped | being_paid

test "a slow take-back is done at its first try, whatever another dealer is doing meanwhile" {
  set_time_limit(5m)
  (undoing, errand) = (each(Undoing.all), each(Errand.all))
  with_stock((Cast { ann, bo, to_90, .. }) => {
    claim_id = collect(ann, to_90, ["A"], 10).int_at("id")
    others = List.filled_by(8, at => "G{at}")
    _ = ship(bo, january(1), others.map(serial => serial[..]))
    _ = tasks.all(
      // The take-back is stalled, and so is a second try if it needs one.
      () => for _ in 0..2 {
        stall(:take_backs, 2.5s) catch error.Error { status: 503, .. } {}  // It has got through.
      },
      () => later(
        200ms,
        () => for number, serial in others {
          wait(300ms)
          match errand {
            :reporting => _ = report(bo, "sale", january(25), [serial])
            :reporting_on_that_unit => _ = report(bo, "sale", january(21 + number), ["A"])
            :being_shipped => _ = ship(bo, january(25), [serial])
            :being_paid => _ = collect(bo, to_90, [serial], 10)
          }
        },
      ),
      () => later(200ms, () => {
        began = Clock.monotonic()
        match undoing {
          :own_sale => _ = report(ann, "sale", january(9), ["A"])
          :sale_by_staff => _ = report(ann.through(admin()), "sale", january(9), ["A"])
          :late_shipment => _ = ship(bo, january(9), ["A"])
          :voided_shipment => expect void(admin(), 1).status() == 200
          :reversal => expect reverse_claim(admin(), claim_id).status() == 200
        }

        expect 2s < Clock.monotonic() - began < 4s
      }),
    )

    expect balance(ann) == "0.00"
  })
}
