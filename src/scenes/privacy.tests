// What each caller can reach, and what one dealer can learn of another.
import server/access_test { Customer }
import server/scenarios { Reply }
import server/two_worlds
import /src/main { with_server }
import /src/samples { january }
import ./helpers/api {
  User, add_cut, add_product, add_user, admin, close, collect, correct, file, post_claim,
  post_report, report, report_body, reverse_claim, ship, stock_in_pages, transfer,
}
import ./helpers/casts { Cast, add_stock }

with main

// ## Access

fn with_cut(scene: fn()) {
  with_server(() => {
    _ = add_product()
    _ = add_cut(january(10), 100, 90)
    scene()
  })
}

fn set_up_dealer(name: Str) -> Customer {
  (dealer, reviewer) = (add_user(name), add_user("reviewer", "reviewer"))
  (kept, sold) = ("{name}-kept", "{name}-sold")
  _ = correct(ship(dealer, january(1), [kept, sold], price: 1000), 100)
  _ = reverse_claim(admin(), collect(dealer, 1, [kept], 10).int_at("id"))
  _ = (collect(dealer, 1, [kept, sold], 20), close(dealer, 20))
  _ = (report(dealer, "sale", january(5), [sold]), file(dealer, 1, [kept]))
  sending =
    report_body("transfer", january(15), [kept, sold]).put("to_dealer_id", add_user("partner").id)
  _ = post_report(dealer, sending.put("arrives_on", january(16)))
  _ = dealer.client.get("/dealers/{dealer.id}/stock?day=2026-01-02")
  Customer {
    people: [dealer.client],
    staff: [admin(), reviewer.client],
    staff_only: [
      "/accounts/*",
      "/shipments",
      "/units/*",
      "/movements/:id/void",
      "/movements/:id/reprice",
      "/claims/:id/approve",
      "/claims/:id/reject",
      "/claims/:id/reverse",
      "POST /dealers/:dealer_id/statements",
      "POST /products",
      "POST /price-cuts",
      "DELETE /price-cuts/:id",
    ],
  }
}

// This finds each route by itself, and fails if one dealer can see or change another's data.
test "each route keeps dealers apart" {
  set_time_limit(5m)
  access_test.run(with_cut, set_up_dealer, [
    // The list of dealers and the price cuts are the same for everyone.
    :shared_reply("GET /dealers"),
    :shared_input("GET /price-cuts", "product_id"),
    :shared_input("POST /dealers/:dealer_id/reports", "to_dealer_id"),
    :shared_input("POST /claims", "cut_id"),
  ])
}

// ## What a dealer can learn of another
// Each scene is played in two worlds that differ in one dealer's records, and another dealer has to
// get the same replies in both. Ids count everyone's rows, so both worlds add as many.

// The dealer claims the units and reports on them, and looks at its stock in between.
fn pry(dealer: User, other: User, serials: [Str]) {
  for cut_id in [1, 2] { _ = post_claim(dealer, cut_id, serials) }
  _ = report(dealer, "customer_return", january(19), serials)
  for more in ["", "&product_id=1"] { _ = stock_in_pages(dealer, january(20), more) }
  _ = (report(dealer, "sale", january(2), serials), transfer(dealer, other, january(2), serials))
}

// The dealer is shipped two more units, sells one, is credited for one, and has a claim pending.
fn do_business(dealer: User, shipped: [Str], sold: Str, credited: Str) -> Reply {
  _ = (ship(dealer, january(1), shipped), report(dealer, "sale", january(2), [sold]))
  _ = collect(dealer, 1, [credited], 10)
  post_claim(dealer, 2, [credited])
}

test "a dealer can't tell which units another was shipped, has sold or has claimed for" {
  set_time_limit(10m)
  two_worlds.run(with_server, worlds => {
    Cast { ann, bo, .. } = add_stock()
    _ = worlds.secretly_either(
      ann.client,
      [bo.client],
      () => do_business(ann, ["D", "E"], sold: "A", credited: "B"),
      () => do_business(ann, ["F", "G"], sold: "B", credited: "A"),
    )

    // In one world, Ann still had it.
    _ = bo.client.get("/movements/{ship(bo, january(1), ["E"])}")
    pry(bo, ann, ["A", "D", "E"])  // With D, which only one world has, these need a second page.
  })
}

test "a dealer who passed a unit on can't tell whether its receiver was credited for it" {
  set_time_limit(10m)
  two_worlds.run(with_server, worlds => {
    Cast { ann, bo, to_80, .. } = add_stock()
    _ = (
      ship(ann, january(1), ["D", "E"], price: 90),
      transfer(ann, bo, january(10), ["A", "B", "D", "E"]),
    )
    _ = worlds.secretly_either(
      bo.client,
      [ann.client],
      () => collect(bo, to_80, ["A", "D"], 20),
      () => collect(bo, to_80, ["B", "E"], 20),
    )

    pry(ann, bo, ["A", "D"])  // In one world, her late sale takes Bo's credits back.
  })
}
