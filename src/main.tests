// These tests run the real server beside an empty database, on a simulated network and clock, which
// starts on 2027-03-01.
import json
import server/access_test { Customer }
import server/scenarios { Reply }
import server/two_worlds
import ./samples { january }
import ./scenes/helpers/api {
  ClaimedLines, StockItem, User, add_cut, add_product, add_user, admin, close, collect, correct,
  created_id, file, post_claim, post_movement, post_report, report, report_body, reverse_claim,
  ship, stock_in_pages, stock_on, transfer, void,
}
import ./scenes/helpers/casts { Cast, add_stock, with_stock }
import ./units { Kind }

with main

// ## Stock

test "a dealer's stock is rebuilt for any day, at its net cost" {
  with_stock((Cast { ann, bo, to_90, .. }) => {
    radio = add_product("RADIO")
    _ = (
      ship(bo, 2, ["R"], 20, radio),
      collect(ann, to_90, ["A"], 10),
      report(ann, "sale", 12, ["B"]),
    )
    sending = report_body("transfer", 15, ["A"]).put("to_dealer_id", bo.id)
    _ = post_report(ann, sending.put("arrives_on", january(17)))

    expect stock_on(ann, 1).is_empty()
    expect stock_on(ann, 10) == ["A 100.00", "B 100.00", "C 100.00"]
    expect stock_on(ann, 13) == ["A 90.00", "C 100.00"]
    expect stock_on(ann, 16) == ["C 100.00"]
    expect stock_on(bo, 17) == ["A 90.00 in transit", "R 20.00"]
    expect stock_on(bo, 18, "&product_id=1") == ["A 90.00"]
    expect bo.client.get("/dealers/{ann.id}/stock?day=2027-01-10").status() == 403

    next = ann.client.get("/dealers/{ann.id}/stock?day=2027-01-13&limit=1").text_at("next")
    expect stock_on(ann, 13, "&limit=1&after={next}") == ["C 100.00"]
  })
}

test "a page of one product's stock doesn't reveal that another dealer has a serial number" {
  with_stock((Cast { ann, bo, .. }) => {
    _ = ship(ann, 1, ["R"], 20, add_product("RADIO"))
    _ = (report(bo, "customer_return", 2, ["A", "B"]), transfer(ann, bo, 2, ["R"]))
    page = bo.client.get("/dealers/{bo.id}/stock?day=2027-01-10&product_id=1&limit=1")
    expect page.body == `{"items":[]}`
    expect stock_on(bo, 10, "&product_id=2") == ["R 20.00"]
  })
}

test "only staff see a unit's whole history" {
  with_stock((Cast { ann, bo, rita, to_90, .. }) => {
    _ = collect(ann, to_90, ["A"], 10)
    (stray, sale) = (report(bo, "sale", 8, ["A"]), report(ann, "sale", 3, ["A"]))
    shown = rita.client.get("/units/A")
    expect shown.int_at("movements.size") == 3
      and shown.int_at("movements.1.id") == sale.int_at("id")
    expect shown.json_at("conflicts") == "[{stray.int_at("id")}]"
    expect shown.int_at("credits.0.taken_back_for") == sale.int_at("id")
    expect rita.client.get("/units/X").status() == 404
    expect ann.client.get("/units/A").status() == 403
  })
}

// ## Filters

fn refused_parameter(path: Str) -> Text {
  reply = admin().get(path)
  expect reply.status() == 400 and reply.text_at("error").contains(reply.text_at("field"))
  reply.text_at("field")
}

test "an empty or misspelt filter doesn't list everything" {
  with_stock((Cast { ann, to_90, to_80, .. }) => {
    (first, _) = (collect(ann, to_90, ["A"], 10), collect(ann, to_80, ["A"], 10))
    for more in ["", "&after="] {
      listed = admin().get("/claims?status=approved&cut_id={to_90}{more}")
      expect listed.int_at("items.size") == 1 and listed.int_at("items.0.id") == first.int_at("id")
    }

    expect refused_parameter("/claims?status=approved&cut_id=") == "cut_id"
    expect refused_parameter("/claims?status=approved&cutid={to_90}") == "cutid"
    expect refused_parameter("/credits?claim_id=") == "claim_id"
    expect refused_parameter("/statements?dealer=2") == "dealer"
    expect refused_parameter("/products?sku=X") == "sku"
    expect refused_parameter("/dealers/{ann.id}/stock?day=2027-01-10&product_id=") == "product_id"
  })
}

// Every list, with a query that it accepts. None of them is empty in the test below.
const lists: [Str; 11] = [
  "/accounts?",
  "/dealers?",
  "/products?",
  "/price-cuts?",
  "/movements?",
  "/claims?",
  "/credits?",
  "/statement-drafts?",
  "/statements?",
  "/statements/1/lines?",
  "/dealers/2/stock?day=2027-01-10&",
]

test "a list that's given any filter either applies it or refuses it by name" {
  with_stock((Cast { ann, to_90, to_80, .. }) => {
    _ = (collect(ann, to_90, ["A"], 10), close(ann, 10), collect(ann, to_80, ["A"], 10))
    for list in lists {
      whole = admin().get(list)
      expect whole.int_at("items.size") > 0
      for paging in ["after=", "after", "&limit=100&"] {
        expect admin().get("{list}{paging}").body == whole.body
      }

      expect refused_parameter("{list}limit=") == "limit"

      // No row has any of these values.
      for name in ["dealer_id", "product_id", "cut_id", "claim_id", "status", "Dealer_id", "id"] {
        for value in ["", "=", "=+", "=null", "=99", "=rejected", "=99&{name}=", "=&{name}=99"] {
          path = "{list}{name.replace("_", "%5F")}{value}"
          reply = admin().get(path)
          if reply.status() == 200 {
            expect value is "=99" | "=rejected" and reply.int_at("items.size") == 0
          } else {
            expect refused_parameter(path) == name
          }
        }
      }
    }
  })
}

// ## The stock list against a claim
// The list picks its units in SQL, and a claim doesn't. Here the records needn't make any sense.

type WhichDealer = Int where 0 <= it <= 2
type NearCut = Int where 7 <= it <= 10

data AnyRecord {
  kind: Kind,
  dealer: WhichDealer,
  day: NearCut,
  skips_one: Bool,  // A transfer is to the next dealer, or the one after.
  is_voided: Bool,
  names: [Bool; 6],  // Which of the units it's about, so that one run tries six histories.
}

const skus: [Str; 2] = ["TV", "RADIO"]
const six_serials: [Str; 6] = ["TV-1", "TV-2", "TV-3", "TV-4", "RADIO-1", "RADIO-2"]

fn post_record(record: AnyRecord, number: Int, dealers: [User]) {
  (dealer, other) =
    (dealers[record.dealer], dealers[(record.dealer + 1 + Int(record.skips_one)) % 3])
  var named = List<Str>()
  for at, serial in six_serials {
    if record.names[at] { named.push(serial) }
  }

  for at, sku in skus {
    serials = named.filter(serial => serial.starts_with(sku))
    if serials.is_empty() { continue }

    var body = json.object()
      .put("reference", "{sku} {number}")
      .put("day", january(record.day))
      .put("serials", serials)
    if record.kind is :shipment | :transfer {
      body = body.put("arrives_on", january(record.day + 1))
    }

    id = created_id(post_movement(record.kind, body, dealer, other, 99, product_id: at + 1))
    if record.is_voided { expect void(admin(), id).status() == 200 }
  }
}

// The units that a claim for the cut would be paid for, as the stock list would show them.
fn supported_units(dealer: User, cut_id: Int) -> List<StockItem> {
  json.decode<ClaimedLines>(post_claim(dealer, cut_id, six_serials).body).lines
    .filter_map(line => StockItem {
      serial: line.serial,
      in_transit: try line.in_transit,
      unit_price: try line.unit_price,
      net_cost: try line.net_cost,
    })
}

test "a dealer's stock list has just the units that a claim supports" (records: [AnyRecord; 12]) {
  set_time_limit(10m)
  with_server(() => {
    dealers = [add_user("ann"), add_user("bo"), add_user("cy")]
    for sku in skus { _ = add_cut(10, 100, 90, add_product(sku)) }
    _ = (ship(dealers[0], 7, six_serials[..3]), ship(dealers[1], 8, six_serials[4..], 95, 2))
    for number, record in records { post_record(record, number, dealers) }

    for dealer in dealers {
      // Each product's cut has the product's id.
      (tvs, radios) = (supported_units(dealer, 1), supported_units(dealer, 2))
      expect stock_in_pages(dealer, 10, "&product_id=1") == tvs
      expect stock_in_pages(dealer, 10, "&product_id=2") == radios
      expect stock_in_pages(dealer, 10, "") == radios + tvs
    }
  })
}

// ## Access

fn with_cut(scene: fn()) {
  with_server(() => {
    _ = add_product()
    _ = add_cut(10, 100, 90)
    scene()
  })
}

fn set_up_dealer(name: Str) -> Customer {
  (dealer, reviewer) = (add_user(name), add_user("reviewer", "reviewer"))
  (kept, sold) = ("{name}-kept", "{name}-sold")
  _ = correct(ship(dealer, 1, [kept, sold], price: 1000), 100)
  _ = reverse_claim(admin(), collect(dealer, 1, [kept], 10).int_at("id"))
  _ = (collect(dealer, 1, [kept, sold], 20), close(dealer, 20))
  _ = (report(dealer, "sale", 5, [sold]), file(dealer, 1, [kept]))
  sending = report_body("transfer", 15, [kept, sold]).put("to_dealer_id", add_user("partner").id)
  _ = post_report(dealer, sending.put("arrives_on", january(16)))
  _ = dealer.client.get("/dealers/{dealer.id}/stock?day=2027-01-02")
  Customer {
    people: [dealer.client],
    staff: [admin(), reviewer.client],
    staff_only: [
      "/accounts/*",
      "/shipments",
      "/units/*",
      "/movements/:id/void",
      "/movements/:id/reprice",
      "/claims/:id/approve",
      "/claims/:id/reject",
      "/claims/:id/reverse",
      "POST /dealers/:dealer_id/statements",
      "POST /products",
      "POST /price-cuts",
      "DELETE /price-cuts/:id",
    ],
  }
}

// This finds each route by itself, and fails if one dealer can see or change another's data.
test "each route keeps dealers apart" {
  set_time_limit(5m)
  access_test.run(with_cut, set_up_dealer, [
    // The list of dealers and the price cuts are the same for everyone.
    :shared_reply("GET /dealers"),
    :shared_input("GET /price-cuts", "product_id"),
    :shared_input("POST /dealers/:dealer_id/reports", "to_dealer_id"),
    :shared_input("POST /claims", "cut_id"),
  ])
}

// ## What a dealer can learn of another
// Each scene is played in two worlds that differ in one dealer's records, and another dealer has to
// get the same replies in both. Ids count everyone's rows, so both worlds add as many.

// The dealer claims the units and reports on them, and looks at its stock in between.
fn pry(dealer: User, other: User, serials: [Str]) {
  for cut_id in [1, 2] { _ = post_claim(dealer, cut_id, serials) }
  _ = report(dealer, "customer_return", 19, serials)
  for more in ["", "&product_id=1"] { _ = stock_in_pages(dealer, 20, more) }
  _ = (report(dealer, "sale", 2, serials), transfer(dealer, other, 2, serials))
}

// The dealer is shipped two more units, sells one, is credited for one, and has a claim pending.
fn do_business(dealer: User, shipped: [Str], sold: Str, credited: Str) -> Reply {
  _ = (ship(dealer, 1, shipped), report(dealer, "sale", 2, [sold]))
  _ = collect(dealer, 1, [credited], 10)
  post_claim(dealer, 2, [credited])
}

test "a dealer can't tell which units another was shipped, has sold or has claimed for" {
  set_time_limit(10m)
  two_worlds.run(with_server, worlds => {
    Cast { ann, bo, .. } = add_stock()
    _ = worlds.secretly_either(
      ann.client,
      [bo.client],
      () => do_business(ann, ["D", "E"], sold: "A", credited: "B"),
      () => do_business(ann, ["F", "G"], sold: "B", credited: "A"),
    )

    _ = bo.client.get("/movements/{ship(bo, 1, ["E"])}")  // In one world, Ann still had it.
    pry(bo, ann, ["A", "D", "E"])  // With D, which only one world has, these need a second page.
  })
}

test "a dealer who passed a unit on can't tell whether its receiver was credited for it" {
  set_time_limit(10m)
  two_worlds.run(with_server, worlds => {
    Cast { ann, bo, to_80, .. } = add_stock()
    _ = (ship(ann, 1, ["D", "E"], price: 90), transfer(ann, bo, 10, ["A", "B", "D", "E"]))
    _ = worlds.secretly_either(
      bo.client,
      [ann.client],
      () => collect(bo, to_80, ["A", "D"], 20),
      () => collect(bo, to_80, ["B", "E"], 20),
    )

    pry(ann, bo, ["A", "D"])  // In one world, her late sale takes Bo's credits back.
  })
}
