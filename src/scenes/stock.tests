// A dealer's stock on a day, and a unit's history.
import json
import /src/main { with_server }
import /src/samples { january }
import /src/units { Kind }
import ./helpers/api {
  ClaimedLines, StockItem, User, add_cut, add_product, add_user, admin, collect, created_id,
  movement_body, post_claim, post_movement, post_report, report, report_body, ship, stock_in_pages,
  stock_on, transfer, void,
}
import ./helpers/casts { Cast, with_stock }

with main

test "a dealer's stock is rebuilt for any day, at its net cost" {
  with_stock((Cast { ann, bo, to_90, .. }) => {
    radio = add_product("RADIO")
    _ = (
      ship(bo, january(2), ["R"], 20, radio),
      collect(ann, to_90, ["A"], 10),
      report(ann, "sale", january(12), ["B"]),
    )
    sending = report_body("transfer", january(15), ["A"]).put("to_dealer_id", bo.id)
    _ = post_report(ann, sending.put("arrives_on", january(17)))

    expect stock_on(ann, january(1)).is_empty()
    expect stock_on(ann, january(10)) == ["A 100.00 100.00", "B 100.00 100.00", "C 100.00 100.00"]
    expect stock_on(ann, january(13)) == ["A 100.00 90.00", "C 100.00 100.00"]
    expect stock_on(ann, january(16)) == ["C 100.00 100.00"]
    expect stock_on(bo, january(17)) == ["A 100.00 90.00 in transit", "R 20.00 20.00"]
    expect stock_on(bo, january(18), "&product_id=1") == ["A 100.00 90.00"]
    expect bo.client.get("/dealers/{ann.id}/stock?day=2026-01-10").status() == 403

    next = ann.client.get("/dealers/{ann.id}/stock?day=2026-01-13&limit=1").text_at("next")
    expect stock_on(ann, january(13), "&limit=1&after={next}") == ["C 100.00 100.00"]
  })
}

test "a page of one product's stock doesn't reveal that another dealer has a serial number" {
  with_stock((Cast { ann, bo, .. }) => {
    _ = ship(ann, january(1), ["R"], 20, add_product("RADIO"))
    _ = (
      report(bo, "customer_return", january(2), ["A", "B"]),
      transfer(ann, bo, january(2), ["R"]),
    )
    page = bo.client.get("/dealers/{bo.id}/stock?day=2026-01-10&product_id=1&limit=1")
    expect page.body == `{"items":[]}`
    expect stock_on(bo, january(10), "&product_id=2") == ["R 20.00 20.00"]
  })
}

test "only staff see a unit's whole history" {
  with_stock((Cast { ann, bo, rita, to_90, .. }) => {
    _ = collect(ann, to_90, ["A"], 10)
    (stray, sale) = (report(bo, "sale", january(8), ["A"]), report(ann, "sale", january(3), ["A"]))
    shown = rita.client.get("/units/A")
    expect shown.int_at("movements.size") == 3
      and shown.int_at("movements.1.id") == sale.int_at("id")
    expect shown.json_at("conflicts") == "[{stray.int_at("id")}]"
    expect shown.int_at("credits.0.taken_back_for") == sale.int_at("id")
    expect rita.client.get("/units/X").status() == 404
    expect ann.client.get("/units/A").status() == 403
  })
}

// ## The stock list against a claim
// The list picks its units in SQL, and a claim doesn't. Here the records needn't make any sense.

type WhichDealer = Int where 0 <= it <= 2
type NearCut = Int where 7 <= it <= 10

data AnyRecord {
  kind: Kind,
  dealer: WhichDealer,
  day: NearCut,
  skips_one: Bool,  // A transfer is to the next dealer, or the one after.
  is_voided: Bool,
  names: [Bool; 6],  // Which of the units it's about, so that one run tries six histories.
}

const skus: [Str; 2] = ["TV", "RADIO"]
const six_serials: [Str; 6] = ["TV-1", "TV-2", "TV-3", "TV-4", "RADIO-1", "RADIO-2"]

fn post_record(record: AnyRecord, number: Int, dealers: [User]) {
  (dealer, other) =
    (dealers[record.dealer], dealers[(record.dealer + 1 + Int(record.skips_one)) % 3])
  var named = List<Str>()
  for at, serial in six_serials {
    if record.names[at] { named.push(serial) }
  }

  for at, sku in skus {
    serials = named.filter(serial => serial.starts_with(sku))
    if serials.is_empty() { continue }

    var body = movement_body(january(record.day), serials, reference: "{sku} {number}")
    if record.kind is :shipment | :transfer {
      body = body.put("arrives_on", january(record.day + 1))
    }

    id = created_id(post_movement(record.kind, body, dealer, other, 99, product_id: at + 1))
    if record.is_voided { expect void(admin(), id).status() == 200 }
  }
}

// The units that a claim for the cut would be paid for, as the stock list would show them.
fn supported_units(dealer: User, cut_id: Int) -> List<StockItem> {
  json.decode<ClaimedLines>(post_claim(dealer, cut_id, six_serials).body).lines
    .filter_map(line => StockItem {
      serial: line.serial,
      in_transit: try line.in_transit,
      unit_price: try line.unit_price,
      net_cost: try line.net_cost,
    })
}

test "a dealer's stock list has just the units that a claim supports" (records: [AnyRecord; 12]) {
  set_time_limit(10m)
  with_server(() => {
    dealers = [add_user("ann"), add_user("bo"), add_user("cy")]
    for sku in skus { _ = add_cut(january(10), 100, 90, add_product(sku)) }
    _ = (
      ship(dealers[0], january(7), six_serials[..3]),
      ship(dealers[1], january(8), six_serials[4..], 95, 2),
    )
    for number, record in records { post_record(record, number, dealers) }

    for dealer in dealers {
      // Each product's cut has the product's id.
      (tvs, radios) = (supported_units(dealer, 1), supported_units(dealer, 2))
      expect stock_in_pages(dealer, january(10), "&product_id=1") == tvs
      expect stock_in_pages(dealer, january(10), "&product_id=2") == radios
      expect stock_in_pages(dealer, january(10), "") == radios + tvs
    }
  })
}
