// The requests that scenes share, and the parts of the replies that they read.
import json { Json }
import time { Date }
import server/scenarios { Reply, TestClient, as_user, wait }
import /src/main { admin_token }
import /src/units { Kind }
import /src/values { Money, Price }

// ## Replies

pub fn created_id(reply: Reply) -> Int {
  expect reply.status() == 201
  reply.int_at("id")
}

pub fn conflict_code(reply: Reply) -> Text {
  expect reply.status() == 409
  reply.text_at("code")
}

pub data Page<T> { items: List<T>, next: Text? }
pub Page<T: Json> is Json

pub fn page_of<T: Json + Owned>(reply: Reply) -> Page<T> { json.decode<Page<T>>(reply.body) }

// Follows a list to its end. The path has a query already.
fn all_pages<T: Json + Owned>(client: TestClient, path: Str) -> List<T> {
  var items = List<T>(), after = ""
  loop {
    page = page_of<T>(client.get("{path}&after={after}"))
    items.append(page.items)
    after = page.next else return items
  }
}

// ## Accounts

pub data User { id: Int, client: TestClient }

// The dealer, with a member of staff sending its requests.
pub fn User.through(self, staff: TestClient) -> User { User { id: @id, client: staff } }

pub fn with_token(name: Str, token: Str) -> TestClient {
  as_user(name).with_header("authorization", "Bearer {token}")
}

pub fn admin() -> TestClient { with_token("admin", admin_token) }

pub fn add_user(name: Str, role: Str = "dealer") -> User {
  body = json.object().put("name", name).put("role", role).finish()
  id = created_id(admin().post("/accounts", body))
  User { id, client: with_token(name, admin().post("/accounts/{id}/token", "").text_at("token")) }
}

// ## Products and price cuts

pub fn add_product(sku: Str = "TV") -> Int {
  created_id(admin().post("/products", json.object().put("sku", sku).put("name", sku).finish()))
}

pub fn post_cut(day: Date, old_price: Price, new_price: Price, product_id: Int = 1) -> Reply {
  body = json.object()
    .put("product_id", product_id)
    .put("effective_on", day)
    .put("old_price", old_price)
    .put("new_price", new_price)
  admin().post("/price-cuts", body.finish())
}

pub fn add_cut(day: Date, old_price: Price, new_price: Price, product_id: Int = 1) -> Int {
  created_id(post_cut(day, old_price, new_price, product_id))
}

// ## Movements

// The usual reference comes from the day and the first unit, so the same movement has the same one.
pub fn movement_body(day: Date, serials: [Str], reference: Text? = none) -> json.Writer {
  json.object()
    .put("reference", reference else "{day} {serials.first() else ""}")
    .put("day", day)
    .put("serials", serials)
}

pub fn shipment_body(
  to: User,
  day: Date,
  serials: [Str],
  price: Price = 100,
  product_id: Int = 1,
) -> json.Writer {
  movement_body(day, serials)
    .put("dealer_id", to.id)
    .put("product_id", product_id)
    .put("unit_price", price)
}

pub fn post_shipment(take body: json.Writer) -> Reply { admin().post("/shipments", body.finish()) }

pub fn ship(to: User, day: Date, serials: [Str], price: Price = 100, product_id: Int = 1) -> Int {
  created_id(post_shipment(shipment_body(to, day, serials, price, product_id)))
}

pub fn report_body(kind: Str, day: Date, serials: [Str], reference: Text? = none) -> json.Writer {
  movement_body(day, serials, reference).put("kind", kind)
}

pub fn post_report(by: User, take body: json.Writer) -> Reply {
  by.client.post("/dealers/{by.id}/reports", body.finish())
}

pub fn report(by: User, kind: Str, day: Date, serials: [Str]) -> Reply {
  reply = post_report(by, report_body(kind, day, serials))
  expect reply.status() == 201
  reply
}

pub fn transfer(from: User, to: User, day: Date, serials: [Str]) -> Reply {
  reply = post_report(from, report_body("transfer", day, serials).put("to_dealer_id", to.id))
  expect reply.status() == 201
  reply
}

// A transfer is to `other`, and a shipment is to `dealer` at that price.
pub fn post_movement(
  kind: Kind,
  take body: json.Writer,
  dealer: User,
  other: User,
  price: Price,
  product_id: Int = 1,
) -> Reply {
  match kind {
    :shipment => post_shipment(
      body.put("dealer_id", dealer.id).put("product_id", product_id).put("unit_price", price)
    )
    :transfer => post_report(dealer, body.put("kind", kind).put("to_dealer_id", other.id))
    :sale | :customer_return | :manufacturer_return => post_report(dealer, body.put("kind", kind))
  }
}

pub fn void(client: TestClient, movement_id: Int) -> Reply {
  client.post("/movements/{movement_id}/void", `{"note":"It was a mistake."}`)
}

pub fn reprice(
  client: TestClient,
  movement_id: Int,
  price: Price,
  note: Str = "Mistyped",
) -> Reply {
  body = json.object().put("unit_price", price).put("note", note)
  client.post("/movements/{movement_id}/reprice", body.finish())
}

pub fn correct(shipment_id: Int, price: Price, note: Str = "Mistyped") -> Reply {
  reply = reprice(admin(), shipment_id, price, note)
  expect reply.status() == 200
  reply
}

// ## Claims

pub fn post_claim(by: User, cut_id: Int, serials: [Str]) -> Reply {
  by.client.post("/claims", json.object().put("cut_id", cut_id).put("serials", serials).finish())
}

pub fn file(by: User, cut_id: Int, serials: [Str]) -> Int {
  created_id(post_claim(by, cut_id, serials))
}

pub fn approve(by: User, claim_id: Int, amount: Money) -> Reply {
  by.client.post("/claims/{claim_id}/approve", json.object().put("amount", amount).finish())
}

pub fn reject(by: User, claim_id: Int) -> Reply {
  by.client.post("/claims/{claim_id}/reject", `{"note":"Please count your stock."}`)
}

// Files a claim, and expects it to be approved for just that amount.
pub fn collect(by: User, cut_id: Int, serials: [Str], amount: Money) -> Reply {
  reply = approve(User { id: 1, client: admin() }, file(by, cut_id, serials), amount)
  expect reply.status() == 200
  reply
}

pub fn reverse_claim(client: TestClient, claim_id: Int) -> Reply {
  client.post("/claims/{claim_id}/reverse", `{"note":"Mistyped"}`)
}

pub data ClaimedLine is Json {
  serial: Text,
  in_transit: Bool?,
  unit_price: Price?,
  net_cost: Money?,
}

pub data ClaimedLines is Json { lines: List<ClaimedLine> }

// ## Credits

pub fn balance(of: User) -> Text { of.client.get("/dealers/{of.id}/balance").json_at("net") }

pub fn totals(of: User) -> Text { of.client.get("/dealers/{of.id}/balance").body }

pub data ShownCredit is Json {
  claim_id: Int,
  serial: Text,
  dealer_id: Int,
  cut_id: Int,
  amount: Money,
  taken_back_for: Int?,
}

pub fn list_credits() -> List<ShownCredit> { page_of<ShownCredit>(admin().get("/credits")).items }

// ## Statements

pub data ShownDraft is Json {
  dealer_id: Int,
  brought_forward: Money = 0,
  credited: Money = 0,
  taken_back: Money = 0,
  total: Money,
}

pub fn drafts(client: TestClient, query: Str = "") -> List<ShownDraft> {
  page_of<ShownDraft>(client.get("/statement-drafts?{query}")).items
}

pub fn post_closing(
  client: TestClient,
  of: User,
  total: Money,
  does_collect: Bool = false,
) -> Reply {
  var body = json.object().put("total", total)
  if does_collect { body = body.put("collect", true) }
  client.post("/dealers/{of.id}/statements", body.finish())
}

pub fn close(of: User, total: Money, does_collect: Bool = false) -> Reply {
  reply = post_closing(admin(), of, total, does_collect)
  expect reply.status() == 201
  reply
}

// A statement's number, and what it settled and carried forward.
pub fn outcome(statement: Reply) -> (Int, Text, Text) {
  (statement.int_at("number"), statement.json_at("settled"), statement.json_at("carried_forward"))
}

pub data ShownCut is Json { cut_id: Int, credited: Money = 0, taken_back: Money = 0 }

pub fn cuts_of(statement: Reply) -> List<ShownCut> {
  json.decode<List<ShownCut>>(statement.json_at("cuts"))
}

pub data ShownLine is Json {
  kind: Text = "credit",
  credit_id: Int,
  serial: Text,
  claim_id: Int,
  cut_id: Int,
  amount: Money,
  credit_statement: Int? = none,
  taken_back_for: Int? = none,
}

pub fn ShownLine.taken_back(self, credit_statement: Int, taken_back_for: Int?) -> ShownLine {
  ShownLine { ..self, kind: "take_back", credit_statement, taken_back_for }
}

pub fn lines_of(statement: Reply, limit: Int = 100) -> List<ShownLine> {
  all_pages<ShownLine>(admin(), "/statements/{statement.int_at("id")}/lines?limit={limit}")
}

// ## Stock

pub data StockItem is Json { serial: Text, in_transit: Bool, unit_price: Price, net_cost: Money }

pub fn stock_items(of: User, day: Date, more: Str = "") -> List<StockItem> {
  page_of<StockItem>(of.client.get("/dealers/{of.id}/stock?day={day}{more}")).items
}

// The same as `stock_items`, but read two at a time.
pub fn stock_in_pages(of: User, day: Date, more: Str) -> List<StockItem> {
  all_pages<StockItem>(of.client, "/dealers/{of.id}/stock?day={day}&limit=2{more}")
}

// Each unit has its price, and then its net cost.
pub fn stock_on(of: User, day: Date, more: Str = "") -> List<Text> {
  stock_items(of, day, more).map(item => {
    transit = if item.in_transit { " in transit" } else { "" }
    "{item.serial} {item.unit_price} {item.net_cost}{transit}"
  })
}

// ## Races

// For an actor in a race who starts after the others.
pub fn later<T: Owned>(delay: Duration, action: fn() -> T) -> T {
  wait(delay)
  action()
}
