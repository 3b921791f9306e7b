// Shows what the records add up to: a dealer's stock on a day, and one unit's history.
import error
import json { Json }
import sql { Row }
import time { Date }
import server/db { Page, Tx }
import server/http
import server/owned
import server/verbs { Verbs }
import ./access { ForDealer, Reviewer }
import ./assessment { Unit }
import ./history
import ./holdings
import ./ledger { Posted }
import ./lists
import ./movements
import ./pricing
import ./units
import ./values { Code, Money, Price }

pub fn add_routes(edit router: http.Router<Text>) {
  router.query("GET /dealers/:dealer_id/stock", list_stock)
  router.query("GET /units/:serial", show_unit)
}

data StockQuery is http.Query { day: Date, product_id: Int? = none }
data Candidate is Row { serial: Code }

data Held is Json {
  serial: Code,
  product_id: Int,
  shipped_on: Date,
  in_transit: Bool,
  unit_price: Price,
  net_cost: Money,  // After its credits for the cuts of earlier days.
}

// A page has as many units as a claim can.
fn list_stock(
  caller: ForDealer,
  edit tx: Tx,
  query: StockQuery,
  paging: owned.Wanted<1000>,
  request: http.Request,
) -> Page<Held> {
  wanted = lists.page(request, query, paging)

  // Dealers differ so much in size that a plan which Postgres kept for one would be slow for
  // another.
  _ = tx.one<Text>("select set_config('plan_cache_mode', 'force_custom_plan', true)")
  page = tx.page<Candidate>(candidates(caller.dealer_id, query), "serial", wanted)

  // This needs no batches: if it's too large, the caller asks for a smaller page.
  items = units.load(edit tx, page.items.map(candidate => candidate.serial))
    .filter_map(unit => held(unit, caller.dealer_id, query.day))
    .filter(item => query.product_id is none or query.product_id == item.product_id)

  Page { items, next: page.next }
}

// These are the units that pass `holdings.is_on_books`, as every unit that's held does. A page's
// `next` shows whether there are more, so they only depend on movements that the dealer can see.
fn candidates(dealer_id: Int, query: StockQuery) -> sql.Rows<Candidate> {
  // The product is tested in the same pass. As a second query, Postgres could join the two by
  // reading all of one for each row of the other. A transfer doesn't name its product, and asking
  // the shipment would reveal another dealer's.
  """
    select serial from {access.movement_units()} join {access.valid_movements()} on id = movement_id
    where day < {query.day} and (dealer_id = {dealer_id} or to_dealer_id = {dealer_id})
    group by serial
    having count(*) filter (where to_dealer_id = {dealer_id} or kind in ('shipment', 'customer_return'))
        > count(*) filter (where dealer_id = {dealer_id} and kind not in ('shipment', 'customer_return'))
      and bool_or({query.product_id is none} or product_id = {query.product_id} or to_dealer_id = {dealer_id})
    """
}

fn held(unit: Unit, dealer_id: Int, day: Date) -> Held? {
  :held(holding) = holdings.standing(unit.movements, dealer_id, day) else return none
  purchase = holding.purchase
  day_before = day.plus_days(-1) else panic("the unit was shipped on an earlier day")
  Held {
    serial: unit.serial,
    product_id: purchase.product_id,
    shipped_on: purchase.shipped_on,
    in_transit: holding.is_in_transit(day),
    unit_price: purchase.price,
    net_cost: pricing.net_cost(purchase.price, unit.credits_on(purchase), day_before),
  }
}

data UnitHistory is Json {
  serial: Code,
  movements: List<movements.Summary>,
  conflicts: List<Int>,  // The ids of the movements that don't agree with the rest.
  credits: List<Posted>,
}

fn show_unit(_: Reviewer, edit tx: Tx, serial: Code) -> UnitHistory {
  recorded = tx.all<movements.Summary>("""
    select movement.* from {access.movements(:everyone)} join {access.movement_units()} on id = movement_id
    where serial = {serial} order by day, id
    """)
  if recorded.is_empty() { fail error.not_found() }

  conflicts = history.replay(units.load(edit tx, [serial])[0].movements).conflicts
  credits =
    tx.all<Posted>("select * from {access.credits(:everyone)} where serial = {serial} order by id")
  UnitHistory { serial, movements: recorded, conflicts, credits }
}
