// The credits that units have received. Nothing else writes them.
import json { Json }
import sql { Row }
import time { Date }
import server/db { Page, Tx }
import server/http
import server/row
import server/verbs { Verbs }
import ./access { ForDealer, Scope, Viewer }
import ./assessment { Unit }
import ./lists
import ./pricing { Cut }
import ./review { Line }
import ./units
import ./values { Code, Money, Paging, Price }

pub fn add_routes(edit router: http.Router<Text>) {
  router.read("GET /credits", list_credits)
  router.query("GET /dealers/:dealer_id/balance", show_balance)
}

// For the routes that take credits back. Dealers' reports decide how long one works, and how long
// it waits for its units, so they could stop it if it had the usual limit.
pub const take_back_time_limit = 30m

pub data Posted is Json, Row {
  id: Int,
  serial: Code,
  dealer_id: Int,
  claim_id: Int,
  cut_id: Int,
  amount: Price,
  credited_at: Moment,
  taken_back_at: Moment?,
  taken_back_for: Int?,  // The movement that undid it, or none if its claim's reversal did.
}

data CreditFilter is http.Query { dealer_id: Int? = none, claim_id: Int? = none }

fn list_credits(
  viewer: Viewer,
  filter: CreditFilter,
  paging: Paging,
  request: http.Request,
) -> Page<Posted> {
  var rows = access.credits(access.scope(viewer))
  if filter.dealer_id is some(id) { rows = rows.where("dealer_id = {id}") }
  if filter.claim_id is some(id) { rows = rows.where("claim_id = {id}") }
  db.page<Posted>(rows, "id", lists.page(request, filter, paging))
}

data Balance is Json, Row {
  credited: Money,
  taken_back: Money,
  net: Money,
  settled: Money,
  outstanding: Money,
}

fn show_balance(caller: ForDealer, edit tx: Tx) -> Balance {
  scope: Scope = :dealer(caller.dealer_id)
  row.required(tx.one<Balance>("""
    select credited, taken_back, net, settled, net - settled as outstanding
    from (
      select coalesce(sum(amount), 0) as credited,
        coalesce(sum(amount) filter (where taken_back_at is not null), 0) as taken_back,
        coalesce(sum(amount) filter (where taken_back_at is null), 0) as net
      from {access.credits(scope)}
    ) as earned, (select coalesce(sum(settled), 0) as settled from {access.statements(scope)}) as paid
    """))
}

pub fn taken_back_for(edit tx: Tx, scope: Scope, movement_id: Int) -> List<Posted> {
  tx.all<Posted>(
    "select * from {access.credits(scope)} where taken_back_for = {movement_id} order by id"
  )
}

// A credit keeps the terms that it was worked out from, so that the database can check it.
data NewCredit is Row {
  serial: Code,
  dealer_id: Int,
  claim_id: Int,
  shipment_id: Int,
  unit_price: Price,
  cut_id: Int,
  cut_day: Date,
  cut_price: Price,
  amount: Price,
}

pub fn grant(edit tx: Tx, claim_id: Int, dealer_id: Int, cut: Cut, lines: [Line]) {
  credits = lines.filter(line => line.refusal is none).map(line => NewCredit {
    serial: line.serial,
    dealer_id,
    claim_id,
    shipment_id: line.shipment_id else panic("a line that isn't refused has a shipment"),
    unit_price: line.unit_price else panic("a line that isn't refused has a price"),
    cut_id: cut.id,
    cut_day: cut.effective_on,
    cut_price: cut.new_price,
    amount: line.amount,
  })

  _ = tx.insert_all(access.credits_to_change(), credits)
}

// Call this in the transaction that changes those units' movements. A credit that's taken back
// stays so. If the records come to support it again, the dealer files another claim.
pub fn take_back_unsupported(edit tx: Tx, serials: [Code], movement_id: Int) {
  // It deals with each of those units, and no other.
  claim if succeeds {
    every serial in serials {
      any take_back_batch(_, batch, _) returned _ { batch.has(serial) }
    }
  }

  claim before take_back_batch(_, batch, id) {
    id == movement_id and every serial in batch { serials.has(serial) }
  }

  batches = units.batches(edit tx, serials)
  for done, batch in batches {
    invariant every earlier in batches[..done] { take_back_batch(_, earlier, _) returned _ }

    take_back_batch(edit tx, batch, movement_id)
  }
}

fn take_back_batch(edit tx: Tx, serials: [Code], movement_id: Int) {
  // It loads those units afresh, and takes back just the credits that they no longer support.
  claim if succeeds {
    any units.load(_, asked) returned loaded {
      asked == serials and mark_taken_back(_, unsupported_ids(loaded), movement_id) returned _
    }
  }

  claim mark_taken_back.calls.size <= 1

  ids = units.load(edit tx, serials)
    .flat_map(unit => assessment.unsupported_credits(unit))
    .map(credit => credit.id)
  mark_taken_back(edit tx, ids, movement_id)
}

spec fn unsupported_ids(loaded: [Unit]) -> [Int] {
  loaded.flat_map(unit => assessment.unsupported_credits(unit)).map(credit => credit.id)
}

fn mark_taken_back(edit tx: Tx, ids: [Int], movement_id: Int) {
  if ids.is_empty() { return }

  tx.execute("""
    update {access.credits_to_change()} set taken_back_at = now(), taken_back_for = {movement_id}
    where id = any({ids})
    """)
}

// Call this in the transaction that reverses the claim. A credit that a movement has already taken
// back stays as it is.
pub fn take_back_claim(edit tx: Tx, claim_id: Int) {
  tx.execute("""
    update {access.credits_to_change()} set taken_back_at = now()
    where claim_id = {claim_id} and taken_back_at is null
    """)
}
