// The manufacturer records its shipments, and dealers report their sales, returns and transfers.
import error
import format { Flat }
import json { Json }
import sql { Row }
import time { Date }
import server/db { Page, Tx }
import server/http { Created }
import server/row_ids { Id }
import server/verbs { Verbs }
import ./access { Admin, ForDealer, Movements, Reviewer, Scope, Viewer }
import ./assessment
import ./catalog
import ./history
import ./ledger { Posted }
import ./lists
import ./units { Entry, Kind }
import ./values { Code, Name, Note, Paging, Price, Serials }

pub fn add_routes(edit router: http.Router<Text>) {
  router.with(http.Options { time_limit: ledger.take_back_time_limit }, group => {
    group.change("POST /shipments", add_shipment)
    group.change("POST /dealers/:dealer_id/reports", add_report)
    group.change("POST /movements/:id/void", void)
  })

  router.change("POST /movements/:id/reprice", reprice)
  router.read("GET /movements", list_movements)
  router.query("GET /movements/:id", show_movement)
}

// ## Reading

pub data Summary is Json, Row {
  id: Id<Movements>,
  entry: Flat<Entry>,
  reference: Text,
  recorded_by: Int,
  recorded_at: Moment,
  voided_by: Int?,
  voided_at: Moment?,
  void_note: Text?,
  // Only a shipment whose price has been corrected has these.
  first_unit_price: Price?,
  repriced_by: Int?,
  repriced_at: Moment?,
  reprice_note: Text?,
}

data Detail is Json {
  summary: Flat<Summary>,
  serials: List<Code>,
  conflicts: List<Code>,  // The units whose other records don't agree with this one, so far.
  taken_back: List<Posted>,
}

Detail is row_ids.Searchable {
  skip serials
  skip conflicts
  skip taken_back
}

data MovementFilter is http.Query { dealer_id: Int? = none }

fn list_movements(
  viewer: Viewer,
  filter: MovementFilter,
  paging: Paging,
  request: http.Request,
) -> Page<Summary> {
  var rows = access.movements(access.scope(viewer))
  if filter.dealer_id is some(id) {
    rows = rows.where_any(["dealer_id = {id}", "to_dealer_id = {id}"])
  }

  db.page<Summary>(rows, "id", lists.page(request, filter, paging))
}

fn show_movement(viewer: Viewer, edit tx: Tx, id: Int) -> Detail {
  detail(edit tx, access.scope(viewer), id)
}

fn detail(edit tx: Tx, scope: Scope, id: Int) -> Detail {
  summary = error.found(tx.find<Summary>(access.movements(scope), id))
  serials = serials_of(edit tx, id)

  // A shipment's conflicts are units that some dealer still had, so only staff are told.
  var conflicts = List<Code>()
  if scope is :everyone or summary.entry.value.kind is not :shipment {
    for batch in units.batches(edit tx, serials) {
      for unit in units.load(edit tx, batch) {
        if history.replay(unit.movements).conflicts.has(id) { conflicts.push(unit.serial) }
      }
    }
  }

  taken_back = ledger.taken_back_for(edit tx, scope, id)
  Detail { summary: Flat(summary), serials, conflicts, taken_back }
}

fn serials_of(edit tx: Tx, id: Int) -> List<Code> {
  tx.all<Code>("select serial from {access.movement_units()} where movement_id = {id} order by 1")
}

// ## Recording
// Each handler makes its checks in the order that their refusals are given, and then calls
// `record`.

data NewShipment is Json {
  reference: Name,
  dealer_id: Int,
  product_id: Int,
  unit_price: Price,
  day: Date,
  arrives_on: Date?,
  serials: Serials,
}

fn add_shipment(admin: Admin, edit tx: Tx, new: NewShipment) -> Created<Detail> {
  check_dealer(edit tx, new.dealer_id)
  catalog.check_product(edit tx, new.product_id)
  units.lock(edit tx, new.serials)
  check_serials_free(edit tx, new.serials, new.product_id)
  entry = Entry {
    kind: :shipment,
    dealer_id: new.dealer_id,
    day: new.day,
    arrives_on: new.arrives_on else new.day,
    product_id: new.product_id,
    unit_price: new.unit_price,
  }

  check_dates(entry)
  id = record(edit tx, access.account_id(admin.caller), new.reference, entry, new.serials)
  Created(detail(edit tx, :everyone, id))
}

fn check_serials_free(edit tx: Tx, serials: [Code], product_id: Int) {
  clash = tx.one<Int>("""
    select id from {access.movement_units()} join {access.valid_movements()} on id = movement_id
    where serial = any({serials}) and product_id <> {product_id} limit 1
    """)

  if clash is some(id) {
    fail error.conflict(
      "Shipment {id} has one of those serial numbers, for another product.",
      code: "serial_taken",
    )
  }
}

data NewReport is Json {
  reference: Name,
  kind: Kind,
  day: Date,
  to_dealer_id: Int?,
  arrives_on: Date?,
  serials: Serials,
}

// A report is kept even if it doesn't fit the records, since the one that explains it may be late.
fn add_report(caller: ForDealer, edit tx: Tx, new: NewReport) -> Created<Detail> {
  // Only a dealer's own report is held to its quota, so it can't stop staff from recording a sale.
  claim if caller.scope is :everyone { check_quota never called }
  claim before record(_, _, _, reported, serials) {
    caller.scope is :everyone or check_quota(_, reported.dealer_id, serials) returned _
  }

  // Likewise, only a dealer's own customer's return is held to its credits.
  claim before check_return_not_under_credit(_, _, _, _) {
    caller.scope is :dealer(_) and new.kind is :customer_return
  }

  claim before record(_, _, _, reported, serials) {
    if caller.scope is :dealer(_) and reported.kind is :customer_return {
      check_return_not_under_credit(_, reported.dealer_id, reported.day, serials) returned _
    }
  }

  entry = report_entry(edit tx, caller.dealer_id, new)
  units.lock(edit tx, new.serials)
  if caller.scope is :dealer(_) { check_own_report(edit tx, entry, new.serials) }
  check_dates(entry)
  id = record(edit tx, caller.caller_id, new.reference, entry, new.serials)
  Created(detail(edit tx, caller.scope, id))
}

// Fails unless the report has just the fields of its kind.
fn report_entry(edit tx: Tx, dealer_id: Int, new: NewReport) -> Entry {
  error.check(new.kind is not :shipment, "Only the manufacturer records a shipment.")
  entry = Entry { kind: new.kind, dealer_id, day: new.day }
  if new.kind is not :transfer {
    if new.to_dealer_id is none and new.arrives_on is none { return entry }
    fail error.bad_request("Only a transfer has to_dealer_id or arrives_on.")
  }

  receiver_id = error.check_field("to_dealer_id", new.to_dealer_id, "is needed for a transfer")
  error.check(receiver_id != dealer_id, "A transfer has to be to another dealer.")
  check_dealer(edit tx, receiver_id)
  Entry { ..entry, to_dealer_id: receiver_id, arrives_on: new.arrives_on else new.day }
}

// The rules for a report that a dealer sends itself. Staff aren't held to them.
fn check_own_report(edit tx: Tx, entry: Entry, serials: [Code]) {
  check_quota(edit tx, entry.dealer_id, serials)
  if entry.kind is :customer_return {
    check_return_not_under_credit(edit tx, entry.dealer_id, entry.day, serials)
  }
}

// Without this, one dealer could make the history of another's unit too long to load. The
// reports that staff recorded for a dealer count too.
const max_reports_per_unit = 50

fn check_quota(edit tx: Tx, dealer_id: Int, serials: [Code]) {
  full = tx.one<Code>("""
    select serial from {access.movement_units()} join {access.valid_movements()} on id = movement_id
    where serial = any({serials}) and dealer_id = {dealer_id} and kind <> 'shipment'
    group by serial having count(*) >= {max_reports_per_unit} limit 1
    """)

  if full is not none {
    fail error.conflict(
      "A dealer can have at most {max_reports_per_unit} reports about one unit.",
      code: "too_many_reports",
    )
  }
}

// A return from before a cut would cancel a sale that's recorded later, and so shield the credit.
fn check_return_not_under_credit(edit tx: Tx, dealer_id: Int, returned_on: Date, serials: [Code]) {
  credited = tx.one<Code>("""
    select serial from {access.credits(:dealer(dealer_id))}
    where serial = any({serials}) and cut_day > {returned_on} and taken_back_at is null
    order by serial limit 1
    """)

  if credited is some(serial) {
    // A Code is safe to show and to log.
    reason = error.any_text(
      "Unit {serial} has a credit for a cut after that day. Report its sale first, or ask staff to record the return."
    )
    fail error.conflict(reason, code: "return_under_credit")
  }
}

fn check_dealer(edit tx: Tx, id: Int) {
  if not access.is_dealer(edit tx, id) {
    fail error.new(422, "There is no such dealer.", code: "unknown_dealer")
  }
}

fn check_dates(entry: Entry) {
  if not values.has_begun(entry.day, Clock.now()) {
    fail error.new(422, "That day hasn't come yet.", code: "future_day")
  }

  if entry.arrives_on is some(arrival) {
    error.check(arrival >= entry.day, "arrives_on can't be before day.")
  }
}

// Saves a movement that has passed its checks, and takes back the credits that it undoes.
fn record(edit tx: Tx, author_id: Int, reference: Str, entry: Entry, serials: [Code]) -> Int {
  claim if succeeds { ledger.take_back_unsupported(_, serials, result) returned _ }

  // The take-back comes after the movement is saved, so that it sees it.
  claim if succeeds { insert(_, _, _, entry, serials) returned _ }
  claim if succeeds {
    after insert(_, _, _, _, moved) returned id {
      ledger.take_back_unsupported(_, moved, id) returned _
    }
  }

  id = insert(edit tx, author_id, reference, entry, serials)
  ledger.take_back_unsupported(edit tx, serials, id)
  id
}

data MovementUnit is Row { serial: Code, movement_id: Int }

fn insert(edit tx: Tx, author_id: Int, reference: Str, entry: Entry, serials: [Code]) -> Int {
  id = tx.execute_one<Int>("""
    insert into {access.movements_to_change()}
      (kind, dealer_id, day, to_dealer_id, arrives_on, product_id, unit_price, reference, recorded_by)
    values ({entry.kind}, {entry.dealer_id}, {entry.day}, {entry.to_dealer_id}, {entry.arrives_on},
      {entry.product_id}, {entry.unit_price}, {reference}, {author_id})
    on conflict do nothing returning id
    """)
    else fail error.conflict("That reference is already recorded.", code: "reference_taken")

  lines = serials.map(serial => MovementUnit { serial, movement_id: id })
  _ = tx.insert_all(access.movement_units_to_change(), lines)
  id
}

// ## Correcting

data Recorded { summary: Summary, serials: List<Code> }

// Locks the movement's units, and returns it as it then is, since another change may be voiding it.
fn find_locked(edit tx: Tx, id: Int) -> Recorded {
  serials = serials_of(edit tx, id)
  if serials.is_empty() { fail error.not_found() }
  units.lock(edit tx, serials)
  Recorded { summary: error.found(tx.find<Summary>(access.movements(:everyone), id)), serials }
}

fn check_not_voided(summary: Summary) {
  if summary.voided_at is not none {
    fail error.conflict("That movement has been voided.", code: "already_voided")
  }
}

data Voiding is Json { note: Note }

// A dealer can't void its own report, or it could unsay a sale and claim for the unit.
fn void(reviewer: Reviewer, edit tx: Tx, id: Int, voiding: Voiding) -> Detail {
  // Once the movement is voided, the take-back runs on all of that movement's units.
  claim if succeeds { mark_voided(_, _, id, _) returned _ }
  claim if succeeds {
    after mark_voided(_, _, voided_id, _) returned _ {
      ledger.take_back_unsupported(_, _, voided_id) returned _
    }
  }

  claim before ledger.take_back_unsupported(_, serials, voided_id) {
    any serials_of(_, asked_id) returned moved { asked_id == voided_id and moved == serials }
  }

  Recorded { summary, serials } = find_locked(edit tx, id)
  if summary.entry.value.kind is :shipment and not access.is_admin(reviewer) {
    fail error.forbidden("Only an admin can void a shipment.")
  }

  check_not_voided(summary)
  mark_voided(edit tx, reviewer, id, voiding.note)
  ledger.take_back_unsupported(edit tx, serials, id)
  detail(edit tx, :everyone, id)
}

fn mark_voided(edit tx: Tx, reviewer: Reviewer, id: Int, note: Note) {
  tx.must_change("""
    update {access.movements_to_change()}
    set voided_by = {access.reviewer_id(reviewer)}, voided_at = now(), void_note = {note}
    where id = {id}
    """)
}

data Repricing is Json { unit_price: Price, note: Note }

// Who held a unit doesn't depend on its price, so there is no credit to take back.
fn reprice(admin: Admin, edit tx: Tx, id: Int, repricing: Repricing) -> Detail {
  // That shipment gets that price. No other is changed, and nor is any credit.
  claim never uses access.credits_to_change
  claim if succeeds { mark_repriced returned _ }
  claim before mark_repriced(_, _, shipment_id, price, _) {
    shipment_id == id and price == repricing.unit_price
  }

  // The price is only saved if the credits of all of the shipment's units keep to their cuts.
  claim before units.load(_, _) { units.lock returned _ }
  claim before mark_repriced(_, _, shipment_id, price, _) {
    any serials_of(_, asked_id) returned serials {
      any units.load(_, asked) returned loaded {
        asked_id == shipment_id
          and asked == serials
          and units.lock(_, asked) returned _
          and assessment.keeps_to_cuts(loaded, shipment_id, price)
      }
    }
  }

  Recorded { summary, serials } = find_locked(edit tx, id)
  if summary.entry.value.kind is not :shipment {
    fail error.conflict("Only a shipment has a price.", code: "not_a_shipment")
  }

  check_not_voided(summary)

  // This needs no batches: if it's too large, staff void the false reports and try again.
  shipped = units.load(edit tx, serials)

  // Granted credits stay as they are, so the price can't fall below what they rest on.
  if assessment.first_excessive(shipped, id, repricing.unit_price) is some(credit) {
    fail error.conflict(
      "At that price, claim {credit.claim_id} would take a unit below its cut's price. Reverse it first.",
      code: "credits_exceed_price",
    )
  }

  mark_repriced(edit tx, admin, id, repricing.unit_price, repricing.note)
  detail(edit tx, :everyone, id)
}

fn mark_repriced(edit tx: Tx, admin: Admin, id: Int, price: Price, note: Note) {
  tx.must_change("""
    update {access.movements_to_change()}
    set unit_price = {price}, first_unit_price = coalesce(first_unit_price, unit_price),
      repriced_by = {access.account_id(admin.caller)}, repriced_at = now(), reprice_note = {note}
    where id = {id}
    """)
}
