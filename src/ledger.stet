// The credits that units have received. Nothing else writes them.
import json { Json }
import sql { Row }
import time { Date }
import server/db { Page, Tx }
import server/http
import server/verbs { Verbs }
import ./access { Viewer }
import ./pricing { Cut }
import ./review { Line }
import ./values { Code, Paging, Price }

pub fn add_routes(edit router: http.Router<Text>) { router.read("GET /credits", list_credits) }

pub data Posted is Json, Row {
  id: Int,
  serial: Code,
  dealer_id: Int,
  claim_id: Int,
  cut_id: Int,
  amount: Price,
  credited_at: Moment,
}

data CreditFilter is http.Query { dealer_id: Int? = none, claim_id: Int? = none }

fn list_credits(viewer: Viewer, filter: CreditFilter, paging: Paging) -> Page<Posted> {
  var rows = access.credits(access.scope(viewer))
  if filter.dealer_id is some(id) { rows = rows.where("dealer_id = {id}") }
  if filter.claim_id is some(id) { rows = rows.where("claim_id = {id}") }
  db.page<Posted>(rows, "id", paging.page())
}

// A credit keeps the terms that it was worked out from, so that the database can check it.
data NewCredit is Row {
  serial: Code,
  dealer_id: Int,
  claim_id: Int,
  shipment_id: Int,
  unit_price: Price,
  cut_id: Int,
  cut_day: Date,
  cut_price: Price,
  amount: Price,
}

pub fn grant(edit tx: Tx, claim_id: Int, dealer_id: Int, cut: Cut, lines: [Line]) {
  credits = lines.filter(line => line.refusal is none).map(line => NewCredit {
    serial: line.serial,
    dealer_id,
    claim_id,
    shipment_id: line.shipment_id else panic("a line that isn't refused has a shipment"),
    unit_price: line.unit_price else panic("a line that isn't refused has a price"),
    cut_id: cut.id,
    cut_day: cut.effective_on,
    cut_price: cut.new_price,
    amount: line.amount,
  })

  _ = tx.insert_all(access.all_credits(), credits)
}
