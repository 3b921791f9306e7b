// Dealers file claims, and reviewers decide them.
import error
import format { Flat }
import json { Json }
import sql { Row }
import server/db { Page, Tx }
import server/http { Created }
import server/row
import server/row_ids { Id }
import server/verbs { Verbs }
import ./access { Claims, Dealer, Scope, Viewer }
import ./history
import ./pricing { Cut }
import ./review { Line }
import ./units
import ./values { Code, Money, Paging, Serials }

pub fn add_routes(edit router: http.Router<Text>) {
  router.change("POST /claims", file_claim)
  router.read("GET /claims", list_claims)
  router.query("GET /claims/:id", show_claim)
}

type Status = pending | approved | rejected
Status is Json
Status is Row

data Summary is Json, Row {
  id: Id<Claims>,
  dealer_id: Int,
  cut_id: Int,
  status: Status,
  filed_at: Moment,
}

data Filed is Row { summary: Summary, serials: List<Code> }

data Detail is Json {
  summary: Flat<Summary>,
  supported_amount: Money,
  lines: List<Line>,
  // The units whose records disagree. Only staff are told, since those may be other dealers'.
  conflicts: List<Code>?,
}

Detail is row_ids.Searchable {
  skip lines
  skip conflicts
}

data NewClaim is Json { cut_id: Int, serials: Serials }

fn file_claim(dealer: Dealer, edit tx: Tx, new: NewClaim) -> Created<Detail> {
  cut = tx.find<Cut>(access.cuts(), new.cut_id)
    else fail error.new(422, "There is no such price cut.", code: "unknown_cut")
  if not values.has_begun(cut.effective_on, Clock.now()) {
    fail error.new(422, "That cut hasn't taken effect yet.", code: "future_day")
  }

  id = row.required(tx.execute_one<Int>("""
    insert into {access.own_claims(dealer)} (dealer_id, cut_id, serials)
    values ({dealer.id}, {cut.id}, {new.serials}::text[]) returning id
    """))

  Created(detail(edit tx, :dealer(dealer.id), id))
}

data ClaimFilter is http.Query {
  status: Status? = none,
  dealer_id: Int? = none,
  cut_id: Int? = none,
}

fn list_claims(viewer: Viewer, filter: ClaimFilter, paging: Paging) -> Page<Summary> {
  var rows = access.claims(access.scope(viewer))
  if filter.status is some(status) { rows = rows.where("status = {status}") }
  if filter.dealer_id is some(id) { rows = rows.where("dealer_id = {id}") }
  if filter.cut_id is some(id) { rows = rows.where("cut_id = {id}") }
  db.page<Summary>(rows, "id", paging.page())
}

fn show_claim(viewer: Viewer, edit tx: Tx, id: Int) -> Detail {
  detail(edit tx, access.scope(viewer), id)
}

// A claim is assessed afresh each time, so it takes account of the latest reports.
fn detail(edit tx: Tx, scope: Scope, id: Int) -> Detail {
  Filed { summary, serials } = error.found(tx.find<Filed>(access.claims(scope), id))
  claimed = units.load(edit tx, serials)
  lines = review.lines(claimed, summary.dealer_id, cut_of(edit tx, summary))

  var conflicts: List<Code>? = none
  if scope is :everyone {
    conflicts = claimed
      .filter(unit => not history.replay(unit.movements).conflicts.is_empty())
      .map(unit => unit.serial)
  }

  Detail { summary: Flat(summary), supported_amount: review.total(lines), lines, conflicts }
}

fn cut_of(edit tx: Tx, summary: Summary) -> Cut {
  row.required(tx.find<Cut>(access.cuts(), summary.cut_id))
}
