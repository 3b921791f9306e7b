// Dealers file claims, reviewers decide them, and an admin can reverse an approval.
import error
import format { Flat }
import json { Json }
import sql { Row }
import server/db { Page, Tx }
import server/http { Created }
import server/row
import server/row_ids { Id }
import server/verbs { Verbs }
import ./access { Admin, Claims, Dealer, Reviewer, Scope, Viewer }
import ./assessment { Unit }
import ./history
import ./ledger
import ./lists
import ./pricing { Cut }
import ./review { Line }
import ./units
import ./values { Code, Money, Note, Paging, Serials }

pub fn add_routes(edit router: http.Router<Text>) {
  router.change("POST /claims", file_claim)
  router.read("GET /claims", list_claims)
  router.query("GET /claims/:id", show_claim)
  router.change("POST /claims/:id/approve", approve)
  router.change("POST /claims/:id/reject", reject)
  router.with(http.Options { time_limit: ledger.take_back_time_limit }, group => {
    group.change("POST /claims/:id/reverse", reverse_claim)
  })
}

type Status = pending | approved | rejected | reversed
Status is Json
Status is Row

data Summary is Json, Row {
  id: Id<Claims>,
  dealer_id: Int,
  cut_id: Int,
  status: Status,
  filed_at: Moment,
  decided_by: Int?,
  decided_at: Moment?,
  note: Text?,
  reversed_by: Int?,
  reversed_at: Moment?,
  reversal_note: Text?,
}

data Filed is Row { summary: Summary, serials: List<Code> }

data Detail is Json {
  summary: Flat<Summary>,
  supported_amount: Money,
  lines: List<Line>,
  // The units whose records disagree. Only staff are told, since those may be other dealers'.
  conflicts: List<Code>?,
}

Detail is row_ids.Searchable {
  skip lines
  skip conflicts
}

data NewClaim is Json { cut_id: Int, serials: Serials }

fn file_claim(dealer: Dealer, edit tx: Tx, new: NewClaim) -> Created<Detail> {
  cut = tx.find<Cut>(access.cuts(), new.cut_id)
    else fail error.new(422, "There is no such price cut.", code: "unknown_cut")
  if not values.has_begun(cut.effective_on, Clock.now()) {
    fail error.new(422, "That cut hasn't taken effect yet.", code: "future_day")
  }

  id = row.required(tx.execute_one<Int>("""
    insert into {access.own_claims(dealer)} (dealer_id, cut_id, serials)
    values ({dealer.id}, {cut.id}, {new.serials}::text[]) returning id
    """))

  Created(detail(edit tx, :dealer(dealer.id), id))
}

data ClaimFilter is http.Query {
  status: Status? = none,
  dealer_id: Int? = none,
  cut_id: Int? = none,
}

fn list_claims(
  viewer: Viewer,
  filter: ClaimFilter,
  paging: Paging,
  request: http.Request,
) -> Page<Summary> {
  var rows = access.claims(access.scope(viewer))
  if filter.status is some(status) { rows = rows.where("status = {status}") }
  if filter.dealer_id is some(id) { rows = rows.where("dealer_id = {id}") }
  if filter.cut_id is some(id) { rows = rows.where("cut_id = {id}") }
  db.page<Summary>(rows, "id", lists.page(request, filter, paging))
}

fn show_claim(viewer: Viewer, edit tx: Tx, id: Int) -> Detail {
  detail(edit tx, access.scope(viewer), id)
}

// What a claim shows of its units. The conflicts are only looked for if they'll be shown.
data Findings { lines: List<Line> = [], conflicts: List<Code> = [] }

fn detail(edit tx: Tx, scope: Scope, id: Int) -> Detail {
  filed = error.found(tx.find<Filed>(access.claims(scope), id))
  is_staff = scope is :everyone
  Findings { lines, conflicts } = if filed.summary.status is :pending {
    assess_afresh(edit tx, filed, with_conflicts: is_staff)
  } else {
    Findings {
      lines: decided_lines(edit tx, id),
      conflicts: if is_staff { find_conflicts(edit tx, filed.serials) } else { [] },
    }
  }

  Detail {
    summary: Flat(filed.summary),
    supported_amount: review.total(lines),
    lines,
    conflicts: if is_staff { some(conflicts) } else { none },
  }
}

// A pending claim takes account of the latest reports. Its lines and its conflicts are found
// together, so that each unit is loaded once.
fn assess_afresh(edit tx: Tx, filed: Filed, with_conflicts: Bool) -> Findings {
  cut = cut_of(edit tx, filed.summary)
  var found = Findings {}
  for batch in units.batches(edit tx, filed.serials) {
    claimed = units.load(edit tx, batch)
    found.lines.append(review.lines(claimed, filed.summary.dealer_id, cut))
    if with_conflicts { found.conflicts.append(conflicts_among(claimed)) }
  }

  found
}

// Any other keeps the lines that it was decided on.
fn decided_lines(edit tx: Tx, id: Int) -> List<Line> {
  tx.all<Line>("select * from {access.claim_lines()} where claim_id = {id} order by position")
}

fn find_conflicts(edit tx: Tx, serials: [Code]) -> List<Code> {
  units.batches(edit tx, serials).flat_map(batch => conflicts_among(units.load(edit tx, batch)))
}

fn conflicts_among(claimed: [Unit]) -> List<Code> {
  claimed
    .filter(unit => not history.replay(unit.movements).conflicts.is_empty())
    .map(unit => unit.serial)
}

fn cut_of(edit tx: Tx, summary: Summary) -> Cut {
  row.required(tx.find<Cut>(access.cuts_even_withdrawn(), summary.cut_id))
}

// ## Deciding
// A decision loads the claim's units with no batches. If that's too large, the claim stays pending,
// which reserves nothing, and its dealer can file smaller ones.

// The amount is the total that the reviewer saw, which a report or another claim may have changed.
data Approval is Json { amount: Money, note: Note? }
data Rejection is Json { note: Note }

fn approve(reviewer: Reviewer, edit tx: Tx, id: Int, approval: Approval) -> Detail {
  claim before ledger.grant(_, _, _, _, paid) { paid.sum(line => line.amount) == approval.amount }

  // What's paid is the assessment of that claim's units, for its dealer, as the records now stand.
  claim before ledger.grant(_, claim_id, paid_to, paid_for, paid) {
    any find_locked(_, found_id) returned filed {
      any units.load(_, asked) returned loaded {
        claim_id == id
          and found_id == id
          and filed.summary.status is :pending
          and asked == filed.serials
          and units.lock(_, asked) returned _
          and paid_to == filed.summary.dealer_id
          and paid == review.lines(loaded, paid_to, paid_for)
      }
    }
  }

  claim before units.load(_, _) { units.lock returned _ }
  claim if succeeds { ledger.grant returned _ }

  Filed { summary, serials } = find_locked(edit tx, id)
  check_pending(summary)
  access.hold_cut(edit tx, summary.cut_id)
  cut = tx.find<Cut>(access.cuts(), summary.cut_id)
    else fail error.conflict("That cut has been withdrawn.", code: "cut_withdrawn")
  lines = review.lines(units.load(edit tx, serials), summary.dealer_id, cut)
  supported = review.total(lines)
  if supported != approval.amount {
    fail error.conflict("The records now support {supported}.", code: "amount_differs")
  }

  ledger.grant(edit tx, id, summary.dealer_id, cut, lines)
  decide(edit tx, reviewer, id, :approved, approval.note, lines)
}

fn reject(reviewer: Reviewer, edit tx: Tx, id: Int, rejection: Rejection) -> Detail {
  Filed { summary, serials } = find_locked(edit tx, id)
  check_pending(summary)
  lines = review.lines(units.load(edit tx, serials), summary.dealer_id, cut_of(edit tx, summary))
  decide(edit tx, reviewer, id, :rejected, rejection.note, lines)
}

// Locks the claim's units, and returns it as it then is.
fn find_locked(edit tx: Tx, id: Int) -> Filed {
  Filed { serials, .. } = error.found(tx.find<Filed>(access.claims(:everyone), id))
  units.lock(edit tx, serials)
  Filed { summary: row.required(tx.find<Summary>(access.claims(:everyone), id)), serials }
}

fn check_pending(summary: Summary) {
  if summary.status is not :pending {
    fail error.conflict("That claim has been decided.", code: "already_decided")
  }
}

data SavedLine is Row { claim_id: Int, position: Int, line: Line }

fn decide(
  edit tx: Tx,
  reviewer: Reviewer,
  id: Int,
  status: Status,
  note: Note?,
  lines: [Line],
) -> Detail {
  reviewer_id = access.reviewer_id(reviewer)
  tx.must_change("""
    update {access.claims_for_reviewer(reviewer)}
    set status = {status}, note = {note}, decided_by = {reviewer_id}, decided_at = now()
    where id = {id}
    """)

  saved =
    List.filled_by(lines.size, at => SavedLine { claim_id: id, position: at, line: lines[at] })
  _ = tx.insert_all(access.claim_lines(), saved)
  detail(edit tx, :everyone, id)
}

// ## Correcting

data Reversal is Json { note: Note }

// The claim keeps its lines and its approval, as a record of what was paid.
fn reverse_claim(admin: Admin, edit tx: Tx, id: Int, reversal: Reversal) -> Detail {
  // The claim is marked and its credits are taken back, and that's done to no other claim.
  claim if succeeds { mark_reversed(_, _, id, _) returned _ }
  claim if succeeds { ledger.take_back_claim(_, id) returned _ }
  claim before mark_reversed(_, _, claim_id, _) { claim_id == id }
  claim before ledger.take_back_claim(_, claim_id) { claim_id == id }

  if find_locked(edit tx, id).summary.status is not :approved {
    fail error.conflict("Only an approved claim can be reversed.", code: "not_approved")
  }

  mark_reversed(edit tx, admin, id, reversal.note)
  ledger.take_back_claim(edit tx, id)
  detail(edit tx, :everyone, id)
}

fn mark_reversed(edit tx: Tx, admin: Admin, id: Int, note: Note) {
  admin_id = access.account_id(admin.caller)
  tx.must_change("""
    update {access.claims_for_admin(admin)}
    set status = 'reversed', reversal_note = {note}, reversed_by = {admin_id}, reversed_at = now()
    where id = {id}
    """)
}
