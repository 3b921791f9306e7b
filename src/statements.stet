// Dealers are paid by numbered statements. A credit is one entry and its take-back is another, and
// an entry is open until a statement has a line for it.
import error
import format { Flat }
import json { Json }
import sql { Row }
import server/db { Page, Tx }
import server/http { Created, SignedIn }
import server/repeats
import server/row
import server/slots
import server/verbs { Caller, Verbs }
import ./access { Account, Admin, Scope, Viewer }
import ./lists
import ./settlement { Outcome, Sums }
import ./values { Code, Money, Paging, Price }

pub fn add_routes(edit router: http.Router<Text>) {
  router.read("GET /statement-drafts", list_drafts)
  router.read("GET /statements", list_statements)
  router.query("GET /statements/:id", show_statement)
  router.query("GET /statements/:id/lines", list_lines)

  // A statement can't be split, so a dealer whose entries took too long could never be paid.
  router.with(http.Options { time_limit: 30m }, group => group.writes(closing_route, queue_closing))
}

data DealerFilter is http.Query { dealer_id: Int? = none }

// ## Drafts

data Open is Row { dealer_id: Int, sums: Sums }
data Draft is Json { dealer_id: Int, sums: Flat<Sums>, total: Money }

fn list_drafts(
  viewer: Viewer,
  filter: DealerFilter,
  paging: Paging,
  request: http.Request,
) -> Page<Draft> {
  var rows = open_sums(access.scope(viewer))
  if filter.dealer_id is some(id) { rows = rows.where("dealer_id = {id}") }
  page = db.page<Open>(rows, "dealer_id", lists.page(request, filter, paging))
  items = page.items.map((Open { dealer_id, sums }) => Draft {
    dealer_id,
    sums: Flat(sums),
    total: sums.total(),
  })

  Page { items, next: page.next }
}

// What's open is all of a dealer's entries, less those that its statements have added up. Each
// statement brings forward what the last one carried, so those cancel out, apart from the latest.
fn open_sums(scope: Scope) -> sql.Rows<Open> {
  """
    select dealer_id, sum(debt) as brought_forward, sum(credited) as credited, sum(taken_back) as taken_back
    from (
      select dealer_id, 0 as debt, amount as credited,
        case when taken_back_at is null then 0 else amount end as taken_back
      from {access.credits(scope)}
      union all
      select dealer_id, carried_forward - brought_forward, -credited, -taken_back
      from {access.statements(scope)}
    ) as part
    group by dealer_id having sum(debt) <> 0 or sum(credited) <> 0 or sum(taken_back) <> 0
    """
}

// ## Reading

data Summary is Json, Row {
  id: Int,
  dealer_id: Int,
  number: Int,
  sums: Flat<Sums>,
  total: Money,
  outcome: Flat<Outcome>,
  closed_by: Int,
  closed_at: Moment,
}

data CutSums is Json, Row { cut_id: Int, credited: Money, taken_back: Money }
data Detail is Json { summary: Flat<Summary>, cuts: List<CutSums> }

fn list_statements(
  viewer: Viewer,
  filter: DealerFilter,
  paging: Paging,
  request: http.Request,
) -> Page<Summary> {
  var rows = access.statements(access.scope(viewer))
  if filter.dealer_id is some(id) { rows = rows.where("dealer_id = {id}") }
  db.page<Summary>(rows, "id", lists.page(request, filter, paging))
}

fn show_statement(viewer: Viewer, edit tx: Tx, id: Int) -> Detail {
  summary = find(edit tx, viewer, id)
  Detail { summary: Flat(summary), cuts: cuts_on(edit tx, summary.dealer_id, summary.number) }
}

fn find(edit tx: Tx, viewer: Viewer, id: Int) -> Summary {
  error.found(tx.find<Summary>(access.statements(access.scope(viewer)), id))
}

fn cuts_on(edit tx: Tx, dealer_id: Int, number: Int) -> List<CutSums> {
  tx.all<CutSums>("""
    select cut_id, coalesce(sum(amount) filter (where kind = 'credit'), 0) as credited,
      coalesce(sum(amount) filter (where kind = 'take_back'), 0) as taken_back
    from {access.statement_lines(:dealer(dealer_id))} where number = {number} group by cut_id order by cut_id
    """)
}

// Lines are sorted by these names, which puts a credit before its take-back.
type Kind = credit | take_back
Kind is Json
Kind is Row

data Line is Json, Row {
  kind: Kind,
  credit_id: Int,
  serial: Code,
  claim_id: Int,
  cut_id: Int,
  amount: Price,
  // Only a take-back has these, so a credit's line reads the same once it has been taken back.
  credit_statement: Int?,
  taken_back_for: Int?,
}

fn list_lines(
  viewer: Viewer,
  edit tx: Tx,
  id: Int,
  paging: Paging,
  request: http.Request,
) -> Page<Line> {
  wanted = lists.page(request, lists.Unfiltered {}, paging)
  Summary { dealer_id, number, .. } = find(edit tx, viewer, id)
  rows: sql.Rows<Line> = """
    select line.kind, line.credit_id, credit.serial, credit.claim_id, line.cut_id, line.amount,
      case when line.kind = 'take_back' then (
        select granted.number from {access.statement_lines(:everyone)} granted
        where granted.kind = 'credit' and granted.credit_id = line.credit_id
      ) end as credit_statement,
      case when line.kind = 'take_back' then credit.taken_back_for end as taken_back_for
    from {access.statement_lines(:dealer(dealer_id))} line
      join {access.credits(:everyone)} on credit.id = line.credit_id
    where line.number = {number}
    """

  tx.page<Line>(rows, "credit_id, kind", wanted)
}

// ## Closing

// The total is the one that the admin saw, which an approval or a take-back may have changed.
data Closing is Json { total: Money, collect: Bool? }

data ClosingRequest { dealer_id: Int, closing: Closing }

const closing_route = http.plan<http.Writes, Text, SignedIn<Text>>(
  "POST /dealers/:dealer_id/statements",
  Admin.checks,
  http.taken_by<ClosingRequest>,
  role: Admin.role,
)

// In each copy of the server, so that closings leave most of its connections to other requests.
const max_closings_at_once = 4

fn queue_closing(call: http.Call<SignedIn<Text>>) -> http.Response {
  slots.run_when_free("closings", () => max_closings_at_once, 20s, () => close_once(call))
    else fail error.new(429, "Too many statements are being closed.", code: "busy")
}

// This is what `router.change` does, which would take a connection before it had a slot.
fn close_once(call: http.Call<SignedIn<Text>>) -> http.Response {
  key = repeats.key_sent(call)
  verbs.change_once<http.Router<Text>, Admin, ClosingRequest, Created<Detail>, error.Error>(
    call,
    key,
    :optional,
    (admin, tx) => {
      ClosingRequest { dealer_id, closing } = call.inputs<ClosingRequest>()
      Created(close(edit tx, admin, dealer_id, closing))
    },
  )
}

data Latest is Row { number: Int = 0, carried_forward: Money = 0 }

// The lines come first, so that the sums are theirs, whatever is granted or taken back meanwhile. A
// refusal rolls them back.
fn close(edit tx: Tx, admin: Admin, dealer_id: Int, closing: Closing) -> Detail {
  // The statement that's saved has its own lines' sums, and what `decide` makes of them for this
  // request.
  claim before insert(_, _, saved_for, saved_as, saved_sums, saved_outcome) {
    saved_for == dealer_id
      and add_lines(_, _, dealer_id, saved_as) returned _
      and settlement.decide(saved_sums, closing.total, closing.collect == some(true))
        == :closed(saved_outcome)
      and any cuts_on(_, asked_for, asked_number) returned found {
        asked_for == dealer_id
          and asked_number == saved_as
          and saved_sums.credited == found.sum(cut => cut.credited)
          and saved_sums.taken_back == found.sum(cut => cut.taken_back)
      }
  }

  claim before cuts_on(_, _, _) { add_lines returned _ }
  claim if succeeds { insert returned _ }

  // Postgres keeps the plan that checks a line's credit. One from when there were few credits would
  // scan them all for each line. With scans off, JIT would be tried on any query that can't avoid
  // one.
  tx.execute("set local enable_seqscan = off")
  tx.execute("set local jit = off")

  // One dealer's closings take turns. A row that only refers to the account doesn't wait for this
  // lock.
  account = error.found(tx.find_for_update<Account>(access.accounts_for_admin(admin), dealer_id))
  if account.role is not :dealer { fail error.not_found() }

  latest = tx.one<Latest>("""
    select number, carried_forward from {access.statements(:dealer(dealer_id))}
    order by number desc limit 1
    """)
    else Latest {}
  number = latest.number + 1
  add_lines(edit tx, admin, dealer_id, number)
  cuts = cuts_on(edit tx, dealer_id, number)
  sums = Sums {
    brought_forward: latest.carried_forward,
    credited: cuts.sum(cut => cut.credited),
    taken_back: cuts.sum(cut => cut.taken_back),
  }

  outcome = match settlement.decide(sums, closing.total, closing.collect else false) {
    :closed(decided) => decided
    :nothing_to_settle =>
      fail error.conflict("That dealer has no open entries.", code: "nothing_to_settle")
    :amount_differs =>
      fail error.conflict("The draft's total is now {sums.total()}.", code: "amount_differs")
  }

  summary = insert(edit tx, admin, dealer_id, number, sums, outcome)
  Detail { summary: Flat(summary), cuts }
}

// `except` reads each side once. With `not exists`, Postgres may scan the lines again for each
// entry, if its statistics are from before there were many.
fn add_lines(edit tx: Tx, admin: Admin, dealer_id: Int, number: Int) {
  credits = access.credits(:dealer(dealer_id))
  tx.execute("""
    insert into {access.statement_lines_for_admin(admin)} (dealer_id, number, credit_id, kind, cut_id, amount)
    select {dealer_id}, {number}, id, kind, cut_id, amount from (
      select id, 'credit' as kind, cut_id, amount from {credits}
      union all
      select id, 'take_back', cut_id, amount from {credits} where taken_back_at is not null
      except
      select credit_id, kind, cut_id, amount from {access.statement_lines(:dealer(dealer_id))}
    ) as entry
    """)
}

fn insert(
  edit tx: Tx,
  admin: Admin,
  dealer_id: Int,
  number: Int,
  sums: Sums,
  outcome: Outcome,
) -> Summary {
  row.required(tx.execute_one<Summary>("""
    insert into {access.statements_for_admin(admin)}
      (dealer_id, number, brought_forward, credited, taken_back, total, settled, carried_forward, closed_by)
    values ({dealer_id}, {number}, {sums.brought_forward}, {sums.credited}, {sums.taken_back},
      {sums.total()}, {outcome.settled}, {outcome.carried_forward}, {access.account_id(admin.caller)})
    returning *
    """))
}
