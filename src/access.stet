// Who is calling, and which rows they may reach. A statement takes each table from one of these
// functions, so a handler can't forget whose rows they are.

import error
import json { Json }
import keys
import sql { Row }
import server/auth
import server/db { Tx }
import server/http { MaybeStaff, SignedIn, Staff }
import server/row_ids { Id }
import server/tables
import server/verbs

// ## Callers

// In order of rank, since the library knows a role by its number. Reviewers and admins are the
// manufacturer's staff.
pub type Role = dealer | reviewer | admin
pub Role is Json
pub Role is Row

const admin_rank = 2
expect admin_rank == Int(Role.admin)

pub type Admin = verbs.HasRole<Text, admin_rank>

pub type Reviewer = Staff<Text>  // An admin can review too.
pub type Viewer = MaybeStaff<Text>

// Whose records a caller may see.
pub type Scope = everyone | dealer(Int)

pub fn scope(viewer: Viewer) -> Scope {
  if viewer.staff is none { :dealer(account_id(viewer.caller)) } else { :everyone }
}

pub fn is_admin(reviewer: Reviewer) -> Bool { http.caller_of_staff(reviewer).role >= admin_rank }

pub fn reviewer_id(reviewer: Reviewer) -> Int { account_id(http.caller_of_staff(reviewer)) }

pub fn account_id(caller: SignedIn<Text>) -> Int {
  caller.id.to_int() else panic("sign_in only gives accounts' ids")
}

// Staff can't be this caller, so nobody approves a claim that they filed.
pub check Dealer { pub readonly id: Int }

pub Dealer is verbs.Caller<Text> {
  checks = ["dealer"]
  fn admit(take by: Viewer, _given: (), edit _tx: verbs.NoDatabase) -> Dealer {
    :dealer(id) = scope(by) else fail error.forbidden()
    Dealer { id }
  }
}

// The dealer in the path, or a member of staff who is acting for it.
pub check ForDealer {
  pub readonly dealer_id: Int,
  pub readonly caller_id: Int,
  pub readonly scope: Scope,
}

pub data InPath { dealer_id: Int }

pub ForDealer is verbs.Caller<Text> {
  checks = ["that dealer, or staff"]
  fn admit(take by: Viewer, given: InPath, edit tx: Tx) -> ForDealer {
    within = scope(by)
    if within is :dealer(own_id) and own_id != given.dealer_id { fail error.forbidden() }
    if not is_dealer(edit tx, given.dealer_id) { fail error.not_found() }
    ForDealer { dealer_id: given.dealer_id, caller_id: account_id(by.caller), scope: within }
  }
}

// The first migration adds this account.
pub const first_admin_id = 1

data TokenOwner is Row { id: Int, role: Role }

// The first admin's token is a setting. Every other is stored, as its hash.
pub fn sign_in(request: http.SignInRequest, admin_token: keys.Key) -> auth.SignIn<Text> {
  proof = auth.verify_key("ADMIN_TOKEN", request.bearer(), admin_token) catch e {
    return auth.key_unavailable(e)
  }

  if proof is not none {
    return auth.by_proof_lookup(proof, _ => :found("{first_admin_id}", admin_rank))
  }

  auth.by_hash(request.bearer(), hash => {
    owner = Accounts.whole().find_by_token<TokenOwner>("token_hash", hash) else return :unknown
    :found("{owner.id}", Int(owner.role))
  })
}

// ## Accounts
// A dealer is an account, and goes by that account's id.

pub type Accounts {}

Accounts is tables.Shared {
  name = "account"
  fixed = ["role"]
}

pub Accounts is row_ids.Table {
  Key = Int
  fn column() -> row_ids.Column { Accounts.whole().ids_in("id") }
}

pub data Account is Json, Row { id: Id<Accounts>, name: Text, role: Role }

pub fn accounts_for_admin(_: Admin) -> sql.Writable<Accounts, sql.Everyone> { Accounts.rows() }

// Every caller may see who the dealers are, since a transfer has to name one.
pub fn dealers() -> sql.Rows<Account> {
  "select id, name, role from {Accounts.rows()} where role = 'dealer'"
}

pub fn is_dealer(edit tx: Tx, id: Int) -> Bool { tx.find<Account>(dealers(), id) is not none }

// ## Products and price cuts
// Every caller may read these.

pub type Products {}
Products is tables.Shared { name = "product" }

pub Products is row_ids.Table {
  Key = Int
  fn column() -> row_ids.Column { Products.whole().ids_in("id") }
}

pub fn products() -> sql.Rows<Products> { Products.rows().read_only() }

pub fn products_for_admin(_: Admin) -> sql.Writable<Products, sql.Everyone> { Products.rows() }

pub type Cuts {}

Cuts is tables.Shared {
  name = "price_cut"
  fixed = ["product_id", "effective_on", "old_price", "new_price", "shipped_since"]
}

pub fn cuts() -> sql.Rows<Cuts> { Cuts.rows().where("withdrawn_at is null").read_only() }

pub fn cuts_even_withdrawn() -> sql.Rows<Cuts> { Cuts.rows().read_only() }

pub fn cuts_for_admin(_: Admin) -> sql.Writable<Cuts, sql.Everyone> { Cuts.rows() }

// The cut can't be withdrawn between this and the commit. Any number of changes can hold it at
// once.
pub fn hold_cut(edit tx: Tx, id: Int) {
  _ = tx.one<Int>("select id from {Cuts.rows()} where id = {id} for share")
}

// ## Movements

pub type Movements {}

Movements is tables.Shared {
  name = "movement"
  fixed = ["kind", "dealer_id", "day", "to_dealer_id", "arrives_on", "product_id"]
}

pub Movements is row_ids.Table {
  Key = Int
  fn column() -> row_ids.Column { Movements.whole().ids_in("id") }
}

// A transfer is seen by both of its dealers.
pub fn movements(within: Scope) -> sql.Rows<Movements> {
  match within {
    :everyone => Movements.rows().read_only()
    :dealer(id) =>
      Movements.rows().where_any(["dealer_id = {id}", "to_dealer_id = {id}"]).read_only()
  }
}

// Every dealer's that haven't been voided, since a unit's history crosses dealers. package.stet
// lists the modules that may call this.
pub fn valid_movements() -> sql.Rows<Movements> {
  Movements.rows().where("voided_at is null").read_only()
}

// main.stet lists the functions that may call this, since a change can affect credits.
pub fn movements_to_change() -> sql.Writable<Movements, sql.Everyone> {
  Movements.rows().where("voided_at is null")
}

pub type MovementUnits {}

MovementUnits is tables.Shared {
  name = "movement_unit"
  fixed = ["serial", "movement_id"]
}

// These are everyone's, so find the movement first, or join them to it.
pub fn movement_units() -> sql.Rows<MovementUnits> { MovementUnits.rows().read_only() }

pub fn movement_units_to_change() -> sql.Writable<MovementUnits, sql.Everyone> {
  MovementUnits.rows()
}

pub type UnitLocks {}
UnitLocks is tables.Shared { name = "unit_lock" }

pub fn unit_locks() -> sql.Writable<UnitLocks, sql.Everyone> { UnitLocks.rows() }

// ## Claims

pub type Claims {}

Claims is tables.Shared {
  name = "claim"
  fixed = ["dealer_id", "cut_id", "serials"]
}

pub Claims is row_ids.Table {
  Key = Int
  fn column() -> row_ids.Column { Claims.whole().ids_in("id") }
}

pub fn claims(within: Scope) -> sql.Rows<Claims> {
  match within {
    :everyone => Claims.rows().read_only()
    :dealer(id) => Claims.rows().where("dealer_id = {id}").read_only()
  }
}

pub fn own_claims(dealer: Dealer) -> sql.Writable<Claims, sql.Everyone> {
  Claims.rows().restrict_to("dealer_id = {dealer.id}")
}

pub fn claims_for_reviewer(_: Reviewer) -> sql.Writable<Claims, sql.Everyone> { Claims.rows() }

pub fn claims_for_admin(_: Admin) -> sql.Writable<Claims, sql.Everyone> { Claims.rows() }

pub type ClaimLines {}
ClaimLines is tables.Shared { name = "claim_line" }

// These are everyone's, so find the claim first.
pub fn claim_lines() -> sql.Writable<ClaimLines, sql.Everyone> { ClaimLines.rows() }

// ## Credits

pub type Credits {}
Credits is tables.Shared { name = "credit" }

pub fn credits(within: Scope) -> sql.Rows<Credits> {
  match within {
    :everyone => Credits.rows().read_only()
    :dealer(id) => Credits.rows().where("dealer_id = {id}").read_only()
  }
}

// A unit's credits cross dealers. package.stet lists the modules that may call this.
pub fn all_credits() -> sql.Rows<Credits> { Credits.rows().read_only() }

// main.stet lists the functions that may call this.
pub fn credits_to_change() -> sql.Writable<Credits, sql.Everyone> { Credits.rows() }

// ## Statements

pub type Statements {}
Statements is tables.Shared { name = "statement" }

pub fn statements(within: Scope) -> sql.Rows<Statements> {
  match within {
    :everyone => Statements.rows().read_only()
    :dealer(id) => Statements.rows().where("dealer_id = {id}").read_only()
  }
}

pub fn statements_for_admin(_: Admin) -> sql.Writable<Statements, sql.Everyone> {
  Statements.rows()
}

pub type StatementLines {}
StatementLines is tables.Shared { name = "statement_line" }

pub fn statement_lines(within: Scope) -> sql.Rows<StatementLines> {
  match within {
    :everyone => StatementLines.rows().read_only()
    :dealer(id) => StatementLines.rows().where("dealer_id = {id}").read_only()
  }
}

pub fn statement_lines_for_admin(_: Admin) -> sql.Writable<StatementLines, sql.Everyone> {
  StatementLines.rows()
}
