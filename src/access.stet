// Who is calling, and which rows they may reach. A statement takes each table from one of these
// functions, so a handler can't forget whose rows they are.

import json { Json }
import keys
import sql { Row }
import server/auth
import server/http { Staff }
import server/row_ids { Id }
import server/tables
import server/verbs

// ## Callers

// In order of rank, since the library knows a role by its number. Reviewers and admins are the
// manufacturer's staff.
pub type Role = dealer | reviewer | admin
pub Role is Json
pub Role is Row

const admin_rank = 2
expect admin_rank == Int(Role.admin)

pub type Admin = verbs.HasRole<Text, admin_rank>

// The first migration adds this account.
const first_admin_id: Str = "1"

data TokenOwner is Row { id: Int, role: Role }

// The first admin's token is a setting. Every other is stored, as its hash.
pub fn sign_in(request: http.SignInRequest, admin_token: keys.Key) -> auth.SignIn<Text> {
  proof = auth.verify_key("ADMIN_TOKEN", request.bearer(), admin_token) catch e {
    return auth.key_unavailable(e)
  }

  if proof is not none {
    return auth.by_proof_lookup(proof, _ => :found(copy first_admin_id, admin_rank))
  }

  auth.by_hash(request.bearer(), hash => {
    owner = Accounts.whole().find_by_token<TokenOwner>("token_hash", hash) else return :unknown
    :found("{owner.id}", Int(owner.role))
  })
}

// ## Accounts
// A dealer is an account, and goes by that account's id.

pub type Accounts {}

Accounts is tables.Shared {
  name = "account"
  fixed = ["role"]
}

pub Accounts is row_ids.Table {
  Key = Int
  fn column() -> row_ids.Column { Accounts.whole().ids_in("id") }
}

pub data Account is Json, Row { id: Id<Accounts>, name: Text, role: Role }

pub fn accounts_for_admin(_: Admin) -> sql.Writable<Accounts, sql.Everyone> { Accounts.rows() }

// Every caller may see who the dealers are, since a transfer has to name one.
pub fn dealers() -> sql.Rows<Account> {
  "select id, name, role from {Accounts.rows()} where role = 'dealer'"
}

// ## Products and price cuts
// Every caller may read these.

pub type Products {}
Products is tables.Shared { name = "product" }

pub Products is row_ids.Table {
  Key = Int
  fn column() -> row_ids.Column { Products.whole().ids_in("id") }
}

pub fn products() -> sql.Rows<Products> { Products.rows().read_only() }

pub fn products_for_admin(_: Admin) -> sql.Writable<Products, sql.Everyone> { Products.rows() }

pub type Cuts {}

Cuts is tables.Shared {
  name = "price_cut"
  fixed = ["product_id", "effective_on", "old_price", "new_price", "shipped_since"]
}

pub fn cuts() -> sql.Rows<Cuts> { Cuts.rows().read_only() }

pub fn cuts_for_admin(_: Admin) -> sql.Writable<Cuts, sql.Everyone> { Cuts.rows() }
