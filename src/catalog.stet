// The manufacturer's products, and the cuts in their prices.
import error
import json { Json }
import sql { Row }
import time { Date }
import server/db { Page, Tx }
import server/http { Created, SignedIn }
import server/row_ids { Id }
import server/verbs { Verbs }
import ./access { Admin, Products }
import ./lists
import ./pricing { Cut }
import ./values { Code, Name, Paging, Price }

pub fn add_routes(edit router: http.Router<Text>) {
  router.change("POST /products", add_product)
  router.read("GET /products", list_products)
  router.change("POST /price-cuts", add_cut)
  router.read("GET /price-cuts", list_cuts)
  router.change("DELETE /price-cuts/:id", withdraw_cut)
}

data NewProduct is Json { sku: Code, name: Name }
data Product is Json, Row { id: Id<Products>, sku: Text, name: Text }

fn add_product(admin: Admin, edit tx: Tx, new: NewProduct) -> Created<Product> {
  added = tx.execute_one<Product>("""
    insert into {access.products_for_admin(admin)} (sku, name) values ({new.sku}, {new.name})
    on conflict (sku) do nothing returning *
    """)
  Created(added else fail error.conflict("Another product has that SKU.", code: "sku_taken"))
}

fn list_products(_: SignedIn<Text>, paging: Paging, request: http.Request) -> Page<Product> {
  db.page<Product>(access.products(), "id", lists.page(request, lists.Unfiltered {}, paging))
}

pub fn check_product(edit tx: Tx, id: Int) {
  if tx.find<Product>(access.products(), id) is none {
    fail error.new(422, "There is no such product.", code: "unknown_product")
  }
}

data NewCut is Json {
  product_id: Int,
  effective_on: Date,
  old_price: Price,
  new_price: Price,
  shipped_since: Date?,
}

fn add_cut(admin: Admin, edit tx: Tx, new: NewCut) -> Created<Cut> {
  error.check(new.new_price < new.old_price, "new_price must be less than old_price.")
  if new.shipped_since is some(since) {
    error.check(since < new.effective_on, "shipped_since must be before effective_on.")
  }

  check_product(edit tx, new.product_id)
  added = tx.execute_one<Cut>("""
    insert into {access.cuts_for_admin(admin)}
      (product_id, effective_on, old_price, new_price, shipped_since)
    values
      ({new.product_id}, {new.effective_on}, {new.old_price}, {new.new_price}, {new.shipped_since})
    on conflict do nothing returning *
    """)
  Created(added else fail error.conflict("That product has a cut on that day.", code: "cut_exists"))
}

data CutFilter is http.Query { product_id: Int? = none }

fn list_cuts(
  _: SignedIn<Text>,
  filter: CutFilter,
  paging: Paging,
  request: http.Request,
) -> Page<Cut> {
  var rows = access.cuts()
  if filter.product_id is some(id) { rows = rows.where("product_id = {id}") }
  db.page<Cut>(rows, "id", lists.page(request, filter, paging))
}

// This is for a cut that was entered wrongly. Its pending claims can then only be rejected.
fn withdraw_cut(admin: Admin, edit tx: Tx, id: Int) {
  // This waits for any approval on the cut that's under way.
  _ = error.found(tx.find_for_update<Cut>(access.cuts_for_admin(admin), id))
  credit_id = tx.one<Int>("""
    select id from {access.credits(:everyone)} where cut_id = {id} and taken_back_at is null limit 1
    """)
  if credit_id is not none {
    fail error.conflict("Units have been credited for that cut.", code: "cut_credited")
  }

  tx.must_change("""
    update {access.cuts_for_admin(admin)} set withdrawn_at = now()
    where id = {id} and withdrawn_at is null
    """)
}
