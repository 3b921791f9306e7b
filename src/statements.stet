// Dealers are paid by numbered statements. A credit is one entry and its take-back is another, and
// an entry is open until a statement has a line for it.
import format { Flat }
import json { Json }
import sql { Row }
import server/db { Page }
import server/http
import server/verbs { Verbs }
import ./access { Scope, Viewer }
import ./settlement { Sums }
import ./values { Money, Paging }

pub fn add_routes(edit router: http.Router<Text>) {
  router.read("GET /statement-drafts", list_drafts)
}

data DealerFilter is http.Query { dealer_id: Int? = none }

// ## Drafts

data Open is Row { dealer_id: Int, sums: Sums }
data Draft is Json { dealer_id: Int, sums: Flat<Sums>, total: Money }

fn list_drafts(viewer: Viewer, filter: DealerFilter, paging: Paging) -> Page<Draft> {
  var rows = open_sums(access.scope(viewer))
  if filter.dealer_id is some(id) { rows = rows.where("dealer_id = {id}") }
  page = db.page<Open>(rows, "dealer_id", paging.page())
  items = page.items.map((Open { dealer_id, sums }) => Draft {
    dealer_id,
    sums: Flat(sums),
    total: sums.total(),
  })

  Page { items, next: page.next }
}

fn open_sums(scope: Scope) -> sql.Rows<Open> {
  """
    select dealer_id, 0::numeric as brought_forward, sum(amount) as credited,
      sum(case when taken_back_at is null then 0 else amount end) as taken_back
    from {access.credits(scope)} group by dealer_id
    """
}
