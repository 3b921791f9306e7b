// Drafts, and closing them as statements.
import json { Json }
import tasks
import server/scenarios { Reply, TestClient, wait }
import /src/main { with_server, with_upgrade }
import /src/samples { april, february, january, may }
import /src/values { Money }
import ./helpers/api {
  ShownCut, ShownDraft, ShownLine, User, add_cut, add_product, add_user, admin, approve, balance,
  close, collect, conflict_code, correct, created_id, cuts_of, drafts, file, later, lines_of,
  outcome, page_of, post_closing, report, reverse_claim, ship, totals, void,
}
import ./helpers/casts { Cast, with_stock, with_x }
import ./helpers/postgres { is_refused, stall, stored_before_reversals }

with main

data ListedStatement is Json { dealer_id: Int, number: Int }

// Each has its dealer's id and its number.
fn statements_of(client: TestClient, query: Str = "") -> List<(Int, Int)> {
  page_of<ListedStatement>(client.get("/statements?{query}")).items
    .map(item => (item.dealer_id, item.number))
}

// A statement's sums, and then its total.
fn sums(statement: Reply) -> List<Text> {
  ["brought_forward", "credited", "taken_back", "total"].map(field => statement.json_at(field))
}

// ## Drafts and closings

test "a draft adds up a dealer's entries, and only that dealer and staff see it" {
  with_stock((Cast { ann, bo, rita, to_90, .. }) => {
    _ = (add_user("cy"), ship(bo, january(1), ["D"], price: 94.50))
    expect drafts(rita.client).is_empty()

    _ = (collect(bo, to_90, ["D"], 4.50), collect(ann, to_90, ["A", "B", "C"], 30))
    _ = report(ann, "sale", january(9), ["C"])
    anns = ShownDraft { dealer_id: ann.id, credited: 30, taken_back: 10, total: 20 }
    bos = ShownDraft { dealer_id: bo.id, credited: 4.50, total: 4.50 }
    expect drafts(rita.client) == [anns, bos] and drafts(rita.client, "dealer_id={bo.id}") == [bos]
    expect drafts(ann.client) == [anns] and drafts(ann.client, "dealer_id={bo.id}").is_empty()

    first = rita.client.get("/statement-drafts?limit=1")
    expect first.json_at("items")
      == `[{"dealer_id":2,"brought_forward":0.00,"credited":30.00,"taken_back":10.00,"total":20.00}]`
    expect drafts(rita.client, "after={first.text_at("next")}") == [bos]
  })
}

test "a closing takes all of one dealer's open entries, for just the total that the admin saw" {
  with_stock((Cast { ann, bo, rita, to_90, to_80 }) => {
    al = add_user("al", "admin")
    _ = (ship(bo, january(1), ["D"]), collect(bo, to_90, ["D"], 10))
    _ = (collect(ann, to_80, ["A", "B"], 20), collect(ann, to_90, ["A"], 10))
    _ = report(ann, "sale", january(15), ["A"])
    before_it = drafts(admin())
    expect post_closing(admin(), ann, 30).text_at("error") == "The draft's total is now 20.00."
    expect conflict_code(post_closing(admin(), ann, 19.99, does_collect: true)) == "amount_differs"
    expect post_closing(admin(), rita, 0).status() == 404
    expect drafts(admin()) == before_it

    wait(1h)
    closed = post_closing(al.client, ann, 20)
    closed_at = closed.text_at("closed_at")
    expect closed.status() == 201 and closed_at.starts_with("2027-03-01T10:")
    expect closed.body
      == `{"id":1,"dealer_id":2,"number":1,"brought_forward":0.00,"credited":30.00,"taken_back":10.00,`
        + `"total":20.00,"settled":20.00,"carried_forward":0.00,"closed_by":5,`
        + "\"closed_at\":\"{closed_at}\","
        + `"cuts":[{"cut_id":1,"credited":10.00,"taken_back":0.00},`
        + `{"cut_id":2,"credited":20.00,"taken_back":10.00}]}`
    expect drafts(admin()) == before_it[1..]
    expect conflict_code(post_closing(admin(), ann, 20)) == "nothing_to_settle"
    expect outcome(close(bo, 10)) == (1, "10.00", "0.00")
  })
}

test "a closing takes entries that the admin didn't see, if the total is the same" {
  with_x(x => {
    cy = add_user("cy")
    _ = (ship(cy, february(1), ["C1", "C2"], 500), collect(cy, x, ["C1"], 50))
    expect drafts(cy.client).map(draft => draft.total) == [50]

    _ = (collect(cy, x, ["C2"], 50), report(cy, "sale", february(10), ["C1"]))
    closed = close(cy, 50)
    expect sums(closed) == ["0.00", "100.00", "50.00", "50.00"]
    expect outcome(closed) == (1, "50.00", "0.00")
    expect lines_of(closed).map(line => (line.serial, line.kind))
      == [("C1", "credit"), ("C1", "take_back"), ("C2", "credit")]
  })
}

test "only an admin closes a statement, even one that comes to nothing" {
  with_x(x => {
    (bo, cy, rita) = (add_user("bo"), add_user("cy"), add_user("rita", "reviewer"))
    _ = (ship(bo, february(1), ["B1"], 500), collect(bo, x, ["B1"], 50), close(bo, 50))
    shipment_id = ship(cy, february(1), ["C1"], 470)
    _ = collect(cy, x, ["C1"], 20)
    expect void(admin(), shipment_id).status() == 200
    expect drafts(bo.client).is_empty() and drafts(bo.client, "dealer_id={cy.id}").is_empty()
    expect drafts(rita.client)
      == [ShownDraft { dealer_id: cy.id, credited: 20, taken_back: 20, total: 0 }]
    for user in [rita, cy] { expect post_closing(user.client, cy, 0).status() == 403 }
    expect admin().post("/dealers/{cy.id}/statements", "\{}").status() == 400

    closed = close(cy, 0)
    expect outcome(closed) == (1, "0.00", "0.00") and lines_of(closed).size == 2
    for part in ["", "/lines"] {
      expect bo.client.get("/statements/{closed.int_at("id")}{part}").status() == 404
    }

    expect statements_of(bo.client) == [(bo.id, 1)]
    expect post_closing(admin(), User { ..cy, id: 99 }, 0).status() == 404
  })
}

// ## Debts

test "a debt is carried forward until credits pay it off or it's collected" {
  with_stock((Cast { ann, to_90, to_80, .. }) => {
    _ = (collect(ann, to_90, ["A", "B", "C"], 30), close(ann, 30))
    _ = report(ann, "sale", january(9), ["A"])
    expect outcome(close(ann, -10)) == (2, "0.00", "-10.00")
    _ = report(ann, "sale", january(9), ["B"])
    expect outcome(close(ann, -20)) == (3, "0.00", "-20.00")
    expect drafts(ann.client)
      == [ShownDraft { dealer_id: ann.id, brought_forward: -20, total: -20 }]
    expect conflict_code(post_closing(admin(), ann, -10)) == "nothing_to_settle"
    expect conflict_code(post_closing(admin(), ann, -10, does_collect: true)) == "amount_differs"

    _ = (ship(ann, january(1), ["D"]), collect(ann, to_80, ["C", "D"], 20))
    expect outcome(close(ann, 0)) == (4, "0.00", "0.00") and drafts(ann.client).is_empty()

    _ = report(ann, "sale", january(15), ["C"])
    expect totals(ann).ends_with(`"net":20.00,"settled":30.00,"outstanding":-10.00}`)
    expect outcome(close(ann, -10, does_collect: true)) == (5, "-10.00", "0.00")
    expect totals(ann).ends_with(`"net":20.00,"settled":20.00,"outstanding":0.00}`)
    expect conflict_code(post_closing(admin(), ann, 0, does_collect: true)) == "nothing_to_settle"
  })
}

test "a dealer is paid, runs into debt, and pays that off from later credits" {
  with_x(x => {
    (ann, rita) = (add_user("ann"), add_user("rita", "reviewer"))
    _ = ship(ann, february(1), ["A1", "A2", "A3"], 500)
    claim_id = collect(ann, x, ["A1", "A2", "A3"], 150).int_at("id")
    a3_sale = created_id(report(ann, "sale", february(20), ["A3"]))
    expect drafts(ann.client)
      == [ShownDraft { dealer_id: ann.id, credited: 150, taken_back: 50, total: 100 }]
    expect conflict_code(post_closing(admin(), ann, 150)) == "amount_differs"
    first = close(ann, 100)
    expect outcome(first) == (1, "100.00", "0.00")

    credits = List.filled_by(3, at => {
      ShownLine { credit_id: at + 1, serial: "A{at + 1}", claim_id, cut_id: x, amount: 50 }
    })

    expect lines_of(first) == credits + [credits[2].taken_back(1, a3_sale)]
    expect drafts(ann.client).is_empty()
    for does_collect in [false, true] {
      expect conflict_code(post_closing(admin(), ann, 0, does_collect)) == "nothing_to_settle"
    }

    // A late sale of a unit that has been paid for leaves her in debt.
    path = "/statements/{first.int_at("id")}"
    first_lines = ann.client.get("{path}/lines").body
    a2_sale = created_id(report(ann, "sale", february(25), ["A2"]))
    second = close(ann, -50)
    expect second.json_at("total") == "-50.00" and outcome(second) == (2, "0.00", "-50.00")
    expect lines_of(second) == [credits[1].taken_back(1, a2_sale)]
    expect totals(ann).ends_with(`"net":50.00,"settled":100.00,"outstanding":-50.00}`)
    expect drafts(ann.client)
      == [ShownDraft { dealer_id: ann.id, brought_forward: -50, total: -50 }]
    expect ann.client.get(path).body == first.body
    expect ann.client.get("{path}/lines").body == first_lines

    // One credit reduces the debt, and two more pay it off.
    y = add_cut(april(1), 450, 420)
    _ = collect(ann, y, ["A1"], 30)
    third = close(ann, -20)
    expect sums(third) == ["-50.00", "30.00", "0.00", "-20.00"]
    expect outcome(third) == (3, "0.00", "-20.00")

    expect void(rita.client, a2_sale).status() == 200
    _ = (collect(ann, x, ["A2"], 50), collect(ann, y, ["A2"], 30))
    fourth = close(ann, 60, does_collect: true)
    expect sums(fourth) == ["-20.00", "80.00", "0.00", "60.00"]
    expect outcome(fourth) == (4, "60.00", "0.00")
    expect cuts_of(fourth)
      == [ShownCut { cut_id: x, credited: 50 }, ShownCut { cut_id: y, credited: 30 }]
    expect totals(ann)
      == `{"credited":260.00,"taken_back":100.00,"net":160.00,"settled":160.00,"outstanding":0.00}`
  })
}

test "a dealer who was paid for a mistyped cut is billed for the difference" {
  with_server(() => {
    (bo, _) = (add_user("bo"), add_product())
    serials = ["B1", "B2"]
    _ = ship(bo, april(5), serials, 420)
    mistyped = add_cut(may(1), 420, 40)
    claim_id = collect(bo, mistyped, serials, 760).int_at("id")
    expect outcome(close(bo, 760)) == (1, "760.00", "0.00")

    expect reverse_claim(admin(), claim_id).status() == 200
    expect admin().delete("/price-cuts/{mistyped}").status() == 204
    z = add_cut(may(1), 420, 400)
    _ = collect(bo, z, serials, 40)
    second = close(bo, -720)
    expect second.json_at("total") == "-720.00" and outcome(second) == (2, "0.00", "-720.00")
    expect cuts_of(second)
      == [ShownCut { cut_id: mistyped, taken_back: 760 }, ShownCut { cut_id: z, credited: 40 }]
    expect lines_of(second).map(line => line.kind) == ["take_back", "take_back", "credit", "credit"]
    expect not bo.client.get("/statements/{second.int_at("id")}/lines").contains("taken_back_for")

    expect conflict_code(post_closing(admin(), bo, -720)) == "nothing_to_settle"
    third = close(bo, -720, does_collect: true)
    expect outcome(third) == (3, "-720.00", "0.00") and lines_of(third).is_empty()
    expect totals(bo).ends_with(`"net":40.00,"settled":40.00,"outstanding":0.00}`)
    expect drafts(bo.client).is_empty()
    expect statements_of(bo.client) == [(bo.id, 1), (bo.id, 2), (bo.id, 3)]
  })
}

// ## Reading

test "lines are in order of credit, and read the same after their credits are taken back" {
  with_stock((Cast { ann, to_90, to_80, .. }) => {
    claim_id = collect(ann, to_90, ["A", "B"], 20).int_at("id")
    first = close(ann, 20)
    a = ShownLine { credit_id: 1, serial: "A", claim_id, cut_id: to_90, amount: 10 }
    b = ShownLine { ..a, credit_id: 2, serial: "B" }
    expect lines_of(first) == [a, b]

    later_id = collect(ann, to_80, ["C"], 10).int_at("id")
    c = ShownLine { credit_id: 3, serial: "C", claim_id: later_id, cut_id: to_80, amount: 10 }
    sale_id = report(ann, "sale", january(9), ["C", "B"]).int_at("id")
    expect reverse_claim(admin(), claim_id).status() == 200
    second = close(ann, -20)
    for limit in [1, 100] {
      expect lines_of(second, limit)
        == [a.taken_back(1, none), b.taken_back(1, sale_id), c, c.taken_back(2, sale_id)]
    }

    expect lines_of(first) == [a, b]
    expect admin().get("/statements/{first.int_at("id")}").body == first.body
  })
}

test "statements are listed oldest first, and a dealer reads only its own" {
  with_stock((Cast { ann, bo, rita, to_90, to_80 }) => {
    _ = (ship(bo, january(1), ["D"]), collect(bo, to_90, ["D"], 10), collect(ann, to_90, ["A"], 10))
    _ = (close(bo, 10), close(ann, 10), collect(bo, to_80, ["D"], 10))
    path = "/statements/{close(bo, 10).int_at("id")}"

    all = [(bo.id, 1), (ann.id, 1), (bo.id, 2)]
    expect statements_of(rita.client) == all
    next = rita.client.get("/statements?limit=1").text_at("next")
    expect statements_of(rita.client, "after={next}") == all[1..]
    expect statements_of(rita.client, "dealer_id={ann.id}") == [(ann.id, 1)]
    expect statements_of(bo.client) == [(bo.id, 1), (bo.id, 2)]
    expect statements_of(bo.client, "dealer_id={ann.id}").is_empty()
    for part in ["", "/lines"] {
      expect [bo, rita, ann].map(user => user.client.get(path + part).status()) == [200, 200, 404]
      expect rita.client.get("/statements/99{part}").status() == 404
    }
  })
}

// ## Races and retries

test "of two closings at once, one is refused, and repeating the other gives the same statement" {
  set_time_limit(120s)
  with_stock((Cast { ann, to_90, .. }) => {
    _ = collect(ann, to_90, ["A"], 10)
    clients = ["j", "k"].map(key => admin().with_header("idempotency-key", key))
    replies = simulate(only: [], () => tasks.map(clients, client => post_closing(client, ann, 10)))
    won = Int(replies[1].status() == 201)
    expect conflict_code(replies[1 - won]) == "nothing_to_settle"

    _ = collect(ann, to_90, ["B"], 10)  // The draft has the same total again.
    again = post_closing(clients[won], ann, 10)
    expect again.status() == 201 and again.body == replies[won].body
    expect statements_of(admin()) == [(ann.id, 1)]
  })
}

test "a closing that's retried after a lost reply makes one statement" {
  set_time_limit(120s)
  with_stock((Cast { ann, to_90, .. }) => {
    _ = collect(ann, to_90, ["A"], 10)
    careful = admin().with_header("idempotency-key", "k")
    _ = simulate(only: [:lost_reply], () => post_closing(careful, ann, 10))
    expect outcome(post_closing(careful, ann, 10)) == (1, "10.00", "0.00")
    expect statements_of(admin()) == [(ann.id, 1)]
  })
}

test "a closing's idempotency key works as any other write's does" {
  with_stock((Cast { ann, bo, to_90, .. }) => {
    al = add_user("al", "admin")
    _ = collect(ann, to_90, ["A"], 10)
    careful = admin().with_header("idempotency-key", "k")

    // That leaves it unused.
    expect conflict_code(post_closing(careful, ann, 9)) == "amount_differs"
    expect post_closing(careful, ann, 10).status() == 201
    expect post_closing(careful, ann, 10).header("x-already-done") == "1"
    for reused in [
      post_closing(careful, ann, 10, does_collect: true),
      post_closing(careful, bo, 10),
      careful.post("/products", `{"sku":"RADIO","name":"Radio"}`),
    ] {
      expect conflict_code(reused) == "key_reused"
    }

    als = al.client.with_header("idempotency-key", "k")
    expect conflict_code(post_closing(als, ann, 10)) == "nothing_to_settle"
  })
}

test "an entry that's made during a closing is either on that statement's total or left open" {
  set_time_limit(120s)
  (is_sale, head_start) = (each(true, false), each(0ms, 30ms, 60ms, 90ms))
  with_stock((Cast { ann, rita, to_90, .. }) => {
    (_, pending) = (collect(ann, to_90, ["A"], 10), file(ann, to_90, ["B"]))
    (_, closing) = simulate(
      only: [],
      () => tasks.all(
        () => if is_sale {
          report(ann, "sale", january(9), ["A"])
        } else {
          approve(rita, pending, 10)
        },
        () => later(head_start, () => post_closing(admin(), ann, 10)),
      ),
    )

    var left = if is_sale {
      ShownDraft { dealer_id: ann.id, taken_back: 10, total: -10 }
    } else {
      ShownDraft { dealer_id: ann.id, credited: 10, total: 10 }
    }

    if closing.status() == 201 {
      expect lines_of(closing).map(line => (line.kind, line.serial)) == [("credit", "A")]
    } else {
      expect conflict_code(closing) == "amount_differs"
      left.credited += 10
      left.total += 10
    }

    expect drafts(ann.client) == [left] and balance(ann) == if is_sale { "0.00" } else { "20.00" }
    _ = close(ann, left.total)
    expect drafts(ann.client).all(draft => draft.credited == 0 and draft.taken_back == 0)
  })
}

test "nothing waits for a closing that's under way, and what's taken back goes on the next statement" {
  with_stock((Cast { ann, rita, to_90, to_80, .. }) => {
    shipment_id = ship(ann, january(1), ["D"])
    _ = collect(ann, to_90, ["A", "B", "D"], 30)
    claim_id = collect(ann, to_80, ["B"], 10).int_at("id")
    (_, closed, _) = tasks.all(
      () => stall(:closings, 2.5s),
      () => later(200ms, () => close(ann, 40)),
      () => later(500ms, () => {
        expect report(ann, "sale", january(9), ["A"]).int_at("taken_back.size") == 1
        _ = correct(shipment_id, 110)
        expect void(admin(), shipment_id).int_at("taken_back.size") == 1
        expect reverse_claim(admin(), claim_id).status() == 200
        expect admin().delete("/price-cuts/{to_80}").status() == 204
        expect approve(rita, file(ann, to_90, ["C"]), 10).status() == 200
        expect statements_of(admin()).is_empty()
      }),
    )

    expect lines_of(closed).size == 4
    expect lines_of(close(ann, -20)).map(line => (line.serial, line.credit_statement))
      == [("A", some(1)), ("D", some(1)), ("B", some(1)), ("C", none)]
  })
}

// If they were serializable, one would run again, and find that its total had changed.
test "two dealers' closings don't conflict with each other, or with late sales" {
  with_stock((Cast { ann, bo, to_90, .. }) => {
    _ = (ship(bo, january(1), ["D"]), collect(ann, to_90, ["A"], 10), collect(bo, to_90, ["D"], 10))
    _ = tasks.all(
      () => stall(:closings, 2.5s),
      () => later(200ms, () => tasks.map([ann, bo], dealer => close(dealer, 10))),
      () => later(700ms, () => {
        _ = (report(ann, "sale", january(9), ["A"]), report(bo, "sale", january(9), ["D"]))
      }),
    )

    expect drafts(admin()).map(draft => draft.total) == [-10, -10]
  })
}

test "more closings than there are connections wait their turn, and don't hold up a report" {
  with_stock((Cast { ann, to_90, .. }) => {
    _ = collect(ann, to_90, ["A", "B"], 20)
    (_, closings, _) = tasks.all(
      () => stall(:closings, 2.5s),
      () => later(200ms, () => tasks.map_index(20, _ => post_closing(admin(), ann, 20))),
      () => later(1.2s, () => {
        _ = report(ann, "sale", january(9), ["A"])
        expect statements_of(admin()).is_empty()
      }),
    )

    expect closings.map(reply => reply.status()).sorted() == [201] + List.filled(19, 409)
  })
}

// ## In the database

test "credits and take-backs that were stored before there were statements begin open" {
  with_upgrade(:before_reversals, stored_before_reversals, () => {
    expect drafts(admin()) == [ShownDraft { dealer_id: 2, credited: 20, taken_back: 10, total: 10 }]
    a = ShownLine { credit_id: 1, serial: "A", claim_id: 1, cut_id: 1, amount: 10 }
    b = ShownLine { ..a, credit_id: 2, serial: "B" }
    expect lines_of(close(User { id: 2, client: admin() }, 10)) == [a, b, b.taken_back(1, 2)]
  })
}

// A statement with one line, to write without the server. As it stands, it's Ann's true third one.
data ForgedStatement {
  dealer_id: Int = 2,
  number: Int = 3,
  brought_forward: Money = -10,
  credited: Money = 10,
  taken_back: Money = 0,
  total: Money = 0,
  settled: Money = 0,
  carried_forward: Money = 0,
  credit_id: Int = 2,
  cut_id: Int = 1,
  amount: Money = 10,
}

fn ForgedStatement.is_refused(self) -> Bool {
  is_refused("""
    with line as (
      insert into statement_line (dealer_id, number, credit_id, kind, cut_id, amount)
      values ({@dealer_id}, {@number}, {@credit_id}, 'credit', {@cut_id}, {@amount})
    )
    insert into statement
      (dealer_id, number, brought_forward, credited, taken_back, total, settled, carried_forward, closed_by)
    values ({@dealer_id}, {@number}, {@brought_forward}, {@credited}, {@taken_back}, {@total}, {@settled},
      {@carried_forward}, 1)
    """)
}

// Ann's first credit is paid, and then taken back and carried forward. Her second is open.
fn with_statements(scene: fn(Cast)) {
  with_stock(cast => {
    Cast { ann, to_90, .. } = cast
    _ = (collect(ann, to_90, ["A"], 10), close(ann, 10))
    _ = (report(ann, "sale", january(9), ["A"]), close(ann, -10), collect(ann, to_90, ["B"], 10))
    scene(cast)
  })
}

test "the database itself refuses a statement that breaks a rule" {
  with_statements((Cast { bo, .. }) => {
    for forgery in [
      ForgedStatement { credit_id: 1 },
      ForgedStatement { dealer_id: bo.id, number: 1, brought_forward: 0, total: 10, settled: 10 },
      ForgedStatement { cut_id: 2 },
      ForgedStatement { amount: 11, credited: 11, total: 1, settled: 1 },
      ForgedStatement { credited: 11, total: 1, settled: 1 },
      ForgedStatement { taken_back: 1, total: -1, settled: -1 },
      ForgedStatement { number: 2, brought_forward: 0, total: 10, settled: 10 },
      ForgedStatement { number: 4 },
      ForgedStatement { brought_forward: 0, total: 10, settled: 10 },
      ForgedStatement { total: 1, settled: 1 },
      ForgedStatement { settled: 1 },
      ForgedStatement { settled: 1, carried_forward: -1 },
    ] {
      expect forgery.is_refused()
    }

    expect not ForgedStatement {}.is_refused()
  })
}

test "the database itself keeps a closed statement and its lines as they are" {
  with_statements(_ => {
    expect is_refused("update statement set settled = -10, carried_forward = 0 where number = 2")
    expect is_refused("update statement_line set credit_id = 2 where number = 1")
    expect is_refused("""
      with line as (delete from statement_line where number = 2) delete from statement where number = 2
      """)
    expect is_refused("""
      with line as (delete from statement_line where number = 1)
      insert into statement_line values (2, 1, 2, 'credit', 1, 10)
      """)
    for number in [2, 3] {
      expect is_refused("insert into statement_line values (2, {number}, 2, 'credit', 1, 10)")
    }
  })
}
