// Products, and entering and withdrawing their price cuts.
import tasks
import /src/main { with_server }
import /src/samples { february, january, march }
import ./helpers/api {
  add_cut, add_product, add_user, admin, approve, balance, collect, file, post_claim, post_cut,
  reject, ship,
}
import ./helpers/casts { Cast, with_stock, with_x }

with main

test "a cut lowers a known product's price, once a day" {
  with_server(() => {
    (ann, tv, radio) = (add_user("ann"), add_product(), add_product("RADIO"))
    expect admin().post("/products", `{"sku":"TV","name":"Another"}`).text_at("code") == "sku_taken"
    expect post_cut(january(10), 100, 89.99, tv).json_at("new_price") == "89.99"
    expect post_cut(january(10), 100, 80, tv).text_at("code") == "cut_exists"
    expect post_cut(january(11), 80, 80, tv).status() == 400
    expect post_cut(january(11), 80, 70, 99).text_at("code") == "unknown_product"
    _ = add_cut(january(10), 20, 15, radio)
    expect ann.client.get("/products").int_at("items.size") == 2
    expect ann.client.get("/price-cuts").int_at("items.size") == 2
    expect ann.client.get("/price-cuts?product_id={tv}").int_at("items.size") == 1
  })
}

test "a cut's terms have to make sense" {
  with_server(() => {
    _ = add_product()
    for terms in [
      `"effective_on":"2026-01-10","new_price":-1`,
      `"effective_on":"2026-01-10","new_price":0.001`,
      `"effective_on":"2026-02-30","new_price":1`,
      `"effective_on":"0000-01-01","new_price":1`,
      `"effective_on":"2026-01-10","new_price":1,"shipped_since":"2026-01-10"`,
    ] {
      expect admin().post("/price-cuts", "\{\"product_id\":1,\"old_price\":5,{terms}}").status()
        == 400
    }
  })
}

test "a cut that's entered again on another day pays again" {
  with_x(x => {
    gus = add_user("gus")
    _ = ship(gus, february(1), ["G1"], 600)
    again = add_cut(march(2), 500, 450)
    _ = (collect(gus, x, ["G1"], 50), collect(gus, again, ["G1"], 50))
    expect balance(gus) == "100.00"
  })
}

test "a cut can be withdrawn until it has been credited" {
  with_stock((Cast { ann, rita, to_90, to_80, .. }) => {
    _ = collect(ann, to_90, ["A"], 10)
    expect admin().delete("/price-cuts/{to_90}").text_at("code") == "cut_credited"

    id = file(ann, to_80, ["A"])
    expect rita.client.delete("/price-cuts/{to_80}").status() == 403
    expect admin().delete("/price-cuts/{to_80}").status() == 204
    expect admin().delete("/price-cuts/{to_80}").status() == 404
    expect approve(rita, id, 10).text_at("code") == "cut_withdrawn"
    expect reject(rita, id).status() == 200
    expect post_claim(ann, to_80, ["A"]).text_at("code") == "unknown_cut"
    _ = collect(ann, add_cut(january(20), 90, 85), ["A"], 5)
  })
}

test "of an approval and its cut's withdrawal at once, just one is done" {
  set_time_limit(120s)
  with_stock((Cast { ann, rita, to_90, .. }) => {
    id = file(ann, to_90, ["A"])
    (approval, withdrawal) = simulate(
      only: [],
      () => tasks.all(() => approve(rita, id, 10), () => admin().delete("/price-cuts/{to_90}")),
    )

    expect (approval.status(), withdrawal.status(), balance(ann)) is (200, 409, "10.00")
      | (409, 204, "0.00")
  })
}
