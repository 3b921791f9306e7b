// Accounts and their tokens.
import sql
import server/scenarios { anonymous }
import server/test_db
import /src/main { with_server, with_upgrade }
import ./helpers/api { User, add_user, admin }
import ./helpers/postgres { is_refused }

with main

test "only admins hand out tokens, and a new token ends the last one" {
  with_server(() => {
    (ann, rita) = (add_user("ann"), add_user("rita", "reviewer"))
    expect anonymous().get("/dealers").status() == 401
    expect ann.client.get("/dealers").int_at("items.size") == 1
    expect admin().get("/accounts").int_at("items.size") == 3
    for user in [ann, rita] {
      expect user.client.get("/accounts").status() == 403
      expect user.client.post("/accounts", `{"name":"eve","role":"admin"}`).status() == 403
      expect user.client.post("/accounts/1/token", "").status() == 403
    }

    expect admin().post("/accounts/{ann.id}/token", "").status() == 201
    expect ann.client.get("/dealers").status() == 401
  })
}

test "the first admin is told that its token can't be replaced, since that's a setting" {
  with_server(() => {
    refusal = admin().post("/accounts/1/token", "")
    expect refusal.status() == 409 and refusal.text_at("code") == "token_is_a_setting"
    expect admin().get("/accounts").status() == 200
  })
}

test "no account ever has two tokens that work" {
  with_server(() => {
    first_admin = User { id: 1, client: admin() }
    for user in [
      add_user("ann"),
      add_user("rita", "reviewer"),
      add_user("al", "admin"),
      first_admin,
    ] {
      is_replaced = admin().post("/accounts/{user.id}/token", "").status() == 201
      expect user.client.get("/dealers").status() == if is_replaced { 401 } else { 200 }
    }

    expect is_refused("update account set token_hash = 'another' where id = 1")
  })
}

test "an upgrade ends a token that was stored for the first admin, and no other" {
  stored: [Sql; 2] = [
    "update account set token_hash = 'first'",
    "insert into account (name, role, token_hash) values ('al', 'admin', 'second')",
  ]

  with_upgrade(:before_one_token_each, stored, () => {
    expect test_db.rows("select name from account where token_hash is not null") == [[some("al")]]
  })
}
