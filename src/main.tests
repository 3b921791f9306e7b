// These tests run the real server beside an empty database, on a simulated network and clock, which
// starts on 2027-03-01.
import json
import keys { FakeKeys }
import server/db { Schema }
import server/scenarios { Reply, TestClient, anonymous, as_user }
import server/test_db

with scenarios

const admin_token: Str = "the admin's token for tests"

// The test database accepts any client, so its password is empty.
with Keys, KeyChecks =
  FakeKeys.with_keys([("DATABASE_URL", "".bytes), ("ADMIN_TOKEN", admin_token.bytes)])

fn with_server(scene: fn()) { test_db.run(main, database.Migrations.steps, scene) }

// ## Accounts

data User { id: Int, client: TestClient }

fn with_token(name: Str, token: Str) -> TestClient {
  as_user(name).with_header("authorization", "Bearer {token}")
}

fn admin() -> TestClient { with_token("admin", admin_token) }

fn created_id(reply: Reply) -> Int {
  expect reply.status() == 201
  reply.int_at("id")
}

fn add_user(name: Str, role: Str = "dealer") -> User {
  body = json.object().put("name", name).put("role", role).finish()
  id = created_id(admin().post("/accounts", body))
  User { id, client: with_token(name, admin().post("/accounts/{id}/token", "").text_at("token")) }
}

test "only admins hand out tokens, and a new token ends the last one" {
  with_server(() => {
    (ann, rita) = (add_user("ann"), add_user("rita", "reviewer"))
    expect anonymous().get("/dealers").status() == 401
    expect ann.client.get("/dealers").int_at("items.size") == 1
    expect admin().get("/accounts").int_at("items.size") == 3
    for user in [ann, rita] {
      expect user.client.get("/accounts").status() == 403
      expect user.client.post("/accounts", `{"name":"eve","role":"admin"}`).status() == 403
      expect user.client.post("/accounts/1/token", "").status() == 403
    }

    expect admin().post("/accounts/{ann.id}/token", "").status() == 201
    expect ann.client.get("/dealers").status() == 401
  })
}
