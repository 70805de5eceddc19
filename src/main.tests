// These tests run the real server beside an empty database, on a simulated network and clock.
import json
import keys { FakeKeys }
import server/db { Schema }
import server/scenarios { Reply, TestClient, anonymous, as_user }
import server/test_db

with scenarios

const admin_token: Str = "the admin's token for tests"

// The test database accepts any client, so its password is empty.
with Keys, KeyChecks =
  FakeKeys.with_keys([("DATABASE_URL", "".bytes), ("ADMIN_TOKEN", admin_token.bytes)])

fn with_server(scene: fn()) { test_db.run(main, database.Migrations.steps, scene) }

// ## Accounts

fn with_token(name: Str, token: Str) -> TestClient {
  as_user(name).with_header("authorization", "Bearer {token}")
}

fn admin() -> TestClient { with_token("admin", admin_token) }

fn add_account(by: TestClient, name: Str, role: Str) -> Reply {
  by.post("/accounts", json.object().put("name", name).put("role", role).finish())
}

test "an account needs a name, a role and someone who may add it" {
  with_server(() => {
    expect add_account(admin(), "Cleo", "clerk").status() == 201
    expect add_account(admin(), " ", "clerk").status() == 400
    expect add_account(admin(), "Eve", "admin").status() == 400
    expect add_account(anonymous(), "Eve", "clerk").status() == 401
  })
}
