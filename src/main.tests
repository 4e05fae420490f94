// These tests run the real server beside an empty database, on a simulated network and clock.
import keys { FakeKeys }
import server/db { Schema }
import server/scenarios { TestClient, anonymous, as_user }
import server/test_db

with scenarios

const admin_token: Str = "the admin's token for tests"

// The test database accepts any client, so its password is empty.
with Keys, KeyChecks =
  FakeKeys.with_keys([("DATABASE_URL", "".bytes), ("ADMIN_TOKEN", admin_token.bytes)])

fn with_server(scene: fn()) { test_db.run(main, database.Migrations.steps, scene) }

fn with_token(name: Str, token: Str) -> TestClient {
  as_user(name).with_header("authorization", "Bearer {token}")
}

fn warden() -> TestClient { with_token("admin", admin_token) }

test "a burrow has one name, however it's typed" {
  with_server(() => {
    expect warden().post("/burrows", `{"name":"a-12"}`).text_at("name") == "A-12"
    expect warden().post("/burrows", `{"name":"A-12"}`).text_at("code") == "name_taken"
    expect warden().post("/burrows", `{"name":"A 12"}`).status() == 400
    expect anonymous().post("/burrows", `{"name":"B"}`).status() == 401
  })
}
