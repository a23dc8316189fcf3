// Helpers for the tests that run the real server beside an empty database, on a simulated network
// and clock.
import json
import keys { FakeKeys }
import server/db { Schema }
import server/scenarios { TestClient, as_user }
import server/test_db
import ./access { Role }
import ./database
import ./main
import ./sharing { DataType }

const admin_token: Str = "the admin's token for tests"

// The test database accepts any client, so its password is empty.
pub fn server_keys() -> FakeKeys {
  FakeKeys.with_keys([("DATABASE_URL", "".bytes), ("ADMIN_TOKEN", admin_token.bytes)])
}

pub fn with_server(scene: fn()) { test_db.run(main.main, database.Migrations.steps, scene) }

pub fn with_token(name: Str, token: Str) -> TestClient {
  as_user(name).with_header("authorization", "Bearer {token}")
}

pub fn admin() -> TestClient { with_token("admin", admin_token) }

// A party, and a client that's signed in as them.
pub data Actor { id: Int, client: TestClient }

pub fn enroll(name: Str, role: Role) -> Actor {
  body = json.object().put("name", name).put("role", role).finish()
  id = admin().post("/parties", body).int_at("id")
  Actor { id, client: with_token(name, admin().post("/parties/{id}/token", "").text_at("token")) }
}

pub fn add_app(provider: Actor, name: Str, data_types: [DataType]) -> Int {
  body = json.object().put("name", name).put("data_types", data_types).finish()
  provider.client.post("/apps", body).int_at("id")
}

pub fn open_account(number: Str, holders: [Actor]) -> Int {
  ids = holders.map(holder => holder.id)
  body = json.object().put("number", number).put("holder_ids", ids).finish()
  admin().post("/accounts", body).int_at("id")
}
