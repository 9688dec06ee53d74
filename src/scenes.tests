// Helpers for the tests that run the real server beside an empty database, on a simulated network
// and clock. Every person and craft in those tests is invented.
import json
import keys { FakeKeys }
import server/db { Schema }
import server/scenarios { Reply, TestClient, as_user }
import server/test_db
import ./database
import ./main

const elder_token: Str = "the elder's token for tests"

// The test database accepts any client, so its password is empty.
pub fn test_keys() -> FakeKeys {
  FakeKeys.with_keys([("DATABASE_URL", "".bytes), ("ELDER_TOKEN", elder_token.bytes)])
}

pub fn with_server(scene: fn()) { test_db.run(main.main, database.Migrations.steps, scene) }

pub fn with_token(name: Str, token: Str) -> TestClient {
  as_user(name).with_header("authorization", "Bearer {token}")
}

pub fn elder() -> TestClient { with_token("elder", elder_token) }

// Someone who can sign in.
pub data Member { id: Int, client: TestClient }

pub fn add_person(name: Str, is_available: Bool) -> Int {
  body = json.object().put("name", name).put("is_available", is_available).finish()
  elder().post("/people", body).int_at("id")
}

pub fn add_member(name: Str) -> Member {
  id = add_person(name, is_available: true)
  Member { id, client: with_token(name, elder().post("/people/{id}/token", "").text_at("token")) }
}

pub fn set_availability(client: TestClient, person_id: Int, is_available: Bool) -> Reply {
  body = json.object().put("is_available", is_available).finish()
  client.put("/people/{person_id}/availability", body)
}
