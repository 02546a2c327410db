// Steps for the tests that run the real server beside an empty database. Their clock starts on
// 2027-03-01.
import json
import server/db { Schema }
import server/scenarios { TestClient, as_user }
import server/test_db
import ../access { Role }
import ../database
import ../main

const admin_token: Str = "the-admin-token-for-tests"

pub fn with_server(scene: fn()) {
  test_db.run(main.main, database.Migrations.steps, settings: ["ADMIN_TOKEN={admin_token}"], scene)
}

fn with_token(name: Str, token: Str) -> TestClient {
  as_user(name).with_header("authorization", "Bearer {token}")
}

pub fn admin() -> TestClient { with_token("admin", admin_token) }

pub fn add_account(name: Str, role: Role) -> Int {
  admin().post("/accounts", json.object().put("name", name).put("role", role).finish()).int_at("id")
}

pub fn sign_in(name: Str, id: Int) -> TestClient {
  with_token(name, admin().post("/accounts/{id}/token", "").text_at("token"))
}

pub fn join(name: Str, role: Role) -> TestClient { sign_in(name, add_account(name, role)) }

// Returns the id of the listing's hotel.
pub fn send_listing(supplier: TestClient, name: Str, code: Str = "H") -> Int {
  body = json.object().put("name", name).put("address", "1 Quay Street, Porto").finish()
  supplier.put("/supplier/listings/{code}", body).int_at("hotel_id")
}
