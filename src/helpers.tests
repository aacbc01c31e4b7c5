// What the scenes share. Each runs the real server beside an empty database, on a simulated network
// and a clock that starts on 2027-03-01.
import json
import keys { FakeKeys }
import server/db { Schema }
import server/scenarios { Reply, TestClient, as_user }
import server/test_db
import ./access { Role }
import ./database
import ./main as server
import ./warranty

const admin_token: Str = "the admin's token for tests"

// The test database accepts any client, so its password is empty.
pub fn test_keys() -> FakeKeys {
  FakeKeys.with_keys([("DATABASE_URL", "".bytes), ("ADMIN_TOKEN", admin_token.bytes)])
}

pub fn with_server(scene: fn()) { test_db.run(server.main, database.Migrations.steps, scene) }

pub fn with_token(name: Str, token: Str) -> TestClient {
  as_user(name).with_header("authorization", "Bearer {token}")
}

pub fn admin() -> TestClient { with_token("admin", admin_token) }

pub fn add_account(role: Role) -> TestClient {
  body = json.object().text("name", role.name).text("role", role.name).finish()
  with_token(role.name, admin().post("/accounts", body).text_at("token"))
}

// Its id is 1. A batch of 10 is past its threshold at the third fault.
pub fn add_contract() {
  terms = `{"name":"Main","warranty_months":24,"threshold_percent":20,"labor_cost":6.25}`
  expect admin().post("/contracts", terms).status() == 201
}

pub fn add_batch(code: Str, size: Int) -> Reply {
  body = json.object().put("code", code).put("contract_id", 1).put("size", size)
  admin().post("/batches", body.finish())
}

pub fn buy(batch: Str, on_day: Str, serials: [Str], price: warranty.Money = 40) -> Reply {
  body = json.object().put("batch", batch).put("purchased_on", on_day).put("unit_price", price)
  admin().post("/purchases", body.put("serials", serials).finish())
}
