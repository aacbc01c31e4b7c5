// What the scenes share. Each runs the real server beside an empty database, on a simulated network
// and a clock that starts on 2027-03-01.
import json { Json }
import keys { FakeKeys }
import tasks
import server/db { Schema }
import server/scenarios { Reply, TestClient, as_user }
import server/test_db
import ./access { Role }
import ./database
import ./main as server
import ./warranty

const admin_token: Str = "the admin's token for tests"

// The test database accepts any client, so its password is empty.
pub fn test_keys() -> FakeKeys {
  FakeKeys.with_keys([("DATABASE_URL", "".bytes), ("ADMIN_TOKEN", admin_token.bytes)])
}

pub fn with_server(scene: fn()) { test_db.run(server.main, database.Migrations.steps, scene) }

pub fn with_token(name: Str, token: Str) -> TestClient {
  as_user(name).with_header("authorization", "Bearer {token}")
}

pub fn admin() -> TestClient { with_token("admin", admin_token) }

// The code of a reply that has to be a 409.
pub fn conflict(reply: Reply) -> Text {
  expect reply.status() == 409
  reply.text_at("code")
}

// A refusal's status, its code unless it's a 404, and its field if it has one.
pub fn refusal(reply: Reply) -> Text {
  code = if reply.status() == 404 { "" } else { " {reply.text_at("code")}" }
  field = if reply.body.contains(`"field":`) { " {reply.text_at("field")}" } else { "" }
  "{reply.status()}{code}{field}"
}

// Sends both requests at the same time, or the second after a delay. Returns their replies in
// order.
pub fn at_once(
  first: concurrent fn() -> Reply,
  second: concurrent fn() -> Reply,
  delay: Duration? = none,
) -> List<Reply> {
  tasks.map_index(2, n => {
    if n == 0 { return first() }
    if delay is some(time) { _ = tasks.sleep(time) }
    second()
  })
}

// Like `at_once`, but the test is run again for many orders of the two requests' steps.
pub fn race(
  first: concurrent fn() -> Reply,
  second: concurrent fn() -> Reply,
  delay: Duration? = none,
) -> List<Reply> {
  simulate(only: [], () => at_once(first, second, delay))
}

pub fn race_statuses(
  first: concurrent fn() -> Reply,
  second: concurrent fn() -> Reply,
  delay: Duration? = none,
) -> List<Int> {
  race(first, second, delay).map(reply => reply.status())
}

// The position of the request that got `status`. The other has to have got a 409 with `loser_code`.
pub fn winner_of(replies: [Reply], status: Int, loser_code: Str) -> Int {
  winner = replies.find_where(reply => reply.status() == status) else panic("one is saved")
  expect conflict(replies[1 - winner]) == loser_code
  winner
}

pub fn add_account(role: Role) -> TestClient {
  body = json.object().text("name", role.name).text("role", role.name).finish()
  with_token(role.name, admin().post("/accounts", body).text_at("token"))
}

// Returns its id.
pub fn add_contract(name: Str, months: Int, threshold_percent: Int, labor: warranty.Money) -> Int {
  terms = json.object()
    .put("name", name)
    .put("warranty_months", months)
    .put("threshold_percent", threshold_percent)
    .put("labor_cost", labor)
  added = admin().post("/contracts", terms.finish())
  expect added.status() == 201
  added.int_at("id")
}

// A batch of 10 is past its threshold at the third fault.
pub fn add_main_contract() {
  expect add_contract("Main", months: 24, threshold_percent: 20, labor: 6.25) == 1
}

// Each of its terms differs. A batch of 10 is past its threshold at the second fault.
pub fn add_second_contract() {
  expect add_contract("Second", months: 36, threshold_percent: 10, labor: 9.10) == 2
}

pub fn add_batch(code: Str, size: Int, contract_id: Int = 1) -> Reply {
  body = json.object().put("code", code).put("contract_id", contract_id).put("size", size)
  admin().post("/batches", body.finish())
}

pub fn set_size(batch: Str, size: Int) -> Reply {
  admin().put("/batches/{batch}/size", json.object().put("size", size).finish())
}

pub fn buy(batch: Str, on_day: Str, serials: [Str], price: warranty.Money = 40) -> Reply {
  body = json.object().put("batch", batch).put("purchased_on", on_day).put("unit_price", price)
  admin().post("/purchases", body.put("serials", serials).finish())
}

pub fn set_price(purchase_id: Int, price: warranty.Money) -> Reply {
  admin().put("/purchases/{purchase_id}/price", json.object().put("unit_price", price).finish())
}

pub fn set_labor(contract_id: Int, cost: warranty.Money) -> Reply {
  admin().put("/contracts/{contract_id}/labor", json.object().put("labor_cost", cost).finish())
}

pub data Team { technician: TestClient, stores: TestClient, factory: TestClient }

pub fn add_team() -> Team {
  Team {
    technician: add_account(:technician),
    stores: add_account(:stores),
    factory: add_account(:factory),
  }
}

// The meters that `with_team` buys are covered through 2027-01-15.
pub const in_warranty: Str = "2026-06-01"
pub const too_late: Str = "2027-02-01"

// Starts with batch A, whose meters A0 to A9 cost 40 each, and batch B, whose 10 are all unused.
pub fn with_team(scene: fn(Team)) {
  with_server(() => {
    add_main_contract()
    for code in ["A", "B"] { expect add_batch(code, size: 10).status() == 201 }
    serials = List.filled_by(10, n => "A{n}")
    expect buy("A", "2025-01-15", serials.map(serial => serial[..])).status() == 201

    scene(add_team())
  })
}

pub fn Team.log(self, serial: Str, failed_on: Str = in_warranty) -> Reply {
  body = json.object().put("serial", serial).put("failed_on", failed_on)
  @technician.post("/claims", body.put("symptom", "Blank display").finish())
}

pub fn Team.redate(self, id: Int, failed_on: Str) -> Reply {
  @technician.put("/claims/{id}/failure", json.object().put("failed_on", failed_on).finish())
}

pub fn Team.ship(self, label: Str, serials: [Str], on_day: Str = "2027-02-15") -> Reply {
  body = json.object().put("label", label).put("shipped_on", on_day).put("serials", serials)
  @stores.post("/boxes", body.finish())
}

// A field of the meter's latest claim, as JSON.
pub fn Team.latest(self, serial: Str, field: Str) -> Text {
  found = @stores.get("/claims?serial={serial}")
  found.json_at("items.{found.int_at("items.size") - 1}.{field}")
}

pub fn Team.status(self, serial: Str) -> Text { @latest(serial, "status").trim_chars("\"") }

pub fn Team.judge(self, label: Str, serials: [Str], verdict: warranty.Verdict) -> Reply {
  answers =
    serials.map(serial => json.object().put("serial", serial).put("verdict", verdict.name).finish())
  @factory.post("/boxes/{label}/verdicts", `{"verdicts":[` + answers.join(",") + "]}")
}

// Takes failures all the way to a verdict, and returns their claims' ids. They share a box that's
// named for the first claim, such as BOX7, and is shipped on the day that they failed by default.
pub fn Team.send_all_back(
  self,
  serials: [Str],
  failed_on: Str = in_warranty,
  verdict: warranty.Verdict = :confirmed,
  shipped_on: Str? = none,
) -> List<Int> {
  logged = serials.map(serial => @log(serial, failed_on))
  for reply in logged { expect reply.status() == 201 }
  ids = logged.map(reply => reply.int_at("id"))

  box = "BOX{ids[0]}"
  expect @ship(box, serials, on_day: shipped_on else failed_on).status() == 201
  expect @judge(box, serials, verdict).status() == 200
  ids
}

pub fn Team.send_back(
  self,
  serial: Str,
  failed_on: Str = in_warranty,
  verdict: warranty.Verdict = :confirmed,
  shipped_on: Str? = none,
) -> Int {
  @send_all_back([serial], failed_on, verdict, shipped_on)[0]
}

// All that the factory owes.
pub fn total() -> Text { admin().get("/owed").json_at("total") }

pub fn is_faulty(batch: Str) -> Bool { admin().get("/batches/{batch}").contains("faulty_since") }

pub fn Team.replace(
  self,
  id: Int,
  serial: Str,
  batch: Str = "B",
  on_day: Str = "2027-02-20",
) -> Reply {
  body = json.object().put("serial", serial).put("batch", batch).put("received_on", on_day)
  @stores.post("/claims/{id}/replacement", body.finish())
}

pub fn Team.correct(self, id: Int, serial: Str, batch: Str = "B") -> Reply {
  body = json.object().put("serial", serial).put("batch", batch)
  @stores.put("/claims/{id}/replacement", body.finish())
}

fn credit_note(on_day: Str) -> Text {
  json.object().put("reference", "CN-7").put("received_on", on_day).finish()
}

pub fn Team.credit(self, id: Int, on_day: Str = "2027-02-20") -> Reply {
  @stores.post("/claims/{id}/credit", credit_note(on_day))
}

pub fn Team.pay_labor(self, id: Int, on_day: Str = "2027-02-20") -> Reply {
  @stores.post("/claims/{id}/labor", credit_note(on_day))
}

pub data Swap is Json { failed: Text, serial: Text, batch: Text }

pub fn swap_for(failed: Str, serial: Str, batch: Str = "B") -> Swap {
  Swap { failed, serial, batch }
}

pub data ReceiptBody is Json {
  reference: Text = "CN-1",
  received_on: Text = "2027-02-20",
  amount: warranty.Money,
  credits: List<Text> = [],
  labor: List<Text> = [],
  replacements: List<Swap> = [],
}

pub fn Team.receive(self, receipt: ReceiptBody) -> Reply {
  @stores.post("/receipts", json.encode(receipt))
}

pub fn Team.void(self, id: Int, reason: Str = "Wrong meter") -> Reply {
  @stores.post("/receipts/{id}/void", json.object().put("reason", reason).finish())
}
