// The owner's own cases for putting mistakes right. They run in order, on one server.
import keys
import time { Date }
import server/scenarios
import ./helpers { Team, admin, conflict, is_faulty, set_size }
import ./warranty { Verdict }

with scenarios, Keys, keys.KeyChecks = helpers.test_keys()

fn add_meters(batch: Str, size: Int, serials: [Str]) {
  expect helpers.add_batch(batch, size).status() == 201
  expect helpers.buy(batch, "2023-01-15", serials).status() == 201
}

// Ships a failure a month after it happens, and gives its verdict. Returns the claim's id.
fn send_in(team: Team, box: Str, serial: Str, failed_on: Str, verdict: Verdict) -> Int {
  id = team.log(serial, failed_on).int_at("id")
  shipped_on = Date.parse(failed_on)?.plus_months(1) else panic("that's a date")
  expect team.ship(box, [serial], "{shipped_on}").status() == 201
  expect team.judge(box, [serial], verdict).status() == 200
  id
}

fn total() -> Text { admin().get("/owed").json_at("total") }

fn correct_a_size(team: Team) {
  add_meters("A", size: 10, ["A1"])
  id = send_in(team, "XA", "A1", "2025-03-01", :confirmed)
  expect total() == "46.25"

  expect set_size("A", 10_000).status() == 200
  expect not is_faulty("A") and total() == "0.00"
  expect team.status("A1") == "expired" and team.latest("A1", "is_revived") == "false"
  expect conflict(team.credit(id)) == "expired"
  expect conflict(team.pay_labor(id)) == "no_labor"

  expect set_size("A", 19).contains("faulty_since") and total() == "46.25"
  expect set_size("A", 20).status() == 200 and not is_faulty("A") and total() == "0.00"

  expect set_size("A", 19).status() == 200 and team.pay_labor(id).status() == 201
  expect set_size("A", 10_000).int_at("size") == 10_000
  expect is_faulty("A") and total() == "40.00"
}

fn correct_a_size_after_a_credit(team: Team) {
  add_meters("C", size: 10, ["C1"])
  expect team.credit(send_in(team, "XC", "C1", "2024-06-01", :confirmed)).status() == 201
  expect admin().get("/owed").text_at("batches.1.batch") == "C"
  expect admin().get("/owed").json_at("batches.1.total") == "6.25"

  expect set_size("C", 100).status() == 200 and not is_faulty("C")
  expect admin().get("/owed").int_at("batches.size") == 1 and total() == "40.00"
  expect team.status("C1") == "credited"
}

fn faults(batch: Str) -> Int { admin().get("/batches/{batch}").int_at("confirmed_faults") }
fn claim_with(id: Int) -> scenarios.Reply { admin().get("/claims/{id}") }

fn overturn_a_rejection(team: Team) {
  add_meters("B", size: 20, ["B1", "B2"])
  first = send_in(team, "X1", "B1", "2024-06-01", :rejected)
  second = send_in(team, "X2", "B1", "2025-03-01", :confirmed)
  expect claim_with(second).text_at("status") == "expired"

  expect team.judge("X1", ["B1"], :confirmed).status() == 200
  expect claim_with(first).text_at("status") == "owed"
  expect claim_with(second).text_at("status") == "superseded"
  expect faults("B") == 1 and not is_faulty("B")
  expect admin().get("/owed").text_at("batches.1.batch") == "B"
  expect admin().get("/owed").json_at("batches.1.total") == "40.00"

  before = admin().get("/claims").body
  expect team.judge("X2", ["B1"], :confirmed).status() == 200
  expect admin().get("/claims").body == before and faults("B") == 1

  _ = send_in(team, "X3", "B2", "2024-08-01", :confirmed)
  expect is_faulty("B") and faults("B") == 2
  expect admin().get("/owed").json_at("batches.1")
    == `{"batch":"B","is_faulty":true,"verdicts":0,"meters":2,"meters_value":80.00,"labor":12.50,"total":92.50}`
  expect claim_with(second).text_at("status") == "superseded"
  expect claim_with(second).json_at("is_revived") == "false"
  expect admin().get("/claims?box=X2&outstanding=true").int_at("items.size") == 0
  expect conflict(team.credit(second)) == "superseded"
}

fn keep_a_rejection(team: Team) {
  add_meters("D", size: 100, ["D1"])
  _ = send_in(team, "X4", "D1", "2024-03-01", :rejected)
  _ = send_in(team, "X5", "D1", "2024-06-01", :confirmed)
  expect team.status("D1") == "owed"
  expect conflict(team.judge("X4", ["D1"], :confirmed)) == "already_claimed"
}

fn id_of(team: Team, serial: Str) -> Int { team.latest(serial, "id").to_int() else panic("an id") }

fn correct_a_replacement(team: Team) {
  id = id_of(team, "B2")
  expect team.replace(id, "R1O", "D", on_day: "2025-09-01").status() == 201 and total() == "132.50"

  corrected = team.correct(id, "R10", "A")
  expect corrected.status() == 200 and corrected.int_at("corrections.size") == 1
  expect corrected.text_at("corrections.0.serial") == "R1O"
  expect corrected.text_at("corrections.0.batch") == "D"
  expect admin().get("/meters/R1O").status() == 404 and total() == "132.50"

  meter = admin().get("/meters/R10")
  expect meter.text_at("batch") == "A" and meter.text_at("received_on") == "2025-09-01"
  expect meter.text_at("replaces") == "B2" and meter.text_at("covered_through") == "2025-01-15"

  expect conflict(team.correct(id, "B1", "A")) == "serial_taken"
  for client in [team.technician, admin()] {
    expect client.put("/claims/{id}/replacement", `{"serial":"R11","batch":"A"}`).status() == 403
  }

  expect team.log("R10", "2025-10-01").status() == 201
  expect conflict(team.correct(id, "R11", "A")) == "in_use"
  again = team.correct(id, "R10", "A")
  expect again.status() == 200 and again.int_at("corrections.size") == 1
  expect conflict(team.correct(id_of(team, "C1"), "R11", "A")) == "not_replaced"
}

test "mistakes are put right, and the factory is asked for just what it owes" {
  helpers.with_server(() => {
    terms = `{"name":"Main","warranty_months":24,"threshold_percent":5,"labor_cost":6.25}`
    expect admin().post("/contracts", terms).status() == 201
    team = helpers.add_team()

    correct_a_size(team)
    correct_a_size_after_a_credit(team)
    overturn_a_rejection(team)
    keep_a_rejection(team)
    correct_a_replacement(team)
  })
}
