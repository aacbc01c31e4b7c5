// The owner's own cases for putting mistakes right, and for receipts. They run in order, on one
// server. Those with 10,000 meters are in test/, and those with an upgrade in database.tests.
import json
import keys
import server/scenarios
import ./helpers {
  ReceiptBody, Team, admin, conflict, is_faulty, refusal, set_price, set_size, swap_for, total,
}

with scenarios, Keys, keys.KeyChecks = helpers.test_keys()

fn add_meters(batch: Str, size: Int, serials: [Str]) {
  expect helpers.add_batch(batch, size).status() == 201
  expect helpers.buy(batch, "2023-01-15", serials).status() == 201
}

fn correct_a_size(team: Team) {
  add_meters("A", size: 10, ["A1"])
  id = team.send_back("A1", "2025-03-01", shipped_on: "2025-04-01")
  expect total() == "46.25"

  expect set_size("A", 10_000).status() == 200
  expect not is_faulty("A") and total() == "0.00"
  expect team.status("A1") == "expired" and team.latest("A1", "is_revived") == "false"
  expect conflict(team.credit(id)) == "expired"
  expect conflict(team.pay_labor(id)) == "no_labor"

  expect set_size("A", 19).contains("faulty_since") and total() == "46.25"
  expect set_size("A", 20).status() == 200 and not is_faulty("A") and total() == "0.00"

  expect set_size("A", 19).status() == 200 and team.pay_labor(id).status() == 201
  expect set_size("A", 10_000).int_at("size") == 10_000
  expect is_faulty("A") and total() == "40.00"
}

fn correct_a_size_after_a_credit(team: Team) {
  add_meters("C", size: 10, ["C1"])
  expect team.credit(team.send_back("C1", "2024-06-01", shipped_on: "2024-07-01")).status() == 201
  expect admin().get("/owed").text_at("batches.1.batch") == "C"
  expect admin().get("/owed").json_at("batches.1.total") == "6.25"

  expect set_size("C", 100).status() == 200 and not is_faulty("C")
  expect admin().get("/owed").int_at("batches.size") == 1 and total() == "40.00"
  expect team.status("C1") == "credited"
}

fn faults(batch: Str) -> Int { admin().get("/batches/{batch}").int_at("confirmed_faults") }
fn claim_with(id: Int) -> scenarios.Reply { admin().get("/claims/{id}") }

fn overturn_a_rejection(team: Team) {
  add_meters("B", size: 20, ["B1", "B2"])
  first = team.send_back("B1", "2024-06-01", :rejected, shipped_on: "2024-07-01")
  second = team.send_back("B1", "2025-03-01", shipped_on: "2025-04-01")
  expect claim_with(second).text_at("status") == "expired"

  expect team.judge("BOX{first}", ["B1"], :confirmed).status() == 200
  expect claim_with(first).text_at("status") == "owed"
  expect claim_with(second).text_at("status") == "superseded"
  expect faults("B") == 1 and not is_faulty("B")
  expect admin().get("/owed").text_at("batches.1.batch") == "B"
  expect admin().get("/owed").json_at("batches.1.total") == "40.00"

  before = admin().get("/claims").body
  expect team.judge("BOX{second}", ["B1"], :confirmed).status() == 200
  expect admin().get("/claims").body == before and faults("B") == 1

  _ = team.send_back("B2", "2024-08-01", shipped_on: "2024-09-01")
  expect is_faulty("B") and faults("B") == 2
  expect admin().get("/owed").json_at("batches.1")
    == `{"batch":"B","is_faulty":true,"verdicts":0,"meters":2,"meters_value":80.00,"labor":12.50,"total":92.50}`
  expect claim_with(second).text_at("status") == "superseded"
  expect claim_with(second).json_at("is_revived") == "false"
  expect admin().get("/claims?box=BOX{second}&outstanding=true").int_at("items.size") == 0
  expect conflict(team.credit(second)) == "superseded"
}

fn keep_a_rejection(team: Team) {
  add_meters("D", size: 100, ["D1"])
  first = team.send_back("D1", "2024-03-01", :rejected, shipped_on: "2024-04-01")
  _ = team.send_back("D1", "2024-06-01", shipped_on: "2024-07-01")
  expect team.status("D1") == "owed"
  expect conflict(team.judge("BOX{first}", ["D1"], :confirmed)) == "already_claimed"
}

fn id_of(team: Team, serial: Str) -> Int { team.latest(serial, "id").to_int() else panic("an id") }

fn correct_a_replacement(team: Team) {
  id = id_of(team, "B2")
  expect team.replace(id, "R1O", "D", on_day: "2025-09-01").status() == 201 and total() == "132.50"

  corrected = team.correct(id, "R10", "A")
  expect corrected.status() == 200 and corrected.int_at("corrections.size") == 1
  expect corrected.text_at("corrections.0.serial") == "R1O"
  expect corrected.text_at("corrections.0.batch") == "D"
  expect admin().get("/meters/R1O").status() == 404 and total() == "132.50"

  meter = admin().get("/meters/R10")
  expect meter.text_at("batch") == "A" and meter.text_at("received_on") == "2025-09-01"
  expect meter.text_at("replaces") == "B2" and meter.text_at("covered_through") == "2025-01-15"

  expect conflict(team.correct(id, "B1", "A")) == "serial_taken"
  for client in [team.technician, admin()] {
    expect client.put("/claims/{id}/replacement", `{"serial":"R11","batch":"A"}`).status() == 403
  }

  expect team.log("R10", "2025-10-01").status() == 201
  expect conflict(team.correct(id, "R11", "A")) == "in_use"
  again = team.correct(id, "R10", "A")
  expect again.status() == 200 and again.int_at("corrections.size") == 1
  expect conflict(team.correct(id_of(team, "C1"), "R11", "A")) == "not_replaced"
}

fn owed_by(batch: Str, field: Str = "total") -> Text {
  statement = admin().get("/owed")
  for n in 0..statement.int_at("batches.size") {
    if statement.text_at("batches.{n}.batch") == batch {
      return statement.json_at("batches.{n}.{field}")
    }
  }

  "nothing"
}

fn is_unknown(serial: Str) -> Bool { admin().get("/meters/{serial}").status() == 404 }

fn send_in_two_batches(team: Team) {
  add_meters("E", size: 20, ["E1", "E2", "E3", "E4"])
  expect helpers.add_batch("F", size: 100).status() == 201
  expect helpers.buy("F", "2023-01-15", ["F1", "F2", "F3"], price: 55.5).status() == 201
  expect helpers.add_batch("N", size: 2).status() == 201

  serials = ["E1", "E2", "E3", "E4", "F1", "F2", "F3"]
  for serial in serials {
    _ = team.log(serial, if serial is "E3" | "F3" { "2025-03-01" } else { "2024-06-01" })
  }

  _ = team.ship("X6", serials, "2025-04-01")
  _ = team.judge("X6", ["E4"], :rejected)
  _ = team.judge("X6", serials.filter(serial => serial != "E4"), :confirmed)
  expect is_faulty("E")
    and not is_faulty("F")
    and owed_by("E") == "138.75"
    and owed_by("F") == "111.00"
}

const arrived: Str = "2025-09-01"

fn lines_of(saved: scenarios.Reply) -> Text {
  lines = List.filled_by(saved.int_at("lines.size"), n => {
    "{saved.text_at("lines.{n}.failed")} {saved.text_at("lines.{n}.kind")} {saved.json_at("lines.{n}.amount")}"
  })

  lines.join(", ")
}

fn record_a_receipt(team: Team) {
  note = ReceiptBody {
    received_on: arrived,
    amount: 148,
    credits: ["E1", "E3", "F1"],
    labor: ["E1", "E2"],
    replacements: [swap_for("E2", "N1", "N")],
  }

  wrong = team.receive(ReceiptBody { ..note, amount: 148.01 })
  expect conflict(wrong) == "wrong_amount" and wrong.text_at("error").contains("148.00")
  expect is_unknown("N1") and owed_by("E") == "138.75" and owed_by("F") == "111.00"
  for client in [team.technician, admin()] {
    expect client.post("/receipts", json.encode(note)).status() == 403
  }

  saved = team.receive(note)
  expect saved.status() == 201 and saved.int_at("id") == 1
  expect lines_of(saved)
    == "E1 credit 40.00, E1 labor 6.25, E2 replacement 0.00, E2 labor 6.25, E3 credit 40.00, F1 credit 55.50"
  expect owed_by("E") == "6.25" and owed_by("F") == "55.50"

  meter = admin().get("/meters/N1")
  expect meter.text_at("replaces") == "E2" and meter.text_at("covered_through") == "2025-01-15"
  for field in ["credit_reference", "labor_reference"] {
    expect team.latest("E1", field) == `"CN-1"`
  }

  for field in ["remedy_receipt", "labor_receipt"] { expect team.latest("E1", field) == "1" }
}

fn refuse_other_receipts(team: Team) {
  first = ReceiptBody { received_on: arrived, amount: 55.5, credits: ["F2"] }
  expect conflict(team.receive(first)) == "reference_taken"

  note = ReceiptBody { ..first, reference: "CN-2" }
  for (serial, code) in [("F3", "expired"), ("E4", "not_confirmed"), ("E2", "already_settled")] {
    reply = team.receive(ReceiptBody { ..note, credits: ["F2", serial] })
    expect conflict(reply) == code and reply.text_at("field") == serial
  }

  expect conflict(team.receive(ReceiptBody { ..note, labor: ["F2"] })) == "no_labor"
  expect conflict(team.receive(ReceiptBody { ..note, labor: ["E1"] })) == "already_paid"
  both = ReceiptBody { ..note, replacements: [swap_for("F2", "N2", "N")] }
  expect team.receive(both).status() == 400 and team.status("F2") == "owed"
}

fn void_a_receipt(team: Team) {
  expect team.correct(id_of(team, "E2"), "N9", "N").status() == 200
  expect admin().get("/receipts/1").text_at("lines.2.serial") == "N9"
  single = `{"reference":"CN-1","received_on":"2025-09-01"}`
  expect team.stores.post("/claims/{id_of(team, "F2")}/credit", single).status() == 201
  expect set_size("E", 10_000).contains("faulty_since")

  voided = team.void(1, "First")
  expect voided.status() == 200 and voided.int_at("lines.size") == 6
  expect voided.text_at("lines.2.serial") == "N9" and voided.json_at("amount") == "148.00"
  expect owed_by("E") == "138.75" and owed_by("F") == "55.50"
  expect team.status("F2") == "credited" and is_unknown("N9")

  reopened = claim_with(id_of(team, "E2"))
  expect reopened.text_at("status") == "owed" and reopened.int_at("corrections.size") == 1
  expect not reopened.contains("_receipt")

  expect is_faulty("E") and set_size("E", 10_000).status() == 200 and not is_faulty("E")
  expect team.status("E3") == "expired" and owed_by("E") == "80.00"
}

fn use_a_reference_again(team: Team) {
  replacements = [swap_for("E1", "N1", "N"), swap_for("E2", "N2", "N"), swap_for("F1", "N3", "N")]
  note = ReceiptBody { received_on: arrived, amount: 0, replacements }
  expect conflict(team.receive(note)) == "batch_full"
  expect team.receive(ReceiptBody { ..note, replacements: replacements[..2] }).status() == 201

  again = team.void(1, "Second")
  expect again.status() == 200 and again.text_at("void_reason") == "First"
  expect team.status("E1") == "replaced" and team.status("E2") == "replaced"

  listed = admin().get("/receipts?reference=CN-1")
  expect listed.int_at("items.size") == 2 and listed.text_at("items.0.void_reason") == "First"
  expect listed.int_at("items.1.id") == 2 and not listed.json_at("items.1").contains("void")
}

fn void_a_delivery(team: Team) {
  id = team.log("N2", "2025-10-01").int_at("id")
  refused = team.void(2)
  expect conflict(refused) == "in_use" and refused.text_at("field") == "N2"
  expect admin().get("/meters/N1").text_at("replaces") == "E1"

  expect team.technician.delete("/claims/{id}").status() == 204
  expect team.void(2).status() == 200 and owed_by("E") == "80.00"
}

// Returns the id of the purchase whose price is wrong.
fn mistype_a_price(team: Team) -> Int {
  expect helpers.add_batch("H", size: 100).status() == 201
  expect helpers.add_batch("K", size: 10).status() == 201
  id = helpers.buy("H", "2023-01-15", ["H1", "H2", "H3", "H4", "H5"], price: 400).int_at("id")
  expect helpers.buy("H", "2023-01-15", ["H6"], price: 55.5).int_at("id") == id + 1

  serials = ["H1", "H2", "H3", "H4", "H6"]
  for serial in serials {
    _ = team.log(serial, if serial == "H4" { "2025-03-01" } else { "2024-06-01" })
  }

  _ = team.ship("X7", serials, "2025-04-01")
  _ = team.judge("X7", serials, :confirmed)
  expect team.credit(id_of(team, "H2"), arrived).status() == 201
  expect team.replace(id_of(team, "H3"), "K1", "K", arrived).status() == 201
  _ = team.send_back("K1", "2025-10-01", shipped_on: "2025-11-01")
  expect not is_faulty("H") and is_faulty("K")
  expect owed_by("H") == "455.50" and owed_by("K") == "406.25"
  id
}

fn refuse_other_prices(team: Team, id: Int) {
  path = "/purchases/{id}/price"
  for client in [team.technician, team.stores, team.factory] {
    expect client.put(path, `{"unit_price":40.00}`).status() == 403
  }

  for body in [`{"unit_price":-1}`, `{"unit_price":40.001}`, `{"unit_price":1000000.01}`, `{}`] {
    expect admin().put(path, body).status() == 400
  }

  expect set_price(999, 40).status() == 404
  expect owed_by("H") == "455.50" and owed_by("K") == "406.25"
}

fn correct_a_price(team: Team, id: Int) {
  corrected = set_price(id, 40)
  expect corrected.status() == 200 and corrected.json_at("unit_price") == "40.00"
  expect corrected.text_at("purchased_on") == "2023-01-15"
  expect corrected.text_at("covered_through") == "2025-01-15"
  expect owed_by("H") == "95.50" and owed_by("K") == "46.25"

  listed = admin().get("/purchases")
  expect listed.json_at("items.{id - 1}") == corrected.body
  expect listed.json_at("items.{id}.unit_price") == "55.50"

  for serial in ["H1", "H2", "H3", "H4", "K1"] {
    expect team.latest(serial, "unit_price") == "40.00"
  }

  expect team.latest("H6", "unit_price") == "55.50"
  for (serial, status) in [("H2", "credited"), ("H3", "replaced"), ("H4", "expired")] {
    expect team.status(serial) == status and team.latest(serial, "owed.total") == "0.00"
  }
}

fn correct_it_again(team: Team, id: Int) {
  expect set_price(id, 40).status() == 200 and owed_by("H") == "95.50" and owed_by("K") == "46.25"

  expect set_price(id, 0).status() == 200 and team.status("H1") == "owed"
  expect owed_by("H", "meters") == "2" and owed_by("H") == "55.50" and owed_by("K") == "6.25"

  expect set_price(id, 42).status() == 200 and owed_by("H") == "97.50" and owed_by("K") == "48.25"
}

fn claim_at_the_new_price(team: Team) {
  expect team.log("H5", "2024-07-01").json_at("unit_price") == "42.00"
  _ = team.ship("X9", ["H5"], "2025-11-01")
  _ = team.judge("X9", ["H5"], :confirmed)
  expect is_faulty("H") and owed_by("H") == "219.00"
  expect team.status("H4") == "owed" and team.latest("H4", "owed.meters_value") == "42.00"

  note = ReceiptBody { reference: "CN-9", received_on: "2025-12-01", amount: 42, credits: ["H1"] }
  wrong = team.receive(ReceiptBody { ..note, amount: 400 })
  expect conflict(wrong) == "wrong_amount" and wrong.text_at("error").contains("42.00")
  expect team.receive(note).status() == 201 and owed_by("H") == "177.00"
}

fn void_after_a_new_price(team: Team) {
  expect helpers.add_batch("L", size: 100).status() == 201
  id = helpers.buy("L", "2023-01-15", ["L1", "L2", "L3"], price: 400).int_at("id")
  _ = team.send_all_back(["L1", "L2", "L3"], "2024-06-01", shipped_on: "2025-04-01")

  replacements = [swap_for("L1", "L8", "L"), swap_for("L2", "L9", "L")]
  delivery =
    team.receive(ReceiptBody { reference: "DN-20", received_on: arrived, amount: 0, replacements })
  expect set_price(id, 40).status() == 200 and team.void(delivery.int_at("id")).status() == 200
  expect owed_by("L") == "120.00" and not admin().get("/claims").contains("held_price")

  note = team.receive(ReceiptBody {
    reference: "CN-20",
    received_on: arrived,
    amount: 120,
    credits: ["L1", "L2", "L3"],
  })

  expect note.status() == 201 and set_price(id, 42).status() == 200
  voided = team.void(note.int_at("id"))
  expect voided.json_at("amount") == "120.00" and owed_by("L") == "126.00"
  expect List.filled_by(3, n => voided.json_at("lines.{n}.amount")) == ["40.00", "40.00", "40.00"]
}

fn refuse_other_dates(team: Team) {
  add_meters("R", size: 100, ["R1", "R2"])
  rejected = team.send_back("R2", "2024-06-01", :rejected, shipped_on: "2024-07-01")
  _ = team.send_all_back(["R1", "R2"], "2025-03-01", shipped_on: "2025-04-01")
  for serial in ["R1", "R2"] { expect team.status(serial) == "expired" }

  id = id_of(team, "R1")
  for client in [admin(), team.stores, team.factory] {
    expect client.put("/claims/{id}/failure", `{"failed_on":"2024-03-01"}`).status() == 403
  }

  for day in ["2023-01-14", "2025-04-02"] { expect team.redate(id, day).status() == 400 }
  expect team.redate(id_of(team, "R2"), "2024-06-30").status() == 400
  expect conflict(team.redate(rejected, "2024-06-01")) == "not_expired"
  expect owed_by("R") == "nothing"
}

fn correct_a_failure_date(team: Team) {
  id = id_of(team, "R1")
  for _ in 0..2 {
    expect team.redate(id, "2025-01-16").text_at("status") == "expired"
  }

  corrected = team.redate(id, "2025-01-15")
  expect corrected.status() == 200 and corrected.text_at("status") == "owed"
  expect corrected.json_at("is_in_warranty") == "true"
    and corrected.json_at("is_revived") == "false"
  old_days = List.filled_by(corrected.int_at("date_corrections.size"), n => {
    corrected.text_at("date_corrections.{n}.failed_on")
  })

  expect old_days == ["2025-03-01", "2025-01-16"]
  expect owed_by("R") == "40.00" and faults("R") == 2
  expect conflict(team.redate(id, "2025-01-14")) == "not_expired"
}

fn correct_a_labor_cost(team: Team) {
  id = helpers.add_contract("Second", months: 24, threshold_percent: 5, labor: 625.00)
  expect helpers.add_batch("M", size: 10, contract_id: id).status() == 201
  expect helpers.buy("M", "2023-01-15", ["M1", "M2", "M3"]).status() == 201
  _ = team.send_all_back(["M1", "M2", "M3"], "2024-06-01", shipped_on: "2025-04-01")
  expect owed_by("M") == "1995.00"

  note = ReceiptBody { reference: "CN-21", received_on: arrived, amount: 625, labor: ["M1"] }
  receipt_id = team.receive(note).int_at("id")
  expect team.pay_labor(id_of(team, "M2"), arrived).status() == 201

  path = "/contracts/{id}/labor"
  for client in [team.technician, team.stores, team.factory] {
    expect client.put(path, `{"labor_cost":6.25}`).status() == 403
  }

  for body in [`{"labor_cost":-1}`, `{"labor_cost":6.251}`] {
    expect admin().put(path, body).status() == 400
  }

  expect helpers.set_labor(id, 6.25).status() == 200 and owed_by("M") == "126.25"
  voided = team.void(receipt_id)
  expect voided.json_at("amount") == "625.00" and voided.json_at("lines.0.amount") == "625.00"
  expect owed_by("M") == "132.50"

  again = ReceiptBody { ..note, reference: "CN-22", amount: 12.5, labor: ["M1", "M3"] }
  expect team.receive(again).status() == 201 and owed_by("M") == "120.00"
}

// Fills batch P, and returns the id of its contract.
fn refuse_more_meters() -> Int {
  id = helpers.add_contract("Third", months: 24, threshold_percent: 5, labor: 6.25)
  for (code, size) in [("P", 3), ("Q", 1)] {
    expect helpers.add_batch(code, size, contract_id: id).status() == 201
  }

  expect helpers.buy("P", "2023-01-15", ["P1", "P2", "P3"]).status() == 201
  taken = helpers.buy("P", "2023-01-15", ["P9", "P3", "P2"])
  expect refusal(taken) == "409 serial_taken P2"
  expect taken.text_at("error") == "P2: is already registered"
  expect refusal(helpers.buy("P", "2023-01-15", ["P9"])) == "409 batch_full"
  id
}

fn refuse_single_replacements(team: Team) {
  _ = team.send_all_back(["P1", "P2", "P3"], "2024-06-01", shipped_on: "2025-04-01")
  expect owed_by("P") == "138.75"

  id = id_of(team, "P1")
  expect refusal(team.replace(id, "P3", "NOWHERE", arrived)) == "404"
  expect refusal(team.replace(id, "P3", "P", arrived)) == "409 serial_taken P3"
  expect refusal(team.replace(id, "P9", "P", arrived)) == "409 batch_full"
}

fn refuse_the_first_bad_line(team: Team) {
  taken = swap_for("P1", "P3", "P")
  note = ReceiptBody { reference: "CN-30", received_on: arrived, amount: 0, replacements: [taken] }
  expect refusal(team.receive(note)) == "409 serial_taken P1"

  replacements = [swap_for("P3", "Q1", "Q"), swap_for("P2", "Q2", "Q"), swap_for("P1", "P3", "Q")]
  expect refusal(team.receive(ReceiptBody { ..note, replacements })) == "409 batch_full P2"
  expect is_unknown("Q1")

  mixed = ReceiptBody { ..note, credits: ["Z2"], labor: ["Z1"] }
  expect refusal(team.receive(ReceiptBody { ..mixed, received_on: "9999-12-31" }))
    == "400 bad_date received_on"
  expect refusal(team.receive(mixed)) == "404 Z2"
  expect refusal(team.receive(ReceiptBody { ..mixed, credits: [] })) == "404 Z1"
  expect owed_by("P") == "138.75"
}

fn outstanding_in(batch: Str) -> List<Text> {
  listed = admin().get("/claims?batch={batch}&outstanding=true")
  List.filled_by(listed.int_at("items.size"), n => listed.text_at("items.{n}.serial"))
}

fn end_a_labor_cost(team: Team, contract_id: Int) {
  for serial in ["P1", "P2"] {
    expect team.credit(id_of(team, serial), arrived).status() == 201
  }

  expect team.pay_labor(id_of(team, "P1"), arrived).status() == 201 and owed_by("P") == "52.50"

  expect helpers.set_labor(contract_id, 0).status() == 200
  expect owed_by("P") == "40.00" and outstanding_in("P") == ["P3"]
  for (serial, code) in [("P1", "already_paid"), ("P2", "no_labor")] {
    note = ReceiptBody { reference: "CN-30", received_on: arrived, amount: 0, labor: [serial] }
    expect conflict(team.pay_labor(id_of(team, serial), arrived)) == code
    expect conflict(team.receive(note)) == code
  }
}

fn raise_it_again(team: Team, contract_id: Int) {
  expect helpers.set_labor(contract_id, 7).status() == 200
  expect owed_by("P") == "54.00" and outstanding_in("P") == ["P2", "P3"]

  saved = team.receive(ReceiptBody {
    reference: "CN-30",
    received_on: arrived,
    amount: 14,
    labor: ["P3", "P2"],
    replacements: [swap_for("P3", "Q1", "Q")],
  })

  expect saved.status() == 201
  expect lines_of(saved) == "P2 labor 7.00, P3 replacement 0.00, P3 labor 7.00"
  expect owed_by("P") == "nothing" and outstanding_in("P") == []
}

test "mistakes are put right, and the factory is asked for just what it owes" {
  helpers.with_server(() => {
    _ = helpers.add_contract("Main", months: 24, threshold_percent: 5, labor: 6.25)
    team = helpers.add_team()

    correct_a_size(team)
    correct_a_size_after_a_credit(team)
    overturn_a_rejection(team)
    keep_a_rejection(team)
    correct_a_replacement(team)

    send_in_two_batches(team)
    record_a_receipt(team)
    refuse_other_receipts(team)
    void_a_receipt(team)
    use_a_reference_again(team)
    void_a_delivery(team)

    purchase_id = mistype_a_price(team)
    refuse_other_prices(team, purchase_id)
    correct_a_price(team, purchase_id)
    correct_it_again(team, purchase_id)
    claim_at_the_new_price(team)

    void_after_a_new_price(team)
    refuse_other_dates(team)
    correct_a_failure_date(team)
    correct_a_labor_cost(team)

    contract_id = refuse_more_meters()
    refuse_single_replacements(team)
    refuse_the_first_bad_line(team)
    end_a_labor_cost(team, contract_id)
    raise_it_again(team, contract_id)
  })
}
