import keys
import tasks
import server/scenarios { Reply }
import ./helpers {
  ReceiptBody, Swap, Team, admin, conflict, race, race_statuses, refusal, swap_for, too_late, total,
  winner_of, with_team,
}

with scenarios, Keys, keys.KeyChecks = helpers.test_keys()

// Makes batch A faulty, with claims 1 to 3 for A1 to A3. It then owes 138.75.
fn confirm_three(team: Team) {
  for n in 1..=3 { expect team.send_back("A{n}") == n }
}

test "a receipt mixes contracts, and shows its lines by claim with the remedy first" {
  with_team(team => {
    confirm_three(team)
    helpers.add_second_contract()
    _ = helpers.add_batch("C", size: 1, contract_id: 2)
    _ = helpers.buy("C", "2025-01-15", ["C1"], price: 1_000_000)
    _ = team.send_back("C1")

    saved =
      team.receive(ReceiptBody { amount: 1_000_055.35, credits: ["C1", "A2"], labor: ["C1", "A1"] })
    expect saved.status() == 201 and saved.body == admin().get("/receipts/1").body
    expect saved.body
      == `{"id":1,"reference":"CN-1","received_on":"2027-02-20","amount":1000055.35,"recorded_by":3,`
        + `"lines":[{"claim_id":1,"failed":"A1","kind":"labor","amount":6.25},`
        + `{"claim_id":2,"failed":"A2","kind":"credit","amount":40.00},`
        + `{"claim_id":4,"failed":"C1","kind":"credit","amount":1000000.00},`
        + `{"claim_id":4,"failed":"C1","kind":"labor","amount":9.10}]}`
    expect total() == "92.50" and admin().get("/receipts/2").status() == 404

    shown = admin().get("/claims/4")
    expect shown.text_at("status") == "credited" and shown.int_at("settled_by") == 3
    for field in ["credit_reference", "labor_reference"] { expect shown.text_at(field) == "CN-1" }
    for field in ["settled_on", "labor_paid_on"] { expect shown.text_at(field) == "2027-02-20" }
    for field in ["remedy_receipt", "labor_receipt"] { expect shown.int_at(field) == 1 }
    expect not admin().get("/claims/1").contains("remedy_receipt")
  })
}

test "a serial number stands for its meter's confirmed claim that isn't superseded" {
  with_team(team => {
    first = team.send_back("A1", verdict: :rejected)
    _ = team.send_back("A1", too_late)
    _ = team.judge("BOX{first}", ["A1"], :confirmed)
    _ = team.send_back("A2", verdict: :rejected)
    second = team.send_back("A2")

    saved = team.receive(ReceiptBody { amount: 80, credits: ["A1", "A2"] })
    expect saved.int_at("lines.0.claim_id") == first and saved.int_at("lines.1.claim_id") == second
  })
}

test "a receipt is refused for its form, then its reference, then a line, then its amount" {
  with_team(team => {
    confirm_three(team)
    expect team.receive(ReceiptBody { amount: 40, credits: ["A1"] }).status() == 201

    wrong = ReceiptBody { amount: 1, credits: ["A2", "A1"] }
    expect team.receive(ReceiptBody { amount: 0 }).status() == 400
    expect refusal(team.receive(ReceiptBody { ..wrong, received_on: "2027-03-02" }))
      == "400 bad_date received_on"
    expect refusal(team.receive(ReceiptBody { ..wrong, credits: ["A2", "A2"] }))
      == "400 listed_twice A2"
    expect refusal(team.receive(ReceiptBody { ..wrong, labor: ["A3", "A3"] }))
      == "400 listed_twice A3"

    expect conflict(team.receive(wrong)) == "reference_taken"
    expect conflict(team.receive(ReceiptBody { ..wrong, received_on: "0000-01-01" }))
      == "reference_taken"
    expect refusal(team.receive(ReceiptBody { ..wrong, reference: "CN-2" }))
      == "409 already_settled A1"

    for amount in [Money(0), -40, 39.99, 40.01, 90_000_000_000_000] {
      reply = team.receive(ReceiptBody { reference: "CN-2", amount, credits: ["A2"] })
      expect conflict(reply) == "wrong_amount" and reply.text_at("error").contains(" 40.00")
    }

    expect total() == "98.75" and admin().get("/receipts/2").status() == 404
  })
}

test "a line that fails names its meter, and nothing is saved" {
  with_team(team => {
    _ = team.send_back("A1")
    _ = team.send_back("A2", too_late)
    _ = team.send_back("A3", verdict: :rejected)
    _ = team.log("A4")

    good = ReceiptBody { amount: 40, credits: ["A1"] }
    for (serial, for_credit, for_labor) in [
      ("Z1", "404", "404"),
      ("A2", "409 expired", "409 no_labor"),
      ("A3", "409 not_confirmed", "409 not_confirmed"),
      ("A4", "409 not_confirmed", "409 not_confirmed"),
      ("A5", "409 not_confirmed", "409 not_confirmed"),
    ] {
      expect refusal(team.receive(ReceiptBody { ..good, credits: ["A1", serial] }))
        == "{for_credit} {serial}"
      expect refusal(team.receive(ReceiptBody { ..good, labor: [serial] }))
        == "{for_labor} {serial}"
    }

    expect team.status("A1") == "owed"
  })
}

test "a receipt isn't from before any of its boxes was shipped" {
  with_team(team => {
    confirm_three(team)
    _ = team.send_back("A4", too_late)

    early = ReceiptBody { received_on: "2027-01-31", amount: 46.25 }
    expect refusal(team.receive(ReceiptBody { ..early, credits: ["A4"], labor: ["A1"] }))
      == "400 bad_date A4"
    expect refusal(team.receive(ReceiptBody { ..early, credits: ["A1"], labor: ["A4"] }))
      == "400 bad_date A4"
    expect team.receive(ReceiptBody {
      ..early,
      received_on: too_late,
      credits: ["A4"],
      labor: ["A4"],
    }).status() == 201
  })
}

test "what a single route records belongs to no receipt, and doesn't take its reference" {
  with_team(team => {
    confirm_three(team)
    expect team.credit(1).text_at("credit_reference") == "CN-7"
    expect team.receive(ReceiptBody { reference: "CN-7", amount: 40, credits: ["A2"] }).status()
      == 201
    expect not team.pay_labor(1).contains("_receipt")
    expect admin().get("/receipts/1").int_at("lines.size") == 1
  })
}

test "receipts are paged oldest first, without their lines, and filtered by reference" {
  with_team(team => {
    confirm_three(team)
    for n, reference in ["CN 9/27", "CN-1", "cn-1"] {
      _ = team.receive(ReceiptBody { reference, amount: 40, credits: ["A{n + 1}"] })
    }

    first = admin().get("/receipts?limit=2")
    expect first.int_at("items.size") == 2
      and first.json_at("items.0")
        == `{"id":1,"reference":"CN 9/27","received_on":"2027-02-20","amount":40.00,"recorded_by":3}`
    expect admin().get("/receipts?after={first.text_at("next")}").int_at("items.0.id") == 3

    for (reference, id) in [("CN%209%2F27", 1), ("CN-1", 2)] {
      found = admin().get("/receipts?reference={reference}")
      expect found.int_at("items.size") == 1 and found.int_at("items.0.id") == id
    }

    expect admin().get("/receipts?reference=CN").int_at("items.size") == 0
  })
}

test "a list may be left out or null" {
  with_team(team => {
    _ = team.send_back("A1")
    body =
      `{"reference":"CN-1","received_on":"2027-02-20","amount":40,"credits":["A1"],"labor":null}`
    expect team.stores.post("/receipts", body).status() == 201
  })
}

test "of two receipts at once that share a line or a reference, one is saved, and all of it" {
  set_time_limit(5m)
  (second, code) = each(
    (ReceiptBody { reference: "CN-2", amount: 80, credits: ["A2", "A1"] }, "already_settled"),
    (
      ReceiptBody { reference: "CN-2", amount: 46.25, credits: ["A2"], labor: ["A1"] },
      "already_paid",
    ),
    (ReceiptBody { amount: 40, credits: ["A2"] }, "reference_taken"),
  )
  with_team(team => {
    confirm_three(team)
    sent = [ReceiptBody { amount: 46.25, credits: ["A1"], labor: ["A1"] }, second]
    replies = race(() => team.receive(sent[0]), () => team.receive(sent[1]))

    winner = winner_of(replies, 201, loser_code: code)
    expect total() == "{138.75 - sent[winner].amount}"
  })
}

// ## Replacements

fn delivery(replacements: [Swap]) -> ReceiptBody { ReceiptBody { amount: 0, replacements } }

test "each replacement keeps its own meter's warranty, and shows as it was last corrected" {
  with_team(team => {
    _ = helpers.add_batch("C", size: 10)
    _ = helpers.buy("C", "2025-06-30", ["C0"])
    for serial in ["A1", "C0"] { _ = team.send_back(serial) }

    saved = team.receive(delivery([swap_for("C0", "B1"), swap_for("A1", "C1", "C")]))
    expect saved.json_at("amount") == "0.00" and total() == "0.00"
    expect saved.json_at("lines.0")
      == `{"claim_id":1,"failed":"A1","kind":"replacement","amount":0.00,"serial":"C1","batch":"C"}`
    expect team.status("A1") == "replaced" and team.latest("A1", "remedy_receipt") == "1"
    for (serial, failed, last_day) in [("C1", "A1", "2027-01-15"), ("B1", "C0", "2027-06-30")] {
      meter = admin().get("/meters/{serial}")
      expect meter.text_at("replaces") == failed and meter.text_at("covered_through") == last_day
      expect meter.text_at("received_on") == "2027-02-20"
    }

    expect team.correct(1, "B2").int_at("remedy_receipt") == 1
    shown = admin().get("/receipts/1")
    expect shown.text_at("lines.0.serial") == "B2" and shown.text_at("lines.0.batch") == "B"
  })
}

test "a meter is named once for a remedy, and so is a new one" {
  with_team(team => {
    confirm_three(team)
    first = swap_for("A1", "B1")
    expect refusal(team.receive(delivery([first, swap_for("A1", "B2")]))) == "400 listed_twice A1"
    expect refusal(team.receive(delivery([first, swap_for("A2", "B1")]))) == "400 listed_twice B1"
    expect refusal(team.receive(ReceiptBody { amount: 40, credits: ["A1"], replacements: [first] }))
      == "400 listed_twice A1"
  })
}

test "a replacement that fails names the failed meter, and goes by the records before the receipt" {
  with_team(team => {
    confirm_three(team)
    _ = team.credit(3)
    _ = team.send_back("A4", too_late)

    first = swap_for("A1", "B1")
    for (second, wanted) in [
      (swap_for("A2", "A9"), "409 serial_taken A2"),
      (swap_for("A2", "A1"), "409 serial_taken A2"),
      (swap_for("A2", "Z1", "Z"), "404 A2"),
      (swap_for("A2", "A10", "A"), "409 batch_full A2"),
      (swap_for("A3", "B2"), "409 already_settled A3"),
      (swap_for("A4", "B2"), "400 bad_date A4"),
      (swap_for("A5", "B2"), "409 not_confirmed A5"),
      (swap_for("B1", "B2"), "404 B1"),
    ] {
      sent = ReceiptBody {
        ..delivery([first, second, swap_for("Z9", "B9")]),
        received_on: "2026-08-01",
      }

      expect refusal(team.receive(sent)) == wanted
    }

    expect team.status("A1") == "owed" and admin().get("/meters/B1").status() == 404
  })
}

test "new meters have to fit their batches all together" {
  with_team(team => {
    confirm_three(team)
    for code in ["C", "D"] { _ = helpers.add_batch(code, size: 2) }
    _ = helpers.buy("C", "2025-01-15", ["C0"])

    two = [swap_for("A1", "C1", "C"), swap_for("A2", "D1", "D")]
    expect refusal(team.receive(delivery([two[0], two[1], swap_for("A3", "C2", "C")])))
      == "409 batch_full A3"
    expect team.receive(delivery([two[0], two[1], swap_for("A3", "D2", "D")])).status() == 201
  })
}

test "when a receipt and a single route want one meter, serial number or place, one gets it" {
  set_time_limit(5m)
  (id, serial, batch, code) = each(
    (1, "B1", "B", "already_settled"),
    (3, "C1", "B", "serial_taken"),
    (3, "C2", "C", "batch_full"),
  )
  with_team(team => {
    confirm_three(team)
    _ = helpers.add_batch("C", size: 1)
    sent = ReceiptBody { amount: 40, credits: ["A1"], replacements: [swap_for("A2", "C1", "C")] }
    replies = race(() => team.receive(sent), () => team.replace(id, serial, batch))

    winner = winner_of(replies, 201, loser_code: code)
    expect total() == if winner == 0 { "58.75" } else { "98.75" }
  })
}

// ## Voiding

// It has a line of each kind, for the claims of `confirm_three`.
fn mixed() -> ReceiptBody {
  ReceiptBody {
    amount: 46.25,
    credits: ["A1"],
    labor: ["A2"],
    replacements: [swap_for("A2", "B2")],
  }
}

test "voiding puts the records back as they were, and keeps the receipt" {
  with_team(team => {
    confirm_three(team)
    _ = team.pay_labor(1)
    paths = ["/owed", "/claims", "/batches", "/meters/A2", "/meters/B2"]
    before = paths.map(path => admin().get(path).body)
    saved = team.receive(mixed())

    scenarios.move_clock(24h)
    other_clerk = Team { ..team, stores: helpers.add_account(:stores) }
    voided = other_clerk.void(1)
    expect paths.map(path => admin().get(path).body) == before
    expect voided.int_at("voided_by") == 5 and voided.text_at("void_reason") == "Wrong meter"
    expect voided.text_at("voided_at").starts_with("2027-03-02")
    for field in ["reference", "received_on", "amount", "recorded_by", "lines"] {
      expect voided.json_at(field) == saved.json_at(field)
    }

    // Its reference and its new serial number are used again, the other way round.
    again = ReceiptBody { ..mixed(), credits: ["A2"], replacements: [swap_for("A1", "B2")] }
    expect team.receive(again).status() == 201 and team.correct(1, "B3").status() == 200
    expect team.void(1, "Again").body == voided.body
      and admin().get("/receipts/1").body == voided.body
    expect total() == "46.25" and admin().get("/meters/B3").status() == 200
  })
}

test "a void receipt's replacements give up their places, and their claims keep their corrections" {
  with_team(team => {
    confirm_three(team)
    _ = helpers.add_batch("C", size: 1)
    _ = team.receive(mixed())
    _ = team.correct(2, "C1", "C")
    expect helpers.buy("B", "2025-01-15", ["B2"]).status() == 201

    expect team.void(1).text_at("lines.1.serial") == "C1"
    expect admin().get("/meters/B2").status() == 200
      and admin().delete("/batches/C").status() == 204
    expect admin().get("/receipts/1").text_at("lines.1.batch") == "C"
    expect conflict(team.correct(2, "B3")) == "not_replaced"
    expect team.credit(2).text_at("corrections.0.serial") == "B2"
  })
}

test "a receipt isn't voided without a reason, or while one of its replacements has a claim" {
  with_team(team => {
    confirm_three(team)
    saved = team.receive(mixed()).body
    for reason in ["", " ", "é".repeat(2001)] { expect team.void(1, reason).status() == 400 }
    expect team.void(2).status() == 404

    _ = team.send_back("B2", "2027-02-20", :rejected)
    expect refusal(team.void(1, "é".repeat(2000))) == "409 in_use B2"
    expect admin().get("/receipts/1").body == saved and total() == "52.50"
  })
}

test "a batch stays faulty until all that it earned is void, and a size judges it afresh" {
  with_team(team => {
    for n in 1..=3 { _ = team.send_back("A{n}", too_late) }
    _ = team.receive(ReceiptBody { amount: 6.25, labor: ["A1"] })
    _ = team.receive(ReceiptBody { reference: "CN-2", amount: 40, credits: ["A2"] })

    expect team.void(1).status() == 200 and helpers.set_size("A", 1000).contains("faulty_since")
    expect team.void(2).status() == 200 and helpers.is_faulty("A") and total() == "138.75"
    expect not helpers.set_size("A", 1000).contains("faulty_since") and total() == "0.00"
  })
}

test "a claim whose receipt is void can be superseded, and its meter then earns once" {
  with_team(team => {
    first = team.send_back("A1", verdict: :rejected)
    for n in 1..=3 { _ = team.send_back("A{n}", too_late) }
    sent = ReceiptBody { amount: 46.25, credits: ["A1"], labor: ["A1"] }
    _ = team.receive(sent)
    _ = team.void(1)
    _ = helpers.set_size("A", 1000)
    expect team.judge("BOX{first}", ["A1"], :confirmed).status() == 200

    _ = helpers.set_size("A", 10)
    expect team.receive(sent).int_at("lines.0.claim_id") == first and total() == "92.50"
    expect admin().get("/receipts/1").int_at("lines.0.claim_id") == first + 1
  })
}

// ## Corrected prices and labor costs

test "a receipt keeps its lines when their price is corrected, even if it's void" {
  with_team(team => {
    confirm_three(team)
    _ = team.receive(mixed())
    voided = team.void(1).body
    expect helpers.set_price(1, 4).status() == 200
    saved = team.receive(ReceiptBody { ..mixed(), amount: 10.25 })
    expect saved.json_at("lines.0.amount") == "4.00"

    expect helpers.set_price(1, 400).status() == 200 and total() == "412.50"
    expect admin().get("/receipts/1").body == voided
    expect admin().get("/receipts/2").body == saved.body
  })
}

test "a receipt keeps its lines when their labor cost is corrected, and its void owes the new one" {
  cost = each(Money(0), 625)
  with_team(team => {
    confirm_three(team)
    saved = team.receive(mixed())
    expect helpers.set_labor(1, cost).status() == 200 and total() == "{cost * 2 + 40}"
    expect admin().get("/receipts/1").body == saved.body
    expect conflict(team.pay_labor(2)) == "already_paid"

    voided = team.void(1)
    expect voided.json_at("lines") == saved.json_at("lines") and total() == "{cost * 3 + 120}"

    expect helpers.set_labor(1, 7).status() == 200 and total() == "141.00"
    expect conflict(team.receive(mixed())) == "wrong_amount"
    expect team.receive(ReceiptBody { ..mixed(), amount: 47 }).json_at("lines.2.amount") == "7.00"
    expect admin().get("/receipts/1").body == voided.body
  })
}

test "voiding puts back the same meters and labor, at today's price" {
  price = each(Money(0), 4, 40, 400)
  with_team(team => {
    confirm_three(team)
    expect team.receive(mixed()).status() == 201 and total() == "52.50"
    for each in [Money(7), price] { expect helpers.set_price(1, each).status() == 200 }
    expect team.void(1).status() == 200 and total() == "{price * 3 + 18.75}"
    for serial in ["A1", "A2", "A3"] {
      for field in ["unit_price", "owed.meters_value"] {
        expect team.latest(serial, field) == "{price}"
      }
    }

    // A credit comes to what's owed, and so does voiding that.
    again = ReceiptBody { amount: price * 2, credits: ["A1", "A3"] }
    expect team.receive(again).json_at("lines.0.amount") == "{price}"
    expect total() == "{price + 18.75}"
    expect team.void(2).status() == 200 and total() == "{price * 3 + 18.75}"
  })
}

// ## Races and faults

test "when a receipt is voided twice at once, one reason is kept and both are told it" {
  set_time_limit(5m)
  with_team(team => {
    confirm_three(team)
    _ = team.receive(mixed())
    replies = race(() => team.void(1, "Reason 0"), () => team.void(1, "Reason 1"))

    for reply in replies { expect reply.body == admin().get("/receipts/1").body }
    expect replies[0].int_at("lines.size") == 3 and total() == "138.75"
  })
}

test "when a receipt is voided as its replacement's failure is logged, one of them is saved" {
  set_time_limit(5m)
  with_team(team => {
    confirm_three(team)
    _ = team.receive(mixed())
    statuses = race_statuses(() => team.void(1), () => team.log("B2", "2027-02-20"))

    expect (statuses, total()) == ([200, 404], "138.75")
      or (statuses, total()) == ([409, 201], "52.50")
  })
}

test "when a receipt is voided as its replacement is corrected, it shows the last serial number" {
  set_time_limit(5m)
  with_team(team => {
    confirm_three(team)
    _ = team.receive(mixed())
    statuses = race_statuses(() => team.void(1), () => team.correct(2, "B3"))

    kept = admin().get("/receipts/1").text_at("lines.1.serial")
    expect statuses == [200, if kept == "B3" { 200 } else { 409 }]
    for serial in ["B2", "B3"] { expect admin().get("/meters/{serial}").status() == 404 }
  })
}

test "when a receipt is voided as its meter is settled again, the meter has one remedy at most" {
  set_time_limit(5m)
  with_team(team => {
    confirm_three(team)
    _ = team.receive(mixed())
    again = ReceiptBody { reference: "CN-2", amount: 46.25, credits: ["A2"], labor: ["A2"] }
    statuses = race_statuses(() => team.void(1), () => team.receive(again))

    expect (statuses, total()) == ([200, 201], "92.50")
      or (statuses, total()) == ([200, 409], "138.75")
  })
}

test "when a receipt and a larger size arrive at once, its batch is faulty just if it's saved" {
  set_time_limit(5m)
  with_team(team => {
    for n in 1..=3 { _ = team.send_back("A{n}", too_late) }
    statuses = race_statuses(() => team.receive(mixed()), () => helpers.set_size("A", 1000))

    expect statuses == [if helpers.is_faulty("A") { 201 } else { 409 }, 200]
  })
}

test "when a receipt and a new price arrive at once, it's saved at the old one or refused" {
  set_time_limit(5m)

  // A price takes fewer statements, so with no delay it always comes first.
  delay = each(0ms, 100ms, 200ms, 400ms)
  with_team(team => {
    confirm_three(team)
    replies = race(() => team.receive(mixed()), () => helpers.set_price(1, 4), delay)

    expect replies[1].status() == 200
    if replies[0].status() == 201 {
      expect admin().get("/receipts/1").body == replies[0].body and total() == "16.50"
      expect team.void(1).status() == 200 and total() == "30.75"
    } else {
      expect conflict(replies[0]) == "wrong_amount" and total() == "30.75"
    }
  })
}

test "when a receipt and a new labor cost arrive at once, it's saved at the old one or refused" {
  set_time_limit(5m)
  delay = each(0ms, 200ms, 400ms)
  with_team(team => {
    confirm_three(team)
    replies = race(() => team.receive(mixed()), () => helpers.set_labor(1, 7), delay)

    expect replies[1].status() == 200
    if replies[0].status() == 201 {
      expect replies[0].json_at("lines.2.amount") == "6.25"
      expect admin().get("/receipts/1").body == replies[0].body and total() == "54.00"
    } else {
      expect conflict(replies[0]) == "wrong_amount" and total() == "141.00"
    }
  })
}

test "when a receipt is voided as its price is corrected, its meters are owed at the new one" {
  set_time_limit(5m)
  with_team(team => {
    confirm_three(team)
    _ = team.receive(mixed())
    _ = helpers.set_price(1, 4)
    expect race_statuses(() => team.void(1), () => helpers.set_price(1, 5)) == [200, 200]
    expect total() == "33.75"
  })
}

test "whatever fails, a new price reaches all of its claims or none" {
  set_time_limit(5m)
  with_team(team => {
    confirm_three(team)
    _ = team.receive(mixed())
    _ = team.void(1)
    reply = simulate(() => helpers.set_price(1, 5))

    is_saved = team.latest("A1", "unit_price") == "5.00"
    expect total() == if is_saved { "33.75" } else { "138.75" }
    if reply.end is :status(200) { expect is_saved }
  })
}

test "whatever fails, a receipt is saved whole or not at all, and so is voiding it" {
  set_time_limit(5m)
  is_voiding = each(false, true)
  with_team(team => {
    confirm_three(team)
    if is_voiding { _ = team.receive(mixed()) }
    reply = simulate(() => if is_voiding { team.void(1) } else { team.receive(mixed()) })

    listed = admin().get("/receipts")
    stands = listed.int_at("items.size") == 1 and not listed.contains("voided_at")
    expect total() == if stands { "52.50" } else { "138.75" }
    expect admin().get("/meters/B2").status() == if stands { 200 } else { 404 }
    if reply.end is :status(200 | 201) { expect stands == not is_voiding }
  })
}
