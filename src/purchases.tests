import keys
import server/scenarios
import ./helpers { admin, buy, set_price, with_server }
import ./warranty { Money, Status }

with scenarios, Keys, keys.KeyChecks = helpers.test_keys()

fn with_small_batch(scene: fn()) {
  with_server(() => {
    helpers.add_main_contract()
    _ = helpers.add_batch("A", size: 3)
    scene()
  })
}

test "a purchase starts its meters' warranty" {
  with_small_batch(() => {
    expect buy("A", "2025-06-30", ["A1", "A2"]).text_at("covered_through") == "2027-06-30"

    meter = admin().get("/meters/A2")
    expect meter.text_at("batch") == "A" and meter.text_at("covered_through") == "2027-06-30"
    expect admin().get("/meters/A3").status() == 404
  })
}

test "a refused purchase registers none of its meters" {
  with_small_batch(() => {
    _ = buy("A", "2025-06-30", ["A1"])
    taken = buy("A", "2025-06-30", ["A2", "A1"])
    expect taken.text_at("code") == "serial_taken" and taken.text_at("field") == "A1"
    expect buy("A", "2025-06-30", ["A2", "A3", "A4"]).text_at("code") == "batch_full"
    expect buy("A", "2025-06-30", ["A2", "A2"]).text_at("code") == "listed_twice"
    expect buy("A", "2025-06-30", ["a1"]).status() == 400
    expect buy("A", "2025-06-30", []).status() == 400
    expect buy("A", "2027-03-02", ["A2"]).status() == 400
    expect buy("A", "0000-01-01", ["A2"]).status() == 400
    expect buy("B", "2025-06-30", ["A2"]).status() == 404

    expect admin().get("/purchases").int_at("items.size") == 1
    expect buy("A", "2027-03-01", ["A2", "A3"]).status() == 201
  })
}

test "a mistaken purchase is removed with its meters, and only then its batch" {
  with_small_batch(() => {
    id = buy("A", "2025-06-30", ["A1"]).int_at("id")
    expect admin().delete("/batches/A").text_at("code") == "in_use"
    expect admin().delete("/purchases/{id}").status() == 204
    expect admin().get("/meters/A1").status() == 404
    expect admin().delete("/purchases/{id}").status() == 404
    expect admin().delete("/batches/A").status() == 204
  })
}

test "a corrected price has a new one's limits, and nothing else of a purchase changes" {
  with_small_batch(() => {
    bought = buy("A", "2025-06-30", ["A1"]).body
    for body in [
      `{"unit_price":-0.01}`,
      `{"unit_price":null}`,
      `{"unit_price":"four"}`,
      `{"unit_price":4,"purchased_on":"2025-06-29"}`,
      `{"unit_price":4,"batch":"A"}`,
    ] {
      expect admin().put("/purchases/1/price", body).status() == 400
    }

    expect set_price(2, 4).status() == 404 and set_price(Int.max_value(), 4).status() == 404
    expect admin().get("/purchases").json_at("items.0") == bought

    for price in [Money(0), 1_000_000, 1_000_000, 0.01] {
      corrected = set_price(1, price)
      expect corrected.status() == 200 and corrected.body == bought.replace("40.00", "{price}")
      expect admin().get("/purchases").json_at("items.0") == corrected.body
    }

    // Both routes read a number that's in quotes.
    quoted = `{"batch":"A","purchased_on":"2025-06-30","unit_price":"4","serials":["A2"]}`
    expect admin().post("/purchases", quoted).json_at("unit_price") == "4.00"
    expect admin().put("/purchases/1/price", `{"unit_price":"4"}`).json_at("unit_price") == "4.00"
  })
}

test "a corrected price changes nothing but prices, on a claim of any status" {
  helpers.with_team(team => {
    first = team.send_back("A0", verdict: :rejected)
    for serial in ["A0", "A1"] { _ = team.send_back(serial, helpers.too_late) }
    _ = team.judge("BOX{first}", ["A0"], :confirmed)
    _ = team.pay_labor(team.credit(team.send_back("A2")).int_at("id"))
    _ = team.replace(team.send_back("A3"), "B3")
    _ = team.send_back("B3", "2027-02-20")
    _ = team.send_back("A4", verdict: :rejected)
    for serial in ["A5", "A6"] { _ = team.log(serial) }
    _ = team.ship("X", ["A5"])

    claims = admin().get("/claims").body
    for status in Status.all { expect claims.contains(`"status":"` + status.name) }
    paths = ["/batches", "/boxes", "/meters/A3", "/meters/B3"]
    before = paths.map(path => admin().get(path).body)

    expect set_price(1, 70).status() == 200
    expect paths.map(path => admin().get(path).body) == before
    expect admin().get("/claims").body
      == claims.replace(":40.00", ":70.00").replace(":46.25", ":76.25")
  })
}

// The database works out each last day too, and would refuse one that it disagreed with.
test "a warranty that would end on a day that its month lacks ends on that month's last" {
  with_server(() => {
    _ = helpers.add_contract("Short", months: 1, threshold_percent: 20, labor: 0)
    _ = helpers.add_batch("A", size: 10)

    for n, (purchased_on, last_day) in [
      ("2024-01-31", "2024-02-29"),
      ("2025-01-29", "2025-02-28"),
      ("2025-02-28", "2025-03-28"),
      ("2025-03-31", "2025-04-30"),
      ("2025-12-31", "2026-01-31"),
      ("1970-01-01", "1970-02-01"),
    ] {
      expect buy("A", purchased_on, ["A{n}"]).text_at("covered_through") == last_day
    }
  })
}
