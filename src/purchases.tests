import keys
import server/scenarios
import ./helpers { admin, buy, with_server }

with scenarios, Keys, keys.KeyChecks = helpers.test_keys()

fn with_small_batch(scene: fn()) {
  with_server(() => {
    helpers.add_contract()
    _ = helpers.add_batch("A", size: 3)
    scene()
  })
}

test "a purchase starts its meters' warranty" {
  with_small_batch(() => {
    expect buy("A", "2025-06-30", ["A1", "A2"]).text_at("covered_through") == "2027-06-30"

    meter = admin().get("/meters/A2")
    expect meter.text_at("batch") == "A" and meter.text_at("covered_through") == "2027-06-30"
    expect admin().get("/meters/A3").status() == 404
  })
}

test "a refused purchase registers none of its meters" {
  with_small_batch(() => {
    _ = buy("A", "2025-06-30", ["A1"])
    taken = buy("A", "2025-06-30", ["A2", "A1"])
    expect taken.text_at("code") == "serial_taken" and taken.text_at("field") == "A1"
    expect buy("A", "2025-06-30", ["A2", "A3", "A4"]).text_at("code") == "batch_full"
    expect buy("A", "2025-06-30", ["A2", "A2"]).text_at("code") == "listed_twice"
    expect buy("A", "2025-06-30", ["a1"]).status() == 400
    expect buy("A", "2025-06-30", []).status() == 400
    expect buy("A", "2027-03-02", ["A2"]).status() == 400
    expect buy("A", "0000-01-01", ["A2"]).status() == 400
    expect buy("B", "2025-06-30", ["A2"]).status() == 404

    expect admin().get("/purchases").int_at("items.size") == 1
    expect buy("A", "2027-03-01", ["A2", "A3"]).status() == 201
  })
}

test "a mistaken purchase is removed with its meters, and only then its batch" {
  with_small_batch(() => {
    id = buy("A", "2025-06-30", ["A1"]).int_at("id")
    expect admin().delete("/batches/A").text_at("code") == "in_use"
    expect admin().delete("/purchases/{id}").status() == 204
    expect admin().get("/meters/A1").status() == 404
    expect admin().delete("/purchases/{id}").status() == 404
    expect admin().delete("/batches/A").status() == 204
  })
}

// The database works out each last day too, and would refuse one that it disagreed with.
test "a warranty that would end on a day that its month lacks ends on that month's last" {
  with_server(() => {
    terms = `{"name":"Short","warranty_months":1,"threshold_percent":20,"labor_cost":0}`
    _ = admin().post("/contracts", terms)
    _ = helpers.add_batch("A", size: 10)

    for n, (purchased_on, last_day) in [
      ("2024-01-31", "2024-02-29"),
      ("2025-01-29", "2025-02-28"),
      ("2025-02-28", "2025-03-28"),
      ("2025-03-31", "2025-04-30"),
      ("2025-12-31", "2026-01-31"),
      ("1970-01-01", "1970-02-01"),
    ] {
      expect buy("A", purchased_on, ["A{n}"]).text_at("covered_through") == last_day
    }
  })
}
