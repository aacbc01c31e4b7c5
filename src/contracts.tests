import keys
import server/scenarios
import ./helpers { admin, set_labor, with_server }
import ./warranty { Money }

with scenarios, Keys, keys.KeyChecks = helpers.test_keys()

const terms: Str = `"name":"2025","warranty_months":24,"threshold_percent":2.50,"labor_cost":6.25`

test "a contract's terms are kept exactly, and its name is used once" {
  with_server(() => {
    expect admin().post("/contracts", "\{{terms}}").status() == 201
    expect admin().post("/contracts", "\{{terms}}").text_at("code") == "name_taken"
    expect admin().get("/contracts").json_at("items") == "[\{\"id\":1,{terms}}]"
  })
}

test "terms that are out of range are refused" {
  with_server(() => {
    for (good, bad) in [("24", "0"), ("2.50", "100.01"), ("6.25", "-1"), ("6.25", "6.255")] {
      expect admin().post("/contracts", "\{{terms.replace(good, bad)}}").status() == 400
    }
  })
}

test "a corrected labor cost has a new one's limits, and nothing else of a contract changes" {
  with_server(() => {
    added = admin().post("/contracts", "\{{terms}}").body
    for body in [
      `{"labor_cost":-0.01}`,
      `{"labor_cost":1000000.01}`,
      `{"labor_cost":null}`,
      `{"labor_cost":"six"}`,
      `{"labor_cost":6,"warranty_months":36}`,
      `{"labor_cost":6,"threshold_percent":3}`,
      `{}`,
    ] {
      expect admin().put("/contracts/1/labor", body).status() == 400
    }

    expect set_labor(2, 6).status() == 404 and set_labor(Int.max_value(), 6).status() == 404
    expect admin().get("/contracts").json_at("items.0") == added

    for cost in [Money(0), 1_000_000, 1_000_000, 0.01] {
      corrected = set_labor(1, cost)
      expect corrected.status() == 200 and corrected.body == added.replace("6.25", "{cost}")
      expect admin().get("/contracts").json_at("items.0") == corrected.body
    }
  })
}

test "a corrected labor cost reaches each of its contract's batches, now or later, and no other" {
  helpers.with_team(team => {
    helpers.add_second_contract()
    for (code, contract_id) in [("C", 1), ("D", 2), ("E", 1)] {
      _ = helpers.add_batch(code, size: 1, contract_id)
      _ = helpers.buy(code, "2025-01-15", [code])
    }

    for serial in ["A1", "A2", "A3", "C", "D"] { _ = team.send_back(serial) }
    expect team.pay_labor(1).status() == 201
    (claims, batches) = (admin().get("/claims").body, admin().get("/batches").body)

    expect set_labor(1, 7).status() == 200 and admin().get("/batches").body == batches
    expect admin().get("/claims").body
      == claims.replace(":6.25", ":7.00").replace(":46.25", ":47.00")

    _ = team.send_back("E")
    statement = admin().get("/owed")
    expect List.filled_by(4, n => statement.json_at("batches.{n}.labor"))
      == ["14.00", "7.00", "9.10", "7.00"]
  })
}
