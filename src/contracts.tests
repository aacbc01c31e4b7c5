import keys
import server/scenarios
import ./helpers { admin, with_server }

with scenarios, Keys, keys.KeyChecks = helpers.test_keys()

const terms: Str = `"name":"2025","warranty_months":24,"threshold_percent":2.50,"labor_cost":6.25`

test "a contract's terms are kept exactly, and its name is used once" {
  with_server(() => {
    expect admin().post("/contracts", "\{{terms}}").status() == 201
    expect admin().post("/contracts", "\{{terms}}").text_at("code") == "name_taken"
    expect admin().get("/contracts").json_at("items") == "[\{\"id\":1,{terms}}]"
  })
}

test "terms that are out of range are refused" {
  with_server(() => {
    for (good, bad) in [("24", "0"), ("2.50", "100.01"), ("6.25", "-1"), ("6.25", "6.255")] {
      expect admin().post("/contracts", "\{{terms.replace(good, bad)}}").status() == 400
    }
  })
}
