import keys
import server/scenarios
import ./helpers { admin, too_late, total, with_team }

with scenarios, Keys, keys.KeyChecks = helpers.test_keys()

const nothing: Str =
  `{"verdicts":0,"meters":0,"meters_value":0.00,"labor":0.00,"total":0.00,"batches":[]}`

fn owed(field: Str) -> Text { admin().get("/owed").json_at(field) }

test "the debt grows when a batch proves faulty, and falls as things arrive" {
  with_team(team => {
    expect admin().get("/owed").body == nothing
    _ = helpers.buy("B", "2026-01-01", ["B0"], price: 55.5)
    other = team.send_back("B0")
    (early, late) = (team.send_back("A1"), team.send_back("A2", too_late))
    _ = team.credit(early)
    last = team.log("A3").int_at("id")
    _ = team.ship("X", ["A3"])
    expect owed("verdicts") == "1" and owed("meters") == "1" and total() == "55.50"

    _ = team.judge("X", ["A3"], :confirmed)
    expect owed("batches.0")
      == `{"batch":"A","is_faulty":true,"verdicts":0,"meters":2,"meters_value":80.00,"labor":18.75,"total":98.75}`
    expect owed("batches.1.total") == "55.50" and total() == "154.25"

    _ = team.replace(late, "B1")
    for id in [other, last] { _ = team.credit(id) }
    expect owed("meters") == "0" and total() == "18.75" and owed("batches.size") == "1"

    for id in [early, late, last] { _ = team.pay_labor(id) }
    expect admin().get("/owed").body == nothing
  })
}

test "a contract with no labor cost leaves no labor to record" {
  with_team(team => {
    contract_id = helpers.add_contract("Bare", months: 24, threshold_percent: 0, labor: 0)
    _ = helpers.add_batch("C", size: 5, contract_id)
    _ = helpers.buy("C", "2025-01-15", ["C1"])
    id = team.send_back("C1", too_late)
    expect team.credit(id).status() == 201 and team.pay_labor(id).text_at("code") == "no_labor"
    expect admin().get("/owed").body == nothing
  })
}
