import keys
import tasks
import server/scenarios
import ./helpers { admin, with_team }

with scenarios, Keys, keys.KeyChecks = helpers.test_keys()

test "a failure is in warranty through the last day, counted from the purchase" {
  with_team(team => {
    last_day = team.log("A1", "2027-01-15")
    expect last_day.text_at("status") == "logged" and last_day.json_at("is_in_warranty") == "true"
    expect team.log("A2", "2027-01-16").json_at("is_in_warranty") == "false"

    expect team.stores.get("/claims/{last_day.int_at("id")}").body == last_day.body
    expect team.stores.get("/claims?serial=A1").json_at("items") == "[{last_day.body}]"
    expect team.stores.get("/claims?batch=A").int_at("items.size") == 2
    expect team.stores.get("/claims?batch=B").int_at("items.size") == 0
  })
}

test "a failure needs a known meter and a possible date" {
  with_team(team => {
    expect team.log("Z1").status() == 404
    expect team.log("A1", "2025-01-14").text_at("code") == "bad_date"
    expect team.log("A1", "2027-03-02").text_at("code") == "bad_date"
    expect team.log("A1", "2025-01-15").status() == 201
    expect team.log("A2", "2027-03-01").status() == 201
  })
}

test "when technicians log one meter at once, it gets one claim" {
  with_team(team => {
    statuses = tasks.map_index(3, _ => team.log("A1").status())
    expect statuses.sorted() == [201, 409, 409]
  })
}

test "a retry gets the first reply, even if that was lost" {
  with_team(team => {
    phone = helpers.Team { ..team, technician: team.technician.with_header("idempotency-key", "k") }
    _ = simulate(only: [:lost_reply], () => phone.log("A1"))
    expect phone.log("A1").status() == 201
    expect admin().get("/claims").int_at("items.size") == 1
  })
}

test "a purchase with a claim stays, until the claim is withdrawn" {
  with_team(team => {
    id = team.log("A1").int_at("id")
    expect admin().delete("/purchases/1").text_at("code") == "in_use"
    expect team.technician.delete("/claims/{id}").status() == 204
    expect admin().get("/claims/{id}").status() == 404
    expect admin().delete("/purchases/1").status() == 204
  })
}
