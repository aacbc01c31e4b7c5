// Tests of the whole server through faults. model.tests compares it with a plain model.
import keys
import tasks
import server/scenarios
import ./helpers { admin, too_late, with_team }

with scenarios, Keys, keys.KeyChecks = helpers.test_keys()

test "whatever fails, a verdict and its batch's count are saved together" {
  set_time_limit(5m)
  with_team(team => {
    for serial in ["A1", "A2"] { _ = team.send_back(serial, too_late) }
    _ = team.log("A3")
    _ = team.ship("X", ["A3"])

    _ = simulate(() => team.judge("X", ["A3"], :confirmed))
    is_saved = team.status("A3") == "owed"
    expect team.status("A1") == if is_saved { "owed" } else { "expired" }

    expect team.judge("X", ["A3"], :confirmed).status() == 200
    expect admin().get("/batches/A").int_at("confirmed_faults") == 3
  })
}

test "whatever fails, a meter that two clerks settle at once gets one remedy" {
  set_time_limit(5m)
  with_team(team => {
    id = team.send_back("A1")
    replies = simulate(() => {
      tasks.map_index(2, n => if n == 0 { team.replace(id, "B1") } else { team.credit(id) })
    })

    _ = team.credit(id)
    status = team.status("A1")
    expect status is "replaced" | "credited"
    expect (admin().get("/meters/B1").status() == 200) == (status == "replaced")
    if replies[0].end is :status(201) { expect status == "replaced" }
    if replies[1].end is :status(201) { expect status == "credited" }
  })
}
