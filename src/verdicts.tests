import keys
import tasks
import server/scenarios
import ./helpers { too_late, with_team }

with scenarios, Keys, keys.KeyChecks = helpers.test_keys()

test "a box is answered a few meters at a time" {
  with_team(team => {
    for serial in ["A1", "A2"] { _ = team.log(serial) }
    _ = team.log("A3", too_late)
    _ = team.ship("X", ["A1", "A2", "A3"])

    expect team.judge("X", ["A1"], :confirmed).int_at("unanswered") == 2
    expect team.status("A1") == "owed" and team.status("A2") == "at_factory"
    expect team.stores.delete("/boxes/X").text_at("code") == "in_use"

    rejection = `{"verdicts":[{"serial":"A2","verdict":"rejected","note":"Water damage"}]}`
    expect team.factory.post("/boxes/X/verdicts", rejection).int_at("unanswered") == 1
    expect team.status("A2") == "rejected" and team.latest("A2", "verdict_note") == `"Water damage"`

    expect team.judge("X", ["A1", "A3"], :confirmed).int_at("unanswered") == 0
    expect team.status("A3") == "expired"
  })
}

test "a refused list of verdicts changes nothing" {
  with_team(team => {
    for serial in ["A1", "A2", "A3"] { _ = team.log(serial) }
    _ = team.ship("X", ["A1", "A2"])
    _ = team.judge("X", ["A1"], :confirmed)

    expect team.judge("X", ["A2", "A3"], :confirmed).text_at("code") == "not_in_box"
    expect team.judge("X", ["A2", "A1"], :rejected).text_at("code") == "verdict_final"
    expect team.judge("X", ["A2", "A2"], :confirmed).text_at("code") == "listed_twice"
    expect team.judge("Y", ["A2"], :confirmed).status() == 404
    expect team.status("A1") == "owed" and team.status("A2") == "at_factory"
  })
}

test "a rejected meter can fail again, but only one of its claims can be confirmed" {
  with_team(team => {
    _ = team.log("A1")
    _ = team.ship("X", ["A1"], on_day: "2026-07-01")
    _ = team.judge("X", ["A1"], :rejected)

    // The first failure can't be logged afresh.
    expect team.log("A1").text_at("code") == "bad_date"
    expect team.log("A1", "2026-12-01").status() == 201
    expect team.judge("X", ["A1"], :confirmed).text_at("code") == "already_claimed"

    _ = team.ship("Y", ["A1"])
    _ = team.judge("Y", ["A1"], :rejected)
    statuses = tasks.map_index(2, n => team.judge(["X", "Y"][n], ["A1"], :confirmed).status())
    expect statuses.sorted() == [200, 409]
    expect team.log("A1", "2027-03-01").text_at("code") == "already_claimed"
  })
}

test "each meter in a list gets its own verdict and note, and one that's sent again keeps its note" {
  with_team(team => {
    serials = ["A1", "A2", "A3", "A4"]
    for serial in serials { _ = team.log(serial) }
    _ = team.ship("X", serials)

    first = [
      `{"serial":"A3","verdict":"confirmed","note":"\"Ɔ\" \\ {a,b}"}`,
      `{"serial":"A1","verdict":"rejected","note":"null"}`,
      `{"serial":"A2","verdict":"rejected","note":"Tampered"}`,
    ]
    second = [
      `{"serial":"A4","verdict":"rejected"}`,
      `{"serial":"A1","verdict":"rejected","note":"Sent again"}`,
      `{"serial":"A2","verdict":"confirmed","note":"Not tampered"}`,
    ]
    for answers in [first, second] {
      body = `{"verdicts":[` + answers.join(",") + "]}"
      expect team.factory.post("/boxes/X/verdicts", body).status() == 200
    }

    expect serials.map(serial => team.status(serial)) == ["rejected", "owed", "owed", "rejected"]
    expect team.latest("A1", "verdict_note") == `"null"`
    expect team.latest("A2", "verdict_note") == `"Not tampered"`
    expect team.latest("A3", "verdict_note") == `"\"Ɔ\" \\ {a,b}"`
    expect not team.factory.get("/claims/4").contains("verdict_note")
  })
}
