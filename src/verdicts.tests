import keys
import tasks
import server/scenarios
import ./helpers { admin, conflict, in_warranty, race_statuses, too_late, total, with_team }

with scenarios, Keys, keys.KeyChecks = helpers.test_keys()

test "a box is answered a few meters at a time" {
  with_team(team => {
    for serial in ["A1", "A2"] { _ = team.log(serial) }
    _ = team.log("A3", too_late)
    _ = team.ship("X", ["A1", "A2", "A3"])

    expect team.judge("X", ["A1"], :confirmed).int_at("unanswered") == 2
    expect team.status("A1") == "owed" and team.status("A2") == "at_factory"
    expect team.stores.delete("/boxes/X").text_at("code") == "in_use"

    rejection = `{"verdicts":[{"serial":"A2","verdict":"rejected","note":"Water damage"}]}`
    expect team.factory.post("/boxes/X/verdicts", rejection).int_at("unanswered") == 1
    expect team.status("A2") == "rejected" and team.latest("A2", "verdict_note") == `"Water damage"`

    expect team.judge("X", ["A1", "A3"], :confirmed).int_at("unanswered") == 0
    expect team.status("A3") == "expired"
  })
}

test "a refused list of verdicts changes nothing" {
  with_team(team => {
    for serial in ["A1", "A2", "A3"] { _ = team.log(serial) }
    _ = team.ship("X", ["A1", "A2"])
    _ = team.judge("X", ["A1"], :confirmed)

    expect team.judge("X", ["A2", "A3"], :confirmed).text_at("code") == "not_in_box"
    expect team.judge("X", ["A2", "A1"], :rejected).text_at("code") == "verdict_final"
    expect team.judge("X", ["A2", "A2"], :confirmed).text_at("code") == "listed_twice"
    expect team.judge("Y", ["A2"], :confirmed).status() == 404
    expect team.status("A1") == "owed" and team.status("A2") == "at_factory"
  })
}

test "a rejected meter can fail again, but only one of its claims can be confirmed" {
  with_team(team => {
    _ = team.log("A1")
    _ = team.ship("X", ["A1"], on_day: "2026-07-01")
    _ = team.judge("X", ["A1"], :rejected)

    // The first failure can't be logged afresh.
    expect team.log("A1").text_at("code") == "bad_date"
    expect team.log("A1", "2026-12-01").status() == 201
    expect team.judge("X", ["A1"], :confirmed).text_at("code") == "already_claimed"

    _ = team.ship("Y", ["A1"])
    _ = team.judge("Y", ["A1"], :rejected)
    statuses = tasks.map_index(2, n => team.judge(["X", "Y"][n], ["A1"], :confirmed).status())
    expect statuses.sorted() == [200, 409]
    expect team.log("A1", "2027-03-01").text_at("code") == "already_claimed"
  })
}

test "each meter in a list gets its own verdict and note, and one that's sent again keeps its note" {
  with_team(team => {
    serials = ["A1", "A2", "A3", "A4"]
    for serial in serials { _ = team.log(serial) }
    _ = team.ship("X", serials)

    first = [
      `{"serial":"A3","verdict":"confirmed","note":"\"Ɔ\" \\ {a,b}"}`,
      `{"serial":"A1","verdict":"rejected","note":"null"}`,
      `{"serial":"A2","verdict":"rejected","note":"Tampered"}`,
    ]
    second = [
      `{"serial":"A4","verdict":"rejected"}`,
      `{"serial":"A1","verdict":"rejected","note":"Sent again"}`,
      `{"serial":"A2","verdict":"confirmed","note":"Not tampered"}`,
    ]
    for answers in [first, second] {
      body = `{"verdicts":[` + answers.join(",") + "]}"
      expect team.factory.post("/boxes/X/verdicts", body).status() == 200
    }

    expect serials.map(serial => team.status(serial)) == ["rejected", "owed", "owed", "rejected"]
    expect team.latest("A1", "verdict_note") == `"null"`
    expect team.latest("A2", "verdict_note") == `"Not tampered"`
    expect team.latest("A3", "verdict_note") == `"\"Ɔ\" \\ {a,b}"`
    expect not team.factory.get("/claims/4").contains("verdict_note")
  })
}

// What has become of a meter's later failure by the time the factory confirms its first.
type Later = logged | at_factory | rejected | owed | expired | revived | credited

fn fail_again(team: helpers.Team, later: Later) {
  id = team.log("A1", if later == :owed { in_warranty } else { too_late }).int_at("id")
  if later == :logged { return }
  _ = team.ship("Y", ["A1"])
  if later == :at_factory { return }
  _ = team.judge("Y", ["A1"], if later == :rejected { :rejected } else { :confirmed })
  if later is :revived | :credited {
    for serial in ["A2", "A3"] { _ = team.send_back(serial) }
  }

  if later == :credited { _ = team.credit(id) }
  expect team.status("A1") == if later == :revived { "owed" } else { later.name }
}

test "a rejection is overturned just when the meter has no other claim, or gains by dropping it" {
  (is_late, later) = (each(false, true), each(Later.all))
  if is_late and later == :owed { return }  // A failure after a late one is late too.
  with_team(team => {
    _ = team.send_back("A1", if is_late { too_late } else { in_warranty }, :rejected)
    fail_again(team, later)

    before = admin().get("/claims").body
    reply = team.judge("BOX1", ["A1"], :confirmed)
    if later == :rejected or (later == :expired and not is_late) {
      expect reply.status() == 200
      expect team.status("A1") == if later == :expired { "superseded" } else { "rejected" }
      expect total() == if is_late { "0.00" } else { "40.00" }
      expect admin().get("/batches/A").int_at("confirmed_faults") == 1
    } else {
      expect conflict(reply) == "already_claimed" and admin().get("/claims").body == before
    }
  })
}

test "a superseded claim stays so, and its meter earns one remedy and one labor payment" {
  with_team(team => {
    for _ in 0..2 { _ = team.send_back("A1", verdict: :rejected) }
    expect team.send_back("A1", too_late) == 3
    expect team.judge("BOX2", ["A1"], :confirmed).status() == 200
    expect conflict(team.judge("BOX1", ["A1"], :confirmed)) == "already_claimed"
    expect team.judge("BOX1", ["A1"], :superseded).status() == 400
    for serial in ["A2", "A3"] { _ = team.send_back(serial) }

    expect conflict(team.judge("BOX3", ["A1"], :rejected)) == "verdict_final"
    expect conflict(team.replace(3, "B1")) == "superseded"
    expect conflict(team.pay_labor(3)) == "no_labor"
    expect conflict(team.log("A1", "2027-03-01")) == "already_claimed"
    expect team.credit(2).status() == 201 and team.pay_labor(2).status() == 201
    expect team.status("A1") == "superseded" and team.latest("A1", "owed.total") == "0.00"
  })
}

test "a list that supersedes a claim may also make its batch faulty, in either order" {
  serials = if each(false, true) { ["A1", "A2", "A3"] } else { ["A3", "A2", "A1"] }
  with_team(team => {
    for serial in serials { _ = team.log(serial) }
    _ = team.ship("X", serials, on_day: in_warranty)
    _ = team.judge("X", ["A1"], :rejected)
    _ = team.send_back("A1", too_late)

    expect team.judge("X", serials, :confirmed).status() == 200
    expect helpers.is_faulty("A") and team.status("A1") == "superseded"
    expect total() == "138.75"
  })
}

test "a meter earns once when a rejection is overturned as its later claim is revived and credited" {
  set_time_limit(5m)
  with_team(team => {
    _ = helpers.set_size("A", 15)
    first = team.send_back("A1", verdict: :rejected)
    later = team.send_back("A1", too_late)
    for serial in ["A2", "A3"] { _ = team.send_back(serial) }

    statuses = race_statuses(
      () => team.judge("BOX{first}", ["A1"], :confirmed),
      () => {
        expect helpers.set_size("A", 10).status() == 200
        team.credit(later)
      },
    )

    is_superseded = team.status("A1") == "superseded"
    expect statuses == if is_superseded { [200, 409] } else { [409, 201] }
    expect team.credit(first).status() == if is_superseded { 201 } else { 409 }
    expect total() == "98.75"
  })
}
