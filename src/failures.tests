import keys
import tasks
import server/scenarios
import ./helpers {
  ReceiptBody, admin, conflict, in_warranty, race, race_statuses, too_late, total, winner_of,
  with_team,
}
import ./warranty { Status }

with scenarios, Keys, keys.KeyChecks = helpers.test_keys()

test "a failure is in warranty through the last day, counted from the purchase" {
  with_team(team => {
    last_day = team.log("A1", "2027-01-15")
    expect last_day.text_at("status") == "logged" and last_day.json_at("is_in_warranty") == "true"
    expect team.log("A2", "2027-01-16").json_at("is_in_warranty") == "false"

    expect team.stores.get("/claims/{last_day.int_at("id")}").body == last_day.body
    expect team.stores.get("/claims?serial=A1").json_at("items") == "[{last_day.body}]"
    expect team.stores.get("/claims?batch=A").int_at("items.size") == 2
    expect team.stores.get("/claims?batch=B").int_at("items.size") == 0
  })
}

test "a failure needs a known meter and a possible date" {
  with_team(team => {
    expect team.log("Z1").status() == 404
    expect team.log("A1", "2025-01-14").text_at("code") == "bad_date"
    expect team.log("A1", "2027-03-02").text_at("code") == "bad_date"
    expect team.log("A1", "2025-01-15").status() == 201
    expect team.log("A2", "2027-03-01").status() == 201
  })
}

test "when technicians log one meter at once, it gets one claim" {
  with_team(team => {
    statuses = tasks.map_index(3, _ => team.log("A1").status())
    expect statuses.sorted() == [201, 409, 409]
  })
}

test "a retry gets the first reply, even if that was lost" {
  with_team(team => {
    phone = helpers.Team { ..team, technician: team.technician.with_header("idempotency-key", "k") }
    _ = simulate(only: [:lost_reply], () => phone.log("A1"))
    expect phone.log("A1").status() == 201
    expect admin().get("/claims").int_at("items.size") == 1
  })
}

test "a purchase with a claim stays, until the claim is withdrawn" {
  with_team(team => {
    id = team.log("A1").int_at("id")
    expect admin().delete("/purchases/1").text_at("code") == "in_use"
    expect team.technician.delete("/claims/{id}").status() == 204
    expect admin().get("/claims/{id}").status() == 404
    expect admin().delete("/purchases/1").status() == 204
  })
}

// ## Correcting a date

test "a new date changes just a claim's coverage and status, and says who sent it" {
  with_team(team => {
    id = team.send_back("A1", too_late)
    (before, paths) = (admin().get("/claims/{id}"), ["/batches", "/boxes", "/meters/A1"])
    others = paths.map(path => admin().get(path).body)
    expect before.json_at("date_corrections") == "[]"
    expect team.redate(id, too_late).body == before.body

    scenarios.move_clock(24h)
    other = helpers.Team { ..team, technician: helpers.add_account(:technician) }
    after = other.redate(id, in_warranty)
    expect after.body == admin().get("/claims/{id}").body
    expect after.text_at("failed_on") == in_warranty and after.json_at("owed.total") == "40.00"
    expect after.text_at("date_corrections.0.failed_on") == too_late
    expect after.int_at("date_corrections.0.corrected_by") == 5
    expect after.text_at("date_corrections.0.corrected_at").starts_with("2027-03-02")

    expect paths.map(path => admin().get(path).body) == others
    for field in ["logged_by", "logged_at", "box", "judged_by", "judged_at", "corrections"] {
      expect after.json_at(field) == before.json_at(field)
    }

    expect team.credit(id).text_at("date_corrections.0.failed_on") == too_late
  })
}

test "only an expired claim's date is corrected, and that's checked before the date" {
  with_team(team => {
    first = team.send_back("A0", verdict: :rejected)
    _ = team.send_back("A0", too_late)
    _ = team.judge("BOX{first}", ["A0"], :confirmed)
    _ = team.credit(team.send_back("A1"))
    _ = team.replace(team.send_back("A2"), "B2")
    _ = team.send_back("A3", too_late)  // This is revived.
    for serial in ["A4", "A5"] { _ = team.log(serial, too_late) }
    _ = team.ship("X", ["A4"])
    last = team.send_back("A6", too_late, :rejected)

    claims = admin().get("/claims").body
    for status in Status.all {
      expect claims.contains(`"status":"` + status.name) == (status != :expired)
    }

    for id in 1..=last {
      for day in [in_warranty, too_late, "2030-01-01"] {
        expect conflict(team.redate(id, day)) == "not_expired"
      }
    }

    expect team.redate(last + 1, "2030-01-01").status() == 404
    expect admin().get("/claims").body == claims
  })
}

test "a new date is from the meter's arrival through the day that it was shipped" {
  with_team(team => {
    _ = team.replace(team.send_back("A1"), "B1", on_day: "2026-08-01")
    id = team.send_back("B1", too_late)
    for day in ["0000-01-01", "2026-07-31", "2027-02-02", "9999-12-31"] {
      refused = team.redate(id, day)
      expect refused.status() == 400 and refused.text_at("code") == "bad_date"
      expect refused.text_at("field") == "failed_on"
    }

    for body in [`{}`, `{"failed_on":"2027-02-30"}`, `{"failed_on":"2026-08-01","serial":"A2"}`] {
      expect team.technician.put("/claims/{id}/failure", body).status() == 400
    }

    for day in ["2027-01-16", too_late] {
      expect team.redate(id, day).text_at("status") == "expired"
    }

    expect team.redate(id, "2026-08-01").text_at("status") == "owed"
  })
}

test "a meter's earlier trips to the factory limit a new date, and its later ones don't" {
  with_team(team => {
    for day in ["2026-05-01", "2026-07-01"] { _ = team.send_back("A1", day, :rejected) }
    id = team.send_back("A1", too_late, :rejected)
    _ = team.send_back("A1", "2027-02-20", :rejected)
    expect team.judge("BOX{id}", ["A1"], :confirmed).status() == 200

    expect team.redate(id, "2026-06-30").status() == 400
    expect team.redate(id, "2026-07-01").text_at("status") == "owed"
  })
}

test "a claim that was revived and expired again is owed at its new date, and needs no faulty batch" {
  with_team(team => {
    for n in 1..=3 { _ = team.send_back("A{n}", too_late) }
    _ = team.receive(ReceiptBody { amount: 40, credits: ["A1"] })
    _ = team.void(1)
    _ = helpers.set_size("A", 1000)
    expect team.redate(1, in_warranty).text_at("status") == "owed"

    expect helpers.set_size("A", 10).contains("faulty_since")
    expect team.credit(1).json_at("is_revived") == "false"
    expect not helpers.set_size("A", 1000).contains("faulty_since")
  })
}

test "when a date is corrected as the meter's earlier failure is confirmed, it's owed once" {
  set_time_limit(5m)
  delay = each(0ms, 200ms)
  with_team(team => {
    _ = team.send_back("A1", verdict: :rejected)
    _ = team.send_back("A1", too_late)
    statuses = race_statuses(
      () => team.judge("BOX1", ["A1"], :confirmed),
      () => team.redate(2, "2026-07-01"),
      delay,
    )

    expect statuses == if team.status("A1") == "owed" { [409, 200] } else { [200, 409] }
    expect total() == "40.00"
  })
}

test "when two dates in warranty arrive at once, one is saved, with its record" {
  set_time_limit(5m)
  with_team(team => {
    id = team.send_back("A1", too_late)
    days = ["2026-06-01", "2026-07-01"]
    replies = race(() => team.redate(id, days[0]), () => team.redate(id, days[1]))

    winner = winner_of(replies, 200, loser_code: "not_expired")
    shown = admin().get("/claims/{id}")
    expect shown.text_at("failed_on") == days[winner] and shown.int_at("date_corrections.size") == 1
  })
}
