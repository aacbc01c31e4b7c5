import keys
import tasks
import server/scenarios
import ./helpers { admin, conflict, race_statuses, too_late, with_team }

with scenarios, Keys, keys.KeyChecks = helpers.test_keys()

test "a failed meter earns one replacement or one credit, never both" {
  with_team(team => {
    (first, second) = (team.send_back("A1"), team.send_back("A2"))
    expect team.replace(first, "B1").text_at("status") == "replaced"
    expect team.credit(second).text_at("status") == "credited"

    for id in [first, second] {
      expect team.replace(id, "B2").text_at("code") == "already_settled"
      expect team.credit(id).text_at("code") == "already_settled"
    }

    expect admin().get("/meters/B2").status() == 404
    expect team.log("A1", too_late).text_at("code") == "already_claimed"
    expect team.log("A2", too_late).text_at("code") == "already_claimed"
  })
}

test "when replacements and credits are recorded at once, one is kept" {
  with_team(team => {
    id = team.send_back("A1")
    statuses = tasks.map_index(4, n => {
      if n < 2 { team.replace(id, "B{n}").status() } else { team.credit(id).status() }
    })

    expect statuses.sorted() == [201, 409, 409, 409]
    for n in 0..2 {
      expect (admin().get("/meters/B{n}").status() == 200) == (statuses[n] == 201)
    }
  })
}

test "nothing is settled for a fault that's unconfirmed or expired" {
  with_team(team => {
    id = team.log("A1").int_at("id")
    expect team.credit(id).text_at("code") == "not_confirmed"
    _ = team.ship("X", ["A1"])
    expect team.replace(id, "B1").text_at("code") == "not_confirmed"
    _ = team.judge("X", ["A1"], :rejected)
    expect team.credit(id).text_at("code") == "not_confirmed"

    late = team.send_back("A2", too_late)
    expect team.credit(late).text_at("code") == "expired"
    expect team.replace(late, "B1").text_at("code") == "expired"

    for serial in ["A3", "A4"] { _ = team.send_back(serial) }
    expect team.replace(late, "B1").status() == 201
  })
}

test "a replacement is a new meter, in a batch that has room for it" {
  with_team(team => {
    id = team.send_back("A1")
    expect team.replace(id, "A1").text_at("code") == "serial_taken"
    expect team.replace(id, "A10", batch: "A").text_at("code") == "batch_full"
    expect team.replace(id, "C1", batch: "C").status() == 404
    expect team.replace(id, "B1", on_day: "2026-05-31").text_at("code") == "bad_date"
    expect team.status("A1") == "owed"
  })
}

test "a line of replacements keeps the first purchase's warranty and price" {
  with_team(team => {
    _ = helpers.buy("B", "2026-06-01", ["B0"], price: 55)
    _ = team.replace(team.send_back("A1"), "B1", on_day: "2026-08-01")
    expect team.log("B1", "2026-07-31").text_at("code") == "bad_date"
    _ = team.replace(team.send_back("B1", "2027-01-15"), "B2", on_day: "2027-01-16")
    _ = team.send_back("B2", "2027-01-16")

    middle = admin().get("/meters/B1")
    expect middle.text_at("replaces") == "A1" and middle.text_at("replaced_by") == "B2"
    expect admin().get("/meters/B2").text_at("covered_through") == "2027-01-15"
    expect team.status("B2") == "expired" and team.latest("B2", "unit_price") == "40.00"
    expect admin().get("/batches/A").int_at("confirmed_faults") == 1
    expect admin().get("/batches/B").int_at("confirmed_faults") == 2
  })
}

test "past the threshold, each confirmed fault earns labor once, even if it's already settled" {
  with_team(team => {
    (settled, late) = (team.send_back("A1"), team.send_back("A2", too_late))
    rejected = team.send_back("A3", verdict: :rejected)
    _ = team.credit(settled)
    expect team.pay_labor(settled).text_at("code") == "no_labor"

    _ = team.send_back("A4")
    expect team.pay_labor(rejected).text_at("code") == "no_labor"
    expect team.pay_labor(settled).text_at("labor_reference") == "CN-7"
    expect team.pay_labor(settled).text_at("code") == "already_paid"
    expect team.replace(settled, "B1").text_at("code") == "already_settled"

    expect tasks.map_index(2, _ => team.pay_labor(late).status()).sorted() == [201, 409]
    expect team.status("A2") == "owed" and team.credit(late).status() == 201
  })
}

test "nothing arrives before its box was shipped or after today, but either day will do" {
  with_team(team => {
    for n in 0..4 { _ = team.log("A{n}") }
    _ = team.ship("X", ["A0", "A1", "A2", "A3"], on_day: "2027-02-15")
    _ = team.judge("X", ["A0", "A1", "A2", "A3"], :confirmed)

    owed = admin().get("/owed").body
    for day in ["2027-02-14", "2027-03-02", "0000-01-01", "9999-12-31"] {
      for reply in [
        team.replace(1, "B1", on_day: day),
        team.credit(1, day),
        team.pay_labor(1, day),
      ] {
        expect reply.text_at("code") == "bad_date" and reply.text_at("field") == "received_on"
      }
    }

    expect admin().get("/owed").body == owed

    for (id, day) in [(1, "2027-02-15"), (2, "2027-03-01")] {
      expect team.replace(id, "B{id}", on_day: day).text_at("settled_on") == day
      expect team.credit(id + 2, day).text_at("settled_on") == day
      expect team.pay_labor(id, day).text_at("labor_paid_on") == day
    }
  })
}

test "a replacement's own contract sets its threshold and labor, but not its warranty or price" {
  with_team(team => {
    helpers.add_second_contract()
    _ = helpers.add_batch("C", size: 10, contract_id: 2)
    for n in 1..=2 {
      _ = team.replace(team.send_back("A{n}"), "C{n}", batch: "C", on_day: "2026-08-01")
    }

    id = team.send_back("C1", too_late)
    expect team.status("C1") == "expired"

    // Two faults in 10 are past the second contract's threshold, and only at the first's.
    _ = team.send_back("C2", too_late)
    expect helpers.is_faulty("C") and not helpers.is_faulty("A")
    expect admin().get("/claims/{id}").json_at("owed")
      == `{"verdicts":0,"meters":1,"meters_value":40.00,"labor":9.10,"total":49.10}`
    expect admin().get("/owed").json_at("labor") == "18.20"
  })
}

test "when a batch's last place is asked for twice at once, one meter gets it" {
  with_team(team => {
    _ = helpers.add_batch("C", size: 1)
    id = team.send_back("A1")
    statuses = race_statuses(
      () => team.replace(id, "C1", batch: "C"),
      () => helpers.buy("C", too_late, ["C2"]),
    )

    expect statuses.sorted() == [201, 409]
    expect (team.status("A1") == "replaced") == (statuses[0] == 201)
  })
}

// ## Corrections

test "a correction keeps the day, the recorder and the warranty, and lists what it replaced" {
  with_team(team => {
    helpers.add_second_contract()
    _ = helpers.add_batch("C", size: 1, contract_id: 2)
    id = team.send_back("A1")
    first = team.replace(id, "B1")
    expect first.json_at("corrections") == "[]"

    _ = team.correct(id, "B2")
    scenarios.move_clock(24h)
    other_clerk = helpers.Team { ..team, stores: helpers.add_account(:stores) }
    last = other_clerk.correct(id, "B2", "C")
    expect last.body == admin().get("/claims/{id}").body
    expect last.text_at("replacement_serial") == "B2" and last.int_at("corrections.size") == 2
    for field in ["status", "settled_on", "settled_by", "owed"] {
      expect last.json_at(field) == first.json_at(field)
    }

    for n, (serial, clerk, day) in [("B1", 3, "2027-03-01"), ("B2", 5, "2027-03-02")] {
      expect last.text_at("corrections.{n}.serial") == serial
      expect last.text_at("corrections.{n}.batch") == "B"
      expect last.int_at("corrections.{n}.corrected_by") == clerk
      expect last.text_at("corrections.{n}.corrected_at").starts_with(day)
    }

    expect admin().get("/meters/A1").text_at("replaced_by") == "B2"
    expect admin().get("/meters/B2").text_at("covered_through") == "2027-01-15"
  })
}

test "a correction frees the wrong serial number, and its place in its batch" {
  with_team(team => {
    _ = helpers.add_batch("C", size: 1)
    id = team.send_back("A1")
    _ = team.replace(id, "C1", batch: "C")
    expect team.correct(id, "C2", "C").status() == 200 and team.correct(id, "B1").status() == 200

    bought = helpers.buy("C", "2025-01-15", ["C1"]).int_at("id")
    expect admin().delete("/purchases/{bought}").status() == 204
    expect admin().delete("/batches/C").status() == 204
    expect team.latest("A1", "corrections.1.batch") == `"C"`
  })
}

test "a correction is refused as a new replacement is, or while the recorded one has a claim" {
  with_team(team => {
    id = team.send_back("A1")
    expect conflict(team.correct(id, "B1")) == "not_replaced"
    replaced = team.replace(id, "B1").body

    expect team.correct(99, "B2").status() == 404 and team.correct(id, "B2", "C").status() == 404
    expect team.correct(id, "b2").status() == 400
    expect conflict(team.correct(id, "A1")) == "serial_taken"
    expect conflict(team.correct(id, "B1", "A")) == "batch_full"
    expect team.correct(id, "B1").body == replaced

    withdrawn = team.log("B1", "2027-02-20").int_at("id")
    expect conflict(team.correct(id, "B2")) == "in_use"
    _ = team.technician.delete("/claims/{withdrawn}")
    expect team.correct(id, "B2").status() == 200

    _ = team.send_back("B2", "2027-02-20", :rejected)
    expect conflict(team.correct(id, "B3")) == "in_use"
  })
}

test "when a replacement is corrected as its failure is logged, only one of them is saved" {
  set_time_limit(5m)
  with_team(team => {
    id = team.send_back("A1")
    _ = team.replace(id, "B1")
    statuses = race_statuses(() => team.correct(id, "B2"), () => team.log("B1", "2027-02-20"))

    expect statuses
      == if admin().get("/meters/B2").status() == 200 { [200, 404] } else { [409, 201] }
  })
}

test "when two replacements are corrected to one serial number at once, one gets it" {
  set_time_limit(5m)
  with_team(team => {
    for n in 1..=2 { _ = team.replace(team.send_back("A{n}"), "B{n}") }
    statuses = race_statuses(() => team.correct(1, "B3"), () => team.correct(2, "B3"))

    expect statuses.sorted() == [200, 409]
    expect admin().get("/meters/B3").text_at("replaces")
      == if statuses[0] == 200 { "A1" } else { "A2" }
  })
}
