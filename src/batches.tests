import keys
import tasks
import server/scenarios
import ./helpers { admin, in_warranty, race_statuses, too_late, with_server, with_team }

with scenarios, Keys, keys.KeyChecks = helpers.test_keys()

test "a batch has one code and its contract's terms, and can be removed" {
  with_server(() => {
    expect admin().post("/batches", `{"code":"A","contract_id":1,"size":10}`).status() == 404

    helpers.add_main_contract()
    expect helpers.add_batch("A", size: 10).status() == 201
    expect helpers.add_batch("A", size: 20).text_at("code") == "code_taken"
    expect helpers.add_batch("a", size: 20).status() == 400
    expect helpers.add_batch("B", size: 0).status() == 400

    batch = admin().get("/batches/A")
    expect batch.int_at("size") == 10 and batch.json_at("threshold_percent") == "20.00"
    expect admin().get("/batches").json_at("items") == "[{batch.body}]"

    expect admin().delete("/batches/A").status() == 204
    expect admin().get("/batches/A").status() == 404
  })
}

test "passing the threshold revives the batch's expired claims, and no others" {
  with_team(team => {
    _ = helpers.buy("B", "2025-01-15", ["B1"])
    _ = team.send_back("B1", too_late)
    _ = team.send_back("A0", too_late, :rejected)
    _ = team.send_back("A1", too_late)
    _ = team.send_back("A2")
    expect admin().get("/batches/A").json_at("failure_percent") == "20.00"
    expect not helpers.is_faulty("A") and team.status("A1") == "expired"

    _ = team.send_back("A3", too_late)
    expect helpers.is_faulty("A") and not helpers.is_faulty("B")
    expect team.status("A1") == "owed" and team.latest("A1", "is_revived") == "true"
    expect team.status("A2") == "owed" and team.latest("A2", "is_revived") == "false"
    expect team.status("A3") == "owed"
    expect team.status("A0") == "rejected" and team.status("B1") == "expired"
  })
}

test "only confirmed faults count, and each serial number once" {
  with_team(team => {
    _ = team.log("A0")
    _ = team.log("A1")
    _ = team.ship("X", ["A1"])
    _ = team.send_back("A2", verdict: :rejected)
    for _ in 0..2 { _ = team.send_back("A3", verdict: :rejected) }
    id = team.send_back("A3")
    for _ in 0..3 {
      expect team.judge("BOX{id}", ["A3"], :confirmed).status() == 200
    }

    expect admin().get("/batches/A").int_at("confirmed_faults") == 1
    expect not helpers.is_faulty("A")
  })
}

test "verdicts that arrive at once pass the threshold together" {
  with_team(team => {
    for n in 0..3 {
      _ = team.log("A{n}")
      _ = team.ship("X{n}", ["A{n}"])
    }

    expect tasks.map_index(3, n => team.judge("X{n}", ["A{n}"], :confirmed).status()) == [200; 3]
    expect admin().get("/batches/A").int_at("confirmed_faults") == 3 and helpers.is_faulty("A")
  })
}

fn set_size(size: Int) -> scenarios.Reply { helpers.set_size("A", size) }

test "a corrected size can make a batch faulty, or sound, and a verdict can make it faulty again" {
  with_team(team => {
    expect set_size(9).text_at("code") == "too_small"
    expect set_size(15).status() == 200
    for n in 0..3 { _ = team.send_back("A{n}", too_late) }
    expect team.status("A0") == "expired"

    faulty = set_size(14)
    expect faulty.json_at("failure_percent") == "21.43" and team.status("A0") == "owed"
    expect set_size(13).text_at("faulty_since") == faulty.text_at("faulty_since")

    expect set_size(1000).json_at("failure_percent") == "0.30" and team.status("A0") == "expired"
    expect not set_size(15).contains("faulty_since")

    _ = team.send_back("A3", too_late)
    expect team.status("A0") == "owed"
    expect admin().get("/batches/A").text_at("faulty_since") != faulty.text_at("faulty_since")
  })
}

// What stores record for one claim, by its single route.
type Arrival = replacement | credit | labor

fn record(team: helpers.Team, id: Int, arrival: Arrival) -> scenarios.Reply {
  match arrival {
    :replacement => team.replace(id, "NEW", batch: "B")
    :credit => team.credit(id)
    :labor => team.pay_labor(id)
  }
}

test "a batch stays faulty just when something was received because it was" {
  (arrival, is_late) = (each(Arrival.all), each(false, true))
  with_team(team => {
    ids = List.filled_by(
      3,
      n => team.send_back("A{n}", if is_late { too_late } else { in_warranty }),
    )
    expect record(team, ids[0], arrival).status() == 201

    expect set_size(1000).int_at("size") == 1000
    expect helpers.is_faulty("A") == (arrival == :labor or is_late)
  })
}

test "a batch isn't kept faulty by what arrived for another, or by having no labor to pay" {
  with_team(team => {
    for n in 0..3 { _ = team.send_back("A{n}", too_late) }
    contract_id = helpers.add_contract("Bare", months: 24, threshold_percent: 10, labor: 0)
    _ = helpers.add_batch("C", size: 5, contract_id)
    expect team.replace(1, "C1", batch: "C").status() == 201 and team.pay_labor(1).status() == 201
    _ = team.send_back("C1", "2027-02-20")
    expect helpers.is_faulty("C")

    expect helpers.set_size("C", 10).status() == 200
    expect not helpers.is_faulty("C") and team.status("C1") == "expired"
  })
}

test "when a remedy or labor races a larger size, the batch is faulty just if that's saved" {
  set_time_limit(5m)
  arrival = each(Arrival.all)
  with_team(team => {
    for n in 0..3 { _ = team.send_back("A{n}", too_late) }
    statuses = race_statuses(() => record(team, 1, arrival), () => set_size(1000))

    expect statuses == [if helpers.is_faulty("A") { 201 } else { 409 }, 200]
    shown = admin().get("/claims/1")
    expect (shown.contains("settled_on") or shown.contains("labor_paid_on")) == (statuses[0] == 201)
  })
}

test "one list of verdicts reviews each batch that's in it" {
  with_team(team => {
    _ = helpers.buy("B", "2025-01-15", ["B0", "B1", "B2"])
    _ = helpers.add_batch("C", size: 10)
    _ = helpers.buy("C", "2025-01-15", ["C0"])
    serials = ["B0", "C0", "A0", "B1", "A1", "A2", "B2"]
    for serial in serials { _ = team.log(serial, too_late) }
    _ = team.ship("X", serials)
    expect team.judge("X", serials, :confirmed).status() == 200

    for (batch, faults, status) in [("A", 3, "owed"), ("B", 3, "owed"), ("C", 1, "expired")] {
      expect admin().get("/batches/{batch}").int_at("confirmed_faults") == faults
      expect team.status("{batch}0") == status
    }
  })
}

test "a verdict and a smaller size that arrive at once pass the threshold together" {
  with_team(team => {
    _ = set_size(15)
    for serial in ["A1", "A2"] { _ = team.send_back(serial, too_late) }
    _ = team.log("A3")
    _ = team.ship("X", ["A3"])

    // Neither is enough alone.
    statuses = race_statuses(() => team.judge("X", ["A3"], :confirmed), () => set_size(14))

    expect statuses == [200, 200] and team.status("A1") == "owed"
  })
}
