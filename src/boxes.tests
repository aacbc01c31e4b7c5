import keys
import tasks
import server/scenarios
import ./helpers { admin, race_statuses, with_team }

with scenarios, Keys, keys.KeyChecks = helpers.test_keys()

test "a box takes its meters' claims to the factory, where they can't be withdrawn" {
  with_team(team => {
    for serial in ["A1", "A2", "A3"] { _ = team.log(serial) }
    expect team.ship("X", ["A1", "A2"]).int_at("meters") == 2
    expect team.status("A1") == "at_factory" and team.status("A3") == "logged"
    expect team.factory.get("/claims?box=X").int_at("items.size") == 2
    expect team.factory.get("/boxes").json_at("items") == "[{team.factory.get("/boxes/X").body}]"
    expect team.technician.delete("/claims/1").text_at("code") == "already_shipped"

    expect team.stores.delete("/boxes/X").status() == 204
    expect team.status("A1") == "logged" and admin().get("/boxes/X").status() == 404
  })
}

test "a refused box takes none of its meters" {
  with_team(team => {
    for serial in ["A1", "A2"] { _ = team.log(serial) }
    _ = team.log("A3", "2027-02-20")
    _ = team.ship("X", ["A1"])

    expect team.ship("Y", ["A2", "A1"]).text_at("field") == "A1"
    expect team.ship("Y", ["A2", "A9"]).text_at("code") == "not_waiting"
    expect team.ship("Y", ["A2", "A2"]).text_at("code") == "listed_twice"
    expect team.ship("Y", ["A2", "A3"], on_day: "2027-02-19").text_at("code") == "bad_date"
    expect team.ship("X", ["A2"]).text_at("code") == "label_taken"
    expect team.status("A2") == "logged" and admin().get("/boxes").int_at("items.size") == 1
  })
}

test "when a meter is packed twice at once, it goes in one box" {
  with_team(team => {
    _ = team.log("A1")
    expect tasks.map_index(2, n => team.ship("X{n}", ["A1"]).status()).sorted() == [201, 409]
  })
}

test "unpacking a box leaves the verdicts that are owed for earlier and later ones" {
  with_team(team => {
    for n in 0..3 {
      _ = team.log("A{n}")
      _ = team.ship("X{n}", ["A{n}"])
    }

    expect team.stores.delete("/boxes/X1").status() == 204
    expect List.filled_by(3, n => team.status("A{n}")) == ["at_factory", "logged", "at_factory"]
    expect admin().get("/owed").int_at("verdicts") == 2
  })
}

test "when a box is unpacked as its verdict arrives, just one of those happens" {
  with_team(team => {
    _ = team.log("A1")
    _ = team.ship("X", ["A1"])
    statuses =
      race_statuses(() => team.judge("X", ["A1"], :confirmed), () => team.stores.delete("/boxes/X"))

    expect statuses == if team.status("A1") == "owed" { [200, 409] } else { [404, 204] }
  })
}

test "when a claim is withdrawn as it's packed, just one of those happens" {
  with_team(team => {
    _ = team.log("A1")
    statuses =
      race_statuses(() => team.ship("X", ["A1"]), () => team.technician.delete("/claims/1"))

    is_shipped = admin().get("/owed").int_at("verdicts") == 1
    expect statuses == if is_shipped { [201, 409] } else { [409, 204] }
  })
}
