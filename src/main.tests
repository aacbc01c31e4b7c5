// Tests of the whole server: against a plain model, and through faults.
import keys
import random
import tasks
import server/scenarios { Reply }
import ./helpers { Team, admin, too_late, with_team }

with scenarios, Keys, keys.KeyChecks = helpers.test_keys()

// ## A model
// It's written from the words of SPEC.md and NOTES.md, and calls none of the server's rules. It
// keeps each claim's status as a word, and changes it as things happen. The terms are those of
// `with_team`: 20% of 10 meters, 40 for a meter and 6.25 for labor.

data ModelMeter { batch: Text, covered_through: Text }

data ModelClaim {
  id: Int,
  serial: Text,
  is_late: Bool,
  status: Text = "logged",
  is_confirmed: Bool = false,
  has_labor: Bool = false,
}

data Model { meters: Map<Text, ModelMeter>, claims: List<ModelClaim> = [] }

fn Model.is_faulty(self, serial: Str) -> Bool {
  batch = @meter(serial).batch
  faults = @claims.filter(each => each.is_confirmed and @meter(each.serial).batch == batch)
  Set.of(faults.map(each => copy each.serial)).size > 2
}

fn Model.meter(self, serial: Str) -> ModelMeter { @meters.get(serial) else panic("a known meter") }

fn Model.has_live_claim(self, serial: Str) -> Bool {
  @claims.any(each => each.serial == serial and each.status != "rejected")
}

fn Model.owes_labor(self, entry: ModelClaim) -> Bool {
  entry.is_confirmed and not entry.has_labor and @is_faulty(entry.serial)
}

// Every step is dated this day. It's after the warranty of some meters, and not of others.
const day: Str = "2027-02-20"

type Step = ship | confirm | reject | replace | credit | pay_labor

fn was_done(reply: Reply, is_allowed: Bool) -> Bool {
  expect if is_allowed { reply.status() is 200 | 201 } else { reply.status() is 404 | 409 }
  is_allowed
}

fn Model.log(edit self, team: Team, serial: Str) {
  reply = team.log(serial, day)
  if not was_done(reply, not @has_live_claim(serial)) { return }
  is_late = day > @meter(serial).covered_through
  @claims.push(ModelClaim { id: reply.int_at("id"), serial, is_late })
}

fn Model.take_step(edit self, team: Team, at: Int, step: Step) {
  var entry = copy @claims[at]
  (id, serial, status) = (entry.id, copy entry.serial, copy entry.status)
  match step {
    :ship => if status == "logged" and was_done(team.ship("X{id}", [serial], day), true) {
      entry.status = "at_factory"
    }
    :reject => {
      reply = team.judge("X{id}", [serial], :rejected)
      if was_done(reply, status is "at_factory" | "rejected") { entry.status = "rejected" }
    }
    :confirm => {
      is_open = status == "at_factory" or (status == "rejected" and not @has_live_claim(serial))
      reply = team.judge("X{id}", [serial], :confirmed)
      if was_done(reply, is_open or entry.is_confirmed) and is_open {
        entry.is_confirmed = true
        entry.status = if entry.is_late { "expired" } else { "owed" }
      }
    }
    :replace => {
      has_room = @meters.count((_, meter) => meter.batch == "B") < 10
      if was_done(team.replace(id, "R{id}"), status == "owed" and has_room) {
        entry.status = "replaced"
        @meters["R{id}"] = ModelMeter { ..@meter(serial), batch: "B" }
      }
    }
    :credit => if was_done(team.credit(id), status == "owed") { entry.status = "credited" }
    :pay_labor => if was_done(team.pay_labor(id), @owes_labor(entry)) { entry.has_labor = true }
  }

  @claims[at] = entry
  for n in 0..@claims.size {
    if @claims[n].status == "expired" and @is_faulty(@claims[n].serial) {
      @claims[n].status = "owed"
    }
  }
}

fn Model.expect_server_agrees(self) {
  listed = admin().get("/claims")
  expect listed.int_at("items.size") == @claims.size
  for n, entry in @claims { expect listed.text_at("items.{n}.status") == entry.status }

  owed = admin().get("/owed")
  meters = @claims.count(each => each.status == "owed")
  cents = meters * 4000 + @claims.count(each => @owes_labor(each)) * 625
  expect owed.int_at("meters") == meters
  expect owed.int_at("verdicts") == @claims.count(each => each.status == "at_factory")
  expect owed.json_at("total") == "{cents / 100}.{(cents % 100).zero_pad(2)}"
}

test "the server agrees with a plain model" {
  set_time_limit(5m)
  var rng = random.new(each(0..4))
  with_team(team => {
    _ = helpers.buy("B", "2026-01-15", ["B0", "B1"])
    var model = Model { meters: Map() }
    for n in 0..4 {
      model.meters["A{n}"] = ModelMeter { batch: "A", covered_through: "2027-01-15" }
    }

    for n in 0..2 {
      model.meters["B{n}"] = ModelMeter { batch: "B", covered_through: "2028-01-15" }
    }

    for n in 1..=400 {
      if model.claims.is_empty() or rng.below(8) == 0 {
        model.log(team, model.meters.keys()[rng.below(model.meters.size)])
      } else {
        model.take_step(team, rng.below(model.claims.size), Step.all[rng.below(Step.all.size)])
      }

      if n % 10 == 0 { model.expect_server_agrees() }
    }

    // The run got far enough to mean something.
    expect model.claims.any(each => each.has_labor)
  })
}

// ## Faults

test "whatever fails, a verdict and its batch's count are saved together" {
  set_time_limit(5m)
  with_team(team => {
    for serial in ["A1", "A2"] { _ = team.send_back(serial, too_late) }
    _ = team.log("A3")
    _ = team.ship("X", ["A3"])

    _ = simulate(() => team.judge("X", ["A3"], :confirmed))
    is_saved = team.status("A3") == "owed"
    expect team.status("A1") == if is_saved { "owed" } else { "expired" }

    expect team.judge("X", ["A3"], :confirmed).status() == 200
    expect admin().get("/batches/A").int_at("confirmed_faults") == 3
  })
}

test "whatever fails, a meter that two clerks settle at once gets one remedy" {
  set_time_limit(5m)
  with_team(team => {
    id = team.send_back("A1")
    replies = simulate(() => {
      tasks.map_index(2, n => if n == 0 { team.replace(id, "B1") } else { team.credit(id) })
    })

    _ = team.credit(id)
    status = team.status("A1")
    expect status is "replaced" | "credited"
    expect (admin().get("/meters/B1").status() == 200) == (status == "replaced")
    if replies[0].end is :status(201) { expect status == "replaced" }
    if replies[1].end is :status(201) { expect status == "credited" }
  })
}
