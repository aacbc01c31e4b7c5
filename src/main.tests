// Tests of the whole server through faults. model.tests compares it with a plain model.
import keys
import tasks
import server/scenarios
import ./helpers { admin, at_once, too_late, with_team }
import ./warranty

with scenarios, Keys, keys.KeyChecks = helpers.test_keys()

test "whatever fails, a verdict and its batch's count are saved together" {
  set_time_limit(5m)
  with_team(team => {
    for serial in ["A1", "A2"] { _ = team.send_back(serial, too_late) }
    _ = team.log("A3")
    _ = team.ship("X", ["A3"])

    _ = simulate(() => team.judge("X", ["A3"], :confirmed))
    is_saved = team.status("A3") == "owed"
    expect team.status("A1") == if is_saved { "owed" } else { "expired" }

    expect team.judge("X", ["A3"], :confirmed).status() == 200
    expect admin().get("/batches/A").int_at("confirmed_faults") == 3
  })
}

test "whatever fails, a meter that two clerks settle at once gets one remedy" {
  set_time_limit(5m)
  with_team(team => {
    id = team.send_back("A1")
    replies = simulate(() => at_once(() => team.replace(id, "B1"), () => team.credit(id)))

    _ = team.credit(id)
    status = team.status("A1")
    expect status is "replaced" | "credited"
    expect (admin().get("/meters/B1").status() == 200) == (status == "replaced")
    if replies[0].end is :status(201) { expect status == "replaced" }
    if replies[1].end is :status(201) { expect status == "credited" }
  })
}

fn requests_for(write: fn() -> scenarios.Reply) -> Int {
  before = scenarios.checkpoint().requests
  expect write().status() is 200 | 201 | 204
  scenarios.checkpoint().requests - before
}

// How many round trips to the database each write takes that can cover many meters. Each of the
// box's meters is from a batch of its own, which its verdict makes faulty.
fn requests_for_lists_of(team: helpers.Team, size: Int) -> List<Int> {
  names = List.filled_by(size, n => "S{size}-{n}")
  (box, serials) = ("X{size}", names.map(name => name[..]))
  var counts: List<Int> = [requests_for(() => helpers.buy("B", "2025-01-15", serials))]
  bought = admin().get("/meters/{serials[0]}").int_at("purchase_id")
  counts.push(requests_for(() => admin().delete("/purchases/{bought}")))

  for serial in serials {
    _ = helpers.add_batch(serial, size: 1)
    _ = helpers.buy(serial, "2025-01-15", [serial])
    _ = team.log(serial)
  }

  counts.push(requests_for(() => team.ship(box, serials)))
  counts.push(requests_for(() => team.stores.delete("/boxes/{box}")))
  _ = team.ship(box, serials)
  counts.push(requests_for(() => team.judge(box, serials, :rejected)))
  counts.push(requests_for(() => team.judge(box, serials, :confirmed)))

  // One meter is credited, and each of the others is replaced from a batch of its own.
  for serial in serials { _ = helpers.set_size(serial, 2) }
  receipt = helpers.ReceiptBody {
    reference: box,
    amount: 40 + warranty.Money(6.25) * size,
    credits: [names[0]],
    labor: names,
    replacements: serials[1..].map(serial => helpers.swap_for(serial, "R{serial}", serial)),
  }

  counts.push(requests_for(() => team.receive(receipt)))
  id = admin().get("/receipts?reference={box}").int_at("items.0.id")
  counts.push(requests_for(() => team.void(id)))
  counts
}

// A transaction that takes long is run again whenever a shorter one gets in first, and may never
// finish. test/largest.py tries the longest lists on a busy server.
test "a write waits for the database no more often for a long list than for a short one" {
  with_team(team => {
    _ = requests_for_lists_of(team, 3)  // A statement's first use takes an extra request.
    expect requests_for_lists_of(team, 9) == requests_for_lists_of(team, 2)
  })
}
