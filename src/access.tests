import keys
import server/access_test { Customer }
import server/db
import server/request_search
import server/scenarios { anonymous }
import server/test_db
import ./helpers { ReceiptBody, admin, with_server }

with scenarios, Keys, keys.KeyChecks = helpers.test_keys()

const one_role_only: List<(Role, Str, Str)> = [
  (:admin, "GET", "/accounts"),
  (:admin, "POST", "/accounts"),
  (:admin, "POST", "/accounts/99/token"),
  (:admin, "DELETE", "/accounts/99/token"),
  (:admin, "POST", "/contracts"),
  (:admin, "PUT", "/contracts/1/labor"),
  (:admin, "POST", "/batches"),
  (:admin, "PUT", "/batches/A/size"),
  (:admin, "DELETE", "/batches/A"),
  (:admin, "POST", "/purchases"),
  (:admin, "PUT", "/purchases/1/price"),
  (:admin, "DELETE", "/purchases/1"),
  (:technician, "POST", "/claims"),
  (:technician, "PUT", "/claims/1/failure"),
  (:technician, "DELETE", "/claims/1"),
  (:stores, "POST", "/boxes"),
  (:stores, "DELETE", "/boxes/X"),
  (:stores, "POST", "/claims/1/replacement"),
  (:stores, "PUT", "/claims/1/replacement"),
  (:stores, "POST", "/claims/1/credit"),
  (:stores, "POST", "/claims/1/labor"),
  (:stores, "POST", "/receipts"),
  (:stores, "POST", "/receipts/1/void"),
  (:factory, "POST", "/boxes/X/verdicts"),
]

const any_role: List<Str> = [
  "/contracts", "/batches", "/batches/A", "/purchases", "/meters/A1", "/claims", "/claims/1",
  "/boxes", "/boxes/X", "/receipts", "/receipts/1", "/owed",
]

test "each job belongs to one role, and a stranger can do nothing" {
  with_server(() => {
    for role in Role.all {
      client = helpers.add_account(role)
      for (allowed, method, path) in one_role_only {
        expect (client.call(method, path, "").status() == 403) == (role != allowed)
      }
    }

    for (_, method, path) in one_role_only {
      expect anonymous().call(method, path, "").status() == 401
    }

    for path in any_role { expect anonymous().get(path).status() == 401 }
  })
}

fn is_route_of(pattern: Str, path: Str) -> Bool {
  (wanted, given) = (pattern.split('/').list(), path.split('/').list())
  if wanted.size != given.size { return false }
  for n, part in wanted {
    if not part.starts_with(":") and part != given[n] { return false }
  }

  true
}

// The generated test below only notes a route that it can't make work, so a new one could slip by.
test "the lists of who may use a route leave none out" {
  with_server(() => {
    listed = one_role_only.map(((_, method, path)) => (method, path))
      + any_role.map(path => ("GET"[..], path))
    unlisted = scenarios.served_routes().filter(route => {
      not listed.any(((method, path)) => method == route.0 and is_route_of(route.1, path))
    })

    expect unlisted == [("GET", "/healthz")]
  })
}

test "every role reads the warranty records" {
  helpers.with_team(team => {
    _ = team.log("A1")
    _ = team.ship("X", ["A1"])
    _ = team.judge("X", ["A1"], :confirmed)
    _ = team.receive(ReceiptBody { amount: 40, credits: ["A1"] })
    for client in [team.technician, team.stores, team.factory, helpers.admin()] {
      for path in any_role { expect client.get(path).status() == 200 }
    }
  })
}

fn expect_forbidden(write: sql.Statement) {
  with db.Pool = db.new_pool(), db.Db = test_db.of_scene() {
    expect db.execute(write) fails error.Error { status: 403, .. }
  }
}

// No route sends these, but a later one with a mistake in it might.
test "a role's rows don't let it do another's part of a claim" {
  helpers.with_team(team => {
    for serial in ["A1", "A2"] { _ = team.log(serial) }
    _ = team.ship("X", ["A1"])

    expect_forbidden("update {claims_for(Technician { id: 2 })} set box_id = 1 where id = 2")
    expect_forbidden(
      "update {claims_to_pack(Stores { id: 3 })} set verdict = 'rejected' where id = 1"
    )
    expect_forbidden("update {claims_to_judge(Factory { id: 4 })} set box_id = null where id = 1")

    _ = team.judge("X", ["A1"], :confirmed)
    expect_forbidden(
      "update {claims_to_redate(Technician { id: 2 })} set verdict = 'superseded' where id = 1"
    )
  })
}

// ## Every route, including those that are added later

const stores_routes: List<Str> = [
  "/boxes", "/boxes/:label", "/claims/:id/replacement", "/claims/:id/credit", "/claims/:id/labor",
  "/receipts", "/receipts/:id/void",
]

// Leaves a record of each kind and a claim at each stage, so that every route has work to do.
fn set_up_company(name: Str) -> Customer {
  team = helpers.add_team()
  prefix = name.upper_ascii()
  contract_id = helpers.add_contract(name, months: 24, threshold_percent: 20, labor: 50)
  _ = helpers.set_labor(contract_id, 5)
  (batch, box, mistake) = ("{prefix}-A", "{prefix}-X", "{prefix}-MISTAKE")
  _ = helpers.add_batch(batch, size: 12, contract_id)
  _ = admin().put("/batches/{batch}/size", `{"size":14}`)

  names = List.filled_by(9, n => "{prefix}{n}")
  serials = names.map(serial => serial[..])
  _ = helpers.set_price(helpers.buy(batch, "2025-01-15", serials[..8]).int_at("id"), 42)
  _ = helpers.buy(batch, "2025-01-15", serials[8..])
  ids = serials[..8].map(serial => team.log(serial).int_at("id"))
  _ = team.ship(box, serials[..5])
  _ = team.judge(box, serials[..3], :confirmed)
  _ = team.judge(box, [serials[3]], :rejected)
  _ = team.replace(ids[0], "{prefix}-MEW", batch)
  _ = team.correct(ids[0], "{prefix}-NEW", batch)
  _ = team.credit(ids[1])
  _ = team.pay_labor(ids[1])
  receipt = ReceiptBody { reference: prefix, amount: 5, labor: [names[0]] }
  _ = team.void(team.receive(receipt).int_at("id"))
  _ = team.receive(receipt)

  late = "{prefix}-LATE"
  _ = helpers.add_batch(late, size: 10, contract_id)
  _ = helpers.buy(late, "2025-01-15", [late])
  _ = team.redate(team.send_back(late, helpers.too_late), "2027-01-20")

  _ = helpers.add_batch(mistake, size: 1, contract_id)
  _ = admin().delete("/batches/{mistake}")
  _ = team.ship(mistake, [serials[6]])
  _ = team.stores.delete("/boxes/{mistake}")
  _ = team.technician.delete("/claims/{ids[6]}")

  (boss, technician, stores, factory) =
    (helpers.add_account(:admin), team.technician, team.stores, team.factory)
  Customer {
    people: [boss, technician, stores, factory],
    // A new route that writes has to refuse these roles, until it's listed here.
    refused: [
      (technician, "POST PUT PATCH DELETE /* except /claims /claims/:id /claims/:id/failure"),
      (factory, "POST PUT PATCH DELETE /* except /boxes/:label/verdicts"),
      (stores, "POST PUT PATCH DELETE /* except {stores_routes.join(" ")}"),
    ],
    never_changes: [
      ([boss, stores, factory], "select id, serial, failed_on, symptom, logged_by from claim"),
      (
        [boss, technician, stores],
        "select id, verdict, verdict_note from claim where verdict is not null",
      ),
      ([boss, stores, factory], "select * from date_correction"),
      ([boss, technician, factory], "select id, box_id from claim where box_id is not null"),
      ([boss, technician, factory], "select * from box"),
      ([boss, technician, factory], "select * from settlement"),
      ([boss, technician, factory], "select * from correction"),
      ([boss, technician, factory], "select * from labor_payment"),
      ([boss, technician, factory], "select * from receipt"),
      ([boss, technician, factory], "select * from voided_line"),
      ([boss, technician, factory], "select * from line_price"),
      ([boss, technician, factory], "select * from line_labor"),
      ([technician, stores, factory], "select account::text from account"),
      ([technician, stores, factory], "select * from contract"),
      ([technician, stores, factory], "select id, code, contract_id, size from batch"),
      ([technician, stores, factory], "select * from purchase"),
    ],
    never_sees: [
      ([boss, technician, stores, factory], "select encode(token_hash, 'base64') from account"),
    ],
  }
}

test "no route lets a role change what's another's to record" {
  set_time_limit(5m)
  access_test.run(with_server, set_up_company, [:shared("/*")], read_rows: test_db.rows)
}

// A search takes about a minute, so this makes one. To make all 128, give the test the parameter
// `seed: request_search.Seed`.
test "no generated request breaks a rule of the database, or gets a 500" {
  set_time_limit(10m)
  request_search.run(with_server, seed: 0, set_up_company)
}
