import keys
import server/scenarios { anonymous }
import ./helpers { with_server }

with scenarios, Keys, keys.KeyChecks = helpers.test_keys()

const one_role_only: List<(Role, Str, Str)> = [
  (:admin, "GET", "/accounts"),
  (:admin, "POST", "/accounts"),
  (:admin, "POST", "/accounts/99/token"),
  (:admin, "DELETE", "/accounts/99/token"),
  (:admin, "POST", "/contracts"),
  (:admin, "POST", "/batches"),
  (:admin, "PUT", "/batches/A/size"),
  (:admin, "DELETE", "/batches/A"),
  (:admin, "POST", "/purchases"),
  (:admin, "DELETE", "/purchases/1"),
  (:technician, "POST", "/claims"),
  (:technician, "DELETE", "/claims/1"),
  (:stores, "POST", "/boxes"),
  (:stores, "DELETE", "/boxes/X"),
  (:stores, "POST", "/claims/1/replacement"),
  (:stores, "POST", "/claims/1/credit"),
  (:stores, "POST", "/claims/1/labor"),
  (:factory, "POST", "/boxes/X/verdicts"),
]

const any_role: List<Str> = [
  "/contracts", "/batches", "/batches/A", "/purchases", "/meters/A1", "/claims", "/claims/1",
  "/boxes", "/boxes/X", "/owed",
]

test "each job belongs to one role, and a stranger can do nothing" {
  with_server(() => {
    for role in Role.all {
      client = helpers.add_account(role)
      for (allowed, method, path) in one_role_only {
        expect (client.call(method, path, "").status() == 403) == (role != allowed)
      }
    }

    for (_, method, path) in one_role_only {
      expect anonymous().call(method, path, "").status() == 401
    }

    for path in any_role { expect anonymous().get(path).status() == 401 }
  })
}

test "every role reads the warranty records" {
  helpers.with_team(team => {
    _ = team.log("A1")
    _ = team.ship("X", ["A1"])
    for client in [team.technician, team.stores, team.factory, helpers.admin()] {
      for path in any_role { expect client.get(path).status() == 200 }
    }
  })
}
