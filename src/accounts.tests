import keys
import server/scenarios { anonymous }
import ./helpers { admin, with_server }

with scenarios, Keys, keys.KeyChecks = helpers.test_keys()

test "only admins add accounts" {
  with_server(() => {
    body = `{"name":"Ama","role":"stores"}`
    expect anonymous().post("/accounts", body).status() == 401
    for role in Role.all {
      status = helpers.add_account(role).post("/accounts", body).status()
      expect status == if role == :admin { 201 } else { 403 }
    }

    expect admin().post("/accounts", `{"name":" ","role":"stores"}`).status() == 400
    expect admin().post("/accounts", `{"name":"Ama","role":"owner"}`).status() == 400
  })
}
