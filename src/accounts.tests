import keys
import server/scenarios { anonymous }
import server/two_worlds
import ./helpers { admin, with_server }

with scenarios, Keys, keys.KeyChecks = helpers.test_keys()

test "only admins add accounts" {
  with_server(() => {
    body = `{"name":"Ama","role":"stores"}`
    expect anonymous().post("/accounts", body).status() == 401
    for role in Role.all {
      status = helpers.add_account(role).post("/accounts", body).status()
      expect status == if role == :admin { 201 } else { 403 }
    }

    expect admin().post("/accounts", `{"name":" ","role":"stores"}`).status() == 400
    expect admin().post("/accounts", `{"name":"Ama","role":"owner"}`).status() == 400
  })
}

test "a token stops working once it's replaced or revoked" {
  with_server(() => {
    first = helpers.add_account(:admin)
    expect first.get("/accounts").json_at("items.1") == `{"id":2,"name":"admin","role":"admin"}`

    second = helpers.with_token("second", admin().post("/accounts/2/token", "").text_at("token"))
    expect first.get("/accounts").status() == 401
    expect second.get("/accounts").status() == 200

    expect admin().delete("/accounts/2/token").status() == 204
    expect second.get("/accounts").status() == 401
    expect admin().delete("/accounts/3/token").status() == 404
    expect admin().delete("/accounts/1/token").text_at("code") == "first_admin"
  })
}

test "only admins can tell whose an account is, or what role it has" {
  set_time_limit(5m)
  two_worlds.run(with_server, worlds => {
    team = helpers.add_team()
    _ = worlds.secretly_either(
      owner: admin(),
      outsiders: [team.technician, team.stores, team.factory, anonymous()],
      () => admin().post("/accounts", `{"name":"Ama","role":"stores"}`),
      () => admin().post("/accounts", `{"name":"Kofi","role":"admin"}`),
    )
  })
}
