import keys
import server/scenarios
import ./helpers { admin, with_server }

with scenarios, Keys, keys.KeyChecks = helpers.test_keys()

test "a batch has one code and its contract's terms, and can be removed" {
  with_server(() => {
    expect admin().post("/batches", `{"code":"A","contract_id":1,"size":10}`).status() == 404

    helpers.add_contract()
    expect helpers.add_batch("A", size: 10).status() == 201
    expect helpers.add_batch("A", size: 20).text_at("code") == "code_taken"
    expect helpers.add_batch("a", size: 20).status() == 400
    expect helpers.add_batch("B", size: 0).status() == 400

    batch = admin().get("/batches/A")
    expect batch.int_at("size") == 10 and batch.json_at("threshold_percent") == "20.00"
    expect admin().get("/batches").json_at("items") == "[{batch.body}]"

    expect admin().delete("/batches/A").status() == 204
    expect admin().get("/batches/A").status() == 404
  })
}
