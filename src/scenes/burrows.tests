import keys
import server/scenarios
import ./helpers { add_account, warden, with_server }

with scenarios
with Keys, keys.KeyChecks = helpers.fake_keys()

test "a burrow has one name, however it's typed" {
  with_server(() => {
    expect warden().post("/burrows", `{"name":"a-12"}`).text_at("name") == "A-12"
    expect warden().post("/burrows", `{"name":"A-12"}`).text_at("code") == "name_taken"
    expect warden().post("/burrows", `{"name":"A 12"}`).status() == 400
    expect scenarios.anonymous().post("/burrows", `{"name":"B"}`).status() == 401
    expect add_account("ann").get("/burrows").json_at("items") == `[{"name":"A-12"}]`
  })
}
