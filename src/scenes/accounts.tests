import keys
import server/scenarios { anonymous }
import ./helpers { add_account, warden, with_server }

with scenarios
with Keys, keys.KeyChecks = helpers.fake_keys()

test "only wardens hand out tokens, and a new token ends the last one" {
  with_server(() => {
    (ann, hemi) = (add_account("ann"), add_account("hemi", "warden"))
    expect ann.get("/burrows").status() == 200 and anonymous().get("/burrows").status() == 401
    expect ann.post("/accounts/2/token", "").status() == 403
    expect hemi.post("/accounts/2/token", "").status() == 201
    expect ann.get("/burrows").status() == 401
  })
}

test "a revoked token stops working, and its account stays" {
  with_server(() => {
    ann = add_account("ann")
    expect warden().delete("/accounts/2/token").status() == 204
    expect warden().delete("/accounts/3/token").status() == 404
    expect ann.get("/burrows").status() == 401
    expect warden().get("/accounts").json_at("items.1")
      == `{"id":2,"name":"ann","role":"volunteer"}`
  })
}

test "a warden isn't told that the admin's token was revoked while it still works" {
  with_server(() => {
    hemi = add_account("hemi", "warden")
    expect hemi.delete("/accounts/1/token").status() == 409
    expect warden().get("/burrows").status() == 200
  })
}
