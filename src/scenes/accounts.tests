import json
import keys
import tasks
import server/scenarios { Reply, TestClient, anonymous }
import /src/access { Role }
import ./helpers { add_account, warden, with_server }

with scenarios
with Keys, keys.KeyChecks = helpers.fake_keys()

test "only wardens hand out tokens, and a new token ends the last one" {
  with_server(() => {
    (ann, hemi) = (add_account("ann"), add_account("hemi", "warden"))
    expect ann.get("/burrows").status() == 200 and anonymous().get("/burrows").status() == 401
    expect ann.post("/accounts/2/token", "").status() == 403
    expect hemi.post("/accounts/2/token", "").status() == 201
    expect ann.get("/burrows").status() == 401
  })
}

test "a revoked token stops working, and its account stays" {
  with_server(() => {
    ann = add_account("ann")
    expect warden().delete("/accounts/2/token").status() == 204
    expect warden().delete("/accounts/3/token").status() == 404
    expect ann.get("/burrows").status() == 401
    expect warden().get("/accounts").json_at("items.1")
      == `{"id":2,"name":"ann","role":"volunteer"}`
  })
}

test "a warden isn't told that the admin's token was revoked while it still works" {
  with_server(() => {
    hemi = add_account("hemi", "warden")
    expect hemi.delete("/accounts/1/token").status() == 409
    expect warden().get("/burrows").status() == 200
  })
}

type TokenChange = replace | revoke

fn is_let_in(client: TestClient) -> Bool { client.get("/burrows").status() == 200 }

test "a change of token that's accepted ends all of the account's earlier tokens, and no others" {
  (id, changes) = (each(1..=3), [each(TokenChange.all), each(TokenChange.all)])
  with_server(() => {
    // Each token that should work, with its account's id.
    var current: List<(Int, TestClient)> = [
      (1, warden()),
      (2, add_account("ann")),
      (3, add_account("bo", "warden")),
    ]
    var ended = List<TestClient>()
    hemi = add_account("hemi", "warden")
    for change in changes {
      path = "/accounts/{id}/token"
      giver = if id == 3 { warden() } else { copy hemi }  // Only the admin gives bo a token.
      reply = if change == :replace { giver.post(path, "") } else { hemi.delete(path) }
      if reply.status() < 300 {
        ended.append(current.filter(held => held.0 == id).map(held => held.1))
        current.retain(held => held.0 != id)
        if change == :replace {
          current.push((id, helpers.with_token("new", reply.text_at("token"))))
        }
      } else {
        expect id == 1 and reply.status() == 409
      }

      expect current.all(held => is_let_in(held.1)) and not ended.any(client => is_let_in(client))
    }
  })
}

// The request begins while the account's token is good, and its body ends after the revocation.
fn send_across_revocation(
  account: Int,
  client: TestClient,
  method: Str,
  path: Str,
  body: Str,
) -> Reply {
  replies = tasks.map_index(2, i => {
    if i == 0 { return client.with_slow_body(1s).call(method, path, body) }
    scenarios.wait(100ms)
    warden().delete("/accounts/{account}/token")
  })

  expect replies[1].status() == 204
  copy replies[0]
}

test "a warden can't undo their revocation by a request that they began before it" {
  with_server(() => {
    hemi = add_account("hemi", "warden")
    expect send_across_revocation(2, hemi, "POST", "/accounts/2/token", `{   }`).status() == 401
  })
}

test "a volunteer's check isn't saved if their token is revoked while it's arriving" {
  with_server(() => {
    helpers.add_burrows(["A1"])
    body = `{"burrow":"A1","date":"2020-11-01","readings":[]}`
    expect send_across_revocation(2, add_account("ann"), "POST", "/checks", body).status() == 401
    expect helpers.report("/checks") == "[]"
  })
}

test "only the admin adds a warden, or gives another warden a token" {
  with_server(() => {
    (ann, bob) = (add_account("ann", "warden"), add_account("bob", "warden"))
    expect ann.post("/accounts/3/token", "").status() == 403 and is_let_in(bob)
    expect ann.post("/accounts", `{"name":"admin","role":"warden"}`).status() == 403
    expect ann.get("/accounts").int_at("items.size") == 3

    val = ann.post("/accounts", `{"name":"val","role":"volunteer"}`)
    expect val.status() == 201 and val.int_at("id") == 4
    expect ann.post("/accounts/4/token", "").status() == 201
    admins = ann.post("/accounts/1/token", "")
    expect admins.status() == 409 and admins.text_at("code") == "token_is_a_setting"
    expect ann.post("/accounts/99/token", "").status() == 404

    own = ann.post("/accounts/2/token", "")
    expect own.status() == 201 and ann.get("/burrows").status() == 401
    renewed = helpers.with_token("ann", own.text_at("token"))
    expect renewed.delete("/accounts/3/token").status() == 204
    expect renewed.post("/accounts/3/token", "").status() == 403
    expect warden().post("/accounts/3/token", "").status() == 201
  })
}

type Ploy = add(Role) | take_token(Int) | revoke(Int)

// Account 5 is the one that an earlier ploy may have added.
fn all_ploys() -> List<Ploy> {
  var ploys = Role.all.map(role => Ploy.add(role))
  for id in 1..=5 { ploys.append([:take_token(id), :revoke(id)]) }
  ploys
}

// Returns any token that it gains.
fn Ploy.try_as(self, client: TestClient) -> TestClient? {
  reply = match self {
    :add(role) =>
      client.post("/accounts", json.object().text("name", "admin").put("role", role).finish())
    :take_token(id) => client.post("/accounts/{id}/token", "")
    :revoke(id) => client.delete("/accounts/{id}/token")
  }

  if not reply.contains(`"token":`) { return none }
  helpers.with_token(client.name, reply.text_at("token"))
}

test "whatever a warden has done, revoking them leaves them no warden's token" {
  ploys = [each(all_ploys()), each(all_ploys())]
  with_server(() => {
    var held: List<TestClient> = [add_account("ann", "warden")]
    (_, _) = (add_account("bob", "warden"), add_account("val"))
    for ploy in ploys { held.append(held.filter_map(client => ploy.try_as(client))) }
    expect warden().delete("/accounts/2/token").status() == 204
    for client in held { expect client.get("/accounts").status() is 401 | 403 }
  })
}
