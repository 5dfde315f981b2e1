import keys
import tasks
import server/scenarios { anonymous, wait }
import ./scene { new_account, owner, with_server }

with scenarios
with Keys, keys.KeyChecks = scene.test_keys()

test "only the owner adds accounts and hands out tokens" {
  with_server(() => {
    account = new_account("ann", each("crew", "supervisor"))
    body = `{"name":"bo","role":"owner"}`
    expect anonymous().post("/accounts", body).status() == 401
    expect account.client.post("/accounts", body).status() == 403
    expect account.client.post("/accounts/{account.id}/token", "").status() == 403
  })
}

test "a new token ends the last one" {
  with_server(() => {
    partner = new_account("ann", "owner")
    expect partner.client.post("/accounts/{partner.id}/token", "").status() == 201
    expect partner.client.post("/accounts/{partner.id}/token", "").status() == 401
  })
}

test "a supervisor can put a name to a crew's id" {
  with_server(() => {
    (ann, sue) = (new_account("ann"), new_account("sue", "supervisor"))
    expect sue.client.get("/accounts").json_at("items.1") == `{"id":2,"name":"ann","role":"crew"}`
    expect ann.client.get("/accounts").status() == 403
  })
}

test "a partner can't take a token for the first account, to use after they're shut out" {
  with_server(() => {
    partner = new_account("ann", "owner")
    spare = partner.client.post("/accounts/1/token", "")
    expect (spare.status(), spare.text_at("code")) == (409, "admin_token")
  })
}

test "a partner who's shut out can't get a new token by a request that they'd begun" {
  with_server(() => {
    partner = new_account("ann", "owner")
    path = "/accounts/{partner.id}/token"
    (begun, ending) = tasks.all(
      () => partner.client.with_slow_body(1s).post(path, `{}`),
      () => {
        wait(300ms)
        owner().post(path, "")
      },
    )

    expect (begun.status(), ending.status()) == (401, 201)
    expect scene.with_token("kept", ending.text_at("token")).get("/accounts").status() == 200
  })
}
