import server/scenarios { anonymous }
import /src/main { with_server }
import /src/scenes/team { add_without_token, admin, new_token, signed_in_as, with_token }

with main

test "only the admin hands out tokens, and a new token ends the last one" {
  with_server(() => {
    editor = signed_in_as(:editor)
    expect anonymous().post("/accounts/1/token", "").status() == 401
    expect editor.post("/accounts/1/token", "").status() == 403
    expect admin().post("/accounts/1/token", "").status() == 201
    expect editor.post("/accounts/1/token", "").status() == 401
    expect admin().post("/accounts", `{"name":"eve","role":"admin"}`).status() == 400
  })
}

test "a token that's asked for again under one idempotency key is a new one" {
  with_server(() => {
    path = "/accounts/{add_without_token("bo", :editor)}/token"
    retrying = admin().with_header("idempotency-key", "k")
    first = retrying.post(path, "").text_at("token")
    second = retrying.post(path, "").text_at("token")
    expect first != second
    expect with_token("first", first).get("/pages").status() == 401
    expect with_token("second", second).get("/pages").status() == 200
  })
}

test "the admin lists each account's id, name and role, even if it has no token" {
  with_server(() => {
    expect admin().get("/accounts").body == `{"items":[]}`
    _ = new_token(add_without_token("ann", :merchandiser))
    bo = with_token("bo", new_token(add_without_token("bo", :editor)))
    _ = new_token(add_without_token("shop", :storefront))
    _ = add_without_token("ann", :catalog)

    first = admin().get("/accounts?limit=3")
    expect first.json_at("items")
      == `[{"id":1,"name":"ann","role":"merchandiser"},{"id":2,"name":"bo","role":"editor"},`
        + `{"id":3,"name":"shop","role":"storefront"}]`
    expect admin().get("/accounts?limit=3&after={first.text_at("next")}").body
      == `{"items":[{"id":4,"name":"ann","role":"catalog"}]}`
    expect bo.get("/accounts").status() == 403
  })
}

test "accounts are listed in order of id, and handing out a token changes nothing in the list" {
  with_server(() => {
    for n in 0..101 { _ = add_without_token("{101 - n}", :editor) }
    before = admin().get("/accounts")
    for id in [100, 1, 1] { _ = new_token(id) }
    expect admin().get("/accounts").body == before.body

    expect before.int_at("items.size") == 100
    for i in 0..100 { expect before.int_at("items.{i}.id") == i + 1 }
    expect admin().get("/accounts?after={before.text_at("next")}").body
      == `{"items":[{"id":101,"name":"1","role":"editor"}]}`
  })
}
