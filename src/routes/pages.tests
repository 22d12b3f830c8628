import /src/main { with_server }
import /src/scenes/team { admin }

with main

test "a page keeps the positions that it was last given, and none can repeat" {
  with_server(() => {
    expect admin().put("/pages/home", `{"positions":["top"]}`).status() == 204
    expect admin().put("/pages/home", `{"positions":["hero","side"]}`).status() == 204
    expect admin().put("/pages/home", `{"positions":["hero","hero"]}`).status() == 400
    expect admin().put("/pages/home", `{"positions":["the top"]}`).status() == 400
    expect admin().get("/pages").json_at("items") == `[{"name":"home","positions":["hero","side"]}]`
  })
}
