import /src/main { with_server }
import /src/scenes/calendar { march_days }
import /src/scenes/team { available, available_as_written, signed_in_as }

with main

test "a product and an offer each keep the dates that they were last given" {
  with_server(() => {
    team = signed_in_as(:catalog)
    expect team.get("/products/boots").status() == 404
    expect team.put("/products/boots", available([march_days(1, 9)])).status() == 204
    expect team.put("/offers/boots", available([march_days(5, 6), march_days(2, 5)])).status()
      == 204
    expect team.get("/products/boots").body == available([march_days(1, 9)])
    expect team.get("/offers/boots").body == available([march_days(5, 6), march_days(2, 5)])

    expect team.put("/products/boots", available([])).status() == 204
    expect team.get("/products/boots").body == available([])
  })
}

test "dates are kept to the microsecond, and may have no end" {
  with_server(() => {
    team = signed_in_as(:catalog)
    _ = team.put("/offers/sale", available_as_written([
      `{"starts_at":"2027-03-05T09:00:00.000001+01:00"}`,
    ]))
    expect team.get("/offers/sale").body
      == available_as_written([`{"starts_at":"2027-03-05T08:00:00.000001Z"}`])
  })
}

test "dates that are empty, backward or overlapping are refused" {
  no_time = `{"starts_at":"2027-03-05T00:00:00.000Z","ends_at":"2027-03-05T00:00:00.000Z"}`
  backward = `{"starts_at":"2027-03-06T00:00:00.000Z","ends_at":"2027-03-05T00:00:00.000Z"}`
  with_server(() => {
    team = signed_in_as(:catalog)
    expect team.put("/offers/sale", available_as_written([no_time])).contains("end after it starts")
    expect team.put("/offers/sale", available_as_written([backward])).status() == 400
    expect team.put("/offers/sale", available([march_days(4, 6), march_days(1, 5)]))
      .contains("overlap")
    expect team.put("/offers/sale", `{}`).status() == 400
    expect team.get("/offers/sale").status() == 404
  })
}

// The scenes send dates and items as the service writes them, so this pins their spelling.
test "dates and items are spelt as README.md shows" {
  expect json.encode(march_days(1, 9))
    == `{"starts_at":"2027-03-01T00:00:00.000Z","ends_at":"2027-03-09T00:00:00.000Z"}`
  expect json.encode([Item.offer("spring"), :product("boots")])
    == `[{"offer":"spring"},{"product":"boots"}]`
}
