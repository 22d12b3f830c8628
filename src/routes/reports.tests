import /src/main { with_server }
import /src/plan { Audiences, Plan }
import /src/samples
import /src/scenes/calendar { hours, march_days, moment_at }
import /src/scenes/shops { hero_plan }
import /src/scenes/team { available, set_up }

with main

test "the report follows approvals and changes to offers" {
  with_server(() => {
    team = set_up()
    team.launch(hero_plan("plain", march_days(4, 6)))
    team.launch(hero_plan("sale", march_days(4, 9), 5, [:offer("spring")]))
    over = Dates {
      starts_at: moment_at("2026-01-01T00:00:00Z"),
      ends_at: moment_at("2026-02-01T00:00:00Z"),
    }

    team.launch(hero_plan("over", over))
    _ = team.author.post("/campaigns", hero_plan("draft", march_days(4, 6), 0))
    expect team.editor.get("/reports/never-seen").json_at("campaigns")
      == `[{"campaign":2,"revision":1,"name":"sale",`
        + `"placements":[{"reason":"unavailable","items":[{"offer":"spring"}]}]}]`

    _ = team.catalog.put("/offers/spring", available([march_days(1, 6)]))
    expect team.editor.get("/reports/never-seen").json_at("campaigns")
      == `[{"campaign":1,"revision":1,"name":"plain",`
        + `"placements":[{"reason":"outranked","by_campaign":2}]}]`

    _ = team.catalog.put("/offers/spring", available([march_days(1, 5)]))
    expect team.editor.get("/reports/never-seen").json_at("campaigns") == "[]"
  })
}

test "the report and the timeline look as far ahead as a campaign is scheduled" {
  with_server(() => {
    team = set_up()
    start = each("2027-04-15", "2028-06-01", "9000-01-01") + "T00:00:00.000Z"
    far = Dates { starts_at: moment_at(start) }
    team.launch(hero_plan("plain", far))
    team.launch(hero_plan("sale", far, 5))
    expect team.editor.get("/reports/never-seen").json_at("campaigns")
      == `[{"campaign":1,"revision":1,"name":"plain",`
        + `"placements":[{"reason":"outranked","by_campaign":2}]}]`

    ahead = team.author.get("/pages/home/timeline")
    expect ahead.int_at("changes.size") == 1 and ahead.text_at("changes.0.at") == start
    expect ahead.text_at("changes.0.banner.key") == "sale"
  })
}

test "the report names the campaign that outranks a placement for its first audience" {
  with_server(() => {
    team = set_up()
    entries: List<(i32, Audiences)> = [
      (9, ["gold"]),
      (5, ["silver"]),
      (1, ["silver", "gold"]),
      (1, ["gold", "silver"]),
    ]
    for (priority, audiences) in entries {
      placement = samples.place([("hero", "a")], priority, hours(0), audiences)
      team.launch(json.encode(Plan {
        name: "a",
        banners: [samples.banner("a")],
        placements: [placement],
      }))
    }

    expect team.editor.get("/reports/never-seen").json_at("campaigns")
      == `[{"campaign":3,"revision":1,"name":"a",`
        + `"placements":[{"reason":"outranked","by_campaign":2}]},`
        + `{"campaign":4,"revision":1,"name":"a",`
        + `"placements":[{"reason":"outranked","by_campaign":1}]}]`
  })
}
