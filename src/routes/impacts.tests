import json
import tasks
import /src/main { with_server }
import /src/page { Page }
import /src/scenes/calendar { at_hour, hour, hours, range_query }
import /src/scenes/replies { ViewsSent, expect_gaps, gap, is_conflict, is_unknown_name, views_in }
import /src/scenes/shops {
  fallback_plan, hero_plan, sale_and_tips, set_up_set_and_rivals, spring_plan,
}
import /src/scenes/team {
  Team, admin, available, available_as_written, put_page, saved_rows, set_up,
}

with main

// ## Views

test "a draft's impact has the set that it breaks up, and the audience that wouldn't notice" {
  with_server(() => {
    team = set_up_set_and_rivals()
    before = saved_rows()
    expect views_in(team.impact(4, 1))
      == ["home null [hero 6-8 sale.1 > flash.1, left 6-8 shoe.1 > tips.1]", "home gold []"]
    expect views_in(team.impact(4, 1, range_query(hours(7, 9))))
      == ["home null [hero 7-8 sale.1 > flash.1, left 7-8 shoe.1 > tips.1]", "home gold []"]
    expect team.impact(4, 1, range_query(hours(8))).json_at("views") == "[]"
    expect saved_rows() == before
  })
}

fn without_spring_from(first: Int) -> List<Text> {
  [
    "cart null [top {first}-10 code.1 > null]",
    "home null [hero {first}-10 sale.1 > new.1, left {first}-10 shoe.1 > tips.1]",
    "home gold []",
  ]
}

test "an offer's impact has what cutting it short would do on each page, and changes nothing" {
  with_server(() => {
    team = set_up_set_and_rivals()
    before = saved_rows()
    cut = team.item_impact(:offer("spring"), [hours(2, 5)])
    expect views_in(cut) == without_spring_from(5) and not cut.contains("gaps")
    expect cut.json_at("views.0")
      == `{"page":"cart","audience":null,"differences":[{"position":"top",`
        + `"starts_at":"2030-01-01T05:00:00.000Z","ends_at":"2030-01-01T10:00:00.000Z",`
        + `"before":{"campaign":2,"revision":1,"key":"code","headline":"Sale",`
        + `"image":"/sale.png","link":"/sale"},"after":null}]}`
    expect team.item_impact(:offer("spring"), [hours(2, 6), hours(6, 10)]).body == `{"views":[]}`
    expect team.item_impact(:product("spring"), []).body == `{"views":[]}`
    expect team.catalog.get("/offers/spring").body == available([hours(2, 10)])
    expect saved_rows() == before
  })
}

test "an offer that doesn't exist yet has an impact on approved campaigns, and not on drafts" {
  with_server(() => {
    team = set_up()
    team.launch(hero_plan("live", hours(0), 1, [:offer("soon")]))
    draft = hero_plan("secret", hours(0), 9, [:offer("soon")])
    _ = team.author.post("/campaigns", draft)
    _ = team.revise(1, 2, draft)

    // A repeated key doesn't get the earlier answer.
    retrying = Team { ..team, catalog: team.catalog.with_header("idempotency-key", "k") }
    expect views_in(retrying.item_impact(:offer("soon"), [])).is_empty()
    expect views_in(retrying.item_impact(:offer("soon"), [hours(3)]))
      == ["home null [hero 3- null > live.1]"]
    expect team.catalog.get("/offers/soon").status() == 404
  })
}

test "an item's impact refuses just what a PUT does" {
  with_server(() => {
    team = set_up_set_and_rivals()
    many = List.filled_by(101, n => hours(n, n + 1))
    no_time = `{"starts_at":"2027-03-05T00:00:00.000Z","ends_at":"2027-03-05T00:00:00.000Z"}`
    for (body, status) in [
      (available([hours(2, 6), hours(5, 10)]), 400),
      (available_as_written([no_time]), 400),
      (available(many), 400),
      (available(many[..100]), 200),
      (available_as_written([`{"starts_at":"-010000-01-01T00:00:00Z"}`]), 200),
      (available_as_written([" ".repeat(65_536)]), 413),
      (`{"available":[],"more":1}`, 400),
      (`{}`, 400),
      ("", 400),
    ] {
      for path in ["/offers/spring", "/products/boots"] {
        (asked, put) = (team.catalog.post("{path}/impact", body), team.catalog.put(path, body))
        expect asked.status() == status
        expect if status == 200 { put.status() == 204 } else { put.body == asked.body }
      }
    }
  })
}

test "a revision's number alone is no difference, and an endless difference has no end" {
  with_server(() => {
    team = set_up_set_and_rivals()
    _ = team.revise(1, 2, fallback_plan())
    expect views_in(team.impact(1, 2)).is_empty()

    _ = team.revise(1, 3, fallback_plan("More tips"))
    reply = team.impact(1, 3)
    expect views_in(reply) == [
      "home null [left 0-4 tips.1 > tips.3, left 10- tips.1 > tips.3]",
      "home gold [left 0- tips.1 > tips.3]",
    ]
    expect not reply.json_at("views.1").contains("ends_at")
    expect is_conflict(team.impact(1, 2), "replaced")
    expect is_conflict(team.editor.get("/pages/home/lineup?{at_hour(7)}&preview=1.2"), "replaced")
  })
}

test "a revision's impact has the pages that only the approved revision is on" {
  with_server(() => {
    team = set_up_set_and_rivals()
    _ = team.revise(2, 2, spring_plan(5, "sprnig", "kart"))
    expect views_in(team.impact(2, 2)) == without_spring_from(4)
  })
}

test "an impact refuses a wrong role, a bad query, and a revision that can't be approved" {
  with_server(() => {
    team = set_up_set_and_rivals()
    for client in [team.storefront, team.catalog, admin()] {
      for id in [4, 99] {
        expect client.get("/campaigns/{id}/revisions/1/impact").status() == 403
      }
    }

    expect team.storefront.post("/offers/spring/impact", available([])).status() == 403
    expect team.impact(99, 1).status() == 404 and team.impact(4, 2).status() == 404

    no_time = "starts_at={hour(8)}&ends_at={hour(8)}"
    expect team.impact(4, 1, no_time).status() == 400
    expect team.item_impact(:offer("spring"), [], no_time).status() == 400
    expect is_unknown_name(team.impact(4, 1, "audience=gold"), "audience")

    _ = team.reject(4)
    expect is_conflict(team.impact(4, 1), "withdrawn")
  })
}

test "an empty range is refused before an unknown revision is, and a timeline has its own words" {
  with_server(() => {
    team = set_up()
    team.launch(sale_and_tips())
    no_time = "starts_at={hour(5)}&ends_at={hour(5)}"
    timeline = team.storefront.get("/pages/home/timeline?{no_time}")
    expect timeline.status() == 400 and timeline.contains("the timeline has to end after it starts")
    for reply in [
      team.impact(1, 1, no_time),
      team.impact(99, 1, no_time),
      team.item_impact(:offer("spring"), [], no_time),
    ] {
      expect reply.status() == 400 and reply.contains("the range has to end after it starts")
    }
  })
}

test "an impact with no range starts now" {
  with_server(() => {
    team = set_up()
    _ = team.author.post("/campaigns", hero_plan("sale"))
    before = Clock.now()
    sent = json.decode<ViewsSent>(team.impact(1, 1).body)
    expect before <= sent.views[0].differences[0].dates.value.starts_at <= Clock.now()
  })
}

test "an impact that's asked for during an approval is wholly from before it or after it" {
  with_server(() => {
    team = set_up()
    team.launch(hero_plan("v1", hours(0, 4)))
    _ = team.revise(1, 2, hero_plan("v2", hours(6, 8)))
    replies = simulate(only: [], () => tasks.map_index(2, i => {
      if i == 0 { team.impact(1, 2) } else { team.approve(1, 2) }
    }))

    meanwhile = views_in(replies[0])
    expect meanwhile.is_empty()
      or meanwhile == ["home null [hero 0-4 v1.1 > null, hero 6-8 null > v2.2]"]
    expect_gaps(replies[0], [])
    expect replies[1].status() == 200 and views_in(team.impact(1, 2)).is_empty()
  })
}

// ## Gaps

test "an approved revision has no views, but may have gaps" {
  with_server(() => {
    team = set_up_set_and_rivals()
    expect_gaps(team.impact(4, 1), [])
    expect views_in(team.impact(2, 1)).is_empty()
    expect_gaps(team.impact(2, 1), [
      gap(0, hours(10, 11), "unavailable", [:offer("spring")]),
      gap(0, hours(11, 12), "unavailable", [:offer("spring"), :product("boots")]),
      gap(1, hours(10, 12), "unavailable", [:offer("spring")]),
    ])
    expect_gaps(team.impact(1, 1), [gap(0, hours(4, 10), "outranked")])
    expect_gaps(team.impact(1, 1, range_query(hours(5, 7))), [gap(0, hours(5, 7), "outranked")])
  })
}

test "a draft's gaps show a misspelt offer and a misspelt page" {
  with_server(() => {
    team = set_up_set_and_rivals()
    _ = team.revise(2, 2, spring_plan(5, "sprnig", "kart"))
    expect_gaps(team.impact(2, 2), [
      gap(0, hours(4, 11), "unavailable", [:offer("sprnig")]),
      gap(0, hours(11, 12), "unavailable", [:offer("sprnig"), :product("boots")]),
      gap(1, hours(4, 12), "no_such_position"),
    ])
  })
}

test "a position that's taken off its page leaves a gap with no end" {
  with_server(() => {
    team = set_up_set_and_rivals()
    put_page(Page { name: "home", positions: ["hero"] })
    expect_gaps(team.impact(1, 1), [gap(1, hours(0), "no_such_position")])
  })
}
