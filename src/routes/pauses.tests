import tasks
import server/scenarios { kill, start }
import /src/catalog { Availability }
import /src/main { with_server }
import /src/page { Page }
import /src/plan { Banner, Line, Placement }
import /src/samples
import /src/scenes/calendar { at_hour, hour, hours }
import /src/scenes/replies {
  TimelineSent, expect_gaps, gap, is_conflict, is_unknown_name, label, labels, shown_to, views_in,
}
import /src/scenes/shops { hero_plan, sale_and_tips, set_up_live_and_draft, set_up_set_and_rivals }
import /src/scenes/team { Team, admin, put_page, saved_rows, set_up, signed_in_as }

with main

fn two_page_sale(sale_headline: Line = "Sale") -> Text {
  json.encode(Plan {
    name: "two-page sale",
    banners: [
      Banner { ..samples.banner("sale", [:offer("spring")]), headline: sale_headline },
      samples.banner("tips"),
    ],
    placements: [
      samples.place([("hero", "sale")], 5, hours(4, 12)),
      samples.place([("left", "tips")], 5, hours(4, 12)),
      Placement { ..samples.place([("top", "sale")], 5, hours(4, 12)), page: "cart" },
    ],
  })
}

// Campaign 2 has "sale" on the home page and the cart, and "tips" beside it. Behind "sale" on the
// home page are campaign 3's "spare", and then campaign 1's "new". All are approved.
fn set_up_two_page_sale() -> Team {
  team = set_up()
  put_page(Page { name: "cart", positions: ["top"] })
  team.put_item(:offer("spring"), Availability { available: [hours(2, 10)] })
  team.launch(hero_plan("new", hours(0)))
  team.launch(two_page_sale())
  team.launch(hero_plan("spare", hours(5, 9), 3))
  team
}

// ## Pausing and resuming

test "a paused banner is off every page until it's resumed, and either can be repeated" {
  with_server(() => {
    team = set_up_two_page_sale()
    before = saved_rows()
    for _ in 0..2 {
      reply = team.pause(2, 1, "sale")
      expect reply.status() == 200 and reply.body == `{"paused":["sale"]}`
      expect shown_to(team.storefront, at_hour(4)) == "new.1 tips.1"
      expect shown_to(team.storefront, at_hour(7)) == "spare.1 tips.1"
        and shown_to(team.storefront, at_hour(7), "cart") == "null"
    }

    for _ in 0..2 {
      reply = team.resume(2, 1, "sale")
      expect reply.status() == 200 and reply.body == `{"paused":[]}`
      expect shown_to(team.storefront, at_hour(7)) == "sale.1 tips.1"
        and shown_to(team.storefront, at_hour(7), "cart") == "sale.1"
      expect saved_rows() == before
    }
  })
}

test "the timeline leaves out a paused banner, even after a restart" {
  with_server(() => {
    team = set_up_two_page_sale()
    _ = team.pause(2, 1, "sale")
    path = "/pages/home/timeline?starts_at={hour(0)}"
    reply = team.storefront.get(path)
    sent = json.decode<TimelineSent>(reply.body)
    expect labels(sent.first) == "new.1 null"
    expect sent.changes.map(change => (change.at, "{change.position} {label(change.banner)}")) == [
      (hour(4), "left tips.1"),
      (hour(5), "hero spare.1"),
      (hour(9), "hero new.1"),
      (hour(12), "left null"),
    ]

    kill()
    start([])
    expect team.storefront.get(path).body == reply.body
  })
}

test "a campaign whose banners are all paused is reported, and keeps its plan and its status" {
  with_server(() => {
    team = set_up_two_page_sale()
    before = team.editor.get("/campaigns/2/revisions/1")
    expect team.editor.get("/reports/never-seen").json_at("campaigns")
      == `[{"campaign":3,"revision":1,"name":"spare",`
        + `"placements":[{"reason":"outranked","by_campaign":2}]}]`

    _ = team.pause(2, 1, "tips")
    expect team.pause(2, 1, "sale").body == `{"paused":["sale","tips"]}`
    expect team.editor.get("/campaigns/2/revisions/1").body
      == before.body.replace(`"paused":[]`, `"paused":["sale","tips"]`)
    expect team.paused_in(2, 1) == `["sale","tips"]`
    expect team.editor.get("/reports/never-seen").json_at("campaigns")
      == `[{"campaign":2,"revision":1,"name":"two-page sale",`
        + `"placements":[{"reason":"paused"},{"reason":"paused"},{"reason":"paused"}]}]`

    expect team.resume(2, 1, "tips").body == `{"paused":["sale"]}`
    expect team.editor.get("/reports/never-seen").json_at("campaigns") == "[]"
  })
}

test "a banner stays paused in previews and impacts, and when its revision is approved again" {
  with_server(() => {
    team = set_up_two_page_sale()
    _ = team.pause(2, 1, "sale")
    expect views_in(team.impact(2, 1)).is_empty()
    expect_gaps(team.impact(2, 1), [gap(0, hours(4, 12), "paused"), gap(2, hours(4, 12), "paused")])
    expect shown_to(team.editor, "{at_hour(7)}&preview=2.1") == "spare.1 tips.1"
    expect views_in(team.item_impact(:offer("spring"), [])).is_empty()

    expect team.approve(2, 1).status() == 200
    expect shown_to(team.storefront, at_hour(7)) == "spare.1 tips.1"
  })
}

test "a pause or a resume refuses a wrong role, then what's unknown, then a wrong status" {
  with_server(() => {
    team = set_up_two_page_sale()
    action = each("pause", "resume")
    sale = "/campaigns/2/revisions/1/banners/sale/{action}"
    unknown = [
      ("99", 1, "sale"),
      ("x", 1, "sale"),
      ("2", 2, "sale"),
      ("1", 1, "sale"),
      ("2", 1, "Sale"),
      ("2", 1, "no%20slug"),
    ].map(((id, revision, key)) => "/campaigns/{id}/revisions/{revision}/banners/{key}/{action}")

    before = saved_rows()
    for client in [team.author, team.catalog, team.storefront, admin()] {
      for path in unknown + [sale] { expect client.post(path, "").status() == 403 }
    }

    for path in unknown { expect team.editor.post(path, "").status() == 404 }
    expect is_unknown_name(team.editor.post("{sale}?page=home", ""), "page")
    expect saved_rows() == before

    _ = team.withdraw(3)
    withdrawn = "/campaigns/3/revisions/1/banners"
    expect is_conflict(team.editor.post("{withdrawn}/spare/{action}", ""), "withdrawn")
    expect team.editor.post("{withdrawn}/nope/{action}", "").status() == 404
  })
}

test "pausing one banner of a set takes down the set, until none of its banners is paused" {
  with_server(() => {
    team = set_up_set_and_rivals()
    expect team.pause(2, 1, "shoe").body == `{"paused":["shoe"]}`
    expect shown_to(team.storefront, at_hour(7)) == "new.1 tips.1"
      and shown_to(team.storefront, at_hour(7), "cart") == "code.1"

    _ = team.pause(2, 1, "code")
    expect team.pause(2, 1, "sale").body == `{"paused":["sale","shoe","code"]}`
    _ = team.resume(2, 1, "shoe")
    expect shown_to(team.storefront, at_hour(7)) == "new.1 tips.1"
    _ = team.resume(2, 1, "sale")
    expect shown_to(team.storefront, at_hour(7)) == "sale.1 shoe.1"
  })
}

test "a banner whose key is a path's . or .. can't be named, so its pause is refused" {
  with_server(() => {
    team = set_up()
    for key in [".", "..", "..."] { team.launch(hero_plan(key)) }
    for (id, key) in [(1, "."), (1, "%2E"), (2, ".."), (2, "%2E%2E")] {
      expect (key, team.pause(id, 1, key).status()) == (key, 400)
    }

    expect team.pause(3, 1, "...").body == `{"paused":["..."]}`
  })
}

test "a pause that's retried under its idempotency key doesn't undo a later resume" {
  with_server(() => {
    team = set_up_two_page_sale()
    retrying = Team { ..team, editor: team.editor.with_header("idempotency-key", "k") }
    first = retrying.pause(2, 1, "sale")
    _ = team.resume(2, 1, "sale")
    expect retrying.pause(2, 1, "sale").body == first.body
    expect team.paused_in(2, 1) == "[]"
  })
}

test "when editors pause and resume a revision's banners at once, no change is lost" {
  with_server(() => {
    team = set_up_two_page_sale()
    other = Team { ..team, editor: signed_in_as(:editor) }
    _ = team.pause(2, 1, "tips")
    replies = simulate(only: [], () => tasks.map_index(2, i => {
      if i == 0 { team.pause(2, 1, "sale") } else { other.resume(2, 1, "tips") }
    }))

    expect (replies[0].json_at("paused"), replies[1].json_at("paused")) is (
      `["sale","tips"]`,
      `["sale"]`,
    ) | (`["sale"]`, "[]")
    expect team.paused_in(2, 1) == `["sale"]`
      and shown_to(team.storefront, at_hour(7)) == "spare.1 tips.1"
  })
}

// ## When the next revision is approved

test "approving a revision that corrects a paused banner brings it back" {
  with_server(() => {
    team = set_up_two_page_sale()
    _ = team.pause(2, 1, "sale")
    _ = team.revise(2, 2, two_page_sale("The right price"))
    expect views_in(team.impact(2, 2)) == [
      "cart null [top 4-10 null > sale.2]",
      "home null [hero 4-5 new.1 > sale.2, hero 5-9 spare.1 > sale.2, hero 9-10 new.1 > sale.2]",
    ]
    expect_gaps(team.impact(2, 2), [
      gap(0, hours(10, 12), "unavailable", [:offer("spring")]),
      gap(2, hours(10, 12), "unavailable", [:offer("spring")]),
    ])
    expect is_conflict(team.pause(2, 2, "sale"), "pending")

    _ = team.approve(2, 2)
    expect team.paused_in(2, 2) == "[]" and shown_to(team.storefront, at_hour(7)) == "sale.2 tips.2"
    expect is_conflict(team.resume(2, 1, "sale"), "replaced")

    _ = team.pause(2, 2, "tips")
    expect team.paused_in(2, 1) == `["sale"]`
  })
}

test "an unchanged banner stays paused in a draft's preview, its impact and its approval" {
  with_server(() => {
    team = set_up_live_and_draft(sale_and_tips(tips: Banner {
      ..samples.banner("tips"),
      headline: "More tips",
    }))

    for key in ["sale", "tips"] { _ = team.pause(1, 1, key) }
    expect shown_to(team.storefront, at_hour(5)) == "new.1 null"
    expect shown_to(team.editor, "{at_hour(5)}&preview=1.2") == "new.1 tips.2"
    expect views_in(team.impact(1, 2)) == ["home null [left 0- null > tips.2]"]
    expect_gaps(team.impact(1, 2), [gap(0, hours(0), "paused")])
    expect team.paused_in(1, 2) == "[]"

    for _ in 0..2 {
      expect team.approve(1, 2).body
        == `{"campaign":1,"revision":2,"status":"approved","paused":["sale"]}`
      expect shown_to(team.storefront, at_hour(5)) == "new.1 tips.2"
    }

    kill()
    start([])
    expect shown_to(team.storefront, at_hour(5)) == "new.1 tips.2"

    _ = team.resume(1, 2, "sale")
    expect shown_to(team.storefront, at_hour(5)) == "sale.2 tips.2"
    expect team.approve(1, 2).json_at("paused") == "[]"
  })
}

test "a new headline, image or link ends a pause, and nothing else about a banner does" {
  sale = samples.banner("sale")
  (draft, paused, hero) = each(
    (sale_and_tips(Banner { ..sale, headline: "The right price" }), "[]", "sale.2"),
    (sale_and_tips(Banner { ..sale, image: "/other.png" }), "[]", "sale.2"),
    (sale_and_tips(Banner { ..sale, link: "/other" }), "[]", "sale.2"),
    (sale_and_tips(sale_priority: 9), `["sale"]`, "new.1"),
    (sale_and_tips(samples.banner("sale", [:offer("spring")], "alone")), `["sale"]`, "new.1"),
  )
  with_server(() => {
    team = set_up_live_and_draft(draft)
    team.put_item(:offer("spring"), Availability { available: [hours(0)] })
    _ = team.pause(1, 1, "sale")
    expect team.approve(1, 2).json_at("paused") == paused
    expect shown_to(team.storefront, at_hour(5)) == "{hero} tips.2"
  })
}

// Puts "sale" and "tips" on the home page, and has a "spare" that isn't placed.
fn plan_with_spare(
  order: [Slug] = ["sale", "tips", "spare"],
  sale_headline: Line = "Sale",
) -> Text {
  banners = order.map(key => {
    Banner { ..samples.banner(key), headline: if key == "sale" { sale_headline } else { "Other" } }
  })

  json.encode(Plan { ..json.decode<Plan>(sale_and_tips()), banners })
}

test "a banner with no placement can be paused, and kept pauses are in the new plan's order" {
  with_server(() => {
    team = set_up()
    team.launch(plan_with_spare())
    expect team.pause(1, 1, "spare").json_at("paused") == `["spare"]`
    expect shown_to(team.storefront, at_hour(5)) == "sale.1 tips.1"
    expect team.pause(1, 1, "sale").json_at("paused") == `["sale","spare"]`

    _ = team.revise(1, 2, plan_with_spare(["spare", "tips", "sale"]))
    expect team.approve(1, 2).json_at("paused") == `["spare","sale"]`
    expect shown_to(team.storefront, at_hour(5)) == "null tips.2"
    expect team.paused_in(1, 1) == `["sale","spare"]`
  })
}

test "a banner that's put back as it was stays paused only if its correction was never approved" {
  (is_approved, paused, shown) =
    each((true, "[]", "sale.3 tips.3"), (false, `["sale"]`, "null tips.3"))
  with_server(() => {
    team = set_up()
    team.launch(plan_with_spare())
    _ = team.pause(1, 1, "sale")
    _ = team.revise(1, 2, plan_with_spare(sale_headline: "The right price"))
    if is_approved { expect team.approve(1, 2).status() == 200 }

    _ = team.revise(1, 3, plan_with_spare())
    expect team.approve(1, 3).json_at("paused") == paused
    expect shown_to(team.storefront, at_hour(5)) == shown
  })
}

test "no pause carries over from a withdrawn revision" {
  with_server(() => {
    team = set_up_live_and_draft()
    _ = team.pause(1, 1, "sale")
    _ = team.withdraw(1, 1)
    expect shown_to(team.editor, "{at_hour(7)}&preview=1.2") == "sale.2 tips.2"
    expect team.approve(1, 2).json_at("paused") == "[]"
    expect shown_to(team.storefront, at_hour(5)) == "sale.2 tips.2"
  })
}

test "a pause that races the approval of the same banner is either kept or refused" {
  with_server(() => {
    team = set_up_live_and_draft()
    first = each(0, 1)
    replies = simulate(only: [], () => tasks.map_index(2, i => {
      if i == first { team.pause(1, 1, "sale") } else { team.approve(1, 2) }
    }))

    (pause, approval) = (replies[first], replies[1 - first])
    expect approval.status() == 200
    if pause.status() == 200 {
      expect team.paused_in(1, 2) == `["sale"]`
        and shown_to(team.storefront, at_hour(5)) == "new.1 tips.2"
    } else {
      expect is_conflict(pause, "replaced")
      expect team.paused_in(1, 1) == "[]" and team.paused_in(1, 2) == "[]"
    }

    expect approval.json_at("paused") == team.paused_in(1, 2)
  })
}

test "a pause that races the approval of its correction never reaches the new revision" {
  with_server(() => {
    team = set_up_two_page_sale()
    _ = team.revise(2, 2, two_page_sale("The right price"))
    first = each(0, 1)
    replies = simulate(only: [], () => tasks.map_index(2, i => {
      if i == first { team.pause(2, 1, "sale") } else { team.approve(2, 2) }
    }))

    if replies[first].status() == 200 {
      expect team.paused_in(2, 1) == `["sale"]`
    } else {
      expect is_conflict(replies[first], "replaced") and team.paused_in(2, 1) == "[]"
    }

    expect team.paused_in(2, 2) == "[]" and shown_to(team.storefront, at_hour(7)) == "sale.2 tips.2"
  })
}
