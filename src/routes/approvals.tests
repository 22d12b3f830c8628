import tasks
import server/scenarios { kill, start }
import /src/lineup { Card }
import /src/main { with_server }
import /src/scenes/calendar { at_hour, march_days }
import /src/scenes/replies { LineupSent, is_conflict, labels, shown_to }
import /src/scenes/shops { hero_plan, set_up_live_and_draft }
import /src/scenes/team { available, set_up, statuses }

with main

// ## Approving and withdrawing

test "an approved revision stays until another is approved, or it's withdrawn" {
  with_server(() => {
    team = set_up()
    _ = team.author.post("/campaigns", hero_plan("v1"))
    expect team.approve(1).status() == 200 and team.approve(1).status() == 200
    expect team.author.get("/campaigns/1/revisions/1").int_at("summary.approver") == 3

    _ = team.revise(1, 2, hero_plan("v2"))
    _ = team.revise(1, 3, hero_plan("v3"))
    expect team.approve(1, 2).text_at("code") == "replaced"
    expect team.withdraw(1, 3).status() == 200
    expect team.approve(1, 3).text_at("code") == "withdrawn"
    expect statuses(team.editor) == ["approved", "replaced", "withdrawn"]

    _ = team.revise(1, 4, hero_plan("v4"))
    expect team.approve(1, 4).status() == 200
    expect team.withdraw(1, 1).text_at("code") == "replaced"
    expect statuses(team.editor) == ["replaced", "replaced", "withdrawn", "approved"]
    expect team.approve(1, 5).status() == 404 and team.withdraw(2).status() == 404
  })
}

test "shoppers see a revision only while it's approved" {
  with_server(() => {
    team = set_up()
    _ = team.author.post("/campaigns", hero_plan("v1"))
    expect shown_to(team.storefront) == "null null"
    _ = team.approve(1)
    _ = team.revise(1, 2, hero_plan("v2"))
    expect shown_to(team.storefront) == "v1.1 null"
    _ = team.approve(1, 2)
    expect shown_to(team.storefront) == "v2.2 null"

    kill()
    start([])
    expect shown_to(team.storefront) == "v2.2 null"
    _ = team.withdraw(1, 2)
    expect shown_to(team.storefront) == "null null"
  })
}

test "an approval that races a revision never covers the new plan" {
  with_server(() => {
    team = set_up()
    _ = team.author.post("/campaigns", hero_plan("v1"))
    first = each(0, 1)
    replies = tasks.map_index(2, i => {
      if i == first {
        team.approve(1).status()
      } else {
        team.revise(1, 2, hero_plan("v2")).status()
      }
    })

    expect replies[1 - first] == 201
    expect (replies[first], statuses(team.editor))
      == if replies[first] == 200 {
        (200, ["approved", "pending"])
      } else {
        (409, ["replaced", "pending"])
      }
  })
}

test "a withdrawal that races an approval always stands" {
  with_server(() => {
    team = set_up()
    _ = team.author.post("/campaigns", hero_plan("v1"))
    first = each(0, 1)
    replies = tasks.map_index(2, i => {
      if i == first { team.approve(1).status() } else { team.withdraw(1).status() }
    })

    expect replies[1 - first] == 200
    expect statuses(team.editor) == ["withdrawn"]
  })
}

test "a shopper who asks during an approval sees one whole revision or the other" {
  with_server(() => {
    team = set_up()
    _ = team.catalog.put("/offers/old", available([march_days(1, 9)]))
    _ = team.catalog.put("/offers/new", available([march_days(1, 9)]))
    team.launch(hero_plan("v1", march_days(1, 9), 1, [:offer("old")]))
    _ = team.revise(1, 2, hero_plan("v2", march_days(1, 9), 1, [:offer("new")]))
    simulate(only: [], () => {
      _ = tasks.map_index(2, i => {
        if i == 0 {
          expect team.approve(1, 2).status() == 200
        } else {
          card = team.storefront.get("/pages/home/lineup").json_at("positions.0.banner")
          expect json.try_decode<Card>(card) is some(sent) and sent.key == "v{sent.revision}"
        }
      })
    })

    expect shown_to(team.storefront) == "v2.2 null"
  })
}

// ## Rejecting

test "rejecting a draft withdraws it, and leaves the live revision alone" {
  with_server(() => {
    team = set_up_live_and_draft()
    for planner in [team.editor, team.author] {
      reply = planner.post("/campaigns/1/revisions/2/reject", "")
      expect reply.status() == 200
      expect reply.body == `{"campaign":1,"revision":2,"status":"withdrawn"}`
      expect statuses(planner) == ["approved", "withdrawn"]
    }

    expect shown_to(team.storefront, at_hour(5)) == "sale.1 tips.1"
    expect is_conflict(team.approve(1, 2), "withdrawn")
  })
}

test "once a draft is approved, it can be withdrawn but not rejected" {
  with_server(() => {
    team = set_up_live_and_draft()
    expect team.approve(1, 2).status() == 200
    expect is_conflict(team.reject(1, 2), "approved")
    expect is_conflict(team.reject(1, 1), "replaced")
    expect statuses(team.editor) == ["replaced", "approved"]
    expect shown_to(team.storefront, at_hour(5)) == "sale.2 tips.2"

    expect team.withdraw(1, 2).status() == 200
    expect shown_to(team.storefront, at_hour(5)) == "new.1 null"
  })
}

test "a reject that's refused changes nothing" {
  with_server(() => {
    team = set_up_live_and_draft()
    expect team.storefront.post("/campaigns/1/revisions/2/reject", "").status() == 403
    expect team.reject(1, 3).status() == 404 and team.reject(3, 2).status() == 404
    expect is_conflict(team.editor.post("/campaigns/1/revisions/1/reject", ""), "approved")
    expect statuses(team.editor) == ["approved", "pending"]
  })
}

test "a reject's idempotency key gets the same reply again, and can't be used for another" {
  with_server(() => {
    team = set_up_live_and_draft()
    editor = team.editor.with_header("idempotency-key", "k")
    first = editor.post("/campaigns/1/revisions/2/reject", "")
    _ = team.revise(1, 3, hero_plan("v3"))
    expect editor.post("/campaigns/1/revisions/2/reject", "").body == first.body
    expect is_conflict(editor.post("/campaigns/1/revisions/3/reject", ""), "key_reused")
    expect statuses(team.editor) == ["approved", "withdrawn", "pending"]
  })
}

test "when an approval and a reject race, just one succeeds, and the page is never empty" {
  with_server(() => {
    team = set_up_live_and_draft()
    first = each(0, 1)
    replies = simulate(only: [], () => tasks.map_index(3, i => {
      if i == 2 {
        return team.storefront.get("/pages/home/lineup?{at_hour(5)}")
      }

      if i == first { team.approve(1, 2) } else { team.reject(1, 2) }
    }))

    (approval, rejection) = (replies[first], replies[1 - first])
    meanwhile = labels(json.decode<LineupSent>(replies[2].body))
    if approval.status() == 200 {
      expect is_conflict(rejection, "approved")
      expect statuses(team.editor) == ["replaced", "approved"]
      expect meanwhile is "sale.1 tips.1" | "sale.2 tips.2"
        and shown_to(team.storefront, at_hour(5)) == "sale.2 tips.2"
    } else {
      expect rejection.status() == 200 and is_conflict(approval, "withdrawn")
      expect statuses(team.editor) == ["approved", "withdrawn"]
      expect meanwhile == "sale.1 tips.1"
        and shown_to(team.storefront, at_hour(5)) == "sale.1 tips.1"
    }
  })
}
