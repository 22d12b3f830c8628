import json
import server/scenarios { anonymous }
import /src/main { with_server }
import /src/model
import /src/samples
import /src/scenes/calendar { at_hour, hour, march, march_days, moment_at }
import /src/scenes/replies { TimelineSent, is_conflict, label, labels, shown_to }
import /src/scenes/shops { hero_plan, sale_and_tips, set_up_set_and_rivals, spring_plan }
import /src/scenes/team { admin, available, saved_rows, set_up }

with main

// ## The lineup

test "next Friday's lineup follows the offer as another team changes it" {
  with_server(() => {
    team = set_up()
    team.launch(hero_plan("plain", Dates { starts_at: moment_at("2027-01-01T00:00:00Z") }))
    team.launch(hero_plan("sale", march_days(4, 9), 5, [:offer("spring"), :product("boots")]))
    friday = "at={march(5)}"
    _ = team.catalog.put("/products/boots", available([march_days(1, 20)]))
    _ = team.catalog.put("/products/spring", available([march_days(1, 20)]))
    expect shown_to(team.storefront, friday) == "plain.1 null"

    _ = team.catalog.put("/offers/spring", available([march_days(1, 6)]))
    expect team.storefront.get("/pages/home/lineup?{friday}").body
      == `{"at":"2027-03-05T00:00:00.000Z","positions":[{"position":"hero","banner":`
        + `{"campaign":2,"revision":1,"key":"sale","headline":"sale","image":"/a.png","link":"/a"}},`
        + `{"position":"left","banner":null}]}`
    expect shown_to(team.storefront, "at={march(4)}") == "sale.1 null"
      and shown_to(team.storefront, "at={march(6)}") == "plain.1 null"

    _ = team.catalog.put("/offers/spring", available([march_days(1, 5)]))
    expect shown_to(team.storefront, friday) == "plain.1 null"
  })
}

test "the lineup answers for the first and the last moment that can be written" {
  with_server(() => {
    team = set_up()
    team.launch(hero_plan("always", Dates { starts_at: moment_at("0000-01-01T00:00:00Z") }))
    expect shown_to(team.storefront, "at=0000-01-01T00:00:00Z") == "always.1 null"
    expect shown_to(team.storefront, "at=9999-12-31T23:59:59.999999Z") == "always.1 null"
    expect team.storefront.get("/pages/home/lineup?at=friday").status() == 400
    expect team.storefront.get("/pages/cart/lineup").status() == 404
  })
}

test "a placement that lasts one microsecond is loaded for just that one" {
  with_server(() => {
    team = set_up()
    at = model.moment(2)
    team.launch(hero_plan("flash", Dates { starts_at: at, ends_at: at + 1us }))
    expect shown_to(team.storefront, "at={at}") == "flash.1 null"
    expect shown_to(team.storefront, "at={at - 1us}") == "null null"
      and shown_to(team.storefront, "at={at + 1us}") == "null null"

    until_start = team.author.get("/pages/home/timeline?ends_at={at + 1us}")
    expect until_start.int_at("changes.size") == 1
  })
}

test "every placement of the longest plan is found" {
  with_server(() => {
    team = set_up()
    placements =
      List.filled_by(200, n => samples.place([("hero", "daily")], 1, samples.days(n, n + 1)))
    team.launch(json.encode(samples.campaign(1, [samples.banner("daily")], placements).plan))
    for n in 0..200 {
      expect shown_to(team.storefront, "at={samples.day(n)}") == "daily.1 null"
    }
  })
}

// ## The timeline

test "the timeline has the first lineup and each change after it" {
  with_server(() => {
    team = set_up()
    team.launch(hero_plan("plain", march_days(1, 20)))
    team.launch(hero_plan("sale", march_days(4, 9), 5, [:offer("spring")]))
    _ = team.catalog.put("/offers/spring", available([march_days(1, 6)]))

    all = team.author.get("/pages/home/timeline")
    expect all.text_at("first.positions.0.banner.key") == "plain"
    expect all.int_at("changes.size") == 3
    expect all.text_at("changes.0.at") == "{march(4)}"
      and all.text_at("changes.0.banner.key") == "sale"
    expect all.text_at("changes.1.at") == "{march(6)}"
      and all.text_at("changes.1.banner.key") == "plain"
    expect all.json_at("changes.2")
      == `{"at":"2027-03-20T00:00:00.000Z","position":"hero","banner":null}`

    part = team.author.get("/pages/home/timeline?starts_at={march(4)}&ends_at={march(6)}")
    expect part.text_at("first.positions.0.banner.key") == "sale"
      and part.json_at("changes") == "[]"
    expect team.author.get("/pages/home/timeline?ends_at={march(1)}").status() == 400
  })
}

// ## Previews

test "a preview shows a draft in the lineup and the timeline, and changes nothing" {
  with_server(() => {
    team = set_up_set_and_rivals()
    before = saved_rows()
    for planner in [team.editor, team.author] {
      expect shown_to(planner, "{at_hour(7)}&preview=4.1") == "flash.1 tips.1"
      expect shown_to(planner, "{at_hour(7)}&preview=4.1&audience=gold") == "vip.1 tips.1"

      reply = planner.get("/pages/home/timeline?starts_at={hour(5)}&ends_at={hour(9)}&preview=4.1")
      sent = json.decode<TimelineSent>(reply.body)
      expect labels(sent.first) == "sale.1 shoe.1"
      expect sent.changes.map(change => (change.at, label(change.banner)))
        == [(hour(6), "flash.1"), (hour(6), "tips.1"), (hour(8), "sale.1"), (hour(8), "shoe.1")]
    }

    for query in ["", "preview=", "preview"] {
      expect shown_to(team.storefront, "{at_hour(7)}&{query}") == "sale.1 shoe.1"
    }

    expect team.editor.get("/campaigns/4/revisions/1").text_at("summary.status") == "pending"
    expect saved_rows() == before
  })
}

test "a tie between previewed revisions goes to the older campaign, in whichever order they come" {
  with_server(() => {
    team = set_up_set_and_rivals()
    _ = team.revise(2, 2, spring_plan(set_priority: 7))
    expect shown_to(team.editor, "{at_hour(7)}&preview=4.1,2.2") == "sale.2 shoe.2"
    expect shown_to(team.editor, "{at_hour(7)}&preview=2.2%2C4.1") == "sale.2 shoe.2"
    expect shown_to(team.editor, "{at_hour(7)}&preview=4.1,2.1") == "flash.1 tips.1"
  })
}

test "a previewed revision takes the approved one off a page that it doesn't name itself" {
  with_server(() => {
    team = set_up_set_and_rivals()
    _ = team.revise(2, 2, spring_plan(5, "sprnig", "kart"))
    expect shown_to(team.editor, at_hour(5), "cart") == "code.1"
    expect shown_to(team.editor, "{at_hour(5)}&preview=2.2", "cart") == "null"
  })
}

test "only a planner may ask for a preview, whatever it names" {
  with_server(() => {
    team = set_up_set_and_rivals()
    for path in ["/pages/home/lineup", "/pages/home/timeline", "/pages/gone/lineup"] {
      expect anonymous().get("{path}?preview=4.1").status() == 401
      for client in [team.storefront, team.catalog, admin()] {
        for list in ["4.1", "99.1", "2.1", "4", "%20", "4.1&audience=!"] {
          expect client.get("{path}?preview={list}").status() == 403
        }

        expect client.get("{path}?%70review=4.1").status() == 403
        expect client.call("HEAD", "{path}?preview=4.1", "").status() == 403
        for twice in ["preview=&preview=4.1", "preview=4.1&preview="] {
          expect client.get("{path}?{twice}").status() == 400
        }
      }
    }
  })
}

test "a preview's list has to be well formed, with up to 20 campaigns and none twice" {
  with_server(() => {
    team = set_up()
    for n in 1..=21 {
      _ = team.author.post("/campaigns", hero_plan("c{n}", march_days(1, 9), n))
    }

    all = List.filled_by(21, i => "{i + 1}.1")
    expect shown_to(team.editor, "preview={all[..20].join(",")}") == "c20.1 null"

    malformed = "4 4. .1 4.1.1 4.1, ,4.1 , a.1 -4.1 %2B4.1 4.1,+2.1 %20 %ff 9223372036854775808.1"
    for list in "{malformed} 4.1,4.1 4.1,2.1,04.2 99.1,99.2 {all.join(",")}".words() {
      for route in ["lineup", "timeline"] {
        reply = team.editor.get("/pages/home/{route}?preview={list}")
        expect (list, reply.status(), reply.text_at("field")) == (list, 400, "preview")
      }
    }
  })
}

test "a preview refuses the revisions that an approval would" {
  with_server(() => {
    team = set_up_set_and_rivals()
    for revision in [2, 3] { _ = team.revise(1, revision, hero_plan("v{revision}")) }
    _ = team.reject(4)
    for route in ["lineup", "timeline"] {
      path = "/pages/home/{route}?preview="
      for list in ["99.1", "4.2", "0.0", "2.1,99.1", "99.1,4.1"] {
        expect team.editor.get(path + list).status() == 404
      }

      expect is_conflict(team.editor.get(path + "1.2"), "replaced")
      expect is_conflict(team.editor.get(path + "4.1"), "withdrawn")
      expect is_conflict(team.editor.get(path + "1.3,4.1,99.1"), "withdrawn")
    }
  })
}

test "a preview's revision is refused before an unknown page is" {
  with_server(() => {
    team = set_up()
    team.launch(sale_and_tips())
    _ = team.withdraw(1, 1)
    for path in ["/pages/gone/lineup", "/pages/gone/timeline"] {
      expect is_conflict(team.editor.get("{path}?preview=1.1"), "withdrawn")
      expect team.editor.get(path).status() == 404
    }
  })
}
