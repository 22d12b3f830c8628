import tasks
import server/test_db
import /src/catalog { Item }
import /src/main { with_server }
import /src/scenes/calendar { hours, moment_at }
import /src/scenes/replies { shown_to }
import /src/scenes/shops { hero_plan }
import /src/scenes/team { available_as_written, set_up, signed_in_as, statuses }

with main

// ## Revisions

test "a new revision replaces the pending one, which can still be read" {
  with_server(() => {
    author = signed_in_as(:merchandiser)
    expect author.post("/campaigns", hero_plan("first")).body
      == `{"campaign":1,"revision":1,"status":"pending"}`

    second = hero_plan("second")
    expect author.put("/campaigns/1/revisions/{each(1, 3)}", second).status() == 409
    expect author.put("/campaigns/2/revisions/1", second).status() == 404
    expect author.put("/campaigns/1/revisions/2", second).status() == 201
    expect statuses(author) == ["replaced", "pending"]
    expect author.get("/revisions?status=pending").text_at("items.0.name") == "second"
    expect author.get("/campaigns/1/revisions/1").text_at("plan.banners.0.key") == "first"
  })
}

test "when two merchandisers revise a campaign at once, one is told" {
  with_server(() => {
    authors = [signed_in_as(:merchandiser), signed_in_as(:merchandiser)]
    _ = authors[0].post("/campaigns", hero_plan("first"))
    replies = tasks.map_index(2, i => {
      authors[i].put("/campaigns/1/revisions/2", hero_plan("by{i}")).status()
    })

    expect replies.sorted() == [201, 409]
    expect authors[0].get("/campaigns/1/revisions/2").text_at("plan.name")
      == if replies[0] == 201 { "by0" } else { "by1" }
  })
}

test "a retry doesn't add a campaign twice, even if a reply is lost" {
  with_server(() => {
    author = signed_in_as(:merchandiser).with_header("idempotency-key", "k")
    sale = hero_plan("sale")
    _ = simulate(only: [:lost_reply], () => author.post("/campaigns", sale))
    expect author.post("/campaigns", sale).status() == 201
    expect author.get("/revisions").int_at("items.size") == 1
  })
}

// ## Headlines and links

fn with_headline(json_text: Str) -> Text {
  hero_plan("sale").replace(`"headline":"sale"`, "\"headline\":{json_text}")
}

test "a headline reaches the storefront exactly as it was written" {
  with_server(() => {
    team = set_up()
    written =
      each(`" 007 "`, `"\"a\\b\"\n\t'; --"`, `"e\u0301 \u00e9 \ud83d\udc62 \u2028"`, `"a\\u0000"`)
    team.launch(with_headline(written))
    expect team.storefront.get("/pages/home/lineup").text_at("positions.0.banner.headline")
      == json.decode<Text>(written)
  })
}

test "a headline with a NUL, which the database can't hold, is refused and not altered" {
  with_server(() => {
    team = set_up()
    expect team.author.post("/campaigns", with_headline(`"a\u0000b"`)).status() == 400
    expect team.author.get("/revisions").int_at("items.size") == 0
  })
}

// `field` is "image" or "link".
fn with_link(field: Str, link: Str) -> Text {
  usual = if field == "image" { `"/a.png"` } else { `"/a"` }
  hero_plan("sale").replace(usual, json.quote(link))
}

test "an image or a link that has markup in it, or no host, is refused" {
  with_server(() => {
    author = signed_in_as(:merchandiser)
    link = each(`/"><script>alert(1)</script>`, "https://")
    field = each("image", "link")
    reply = author.post("/campaigns", with_link(field, link))
    expect reply.status() == 400 and reply.text_at("field") == "banners[0].{field}"
    expect author.get("/revisions").int_at("items.size") == 0
  })
}

// Each of these can end a URL, or change its meaning, in a page's markup.
fn is_unsafe_in_link(c: Char) -> Bool { c <= ' ' or c is '"' | '<' | '>' | '`' | '\\' | '\u{7f}' }

test "a link may have any character after its host, except one that could end it in markup" {
  field = each("image", "link")
  start = each("/a", "https://shop.example/?a=", "/a#")
  with_server(() => {
    author = signed_in_as(:merchandiser)
    for c in List.filled_by(128, n => Char(u8(n))) + "é靴".char_list() {
      reply = author.post("/campaigns", with_link(field, "{start}{c}b"))
      expect (c, reply.status()) == (c, if is_unsafe_in_link(c) { 400 } else { 201 })
    }
  })
}

test "an https link needs a host, in a new campaign and in a revision" {
  with_server(() => {
    author = signed_in_as(:merchandiser)
    expect author.post("/campaigns", with_link("link", "https://shop.example:8443")).status() == 201
    for authority in ["", ":443", "ann@", "shop.example:x"] {
      for rest in ["", "/", "/shop.example", "?a", "#a"] {
        sent = with_link("link", "https://{authority}{rest}")
        expect author.post("/campaigns", sent).status() == 400
        expect author.put("/campaigns/1/revisions/2", sent).status() == 400
      }
    }
  })
}

test "a saved plan whose link would now be refused doesn't take its page down" {
  with_server(() => {
    team = set_up()
    team.launch(hero_plan("v1"))
    saved = json.AsText(json.decode<Plan>(with_link("link", "https://")))
    with db.Pool = db.new_pool(), db.Db = test_db.of_scene() {
      _ = db.execute("""
        insert into revision (campaign, revision, author, name, plan)
        select 1, 2, author, name, {saved} from revision
        """)
      _ = db.execute("insert into placement select 1, 2, page, starts_at, ends_at from placement")
    }

    expect team.approve(1, 2).status() == 200
    expect shown_to(team.storefront) == "sale.2 null"
  })
}

// ## Far-off times

fn with_dates(json_text: Str, depends_on: [Item] = []) -> Text {
  hero_plan("sale", hours(0), 1, depends_on).replace(json.encode(hours(0)), json_text)
}

// A plan that was saved and couldn't be read back would take its whole page down.
test "a time that's outside the years 0 to 9999 in UTC is saved and read back" {
  with_server(() => {
    team = set_up()
    dates = each(
      `{"starts_at":"2027-01-01T00:00:00Z","ends_at":"9999-12-31T23:59:59-23:00"}`,
      `{"starts_at":"0000-01-01T00:00:00+23:00"}`,
    )
    team.launch(with_dates(dates, [:offer("far")]))
    expect team.catalog.put("/offers/far", available_as_written([dates])).status() == 204
    expect shown_to(team.storefront) == "sale.1 null"
  })
}

test "a time that the database can't hold is refused, and the very last moment resolves" {
  with_server(() => {
    team = set_up()
    ancient = with_dates(`{"starts_at":"-010000-01-01T00:00:00Z"}`)
    expect team.author.post("/campaigns", ancient).status() == 400
    expect team.storefront.get("/pages/home/lineup?at=-010000-01-01T00:00:00Z").status() == 400

    team.launch(hero_plan("always", Dates { starts_at: moment_at("2027-01-01T00:00:00Z") }))
    last = Moment.epoch() + Duration.from_ms(Int.max_value())
    expect shown_to(team.storefront, "at={"{last}".percent_encode()}") == "always.1 null"
  })
}
