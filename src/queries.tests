// main.tests also tries an unknown name on every route.
import server/scenarios { anonymous }
import ./main { with_server }
import ./scenes/calendar { at_hour }
import ./scenes/replies { is_unknown_name, shown_to }
import ./scenes/shops { set_up_live_and_draft, vip_plan }
import ./scenes/team { statuses }

with main

test "a misspelt query name is refused, and the reply names the first" {
  with_server(() => {
    team = set_up_live_and_draft()
    path = "/pages/home/lineup?{at_hour(5)}"
    for (query, name) in [
      ("audiences=gold", "audiences"),
      ("Audience=gold&x=1", "Audience"),
      ("z=1&audience=gold&a=1", "z"),
      ("draft", "draft"),
      ("draft=", "draft"),
      ("audience%5B%5D=gold", "audience[]"),
      ("audience%3Dgold", "audience=gold"),
      ("audience+=gold", "audience "),
      ("?audience=gold", "?audience"),
    ] {
      expect is_unknown_name(team.storefront.get("{path}&{query}"), name)
      expect anonymous().get("{path}&{query}").status() == 401
    }

    expect team.storefront.get("{path}&=gold").text_at("code") == "unknown_name"
    expect team.storefront.call("HEAD", "{path}&audiences=gold", "").status() == 400
  })
}

test "a known query name may be encoded, have an empty value, or have a spare & beside it" {
  with_server(() => {
    team = set_up_live_and_draft()
    team.launch(vip_plan())
    for query in ["audience=gold", "%61udience=gold", "&audience=gold&"] {
      expect shown_to(team.storefront, "{at_hour(5)}&{query}") == "vip.1 tips.1"
    }

    for query in ["audience=", "audience", ""] {
      expect shown_to(team.storefront, "{at_hour(5)}&{query}") == "sale.1 tips.1"
    }

    expect team.storefront.call("HEAD", "/pages/home/lineup?{at_hour(5)}", "").status() == 200
  })
}

test "one route's query name is unknown to another, and the health check takes any" {
  with_server(() => {
    editor = set_up_live_and_draft().editor
    expect is_unknown_name(editor.get("/pages/home/timeline?{at_hour(5)}"), "at")
    expect is_unknown_name(editor.get("/revisions?state=pending"), "state")
    expect is_unknown_name(editor.get("/reports/never-seen?page=home"), "page")
    expect editor.get("/revisions?campaign=1&status=pending&limit=1").int_at("items.0.revision")
      == 2
    expect editor.get("/healthz?x=1").status() == 200
    expect anonymous().get("/healthz?x=1").status() == 200
  })
}

test "an approval that asks for a dry run approves nothing, and doesn't use up its key" {
  with_server(() => {
    team = set_up_live_and_draft()
    var editor = team.editor.with_header("idempotency-key", "k")
    if each(false, true) {
      editor = editor.with_header("origin", "https://other.example")
    }

    expect is_unknown_name(
      editor.post("/campaigns/1/revisions/2/approve?dry_run=true", ""),
      "dry_run",
    )
    expect statuses(team.editor) == ["approved", "pending"]
    expect shown_to(team.storefront, at_hour(5)) == "sale.1 tips.1"
    expect editor.post("/campaigns/1/revisions/2/approve", "").status() == 200
  })
}
