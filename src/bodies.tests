// main.tests also adds junk to the body of every write.
import ./main { with_server }
import ./scenes/calendar { at_hour }
import ./scenes/replies { is_unknown_name, shown_to }
import ./scenes/shops { set_up_live_and_draft }
import ./scenes/team { admin, saved_rows, statuses }

with main

test "a write that reads no body refuses one, and changes nothing" {
  with_server(() => {
    team = set_up_live_and_draft()
    revisions = "/campaigns/1/revisions"
    before = saved_rows()
    for (client, path, body, member) in [
      (team.editor, "{revisions}/1/withdraw", `{"banner": "sale"}`, "banner"),
      (team.editor, "{revisions}/2/approve", `{"dry_run": true}`, "dry_run"),
      (team.editor, "{revisions}/2/reject", `{"dry_run": true}`, "dry_run"),
      (team.editor, "{revisions}/1/banners/sale/pause", `{"page": "cart"}`, "page"),
      (team.editor, "{revisions}/1/banners/sale/resume", `{"page": "cart"}`, "page"),
      (admin(), "/accounts/3/token", `{"expires": 1}`, "expires"),
    ] {
      expect is_unknown_name(client.post(path, body), member)
      for other in ["junk", "[]", "null"] { expect client.post(path, other).status() == 400 }
    }

    expect saved_rows() == before
    expect statuses(team.editor) == ["approved", "pending"] and team.paused_in(1, 1) == "[]"
    expect team.editor.post("{revisions}/1/banners/sale/pause", `{}`).status() == 200
    expect team.resume(1, 1, "sale").status() == 200
  })
}

test "a refused object's field is one of its members, however odd they are" {
  with_server(() => {
    editor = set_up_live_and_draft().editor
    path = "/campaigns/1/revisions/1/withdraw"
    deep = "[".repeat(500) + "]".repeat(500)
    for (body, member) in [
      (`{"a": 1, "a": 2}`, "a"),
      (`{"": 1, "b": null}`, "b"),
      (`{"a.b[0] \u00e9": {"c": 1}}`, "a.b[0] é"),
      ("\{\"deep\": {deep}}", "deep"),
    ] {
      expect is_unknown_name(editor.post(path, body), member)
    }

    expect editor.post(path, `{"": 1}`).text_at("code") == "unknown_name"
    expect editor.post(path, " \{ }\n").status() == 200
  })
}

test "a body is refused after an unknown query name and 403, and before 404 and 409" {
  with_server(() => {
    team = set_up_live_and_draft()
    body = `{"banner": "sale"}`
    (live, unknown) = ("/campaigns/1/revisions/1/withdraw", "/campaigns/99/revisions/1/withdraw")
    expect team.catalog.post(live, body).status() == 403
    expect is_unknown_name(team.editor.post(unknown, body), "banner")
    expect is_unknown_name(team.catalog.post("{live}?x=1", body), "x")
    expect is_unknown_name(team.editor.post("{unknown}?x=1", body), "x")

    // Without the body, these get 404 for a path that doesn't fit, and 409.
    retrying = team.editor.with_header("idempotency-key", "k")
    expect retrying.post("/campaigns/1/revisions/2/reject", "").status() == 200
    for client in [team.editor, retrying] {
      for rest in ["x/withdraw", "1/banners/no%20slug/pause", "1/reject", "2/reject"] {
        expect is_unknown_name(client.post("/campaigns/1/revisions/{rest}", body), "banner")
      }
    }

    expect is_unknown_name(admin().post("/accounts/x/token", body), "banner")
  })
}

test "a body that's too large is refused, even if it's only \{} and white space" {
  with_server(() => {
    team = set_up_live_and_draft()
    padded = `{}` + " ".repeat(70_000)
    expect team.editor.post("/campaigns/1/revisions/1/withdraw", padded).status() == 413
    expect shown_to(team.storefront, at_hour(5)) == "sale.1 tips.1"
  })
}
