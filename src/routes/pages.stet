// The admin says which positions each page has.
import json { Json }
import server/db { Tx }
import server/http { SignedIn, Staff }
import server/owned
import server/verbs { Verbs }
import /src/access
import /src/names { Slug }
import /src/page { Page, Positions }

pub fn add_routes(edit router: http.Router<Text>) {
  router.change("PUT /pages/:name", put_page)
  router.read("GET /pages", list_pages)
}

data Layout is Json { positions: Positions }

fn put_page(admin: Staff<Text>, edit tx: Tx, name: Slug, layout: Layout) {
  tx.execute("""
    insert into {access.pages_for(admin)} (name, positions)
    values ({name}, {layout.positions}::text[])
    on conflict (name) do update set positions = excluded.positions
    """)
}

fn list_pages(_: SignedIn<Text>, paging: owned.Wanted<100>) -> db.Page<Page> {
  db.page<Page>(access.pages(), "name", paging.page())
}
