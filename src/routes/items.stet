// Other teams say when their products and offers are available.
import error
import json { AsText }
import server/db { Tx }
import server/http { SignedIn }
import server/verbs { Verbs }
import /src/access { CatalogTeam }
import /src/catalog { Availability, Item }
import /src/names { Slug }

pub fn add_routes(edit router: http.Router<Text>) {
  router.change("PUT /products/:key", put_product)
  router.change("PUT /offers/:key", put_offer)
  router.read("GET /products/:key", (_: SignedIn<Text>, key: Slug) => show(:product(key)))
  router.read("GET /offers/:key", (_: SignedIn<Text>, key: Slug) => show(:offer(key)))
}

fn put_product(team: CatalogTeam, edit tx: Tx, key: Slug, availability: Availability) {
  put(team, edit tx, :product(key), availability)
}

fn put_offer(team: CatalogTeam, edit tx: Tx, key: Slug, availability: Availability) {
  put(team, edit tx, :offer(key), availability)
}

fn put(team: CatalogTeam, edit tx: Tx, item: Item, availability: Availability) {
  tx.execute("""
    insert into {access.items_for(team)} (kind, key, availability)
    values ({item.kind()}, {item.key()}, {AsText(availability)})
    on conflict (kind, key) do update set availability = excluded.availability
    """)
}

fn show(item: Item) -> Availability {
  error.found(db.one<AsText<Availability>>("""
    select availability from {access.items()} where kind = {item.kind()} and key = {item.key()}
    """)).value
}
