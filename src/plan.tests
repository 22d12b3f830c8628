import ./samples { banner }

// Reads a plan with one placement, whose slots are pairs of a position and a banner. Returns why
// it's refused, if it is.
fn refusal(banners: [Banner], slots: [(Slug, Slug)]) -> Text? {
  placement = json.object()
    .put("page", "home")
    .put("slots", slots.map(((position, key)) => Slot { position, banner: key }))
    .put("dates", Dates { starts_at: Moment.epoch() })
    .put("priority", 1)
    .finish()
  _ = json.decode<Plan>(
    "\{\"name\":\"Spring\",\"banners\":{json.encode(banners)},\"placements\":[{placement}]}"
  ) catch e {
    return "{e}"
  }

  none
}

fn is_refused(banners: [Banner], slots: [(Slug, Slug)], words: Str) -> Bool {
  refusal(banners, slots) is some(why) and why.contains(words)
}

test "a placement has one banner or one whole set" {
  banners = [
    banner("a", set: "pair"),
    banner("b", set: "pair"),
    banner("c"),
    banner("d"),
    banner("e", set: "other"),
  ]
  expect refusal(banners, [("hero", "c")]) is none
  expect refusal(banners, [("hero", "e")]) is none
  expect refusal(banners, [("hero", "b"), ("side", "a")]) is none

  expect is_refused(banners, [("hero", each("a", "b"))], "one set")
  expect is_refused(banners, [("hero", "c"), ("side", each("a", "d", "e"))], "one set")
  expect is_refused(banners, [("hero", "a"), ("side", "b"), ("foot", each("c", "e"))], "one set")
  expect is_refused(banners, [], "1 to 50 slots")
}

test "a placement can't repeat a position or a banner" {
  pair = [banner("a", set: "pair"), banner("b", set: "pair")]
  expect is_refused(pair, [("hero", "a"), ("hero", "b")], "twice")
  expect is_refused(pair, [("hero", "a"), ("side", "b"), ("foot", "a")], "twice")
}

test "a slot names exactly one of the plan's banners" {
  expect is_refused([banner("a")], [("hero", "b")], "banners that it has")
  expect is_refused([banner("a"), banner("a")], [("hero", "a")], "one key")
}

test "a link is a path or an https URL" {
  expect is_link(each("/", "/sale?size=9", "https://shop.example/sale"))
  expect not is_link(each("", "javascript:alert(1)", "//evil.example", "/\\evil.example", "/\t/x"))
}
