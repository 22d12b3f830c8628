#!/usr/bin/env python3
"""Runs the built server on a busy retailer's schedule, and on the largest plan that it accepts."""
import os
import random
import time
from concurrent.futures import ThreadPoolExecutor

from service import banner, call, campaigns_in, checked_timeline, hour, hours, place, plan, put_page, quick, run, timed

CAMPAIGNS = int(os.environ.get("CAMPAIGNS", 2000))


def busy_year(team):
    """A year of campaigns on one page, for 30 audiences, entered by several callers at once."""
    rng = random.Random(1)
    positions = [f"p{n}" for n in range(10)]
    put_page("home", positions)
    for n in range(200):
        starts = [month * 730 + rng.randrange(100) for month in range(12)]
        available = [hours(start, start + 600) for start in starts]
        call(team.catalog, "PUT", f"/offers/o{n}", {"available": available})

    call(team.catalog, "PUT", "/offers/shipping", {"available": [hours(0, 10_000)]})

    def random_plan(n):
        def offers():
            return [f"o{rng.randrange(200)}" for _ in range(2)] + ["shipping"] * (n % 3 > 0)

        start = rng.randrange(8760)
        dates = hours(start, start + rng.randrange(24, 500))
        audiences = [f"a{rng.randrange(30)}"] if n % 2 else None
        banners = [banner("a", offers()), banner("l", offers(), set="s"), banner("r", offers(), set="s")]
        placements = [
            place("home", zip(rng.sample(positions, 2), keys), dates, rng.randrange(100), audiences)
            for keys in [["a"], ["a"], ["l", "r"]]
        ]
        return plan(f"c{n}", banners, placements)

    began = time.monotonic()
    with ThreadPoolExecutor(8) as pool:
        ids = list(pool.map(team.launch, [random_plan(n) for n in range(CAMPAIGNS)]))
    print(f"{time.monotonic() - began:7.3f} s  entering and approving {CAMPAIGNS} campaigns")

    seen = campaigns_in(checked_timeline(team, "home", "audience=a1"))
    unseen = {each["campaign"] for each in timed(team.editor, "/reports/never-seen")["campaigns"]}
    assert seen and unseen and not seen & unseen

    # Every campaign is either in some audience's timeline or in the report, so none was left unread.
    for audience in ["", *(f"a{n}" for n in range(30))]:
        seen |= campaigns_in(call(team.editor, "GET", f"/pages/home/timeline?audience={audience}"))
    assert unseen == set(ids) - seen


def busy_impacts(team):
    """On that year, asks about a draft that never ends, and about two offers."""
    draft = team.add_campaign(plan("draft", [banner("draft")], [place("home", [("p0", "draft")], hours(0), 90)]))
    impact = quick(2, team.editor, f"/campaigns/{draft}/revisions/1/impact")
    assert len(impact["views"]) == 31 and impact["gaps"]
    assert quick(2, team.editor, "/offers/o1/impact", {"available": []})["views"]

    listed = [call(team.editor, "GET", f"/revisions?{query}")["items"] for query in ["status=pending", "limit=19"]]
    preview = ",".join(f"{each['campaign']}.1" for items in listed for each in items)
    assert listed[0][0]["campaign"] in campaigns_in(checked_timeline(team, "home", f"audience=a1&preview={preview}"))

    # Two thirds of the campaigns depend on this one, so the reply is very large.
    views = timed(team.catalog, "/offers/shipping/impact", {"available": []})["views"]
    assert len(views) == 31
    print(sum(len(view["differences"]) for view in views), "differences")


def largest_plan(team):
    """Every list is at its limit: a set of 50 banners, each with 50 offers of 100 dates."""
    positions = [f"p{n}" for n in range(50)]
    put_page("wall", positions)
    available = [hours(n * 10, n * 10 + 9) for n in range(100)]
    for n in range(2500):
        call(team.catalog, "PUT", f"/offers/w{n}", {"available": available})

    def placement(n):
        slots = [(positions[(n + k) % 50], f"b{k}") for k in range(50)]
        return place("wall", slots, hours(0, 1000 - n * 5), n, [f"a{k}" for k in range(50)])

    banners = [banner(f"b{n}", [f"w{n * 50 + k}" for k in range(50)], set="s") for n in range(50)]
    wall = team.launch(plan("wall", banners, [placement(n) for n in range(200)]))
    assert len(campaigns_in(checked_timeline(team, "wall", "audience=a1"))) == 1
    unseen = timed(team.editor, "/reports/never-seen")["campaigns"]
    assert "wall" not in [each["name"] for each in unseen]

    assert campaigns_in(checked_timeline(team, "wall", f"audience=a1&preview={wall}.1")) == {wall}
    views = timed(team.catalog, "/offers/w0/impact", {"available": available[1:]})["views"]
    assert [len(view["differences"]) for view in views] == [100] * 50

    # Every tenth hour, each placement has a gap that lists 2,500 offers. This range has one of those.
    impact = timed(team.editor, f"/campaigns/{wall}/revisions/1/impact?ends_at={hour(15)}")
    assert not impact["views"] and sum(len(gap.get("items", [])) for gap in impact["gaps"]) == 199 * 2500

    # One paused banner takes down the set, so each placement has a single gap.
    revision, timeline = f"/campaigns/{wall}/revisions/1", f"/pages/wall/timeline?audience=a1&starts_at={hour(0)}"
    before = call(team.editor, "GET", timeline)
    assert timed(team.editor, f"{revision}/banners/b49/pause", {}) == {"paused": ["b49"]}
    assert timed(team.editor, revision)["paused"] == ["b49"]
    assert not timed(team.editor, timeline)["changes"]
    assert [gap["reason"] for gap in timed(team.editor, f"{revision}/impact")["gaps"]] == ["paused"] * 200
    assert timed(team.editor, "/reports/never-seen")["campaigns"][-1]["placements"] == [{"reason": "paused"}] * 200
    assert timed(team.editor, f"{revision}/banners/b49/resume", {}) == {"paused": []}
    assert call(team.editor, "GET", timeline) == before


run(busy_year, busy_impacts, largest_plan)
