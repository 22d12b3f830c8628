#!/usr/bin/env python3
"""Runs the built server on a busy retailer's schedule, and on the largest plan that it accepts."""
import os
import random
import time
from concurrent.futures import ThreadPoolExecutor

from service import ADMIN, banner, call, campaigns_in, check_timeline, draft_impact, hour, hours, quick, run, timed

CAMPAIGNS = int(os.environ.get("CAMPAIGNS", 2000))


def busy_year(team):
    """A year of campaigns on one page, for 30 audiences, entered by several callers at once."""
    rng = random.Random(1)
    positions = [f"p{n}" for n in range(10)]
    call(ADMIN, "PUT", "/pages/home", {"positions": positions})
    for n in range(200):
        available = [hours(month * 730 + rng.randrange(100), 600) for month in range(12)]
        call(team.catalog, "PUT", f"/offers/o{n}", {"available": available})

    call(team.catalog, "PUT", "/offers/shipping", {"available": [hours(0, 10_000)]})

    def plan(n):
        def offers():
            return [f"o{rng.randrange(200)}" for _ in range(2)] + ["shipping"] * (n % 3 > 0)

        def place(*keys):
            slots = [{"position": p, "banner": key} for p, key in zip(rng.sample(positions, 2), keys)]
            return {"page": "home", "slots": slots, "priority": rng.randrange(100), **when}

        when = {"dates": hours(rng.randrange(8760), rng.randrange(24, 500))}
        if n % 2:
            when["audiences"] = [f"a{rng.randrange(30)}"]
        banners = [banner("a", offers()), banner("l", offers(), set="s"), banner("r", offers(), set="s")]
        return {"name": f"c{n}", "banners": banners, "placements": [place("a"), place("a"), place("l", "r")]}

    began = time.monotonic()
    with ThreadPoolExecutor(8) as pool:
        ids = list(pool.map(team.launch, [plan(n) for n in range(CAMPAIGNS)]))
    print(f"{time.monotonic() - began:7.3f} s  entering and approving {CAMPAIGNS} campaigns")

    seen = check_timeline(team, "home", "audience=a1")
    unseen = {each["campaign"] for each in timed(team.editor, "/reports/never-seen")["campaigns"]}
    assert seen and unseen and not seen & unseen

    # Every campaign is either in some audience's timeline or in the report, so none was left unread.
    for audience in ["", *(f"a{n}" for n in range(30))]:
        seen |= campaigns_in(call(team.editor, "GET", f"/pages/home/timeline?audience={audience}")["changes"])
    assert unseen == set(ids) - seen


def busy_impacts(team):
    """On that year, asks about a draft that never ends, and about two offers."""
    path = draft_impact(team, {"starts_at": hour(0)}, 90)
    impact = quick(2, team.editor, path)
    assert len(impact["views"]) == 31 and impact["gaps"]
    assert quick(2, team.editor, "/offers/o1/impact", {"available": []})["views"]

    listed = [call(team.editor, "GET", f"/revisions?{query}")["items"] for query in ["status=pending", "limit=19"]]
    preview = ",".join(f"{each['campaign']}.1" for items in listed for each in items)
    assert listed[0][0]["campaign"] in check_timeline(team, "home", f"audience=a1&preview={preview}")

    # Two thirds of the campaigns depend on this one, so the reply is very large.
    views = timed(team.catalog, "/offers/shipping/impact", {"available": []})["views"]
    assert len(views) == 31
    print(sum(len(view["differences"]) for view in views), "differences")


def largest_plan(team):
    """Every list is at its limit: a set of 50 banners, each with 50 offers of 100 dates."""
    positions = [f"p{n}" for n in range(50)]
    call(ADMIN, "PUT", "/pages/wall", {"positions": positions})
    available = [hours(n * 10, 9) for n in range(100)]
    for n in range(2500):
        call(team.catalog, "PUT", f"/offers/w{n}", {"available": available})

    wall = team.launch({
        "name": "wall",
        "banners": [banner(f"b{n}", [f"w{n * 50 + k}" for k in range(50)], set="s") for n in range(50)],
        "placements": [
            {
                "page": "wall",
                "slots": [{"position": positions[(n + k) % 50], "banner": f"b{k}"} for k in range(50)],
                "dates": hours(0, 1000 - n * 5),
                "audiences": [f"a{k}" for k in range(50)],
                "priority": n,
            }
            for n in range(200)
        ],
    })
    assert len(check_timeline(team, "wall", "audience=a1")) == 1
    unseen = timed(team.editor, "/reports/never-seen")["campaigns"]
    assert "wall" not in [each["name"] for each in unseen]

    assert check_timeline(team, "wall", f"audience=a1&preview={wall}.1") == {wall}
    views = timed(team.catalog, "/offers/w0/impact", {"available": available[1:]})["views"]
    assert [len(view["differences"]) for view in views] == [100] * 50

    # Every tenth hour, each placement has a gap that lists 2,500 offers. This range has one of those.
    impact = timed(team.editor, f"/campaigns/{wall}/revisions/1/impact?ends_at={hour(15)}")
    assert not impact["views"] and sum(len(gap.get("items", [])) for gap in impact["gaps"]) == 199 * 2500

    # One paused banner takes down the set, so each placement has a single gap.
    revision, timeline = f"/campaigns/{wall}/revisions/1", f"/pages/wall/timeline?audience=a1&starts_at={hour(0)}"
    before = call(team.editor, "GET", timeline)
    assert timed(team.editor, f"{revision}/banners/b49/pause", {}) == {"paused": ["b49"]}
    assert timed(team.editor, revision)["paused"] == ["b49"]
    assert not timed(team.editor, timeline)["changes"]
    assert [gap["reason"] for gap in timed(team.editor, f"{revision}/impact")["gaps"]] == ["paused"] * 200
    assert timed(team.editor, "/reports/never-seen")["campaigns"][-1]["placements"] == [{"reason": "paused"}] * 200
    assert timed(team.editor, f"{revision}/banners/b49/resume", {}) == {"paused": []}
    assert call(team.editor, "GET", timeline) == before


run(busy_year, busy_impacts, largest_plan)
