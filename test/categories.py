#!/usr/bin/env python3
"""Asks for the report and impacts when campaigns with offers run on each of 200 category pages."""
from concurrent.futures import ThreadPoolExecutor

from service import ADMIN, banner, call, hour, hours, quick, run


def plan(campaign):
    banners = [banner(f"b{n}", [f"o{campaign * 500 + n * 10 + k}" for k in range(10)]) for n in range(50)]
    placements = [
        {
            "page": f"c{n}",
            "slots": [{"position": "hero", "banner": f"b{n % 50}"}],
            "dates": {"starts_at": hour(0)},
            "priority": 1,
        }
        for n in range(200)
    ]
    return {"name": f"c{campaign}", "banners": banners, "placements": placements}


def many_pages(team):
    for n in range(200):
        call(ADMIN, "PUT", f"/pages/c{n}", {"positions": ["hero"]})

    daytime = {"available": [hours(day * 24 + 8, 12) for day in range(100)]}
    with ThreadPoolExecutor(4) as pool:
        list(pool.map(lambda n: call(team.catalog, "PUT", f"/offers/o{n}", daytime), range(5000)))
    assert [team.launch(plan(n)) for n in range(10)] == list(range(1, 11))

    unseen = quick(5, team.editor, "/reports/never-seen")["campaigns"]
    assert [row["campaign"] for row in unseen] == list(range(2, 11))
    assert all(row["placements"] == [{"reason": "outranked", "by_campaign": 1}] * 200 for row in unseen)

    impact = quick(5, team.editor, "/campaigns/1/revisions/1/impact")
    assert impact["views"] == []
    assert [(gap["reason"], len(gap["items"])) for gap in impact["gaps"]] == [("unavailable", 10)] * 20_200

    views = quick(5, team.editor, "/offers/o0/impact", {"available": []})["views"]
    assert [view["page"] for view in views] == ["c0", "c100", "c150", "c50"]
    for view in views:
        swaps = [[(each[side]["campaign"], each[side]["key"]) for side in ["before", "after"]] for each in view["differences"]]
        assert swaps == [[(1, "b0"), (2, "b0")]] * 100


run(many_pages)
