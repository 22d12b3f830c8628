#!/usr/bin/env python3
"""Asks for the report and impacts when campaigns with offers run on each of 200 category pages."""
from concurrent.futures import ThreadPoolExecutor

from service import banner, call, hours, place, plan, put_page, quick, run


def category_plan(campaign):
    banners = [banner(f"b{n}", [f"o{campaign * 500 + n * 10 + k}" for k in range(10)]) for n in range(50)]
    placements = [place(f"c{n}", [("hero", f"b{n % 50}")], hours(0)) for n in range(200)]
    return plan(f"c{campaign}", banners, placements)


def many_pages(team):
    for n in range(200):
        put_page(f"c{n}", ["hero"])

    daytime = {"available": [hours(day * 24 + 8, day * 24 + 20) for day in range(100)]}
    with ThreadPoolExecutor(4) as pool:
        list(pool.map(lambda n: call(team.catalog, "PUT", f"/offers/o{n}", daytime), range(5000)))
    assert [team.launch(category_plan(n)) for n in range(10)] == list(range(1, 11))

    unseen = quick(5, team.editor, "/reports/never-seen")["campaigns"]
    assert [row["campaign"] for row in unseen] == list(range(2, 11))
    assert all(row["placements"] == [{"reason": "outranked", "by_campaign": 1}] * 200 for row in unseen)

    impact = quick(5, team.editor, "/campaigns/1/revisions/1/impact")
    assert impact["views"] == []
    assert [(gap["reason"], len(gap["items"])) for gap in impact["gaps"]] == [("unavailable", 10)] * 20_200

    views = quick(5, team.editor, "/offers/o0/impact", {"available": []})["views"]
    assert [view["page"] for view in views] == ["c0", "c100", "c150", "c50"]
    for view in views:
        swaps = [[(each[side]["campaign"], each[side]["key"]) for side in ["before", "after"]] for each in view["differences"]]
        assert swaps == [[(1, "b0"), (2, "b0")]] * 100


run(many_pages)
