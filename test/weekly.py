#!/usr/bin/env python3
"""Asks for the report when most of 5,000 campaigns with weekly dates are outranked."""
from service import ADMIN, banner, call, hour, hours, quick, run


def plan(i):
    slots = [{"position": f"p{i % 5}", "banner": "b"}]
    placement = {"page": "home", "slots": slots, "dates": {"starts_at": hour(0)}, "priority": 1}
    return {"name": f"c{i}", "banners": [banner("b", [f"h{i % 168}"], "product")], "placements": [placement]}


def flash_sales(team):
    call(ADMIN, "PUT", "/pages/home", {"positions": [f"p{n}" for n in range(5)]})
    for h in range(168):
        call(team.catalog, "PUT", f"/products/h{h}", {"available": [hours(week * 168 + h, 1) for week in range(100)]})
    assert [team.launch(plan(i)) for i in range(5000)] == list(range(1, 5001))

    unseen = quick(5, team.editor, "/reports/never-seen")["campaigns"]
    assert [(row["campaign"], row["placements"]) for row in unseen] == [
        (i + 1, [{"reason": "outranked", "by_campaign": i % 840 + 1}]) for i in range(840, 5000)
    ]


run(flash_sales)
