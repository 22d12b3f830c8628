#!/usr/bin/env python3
"""Asks for the report when most of 5,000 campaigns with weekly dates are outranked."""
from service import banner, call, hours, place, plan, put_page, quick, run


def weekly_plan(i):
    placement = place("home", [(f"p{i % 5}", "b")], hours(0))
    return plan(f"c{i}", [banner("b", [f"h{i % 168}"], "product")], [placement])


def flash_sales(team):
    put_page("home", [f"p{n}" for n in range(5)])
    for h in range(168):
        available = [hours(week * 168 + h, week * 168 + h + 1) for week in range(100)]
        call(team.catalog, "PUT", f"/products/h{h}", {"available": available})
    assert [team.launch(weekly_plan(i)) for i in range(5000)] == list(range(1, 5001))

    unseen = quick(5, team.editor, "/reports/never-seen")["campaigns"]
    assert [(row["campaign"], row["placements"]) for row in unseen] == [
        (i + 1, [{"reason": "outranked", "by_campaign": i % 840 + 1}]) for i in range(840, 5000)
    ]


run(flash_sales)
