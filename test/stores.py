#!/usr/bin/env python3
"""Asks for the report and an impact at a chain where each of 2,500 stores is an audience."""
import random
from concurrent.futures import ThreadPoolExecutor

from service import ADMIN, banner, call, check_timeline, draft_impact, hours, run, timed


def many_stores(team):
    """A year of 2,000 campaigns on one page. Half of them are for ten stores each."""
    rng = random.Random(2)
    positions = [f"p{n}" for n in range(10)]
    call(ADMIN, "PUT", "/pages/home", {"positions": positions})

    def plan(n):
        when = {"page": "home", "dates": hours(rng.randrange(8760), rng.randrange(24, 100))}
        if n % 2:
            when["audiences"] = [f"store{k}" for k in rng.sample(range(2500), 10)]
        placements = [
            {"slots": [{"position": position, "banner": key}], "priority": rng.randrange(100), **when}
            for position, key in zip(rng.sample(positions, 3), "abc")
        ]
        return {"name": f"c{n}", "banners": [banner(key, []) for key in "abc"], "placements": placements}

    with ThreadPoolExecutor(8) as pool:
        list(pool.map(team.launch, [plan(n) for n in range(2000)]))

    unseen = {each["campaign"] for each in timed(team.editor, "/reports/never-seen")["campaigns"]}
    seen = check_timeline(team, "home", "audience=store1")
    assert seen and unseen and not seen & unseen

    assert timed(team.editor, draft_impact(team, hours(4000, 168), 90))["views"]


run(many_stores)
