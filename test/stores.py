#!/usr/bin/env python3
"""Asks for the report and an impact at a chain where each of 2,500 stores is an audience."""
import random
from concurrent.futures import ThreadPoolExecutor

from service import banner, campaigns_in, checked_timeline, hours, place, plan, put_page, run, timed


def many_stores(team):
    """A year of 2,000 campaigns on one page. Half of them are for ten stores each."""
    rng = random.Random(2)
    positions = [f"p{n}" for n in range(10)]
    put_page("home", positions)

    def random_plan(n):
        start = rng.randrange(8760)
        dates = hours(start, start + rng.randrange(24, 100))
        audiences = [f"store{k}" for k in rng.sample(range(2500), 10)] if n % 2 else None
        slots = zip(rng.sample(positions, 3), "abc")
        placements = [place("home", [slot], dates, rng.randrange(100), audiences) for slot in slots]
        return plan(f"c{n}", [banner(key) for key in "abc"], placements)

    with ThreadPoolExecutor(8) as pool:
        list(pool.map(team.launch, [random_plan(n) for n in range(2000)]))

    unseen = {each["campaign"] for each in timed(team.editor, "/reports/never-seen")["campaigns"]}
    seen = campaigns_in(checked_timeline(team, "home", "audience=store1"))
    assert seen and unseen and not seen & unseen

    week = place("home", [("p0", "draft")], hours(4000, 4168), 90)
    draft = team.add_campaign(plan("draft", [banner("draft")], [week]))
    assert timed(team.editor, f"/campaigns/{draft}/revisions/1/impact")["views"]


run(many_stores)
