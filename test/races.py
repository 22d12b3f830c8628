#!/usr/bin/env python3
"""Sends an approval and a reject of one draft at the same time, to the built server."""
from collections import Counter
from concurrent.futures import ThreadPoolExecutor
from threading import Barrier

from service import ADMIN, banner, call, hour, hours, run, send


def plan(key, page):
    slots = [{"position": "hero", "banner": key}]
    placement = {"page": page, "slots": slots, "priority": 1, "dates": hours(0, 1)}
    return {"name": key, "banners": [banner(key, [])], "placements": [placement]}


def race(team, page):
    """Returns the status that the draft ends with."""
    call(ADMIN, "PUT", f"/pages/{page}", {"positions": ["hero"]})
    draft = f"/campaigns/{team.launch(plan('live', page))}/revisions/2"
    call(team.author, "PUT", draft, plan("next", page))
    together = Barrier(2)

    def decide(token, action):
        together.wait()
        status, reply = send(token, "POST", f"{draft}/{action}")
        return status, reply.get("code")

    with ThreadPoolExecutor(2) as pool:
        approval, rejection = pool.map(decide, [team.editor, team.author], ["approve", "reject"])

    status = call(team.editor, "GET", draft)["summary"]["status"]
    hero = call(team.editor, "GET", f"/pages/{page}/lineup?at={hour(0)}")["positions"][0]["banner"]
    outcome = (approval, rejection, status, hero and hero["key"])
    assert outcome in [
        ((200, None), (409, "approved"), "approved", "next"),
        ((409, "withdrawn"), (200, None), "withdrawn", "live"),
    ], outcome
    return status


def many_races(team):
    print(Counter(race(team, f"p{n}") for n in range(200)))


run(many_races)
