#!/usr/bin/env python3
"""Races an approval against a reject or a pause, and pauses against each other, on the built server."""
from collections import Counter
from concurrent.futures import ThreadPoolExecutor
from threading import Barrier

from service import banner, call, hour, hours, place, plan, put_page, run, send


def hero_plan(key, page):
    return plan(key, [banner(key)], [place(page, [("hero", key)], hours(0, 1))])


def race(team, page):
    """Returns the status that the draft ends with."""
    put_page(page, ["hero"])
    draft = f"/campaigns/{team.launch(hero_plan('live', page))}/revisions/2"
    call(team.author, "PUT", draft, hero_plan("next", page))
    together = Barrier(2)

    def decide(token, action):
        together.wait()
        status, reply = send(token, "POST", f"{draft}/{action}")
        return status, reply.get("code")

    with ThreadPoolExecutor(2) as pool:
        approval, rejection = pool.map(decide, [team.editor, team.author], ["approve", "reject"])

    status = call(team.editor, "GET", draft)["summary"]["status"]
    hero = call(team.editor, "GET", f"/pages/{page}/lineup?at={hour(0)}")["positions"][0]["banner"]
    outcome = (approval, rejection, status, hero and hero["key"])
    assert outcome in [
        ((200, None), (409, "approved"), "approved", "next"),
        ((409, "withdrawn"), (200, None), "withdrawn", "live"),
    ], outcome
    return status


def many_races(team):
    print(Counter(race(team, f"p{n}") for n in range(200)))


def pause_during_approval(team):
    """Returns the pause's status. The draft has the very same banner."""
    revisions = f"/campaigns/{team.launch(hero_plan('sale', 'home'))}/revisions"
    call(team.author, "PUT", f"{revisions}/2", hero_plan("sale", "home"))
    together = Barrier(2)

    def post(path):
        together.wait()
        return send(team.editor, "POST", f"{revisions}/{path}")

    with ThreadPoolExecutor(2) as pool:
        (status, pause), (approved, approval) = pool.map(post, ["1/banners/sale/pause", "2/approve"])

    paused = call(team.editor, "GET", f"{revisions}/2")["paused"]
    assert (approved, approval["paused"]) == (200, paused)
    assert (status, pause.get("code"), paused) in [(200, None, ["sale"]), (409, "replaced", [])]
    return status


def pauses_during_approvals(team):
    print(Counter(pause_during_approval(team) for _ in range(200)))


def many_pauses(team):
    """All 50 banners of one revision are paused at once, and then resumed at once."""
    keys = [f"b{n}" for n in range(50)]
    campaign = team.launch({**hero_plan("b0", "home"), "banners": [banner(key) for key in keys]})
    revision = f"/campaigns/{campaign}/revisions/1"
    together = Barrier(len(keys))

    def switch(path):
        together.wait()
        return len(call(team.editor, "POST", path)["paused"])

    for action, counts, left in [("pause", range(1, 51), keys), ("resume", range(50), [])]:
        with ThreadPoolExecutor(len(keys)) as pool:
            assert sorted(pool.map(switch, [f"{revision}/banners/{key}/{action}" for key in keys])) == list(counts)
        assert call(team.editor, "GET", revision)["paused"] == left


run(many_races, pauses_during_approvals, many_pauses)
