#!/usr/bin/env python3
"""Runs the built server on a busy retailer's schedule, and on the largest plan that it accepts."""
import json
import os
import random
import subprocess
import time
import urllib.error
import urllib.request
from concurrent.futures import ThreadPoolExecutor
from datetime import datetime, timedelta, timezone

ADMIN = "the-admin-token-for-this-script"
CAMPAIGNS = int(os.environ.get("CAMPAIGNS", 2000))
TOMORROW = datetime.now(timezone.utc).replace(microsecond=0) + timedelta(days=1)


def call(token, method, path, body=None):
    request = urllib.request.Request(
        os.environ["URL"] + path,
        method=method,
        data=None if body is None else json.dumps(body).encode(),
        headers={"authorization": f"Bearer {token}", "content-type": "application/json"},
    )
    try:
        with urllib.request.urlopen(request, timeout=120) as reply:
            return json.loads(reply.read() or "null")
    except urllib.error.HTTPError as error:
        raise SystemExit(f"{method} {path}: {error.code} {error.read()}")


def timed(token, path):
    began = time.monotonic()
    reply = call(token, "GET", path)
    print(f"{time.monotonic() - began:7.3f} s  {path}", flush=True)
    return reply


def wait_until_up():
    for _ in range(600):
        try:
            return urllib.request.urlopen(os.environ["URL"] + "/healthz").close()
        except OSError:
            time.sleep(0.1)
    raise SystemExit("the server didn't start")


def hour(n):
    return (TOMORROW + timedelta(hours=n)).strftime("%Y-%m-%dT%H:%M:%S.000Z")


def hours(first, count):
    return {"starts_at": hour(first), "ends_at": hour(first + count)}


def banner(key, offers, **more):
    depends_on = [{"offer": offer} for offer in offers]
    return {"key": key, "headline": key, "image": "/a.png", "link": "/a", "depends_on": depends_on, **more}


class Team:
    def __init__(self):
        self.catalog, self.author, self.editor = map(self.token, ["catalog", "merchandiser", "editor"])

    @staticmethod
    def token(role):
        account = call(ADMIN, "POST", "/accounts", {"name": role, "role": role})
        return call(ADMIN, "POST", f"/accounts/{account['id']}/token")["token"]

    def launch(self, plan):
        campaign = call(self.author, "POST", "/campaigns", plan)["campaign"]
        call(self.editor, "POST", f"/campaigns/{campaign}/revisions/1/approve")
        return campaign


def campaigns_in(changes):
    return {change["banner"]["campaign"] for change in changes if change["banner"]}


def check_timeline(team, page, query):
    """Plays the timeline forward, and compares it with the lineup at some of its changes."""
    timeline = timed(team.editor, f"/pages/{page}/timeline?{query}")
    held = {each["position"]: each["banner"] for each in timeline["first"]["positions"]}
    changes = timeline["changes"]
    moments = sorted({change["at"] for change in changes})
    done = 0
    for at in moments[:: len(moments) // 4]:
        while done < len(changes) and changes[done]["at"] <= at:
            held[changes[done]["position"]] = changes[done]["banner"]
            done += 1
        lineup = timed(team.editor, f"/pages/{page}/lineup?at={at}&{query}")
        assert held == {each["position"]: each["banner"] for each in lineup["positions"]}, at
    return campaigns_in(changes)


def busy_year(team):
    """A year of campaigns on one page, for 30 audiences, entered by several callers at once."""
    rng = random.Random(1)
    positions = [f"p{n}" for n in range(10)]
    call(ADMIN, "PUT", "/pages/home", {"positions": positions})
    for n in range(200):
        available = [hours(month * 730 + rng.randrange(100), 600) for month in range(12)]
        call(team.catalog, "PUT", f"/offers/o{n}", {"available": available})

    def plan(n):
        def offers():
            return [f"o{rng.randrange(200)}" for _ in range(2)]

        def place(*keys):
            slots = [{"position": p, "banner": key} for p, key in zip(rng.sample(positions, 2), keys)]
            return {"page": "home", "slots": slots, "priority": rng.randrange(100), **when}

        when = {"dates": hours(rng.randrange(8760), rng.randrange(24, 500))}
        if n % 2:
            when["audiences"] = [f"a{rng.randrange(30)}"]
        banners = [banner("a", offers()), banner("l", offers(), set="s"), banner("r", offers(), set="s")]
        return {"name": f"c{n}", "banners": banners, "placements": [place("a"), place("a"), place("l", "r")]}

    began = time.monotonic()
    with ThreadPoolExecutor(8) as pool:
        ids = list(pool.map(team.launch, [plan(n) for n in range(CAMPAIGNS)]))
    print(f"{time.monotonic() - began:7.3f} s  entering and approving {CAMPAIGNS} campaigns")

    seen = check_timeline(team, "home", "audience=a1")
    unseen = {each["campaign"] for each in timed(team.editor, "/reports/never-seen")["campaigns"]}
    assert seen and unseen and not seen & unseen

    # Every campaign is either in some audience's timeline or in the report, so none was left unread.
    for audience in ["", *(f"a{n}" for n in range(30))]:
        seen |= campaigns_in(call(team.editor, "GET", f"/pages/home/timeline?audience={audience}")["changes"])
    assert unseen == set(ids) - seen


def largest_plan(team):
    """Every list is at its limit: a set of 50 banners, each with 50 offers of 100 dates."""
    positions = [f"p{n}" for n in range(50)]
    call(ADMIN, "PUT", "/pages/wall", {"positions": positions})
    available = [hours(n * 10, 9) for n in range(100)]
    for n in range(2500):
        call(team.catalog, "PUT", f"/offers/w{n}", {"available": available})

    team.launch({
        "name": "wall",
        "banners": [banner(f"b{n}", [f"w{n * 50 + k}" for k in range(50)], set="s") for n in range(50)],
        "placements": [
            {
                "page": "wall",
                "slots": [{"position": positions[(n + k) % 50], "banner": f"b{k}"} for k in range(50)],
                "dates": hours(0, 1000 - n * 5),
                "audiences": [f"a{k}" for k in range(50)],
                "priority": n,
            }
            for n in range(200)
        ],
    })
    assert len(check_timeline(team, "wall", "audience=a1")) == 1
    unseen = timed(team.editor, "/reports/never-seen")["campaigns"]
    assert "wall" not in [each["name"] for each in unseen]


with open("server.log", "w") as log:
    server = subprocess.Popen([os.environ["PROGRAM"]], env={**os.environ, "ADMIN_TOKEN": ADMIN}, stderr=log)
try:
    wait_until_up()
    team = Team()
    busy_year(team)
    largest_plan(team)
finally:
    server.terminate()
    server.wait()
