"""What the scripts share: starting the built server, and calling it."""
import json
import os
import subprocess
import time
import urllib.error
import urllib.request
from datetime import datetime, timedelta, timezone

ADMIN = "the-admin-token-for-this-script"
TOMORROW = datetime.now(timezone.utc).replace(microsecond=0) + timedelta(days=1)


def send(token, method, path, body=None):
    """Returns the reply's status and its JSON."""
    request = urllib.request.Request(
        os.environ["URL"] + path,
        method=method,
        data=None if body is None else json.dumps(body).encode(),
        headers={"authorization": f"Bearer {token}", "content-type": "application/json"},
    )
    try:
        with urllib.request.urlopen(request, timeout=120) as reply:
            return reply.status, json.loads(reply.read() or "null")
    except urllib.error.HTTPError as error:
        return error.code, json.loads(error.read() or "null")


def call(token, method, path, body=None):
    status, reply = send(token, method, path, body)
    if status >= 300:
        raise SystemExit(f"{method} {path}: {status} {reply}")
    return reply


def timed(token, path, body=None):
    began = time.monotonic()
    reply = call(token, "GET" if body is None else "POST", path, body)
    print(f"{time.monotonic() - began:7.3f} s  {path}", flush=True)
    return reply


def quick(seconds, token, path, body=None):
    """The best of three tries counts, since other scripts share the machine."""
    for _ in range(3):
        began = time.monotonic()
        reply = timed(token, path, body)
        if time.monotonic() - began < seconds:
            return reply
    raise SystemExit(f"{path} takes over {seconds} seconds")


def wait_until_up():
    for _ in range(600):
        try:
            return urllib.request.urlopen(os.environ["URL"] + "/healthz").close()
        except OSError:
            time.sleep(0.1)
    raise SystemExit("the server didn't start")


def hour(n):
    return (TOMORROW + timedelta(hours=n)).strftime("%Y-%m-%dT%H:%M:%S.000Z")


def hours(first, end=None):
    """With no end, they go on forever."""
    return {"starts_at": hour(first)} if end is None else {"starts_at": hour(first), "ends_at": hour(end)}


def banner(key, items=(), kind="offer", **more):
    depends_on = [{kind: item} for item in items]
    return {"key": key, "headline": key, "image": "/a.png", "link": "/a", "depends_on": depends_on, **more}


def place(page, slots, dates, priority=1, audiences=None):
    """Each slot is a position and a banner's key."""
    placement = {
        "page": page,
        "slots": [{"position": position, "banner": key} for position, key in slots],
        "dates": dates,
        "priority": priority,
    }
    return placement if audiences is None else {**placement, "audiences": audiences}


def plan(name, banners, placements):
    return {"name": name, "banners": banners, "placements": placements}


def put_page(name, positions):
    call(ADMIN, "PUT", f"/pages/{name}", {"positions": positions})


class Team:
    def __init__(self):
        self.catalog, self.author, self.editor = map(self.token, ["catalog", "merchandiser", "editor"])

    @staticmethod
    def token(role):
        account = call(ADMIN, "POST", "/accounts", {"name": role, "role": role})
        return call(ADMIN, "POST", f"/accounts/{account['id']}/token")["token"]

    def add_campaign(self, plan):
        """Returns the campaign's id. Its revision 1 is pending."""
        return call(self.author, "POST", "/campaigns", plan)["campaign"]

    def launch(self, plan):
        """Adds a campaign and approves it. Returns its id."""
        campaign = self.add_campaign(plan)
        call(self.editor, "POST", f"/campaigns/{campaign}/revisions/1/approve")
        return campaign


def campaigns_in(timeline):
    """The campaigns that its changes bring onto the page."""
    return {change["banner"]["campaign"] for change in timeline["changes"] if change["banner"]}


def checked_timeline(team, page, query):
    """Returns the timeline, once it has been compared with the lineup at some of its changes."""
    timeline = timed(team.editor, f"/pages/{page}/timeline?{query}")
    held = {each["position"]: each["banner"] for each in timeline["first"]["positions"]}
    changes = timeline["changes"]
    moments = sorted({change["at"] for change in changes})
    done = 0
    for at in moments[:: len(moments) // 4]:
        while done < len(changes) and changes[done]["at"] <= at:
            held[changes[done]["position"]] = changes[done]["banner"]
            done += 1
        lineup = timed(team.editor, f"/pages/{page}/lineup?at={at}&{query}")
        assert held == {each["position"]: each["banner"] for each in lineup["positions"]}, at
    return timeline


def run(*checks):
    """Starts the server, and gives each check a team that's signed in to it."""
    with open("server.log", "w") as log:
        server = subprocess.Popen([os.environ["PROGRAM"]], env={**os.environ, "ADMIN_TOKEN": ADMIN}, stderr=log)
    try:
        wait_until_up()
        team = Team()
        for check in checks:
            check(team)
    finally:
        server.terminate()
        server.wait()
