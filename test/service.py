"""What the scripts share: starting the built server, and calling it."""
import json
import os
import subprocess
import time
import urllib.error
import urllib.request
from datetime import datetime, timedelta, timezone

ADMIN = "the-admin-token-for-this-script"
TOMORROW = datetime.now(timezone.utc).replace(microsecond=0) + timedelta(days=1)


def send(token, method, path, body=None):
    """Returns the reply's status and its JSON."""
    request = urllib.request.Request(
        os.environ["URL"] + path,
        method=method,
        data=None if body is None else json.dumps(body).encode(),
        headers={"authorization": f"Bearer {token}", "content-type": "application/json"},
    )
    try:
        with urllib.request.urlopen(request, timeout=120) as reply:
            return reply.status, json.loads(reply.read() or "null")
    except urllib.error.HTTPError as error:
        return error.code, json.loads(error.read() or "null")


def call(token, method, path, body=None):
    status, reply = send(token, method, path, body)
    if status >= 300:
        raise SystemExit(f"{method} {path}: {status} {reply}")
    return reply


def timed(token, path, body=None):
    began = time.monotonic()
    reply = call(token, "GET" if body is None else "POST", path, body)
    print(f"{time.monotonic() - began:7.3f} s  {path}", flush=True)
    return reply


def quick(seconds, token, path, body=None):
    """The best of three tries counts, since other scripts share the machine."""
    for _ in range(3):
        began = time.monotonic()
        reply = timed(token, path, body)
        if time.monotonic() - began < seconds:
            return reply
    raise SystemExit(f"{path} takes over {seconds} seconds")


def wait_until_up():
    for _ in range(600):
        try:
            return urllib.request.urlopen(os.environ["URL"] + "/healthz").close()
        except OSError:
            time.sleep(0.1)
    raise SystemExit("the server didn't start")


def hour(n):
    return (TOMORROW + timedelta(hours=n)).strftime("%Y-%m-%dT%H:%M:%S.000Z")


def hours(first, count):
    return {"starts_at": hour(first), "ends_at": hour(first + count)}


def banner(key, items, kind="offer", **more):
    depends_on = [{kind: item} for item in items]
    return {"key": key, "headline": key, "image": "/a.png", "link": "/a", "depends_on": depends_on, **more}


class Team:
    def __init__(self):
        self.catalog, self.author, self.editor = map(self.token, ["catalog", "merchandiser", "editor"])

    @staticmethod
    def token(role):
        account = call(ADMIN, "POST", "/accounts", {"name": role, "role": role})
        return call(ADMIN, "POST", f"/accounts/{account['id']}/token")["token"]

    def launch(self, plan):
        campaign = call(self.author, "POST", "/campaigns", plan)["campaign"]
        call(self.editor, "POST", f"/campaigns/{campaign}/revisions/1/approve")
        return campaign


def campaigns_in(changes):
    return {change["banner"]["campaign"] for change in changes if change["banner"]}


def check_timeline(team, page, query):
    """Plays the timeline forward, and compares it with the lineup at some of its changes."""
    timeline = timed(team.editor, f"/pages/{page}/timeline?{query}")
    held = {each["position"]: each["banner"] for each in timeline["first"]["positions"]}
    changes = timeline["changes"]
    moments = sorted({change["at"] for change in changes})
    done = 0
    for at in moments[:: len(moments) // 4]:
        while done < len(changes) and changes[done]["at"] <= at:
            held[changes[done]["position"]] = changes[done]["banner"]
            done += 1
        lineup = timed(team.editor, f"/pages/{page}/lineup?at={at}&{query}")
        assert held == {each["position"]: each["banner"] for each in lineup["positions"]}, at
    return campaigns_in(changes)


def draft_impact(team, dates, priority):
    """Writes a campaign for everyone in the home page's p0, and returns the path of its impact."""
    placement = {"page": "home", "slots": [{"position": "p0", "banner": "draft"}], "priority": priority, "dates": dates}
    plan = {"name": "draft", "banners": [banner("draft", [])], "placements": [placement]}
    return f"/campaigns/{call(team.author, 'POST', '/campaigns', plan)['campaign']}/revisions/1/impact"


def run(*checks):
    """Starts the server, and gives each check a team that's signed in to it."""
    with open("server.log", "w") as log:
        server = subprocess.Popen([os.environ["PROGRAM"]], env={**os.environ, "ADMIN_TOKEN": ADMIN}, stderr=log)
    try:
        wait_until_up()
        team = Team()
        for check in checks:
            check(team)
    finally:
        server.terminate()
        server.wait()
