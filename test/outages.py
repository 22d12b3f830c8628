#!/usr/bin/env python3
"""Asks for the report and timelines when a set's products are each out at different times."""
import random

from service import banner, call, hour, hours, place, plan, put_page, quick, run, timed


def all_but_a_minute_a_week(n):
    """Product n is out for one minute of each of the first 99 weeks."""
    outages = [week * 168 * 60 + 2 * n + 1 for week in range(99)]
    starts = [0] + [minute + 1 for minute in outages]
    dates = [hours(start / 60, end / 60) for start, end in zip(starts, outages)]
    return dates + [hours(starts[-1] / 60)]


def launch_set(team, page, banners, products_each):
    """Puts one set on the page for each of 200 audiences. Every banner has products of its own."""
    put_page(page, [f"p{n}" for n in range(banners)])
    for n in range(banners * products_each):
        call(team.catalog, "PUT", f"/products/x{n}", {"available": all_but_a_minute_a_week(n)})

    def products(n):
        return [f"x{n * products_each + k}" for k in range(products_each)]

    members = [banner(f"b{n}", products(n), "product", set="s") for n in range(banners)]
    slots = [(f"p{n}", f"b{n}") for n in range(banners)]
    team.launch(plan(page, members, [place(page, slots, hours(0), audiences=[f"a{n}"]) for n in range(200)]))


def ten_banners(team):
    launch_set(team, "home", 10, 20)
    assert quick(5, team.editor, "/reports/never-seen")["campaigns"] == []
    assert quick(5, team.editor, "/pages/home/timeline?audience=other")["changes"] == []
    week = quick(5, team.editor, f"/pages/home/timeline?audience=a0&starts_at={hour(0)}&ends_at={hour(168)}")
    assert len(week["changes"]) == 4000


def largest_set(team):
    """Every list in the set is at its limit, so it comes and goes a quarter of a million times."""
    launch_set(team, "wall", 50, 50)
    assert quick(5, team.editor, "/reports/never-seen")["campaigns"] == []
    day = quick(5, team.editor, f"/pages/wall/timeline?audience=a0&starts_at={hour(0)}&ends_at={hour(24)}")
    assert len(day["changes"]) == (24 * 60 - 1) * 50


def many_mixes(team, name, page_of, dates_of):
    """50,000 banners each depend on three of those products. Their dates wouldn't all fit in memory."""
    rng = random.Random(3)
    for n in range(1000):
        put_page(page_of(n), [f"p{k}" for k in range(50)])
        banners = [banner(f"b{k}", [f"x{x}" for x in rng.sample(range(200), 3)], "product") for k in range(50)]
        placements = [place(page_of(n), [(f"p{k}", f"b{k}")], dates_of(n)) for k in range(50)]
        team.launch(plan(name, banners, placements))
    assert timed(team.editor, "/reports/never-seen")["campaigns"] == []


def a_day_each(team):
    many_mixes(team, "daily", lambda n: "daily", lambda n: hours(n * 24, n * 24 + 24))


def a_page_each(team):
    many_mixes(team, "lasting", lambda n: f"c{n}", lambda n: hours(0))


run(ten_banners, largest_set, a_day_each, a_page_each)
