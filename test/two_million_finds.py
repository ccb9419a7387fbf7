#!/usr/bin/env python3
"""Tries the most finds: 10,000 sites that each have one of each of 200 styles.

It checks one chronology's summary, and then has several readers call every public route at once.
"""
import re
from concurrent.futures import ThreadPoolExecutor
from pathlib import Path

from client import call, serving, timed_get
from survey import load_sites, publish, span

STYLES, SITES, READERS = 200, 10_000, 4
FINDS = SITES * STYLES


def enter_survey():
    """Chronology 1 gives each style the first half of the century of its id."""
    styles = range(1, STYLES + 1)
    load_sites(STYLES, {site: styles for site in range(1, SITES + 1)})
    publish("Long", [[span(id * 100 - 99, id * 100 - 50) for id in styles]])


def check_summary():
    summary = timed_get("/chronologies/1/centuries")
    assert (summary["finds"], summary["undated_finds"]) == (FINDS, 0)
    assert [(one["century"], one["sites"], one["weight"]) for one in summary["centuries"]] == [
        (century, SITES, SITES) for century in range(1, STYLES + 1)
    ]


def public_paths():
    """Finds each public route by itself, including any that's added later."""
    routes = []
    for module in sorted(Path(__file__).parent.parent.glob("src/*.stet")):
        code = module.read_text()
        for route, handler in re.findall(r'"GET (/\S+)", (\w+)', code):
            if re.search(rf"fn {handler}\(\s*\w+: Anyone", code):
                routes.append(route)
    assert len(routes) >= 17, routes
    return [re.sub(r":\w+", "1", route.replace(":other_id", "2")) for route in routes]


def check_every_route():
    """However much a route has to read, it answers, and gives readers who ask at once the same."""
    for path in public_paths():
        with ThreadPoolExecutor(READERS) as pool:
            replies = list(pool.map(lambda _: call("GET", path), range(READERS)))
        assert replies == [replies[0]] * READERS, path


with serving():
    enter_survey()
    check_summary()
    check_every_route()
