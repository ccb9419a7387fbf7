#!/usr/bin/env python3
"""Reads a valley of 10,000 sites from the built server, as the public would.

Each site has a find of each of 200 styles. That's too many to enter through the API, so psql does.
"""
import os
import re
import subprocess
from concurrent.futures import ThreadPoolExecutor
from pathlib import Path

from client import add_member, call, reconnect, serving, timed_get

STYLES, SITES, READERS = 200, 10_000, 4
FINDS = SITES * STYLES


def enter_survey():
    """Styles and sites are numbered from 1. Chronology 1 gives each style the century of its id."""
    # Checking each find's keys would take most of the script's time.
    rows = f"""
        insert into style (name) select 'Style ' || n from generate_series(1, {STYLES}) n;
        insert into site (name, cell_row, cell_column, latitude, longitude, notes)
          select 'Site ' || n, -163, -1580, -8.13, -78.99, '' from generate_series(1, {SITES}) n;
        alter table find drop constraint find_site_id_fkey, drop constraint find_style_id_fkey,
          drop constraint find_recorded_by_fkey;
        insert into find (site_id, style_id, recorded_by, notes)
          select site.id, style.id, 1, '' from site, style order by site.id, style.id;
        analyze style, site, find
        """
    subprocess.run(["psql", "-qX", os.environ["DATABASE_URL"], "-c", rows], check=True)

    reconnect()
    dated = [
        {"style_id": id, "years": {"first": id * 100 - 99, "last": id * 100 - 50}}
        for id in range(1, STYLES + 1)
    ]
    call("POST", "/chronologies", {"name": "Long", "styles": dated}, add_member("researcher"))


def check_summary():
    summary = timed_get("/chronologies/1/centuries")
    assert (summary["finds"], summary["undated_finds"]) == (FINDS, 0)
    assert [(one["century"], one["sites"], one["weight"]) for one in summary["centuries"]] == [
        (century, SITES, SITES) for century in range(1, STYLES + 1)
    ]


def public_paths():
    """Finds each public route by itself, including any that's added later."""
    routes = []
    for module in sorted(Path(__file__).parent.parent.glob("src/*.stet")):
        code = module.read_text()
        for route, handler in re.findall(r'"GET (/\S+)", (\w+)', code):
            if re.search(rf"fn {handler}\(\s*\w+: Anyone", code):
                routes.append(route)
    assert len(routes) >= 17, routes
    return [re.sub(r":\w+", "1", route.replace(":other_id", "2")) for route in routes]


def check_every_route():
    """However much a route has to read, it answers, and gives readers who ask at once the same."""
    for path in public_paths():
        with ThreadPoolExecutor(READERS) as pool:
            replies = list(pool.map(lambda _: call("GET", path), range(READERS)))
        assert replies == [replies[0]] * READERS, path


with serving():
    enter_survey()
    check_summary()
    check_every_route()
