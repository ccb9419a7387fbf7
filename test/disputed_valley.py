#!/usr/bin/env python3
"""Compares five chronologies across a valley of 10,000 sites, each with 20 of 200 styles.

The first five have as many gaps as they can. The next five dispute every site in every century,
with all of its styles at issue. Answers are checked against sets of years, and lists against counts.
"""
import os
import random
import subprocess
from collections import Counter

from client import add_member, call, reconnect, serving, timed_get

STYLES, SITES, STYLES_PER_SITE, CHRONOLOGIES = 200, 10_000, 20, 5
VERDICTS = ["agreed", "disputed", "unopposed", "rejected", "unknown"]
rng = random.Random(1)


def enter_survey():
    """Returns each site's styles by its id. Styles and sites are numbered from 1."""
    styles = range(1, STYLES + 1)
    found = {site: sorted(rng.sample(styles, STYLES_PER_SITE)) for site in range(1, SITES + 1)}
    finds = "".join(f"{site}\t{style}\t1\t\n" for site in found for style in found[site])
    rows = f"""
        insert into style (name) select 'Style ' || n from generate_series(1, {STYLES}) n;
        insert into site (name, cell_row, cell_column, latitude, longitude, notes)
          select 'Site ' || n, -163, -1580, -8.13, -78.99, '' from generate_series(1, {SITES}) n;
        copy find (site_id, style_id, recorded_by, notes) from stdin;
        analyze style, site, find
        """
    command = ["psql", "-qX", os.environ["DATABASE_URL"], "-c", rows]
    subprocess.run(command, input=finds, text=True, check=True)
    reconnect()
    return found


def publish(name, rivals):
    """Each rival is a first and last year for each style. Returns the query that chooses them."""
    author, chosen = add_member("researcher"), []
    for n, spans in enumerate(rivals):
        dated = [
            {"style_id": id, "years": {"first": first, "last": last}}
            for id, (first, last) in enumerate(spans, 1)
        ]
        published = call("POST", "/chronologies", {"name": f"{name} {n}", "styles": dated}, author)
        chosen.append(f"chronology={published['id']}")
    return "&".join(chosen)


def all_items(path):
    items, after = [], ""
    while True:
        page = call("GET", f"{path}&after={after}")
        items += page["items"]
        after = page.get("next")
        if not after:
            return items
        assert len(page["items"]) == 100


def check_century(found, rivals, query, counted, min_years):
    during = set(range(counted["years"]["first"], counted["years"]["last"] + 1))
    given = [
        {id: during & set(range(first, last + 1)) for id, (first, last) in enumerate(spans, 1)}
        for spans in rivals
    ]

    expected = []
    for site, styles in found.items():
        yeses = [one for one in given if len(set().union(*map(one.get, styles))) >= min_years]
        noes = [one for one in given if not any(one is yes for yes in yeses)]
        at_issue = [id for id in styles if any(yes[id] - no[id] for yes in yeses for no in noes)]
        verdict = "disputed" if yeses and noes else "agreed" if yeses else "rejected"
        expected.append((site, verdict, at_issue))

    for verdict in VERDICTS:
        listed = all_items(f"/valley/centuries/{counted['century']}?{query}&verdict={verdict}")
        assert len(listed) == counted["verdicts"][verdict]
        assert [(one["site"]["id"], one["verdict"], one["styles_at_issue"]) for one in listed] == [
            one for one in expected if one[1] == verdict
        ]

    sites_by_style = Counter(id for _, _, at_issue in expected for id in at_issue)
    assert [(one["style_id"], one["sites"]) for one in counted["styles_at_issue"]] == sorted(
        sites_by_style.items(), key=lambda one: (-one[1], one[0])
    )


def check_centuries(query):
    centuries = timed_get(f"/valley/centuries?{query}")["centuries"]
    assert len(centuries) == 400
    assert all(sum(one["verdicts"].values()) == SITES for one in centuries)
    for n, reading in enumerate(centuries[0]["readings"]):
        own = call("GET", f"/chronologies/{reading['chronology_id']}/centuries")["centuries"]
        own = {one["century"]: (one["sites"], one["weight"]) for one in own}
        for one in centuries:
            counts = (one["readings"][n]["sites"], one["readings"][n]["weight"])
            assert counts == own.get(one["century"], (0, 0))
    return centuries


def check_scattered(found):
    """Each puts the styles in its own order, with a gap after every one."""
    rivals = []
    for _ in range(CHRONOLOGIES):
        starts = rng.sample(range(-19_950, 20_000, 200), STYLES)
        rivals.append([(start, start + rng.randrange(51, 150)) for start in starts])
    query = publish("Scattered", rivals)

    check_centuries(query)
    strict = f"{query}&min_years=40"
    last_bce = timed_get(f"/valley/centuries?{strict}")["centuries"][199]
    check_century(found, rivals, strict, last_bce, 40)
    assert timed_get(f"/valley/centuries/1?{query}&verdict=unknown")["items"] == []

    listed = timed_get(f"/valley/abandonments?{query}&verdict=disputed")["items"]
    assert listed == [call("GET", f"/sites/{site}/abandonments?{query}") for site in range(1, 101)]

    # This one has to look at every abandonment of every site.
    assert timed_get(f"/valley/abandonments?{query}&verdict=unopposed")["items"] == []
    check_strays(found, query)


def check_strays(found, query):
    """The styles with even ids get a second find at each of their sites, so the rest are strays."""
    again = """
        insert into find (site_id, style_id, recorded_by, notes)
          select site_id, style_id, recorded_by, notes from find where style_id % 2 = 0
        """
    subprocess.run(["psql", "-qX", os.environ["DATABASE_URL"], "-c", again], check=True)
    reconnect()

    strict = f"{query}&min_finds=2"
    listed = timed_get(f"/valley/abandonments?{strict}")["items"]
    assert listed == [call("GET", f"/sites/{site}/abandonments?{strict}") for site in range(1, 101)]
    for one in listed:
        assert one["stray_finds"] == sum(id % 2 for id in found[one["site"]["id"]])

    assert timed_get(f"/valley/abandonments?{strict}&verdict=unopposed")["items"] == []


def check_opposed(found):
    """Some put every style in all of the years before year 1, and the others in all from then on."""
    rivals = [[(1, 20_000) if n % 2 else (-20_000, -1)] * STYLES for n in range(CHRONOLOGIES)]
    for one in check_centuries(publish("Opposed", rivals)):
        assert one["verdicts"]["disputed"] == SITES
        assert sum(style["sites"] for style in one["styles_at_issue"]) == SITES * STYLES_PER_SITE


with serving():
    found = enter_survey()
    check_scattered(found)
    check_opposed(found)
