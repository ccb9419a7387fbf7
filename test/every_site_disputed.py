#!/usr/bin/env python3
"""Tries the most disputes: five chronologies across 10,000 sites, each with 20 of 200 styles.

The first five have as many gaps as they can. The next five dispute every site in every century,
with all of its styles at issue. Answers are checked against sets of years, and lists against counts.
"""
import random
from collections import Counter

from client import call, serving, timed_get
from survey import choosing, load_sites, publish, run_sql, span, years_in

STYLES, SITES, STYLES_PER_SITE, CHRONOLOGIES = 200, 10_000, 20, 5
VERDICTS = ["agreed", "disputed", "unopposed", "rejected", "unknown"]
rng = random.Random(1)


def enter_survey():
    """Returns each site's styles by its id. Styles and sites are numbered from 1."""
    styles = range(1, STYLES + 1)
    found = {site: sorted(rng.sample(styles, STYLES_PER_SITE)) for site in range(1, SITES + 1)}
    load_sites(STYLES, found)
    return found


def all_items(path):
    items, after = [], ""
    while True:
        page = call("GET", f"{path}&after={after}")
        items += page["items"]
        after = page.get("next")
        if not after:
            return items
        assert len(page["items"]) == 100


def check_century(found, compared, query, counted, min_years):
    during = years_in([counted["years"]])
    given = [{id: during & years_in([one]) for id, one in enumerate(spans, 1)} for spans in compared]

    expected = []
    for site, styles in found.items():
        yeses = [one for one in given if len(set().union(*map(one.get, styles))) >= min_years]
        noes = [one for one in given if not any(one is yes for yes in yeses)]
        at_issue = [id for id in styles if any(yes[id] - no[id] for yes in yeses for no in noes)]
        verdict = "disputed" if yeses and noes else "agreed" if yeses else "rejected"
        expected.append((site, verdict, at_issue))

    for verdict in VERDICTS:
        listed = all_items(f"/valley/centuries/{counted['century']}?{query}&verdict={verdict}")
        assert len(listed) == counted["verdicts"][verdict]
        assert [(one["site"]["id"], one["verdict"], one["styles_at_issue"]) for one in listed] == [
            one for one in expected if one[1] == verdict
        ]

    sites_by_style = Counter(id for _, _, at_issue in expected for id in at_issue)
    assert [(one["style_id"], one["sites"]) for one in counted["styles_at_issue"]] == sorted(
        sites_by_style.items(), key=lambda one: (-one[1], one[0])
    )


def check_centuries(query):
    centuries = timed_get(f"/valley/centuries?{query}")["centuries"]
    assert len(centuries) == 400
    assert all(sum(one["verdicts"].values()) == SITES for one in centuries)
    for n, reading in enumerate(centuries[0]["readings"]):
        own = call("GET", f"/chronologies/{reading['chronology_id']}/centuries")["centuries"]
        own = {one["century"]: (one["sites"], one["weight"]) for one in own}
        for one in centuries:
            counts = (one["readings"][n]["sites"], one["readings"][n]["weight"])
            assert counts == own.get(one["century"], (0, 0))
    return centuries


def check_scattered(found):
    """Each puts the styles in its own order, with a gap after every one."""
    compared = []
    for _ in range(CHRONOLOGIES):
        starts = rng.sample(range(-19_950, 20_000, 200), STYLES)
        compared.append([span(start, start + rng.randrange(51, 150)) for start in starts])
    query = choosing(publish("Scattered", compared))

    check_centuries(query)
    strict = f"{query}&min_years=40"
    last_bce = timed_get(f"/valley/centuries?{strict}")["centuries"][199]
    check_century(found, compared, strict, last_bce, 40)
    assert timed_get(f"/valley/centuries/1?{query}&verdict=unknown")["items"] == []

    listed = timed_get(f"/valley/abandonments?{query}&verdict=disputed")["items"]
    assert listed == [call("GET", f"/sites/{site}/abandonments?{query}") for site in range(1, 101)]

    # This one has to look at every abandonment of every site.
    assert timed_get(f"/valley/abandonments?{query}&verdict=unopposed")["items"] == []
    check_strays(found, query)


def check_strays(found, query):
    """The styles with even ids get a second find at each of their sites, so the rest are strays."""
    run_sql("""
        insert into find (site_id, style_id, recorded_by, notes)
          select site_id, style_id, recorded_by, notes from find where style_id % 2 = 0
        """)

    strict = f"{query}&min_finds=2"
    listed = timed_get(f"/valley/abandonments?{strict}")["items"]
    assert listed == [call("GET", f"/sites/{site}/abandonments?{strict}") for site in range(1, 101)]
    for one in listed:
        assert one["stray_finds"] == sum(id % 2 for id in found[one["site"]["id"]])

    assert timed_get(f"/valley/abandonments?{strict}&verdict=unopposed")["items"] == []


def check_opposed(found):
    """Some put every style in all of the years before year 1, and the others in all from then on."""
    eras = [span(-20_000, -1), span(1, 20_000)]
    compared = [[eras[n % 2]] * STYLES for n in range(CHRONOLOGIES)]
    for one in check_centuries(choosing(publish("Opposed", compared))):
        assert one["verdicts"]["disputed"] == SITES
        assert sum(style["sites"] for style in one["styles_at_issue"]) == SITES * STYLES_PER_SITE


with serving():
    found = enter_survey()
    check_scattered(found)
    check_opposed(found)
