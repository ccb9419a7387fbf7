#!/usr/bin/env python3
"""Tries the largest comparisons: 20 chronologies of 200 styles, at sites that have every style.

Several workers enter the sites at once, and there are enough for a full page of neighbors. Then it
compares three sets of chronologies:
- Scattered ones, which each put the styles in their own order, with a gap after every one. Their
  answers for sites, centuries and strays are checked against sets of years.
- Partial ones, which agree on the years but leave styles undated, so that entries cover others.
- Opposed ones, half of which fill every gap that the other half have.
"""
import random
from concurrent.futures import ThreadPoolExecutor

from client import call, serving, timed_get
from survey import add_member, choosing, publish, span, years_in

STYLES, CHRONOLOGIES, SITES, WORKERS = 200, 20, 51, 8

# Each style has the first half of its own century.
HALF_CENTURIES = [span(n * 100 + 1, n * 100 + 50) for n in range(STYLES)]


def enter_sites():
    """Returns their ids."""
    workers = [add_member("field_worker") for _ in range(WORKERS)]
    styles = range(1, STYLES + 1)
    for id in styles:
        assert call("POST", "/styles", {"name": f"Style {id}"}, workers[0])["id"] == id

    def survey_site(n):
        worker, location = workers[n % WORKERS], {"latitude": -8.13, "longitude": -78.99}
        new_site = {"name": f"Site {n}", "location": location, "notes": "\U0001f3fa" * 5000}
        site = call("POST", "/sites", new_site, worker)["id"]
        for style in styles:
            call("POST", f"/sites/{site}/finds", {"style_id": style}, worker)
        return site

    with ThreadPoolExecutor(WORKERS) as pool:
        return list(pool.map(survey_site, range(SITES)))


def publish_scattered():
    """Returns each chronology's spans by its id."""
    rng, compared = random.Random(1), []
    for _ in range(CHRONOLOGIES):
        starts = rng.sample(range(-19_950, 20_000, 200), STYLES)
        spans = [span(start, start + rng.randrange(1, 50)) for start in starts]
        spans[starts.index(-150)]["last"] = 20  # This one crosses the turn of the era.
        compared.append(spans)
    return dict(zip(publish("Scattered", compared), compared))


def check_sites(sites, spans_by_chronology):
    inhabited = {id: years_in(spans) for id, spans in spans_by_chronology.items()}
    first = min(inhabited)

    summary = timed_get(f"/chronologies/{first}/centuries")
    assert summary["finds"] == SITES * STYLES
    assert sum(century["weight"] for century in summary["centuries"]) == SITES * STYLES

    dated = timed_get(f"/chronologies/{first}/sites/{sites[0]}")
    assert years_in(dated["periods"]) == inhabited[first]
    assert sum(century["weight"] for century in dated["centuries"]) == STYLES
    assert len(timed_get(f"/chronologies/{first}/centuries/-1")["items"]) == SITES
    assert len(timed_get(f"/chronologies/{first}/years/1")["items"]) == SITES

    neighbors = timed_get(f"/sites/{sites[0]}/neighbors")["items"]
    assert [neighbor["verdict"] for neighbor in neighbors] == ["agreed"] * (SITES - 1)
    shared = {one["chronology_id"]: years_in(one["years"]) for one in neighbors[0]["readings"]}
    assert shared == inhabited

    reply = timed_get(f"/sites/{sites[0]}/abandonments")
    abandoned = {id: set() for id in inhabited}
    for abandonment in reply["abandonments"]:
        for reading in abandonment["readings"]:
            abandoned[reading["chronology_id"]] |= years_in(reading["years"])
    for id, years in inhabited.items():
        assert abandoned[id] == years_in([span(min(years), max(years))]) - years
    assert years_in(reply["empty_under_all"]) == set.intersection(*abandoned.values()) != set()

    # Each of these items is several megabytes.
    listed = timed_get("/valley/abandonments?limit=2")["items"]
    assert len(listed) == 2 and listed[0] == call("GET", f"/sites/{min(sites)}/abandonments")


def check_centuries(spans_by_chronology):
    inhabited = [years_in(spans) for spans in spans_by_chronology.values()]
    for century in timed_get("/valley/centuries?min_years=25")["centuries"]:
        during = years_in([century["years"]])
        assert [reading["sites"] for reading in century["readings"]] == [
            SITES if len(years & during) >= 25 else 0 for years in inhabited
        ]

    listed = timed_get("/valley/centuries/1?min_years=20")["items"]
    assert [site["verdict"] for site in listed] == ["agreed"] * SITES


def check_strays(site, spans_by_chronology):
    """Every other style gets a second find, so the rest are strays among the periods that are left."""
    worker = add_member("field_worker")
    for style in call("GET", "/styles")["items"][::2]:
        call("POST", f"/sites/{site}/finds", {"style_id": style["id"]}, worker)

    reply = timed_get(f"/sites/{site}/abandonments?min_finds=2")
    assert reply["stray_finds"] == STYLES // 2
    assert timed_get("/valley/abandonments?min_finds=2")["items"] == [reply]
    assert timed_get("/valley/abandonments?min_finds=1000")["items"] == []

    for n, (id, spans) in enumerate(spans_by_chronology.items()):
        inhabited = years_in(spans[::2])
        empty = years_in([span(min(inhabited), max(inhabited))]) - years_in(spans)
        dated = call("GET", f"/chronologies/{id}/sites/{site}?min_finds=2")
        assert (years_in(dated["periods"]), years_in(dated["gaps"])) == (inhabited, empty)
        listed = [gap for one in reply["abandonments"] for gap in one["readings"][n]["years"]]
        assert years_in(listed) == empty


def check_partial(sites):
    """These agree on the years, but each dates one style fewer, so the last covers the others."""
    partial = [HALF_CENTURIES[:-n] for n in range(1, CHRONOLOGIES + 1)]
    chosen = choosing(publish("Partial", partial))

    reply = timed_get(f"/sites/{sites[0]}/abandonments?{chosen}")
    gaps = [span(n * 100 + 51, n * 100 + 100) for n in range(STYLES - 2)]
    listed = [gap for one in reply["abandonments"] for gap in one["readings"][0]["years"]]
    assert sorted(listed, key=lambda gap: gap["first"]) == gaps
    assert reply["empty_under_all"] == gaps[: STYLES - CHRONOLOGIES - 1]
    assert reply["ignored_finds"] == 1

    neighbors = timed_get(f"/sites/{sites[0]}/neighbors?{chosen}")["items"]
    assert [neighbor["ignored_finds"] for neighbor in neighbors] == [2] * (SITES - 1)


def check_opposed(site):
    """Half have a gap after every style. The others date only the first, to all of those years."""
    opposed = [HALF_CENTURIES, [span(1, 20_000)]] * (CHRONOLOGIES // 2)
    ids = publish("Opposed", opposed)

    reply = timed_get(f"/sites/{site}/abandonments?{choosing(ids)}")
    answers = [[one["answer"] for one in entry["readings"]] for entry in reply["abandonments"]]
    assert answers == [["yes", "no"] * (CHRONOLOGIES // 2)] * (STYLES - 1)
    assert reply["undated_by_chronology"] == [
        {"chronology_id": id, "finds": STYLES - len(spans)} for id, spans in zip(ids, opposed)
    ]


with serving():
    sites, spans_by_chronology = enter_sites(), publish_scattered()
    check_sites(sites, spans_by_chronology)
    check_centuries(spans_by_chronology)
    check_strays(sites[-1], spans_by_chronology)
    check_partial(sites)
    check_opposed(sites[0])
