#!/usr/bin/env python3
"""Sends the built server its largest comparisons, from a survey entered by several workers at once.

There are 20 chronologies of 200 styles. Each puts them in its own order, with a gap after every
one, and a full page of neighbors has every style. The answers are checked against sets of years.
"""
import random
from concurrent.futures import ThreadPoolExecutor

from client import add_member, call, reconnect, serving, timed_get

STYLES, CHRONOLOGIES, SITES, WORKERS = 200, 20, 51, 8


def years_in(spans):
    return {year for span in spans for year in range(span["first"], span["last"] + 1)} - {0}


def enter_survey():
    """Returns the sites' ids, and each chronology's spans by its id."""
    author, workers = add_member("researcher"), [add_member("field_worker") for _ in range(WORKERS)]
    styles = [call("POST", "/styles", {"name": f"Style {n}"}, author)["id"] for n in range(STYLES)]

    rng, spans_by_chronology = random.Random(1), {}
    for n in range(CHRONOLOGIES):
        starts = rng.sample(range(-19_950, 20_000, 200), STYLES)
        spans = [{"first": start, "last": start + rng.randrange(1, 50)} for start in starts]
        spans[starts.index(-150)]["last"] = 20  # This one crosses the turn of the era.
        dated = [{"style_id": style, "years": span} for style, span in zip(styles, spans)]
        published = call("POST", "/chronologies", {"name": f"Rival {n}", "styles": dated}, author)
        spans_by_chronology[published["id"]] = spans

    def survey_site(n):
        worker, location = workers[n % WORKERS], {"latitude": -8.13, "longitude": -78.99}
        new_site = {"name": f"Site {n}", "location": location, "notes": "\U0001f3fa" * 5000}
        site = call("POST", "/sites", new_site, worker)["id"]
        for style in styles:
            call("POST", f"/sites/{site}/finds", {"style_id": style}, worker)
        return site

    with ThreadPoolExecutor(WORKERS) as pool:
        return list(pool.map(survey_site, range(SITES))), spans_by_chronology


def check_answers(sites, spans_by_chronology):
    inhabited = {id: years_in(spans) for id, spans in spans_by_chronology.items()}
    first = min(inhabited)

    summary = timed_get(f"/chronologies/{first}/centuries")
    assert summary["finds"] == SITES * STYLES
    assert sum(century["weight"] for century in summary["centuries"]) == SITES * STYLES

    dated = timed_get(f"/chronologies/{first}/sites/{sites[0]}")
    assert years_in(dated["periods"]) == inhabited[first]
    assert sum(century["weight"] for century in dated["centuries"]) == STYLES
    assert len(timed_get(f"/chronologies/{first}/centuries/-1")["items"]) == SITES
    assert len(timed_get(f"/chronologies/{first}/years/1")["items"]) == SITES

    neighbors = timed_get(f"/sites/{sites[0]}/neighbors")["items"]
    assert [neighbor["verdict"] for neighbor in neighbors] == ["agreed"] * (SITES - 1)
    shared = {one["chronology_id"]: years_in(one["years"]) for one in neighbors[0]["readings"]}
    assert shared == inhabited

    compared = timed_get(f"/sites/{sites[0]}/abandonments")
    abandoned = {id: set() for id in inhabited}
    for abandonment in compared["abandonments"]:
        for reading in abandonment["readings"]:
            abandoned[reading["chronology_id"]] |= years_in(reading["years"])
    for id, years in inhabited.items():
        assert abandoned[id] == years_in([{"first": min(years), "last": max(years)}]) - years
    assert years_in(compared["empty_under_all"]) == set.intersection(*abandoned.values()) != set()

    # Each of these items is several megabytes.
    listed = timed_get("/valley/abandonments?limit=2")["items"]
    assert len(listed) == 2 and listed[0] == call("GET", f"/sites/{min(sites)}/abandonments")


def check_centuries(spans_by_chronology):
    inhabited = [years_in(spans) for spans in spans_by_chronology.values()]
    for century in timed_get("/valley/centuries?min_years=25")["centuries"]:
        during = years_in([century["years"]])
        assert [reading["sites"] for reading in century["readings"]] == [
            SITES if len(years & during) >= 25 else 0 for years in inhabited
        ]

    listed = timed_get("/valley/centuries/1?min_years=20")["items"]
    assert [site["verdict"] for site in listed] == ["agreed"] * SITES


def check_strays(site, spans_by_chronology):
    """Every other style gets a second find, so the rest are strays among the periods that are left."""
    worker = add_member("field_worker")
    for style in call("GET", "/styles")["items"][::2]:
        call("POST", f"/sites/{site}/finds", {"style_id": style["id"]}, worker)

    compared = timed_get(f"/sites/{site}/abandonments?min_finds=2")
    assert compared["stray_finds"] == STYLES // 2
    assert timed_get("/valley/abandonments?min_finds=2")["items"] == [compared]
    assert timed_get("/valley/abandonments?min_finds=1000")["items"] == []

    for n, (id, spans) in enumerate(spans_by_chronology.items()):
        inhabited = years_in(spans[::2])
        empty = years_in([{"first": min(inhabited), "last": max(inhabited)}]) - years_in(spans)
        dated = call("GET", f"/chronologies/{id}/sites/{site}?min_finds=2")
        assert (years_in(dated["periods"]), years_in(dated["gaps"])) == (inhabited, empty)
        listed = [gap for one in compared["abandonments"] for gap in one["readings"][n]["years"]]
        assert years_in(listed) == empty


def check_partial_rivals(sites):
    """These agree on the years, but each dates one style fewer, so the last covers the others."""
    author = add_member("researcher")
    styles = [style["id"] for style in call("GET", "/styles")["items"]]
    dated = [
        {"style_id": style, "years": {"first": n * 100 + 1, "last": n * 100 + 50}}
        for n, style in enumerate(styles)
    ]
    ids = [
        call("POST", "/chronologies", {"name": f"Partial {n}", "styles": dated[:-n]}, author)["id"]
        for n in range(1, CHRONOLOGIES + 1)
    ]
    chosen = "&".join(f"chronology={id}" for id in ids)

    compared = timed_get(f"/sites/{sites[0]}/abandonments?{chosen}")
    gaps = [{"first": n * 100 + 51, "last": n * 100 + 100} for n in range(STYLES - 2)]
    listed = [gap for one in compared["abandonments"] for gap in one["readings"][0]["years"]]
    assert sorted(listed, key=lambda gap: gap["first"]) == gaps
    assert compared["empty_under_all"] == gaps[: STYLES - CHRONOLOGIES - 1]
    assert compared["ignored_finds"] == 1

    neighbors = timed_get(f"/sites/{sites[0]}/neighbors?{chosen}")["items"]
    assert [neighbor["ignored_finds"] for neighbor in neighbors] == [2] * (SITES - 1)


def check_filling_rivals(site):
    """Half have a gap after every style. The others date only the first, to all of those years."""
    author = add_member("researcher")
    styles = [style["id"] for style in call("GET", "/styles")["items"]]
    gapped = [
        {"style_id": style, "years": {"first": n * 100 + 1, "last": n * 100 + 50}}
        for n, style in enumerate(styles)
    ]
    filling = [{"style_id": styles[0], "years": {"first": 1, "last": 20_000}}]
    rivals = [gapped, filling] * (CHRONOLOGIES // 2)
    ids = [
        call("POST", "/chronologies", {"name": f"Opposed {n}", "styles": dated}, author)["id"]
        for n, dated in enumerate(rivals)
    ]

    compared = timed_get(f"/sites/{site}/abandonments?" + "&".join(f"chronology={id}" for id in ids))
    answers = [[one["answer"] for one in entry["readings"]] for entry in compared["abandonments"]]
    assert answers == [["yes", "no"] * (CHRONOLOGIES // 2)] * (STYLES - 1)
    assert compared["undated_by_chronology"] == [
        {"chronology_id": id, "finds": STYLES - len(dated)} for id, dated in zip(ids, rivals)
    ]


with serving():
    sites, spans_by_chronology = enter_survey()
    reconnect()
    check_answers(sites, spans_by_chronology)
    check_centuries(spans_by_chronology)
    reconnect()
    check_strays(sites[-1], spans_by_chronology)
    reconnect()
    check_partial_rivals(sites)
    check_filling_rivals(sites[0])
