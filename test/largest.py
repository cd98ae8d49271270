#!/usr/bin/env python3
"""Runs two real copies of the server on one database, and sends the largest requests allowed.

The argument is how many full surveys of one species to log before it's split.
"""
import sys
from concurrent.futures import ThreadPoolExecutor

from service import call, full_survey, revision, running, species, timed

SURVEYS = int(sys.argv[1]) if len(sys.argv) > 1 else 20


def split_a_common_species(region):
    site = call("/sites", {"name": "Wall", "region_id": region})["id"]
    ficta = call("/species", species("ficta", region, (0, 100)))["id"]
    survey = full_survey(site, ["ficta"])
    for n in range(SURVEYS):
        call("/surveys", survey, copy=n % 2)

    successors = [species("alta", region, (0, 39.9)), species("ima", region, (30, 100))]
    with ThreadPoolExecutor(4) as divers:
        # A survey that has waited 30 s for a long split gets 503. The totals below show that it
        # then saved nothing.
        racing = [divers.submit(call, "/surveys", survey, copy=1, tries=20) for _ in range(8)]
        timed(f"split {SURVEYS * 1000:,} sightings", "/revisions", revision("split", [ficta], successors))
        for logged in racing:
            logged.result()

    surveys = SURVEYS + len(racing)
    listed = timed("the site's list", f"/sites/{site}/species")
    firm = {line["species"]["name"]: line["colonies"] for line in listed["firm"]}
    assert firm == {"alta": 900 * surveys, "ima": 1800 * surveys}, firm
    assert [line["colonies"] for line in listed["undecided"]] == [300 * surveys]
    assert len(timed("a page of reviews", f"/reviews?site_id={site}")["items"]) == 100


def revise_at_the_limits(region):
    site = call("/sites", {"name": "Lagoon", "region_id": region})["id"]
    name = "m" * 200
    parent = call("/species", species(name, region, *[(0, 100)] * 1000))["id"]
    survey = timed("a full survey", "/surveys", full_survey(site, [name]))["id"]

    # None of these fits, so every sighting has all 100 as candidates.
    successors = [species(f"{n:0200}", region, *[(200, 300)] * 170) for n in range(100)]
    split = timed("a split into 100", "/revisions", revision("split", [parent], successors))
    assert split["undecided"] == 1000
    shown = timed("the survey, with 100,000 candidates", f"/surveys/{survey}")
    assert all(len(seen["candidates"]) == 100 for seen in shown["sightings"])
    assert len(timed("the checklist", f"/regions/{region}/checklist")["species"]) == 102

    lump = revision("lump", split["successor_ids"], [species("lata", region, (0, 100))])
    assert timed("a lump of 100", "/revisions", lump)["reassigned"] == 1000
    late = timed("a late survey", "/surveys", full_survey(site, [name]))["id"]
    for shown in (call(f"/surveys/{survey}"), call(f"/surveys/{late}")):
        assert sum(seen["colonies"] for seen in shown["sightings"]) == shown["colonies"] == 3000
        assert {(s["written_name"], s["species"]["name"]) for s in shown["sightings"]} == {(name, "lata")}


def log_surveys_that_missed_many_revisions(region):
    site = call("/sites", {"name": "Archive", "region_id": region})["id"]

    def add_and_rename(name, times):
        latest = call("/species", species(name, region, (0, 100)))["id"]
        for n in range(1, times + 1):
            renaming = revision("redescription", [latest], [species(f"{name} {n}", region, (0, 100))])
            [latest] = call("/revisions", renaming)["successor_ids"]

    names = [f"old{n}" for n in range(1000)]
    for name in names:
        add_and_rename(name, 2)
    add_and_rename("oldest", 50)

    for written, times in [(names, 2), (["oldest"], 50)]:
        what = f"a survey that missed {len(written) * times} revisions"
        late = timed(what, "/surveys", full_survey(site, written))["id"]
        for seen in call(f"/surveys/{late}")["sightings"]:
            assert (seen["species"]["name"], seen["version"]) == (f"{seen['written_name']} {times}", times + 1)


with running():
    log_surveys_that_missed_many_revisions(call("/regions", {"name": "South"})["id"])
    north = call("/regions", {"name": "North"})["id"]
    split_a_common_species(north)
    revise_at_the_limits(north)
