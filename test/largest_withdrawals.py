#!/usr/bin/env python3
"""Runs two real copies of the server on one database, and withdraws the largest revisions allowed.

The argument is how many full surveys of one species to log before its split is withdrawn.
"""
import sys
from concurrent.futures import ThreadPoolExecutor

from service import call, full_survey, revision, running, species, timed

SURVEYS = int(sys.argv[1]) if len(sys.argv) > 1 else 10
REASON = {"reason": "x" * 2000}


def withdraw(what, revised):
    return timed(f"withdraw {what}", f"/revisions/{revised['id']}/withdrawal", REASON)


def withdraw_a_common_species_split(region):
    site = call("/sites", {"name": "Wall", "region_id": region})["id"]
    ficta = call("/species", species("ficta", region, (0, 49.9)))["id"]
    for n in range(SURVEYS):
        call("/surveys", full_survey(site, ["ficta"]), copy=n % 2)

    successors = [species("alta", region, (0, 39.9)), species("ima", region, (30, 100))]
    split = timed(f"split {SURVEYS * 1000:,} sightings", "/revisions", revision("split", [ficta], successors))
    with ThreadPoolExecutor(4) as divers:
        racing = [divers.submit(call, "/surveys", full_survey(site, ["ima"]), copy=1, tries=20) for _ in range(4)]
        withdraw("that", split)
        for logged in racing:
            logged.result()

    # Half of what was logged as ima is too deep for ficta, whenever it arrived.
    listed = call(f"/sites/{site}/species")
    assert [(line["species"]["id"], line["colonies"]) for line in listed["firm"]] == [(ficta, 3000 * SURVEYS + 6000)]
    assert [(len(line["candidates"]), line["colonies"]) for line in listed["undecided"]] == [(1, 6000)]


def withdraw_a_split_into_100(region):
    site = call("/sites", {"name": "Lagoon", "region_id": region})["id"]
    parent = call("/species", species("parent", region, (0, 100)))["id"]
    call("/surveys", full_survey(site, ["parent"]))
    successors = [species(f"{n:0200}", region, *[(200, 300)] * 170) for n in range(100)]
    split = call("/revisions", revision("split", [parent], successors))
    assert withdraw("a split into 100", split) == {"firm": 1000, "undecided": 0}


def withdraw_a_lump_of_100(region):
    site = call("/sites", {"name": "Pinnacle", "region_id": region})["id"]

    # Each was added by a request of its own, so they have more ranges than any revision's successors.
    ids = [call("/species", species(f"part {n}", region, *[(200, 300)] * 1000))["id"] for n in range(100)]
    lump = call("/revisions", revision("lump", ids, [species("lata", region, (0, 100))]))
    for _ in range(2):
        call("/surveys", full_survey(site, ["lata"]))

    assert withdraw("a lump of 100, with 100,000 ranges", lump) == {"firm": 0, "undecided": 2000}
    timed("a survey that missed that", "/surveys", full_survey(site, ["lata"]))
    [line] = call(f"/sites/{site}/species")["undecided"]
    assert [candidate["id"] for candidate in line["candidates"]] == ids and line["colonies"] == 9000


def log_a_survey_that_missed_many_withdrawals(region, times):
    site = call("/sites", {"name": "Archive", "region_id": region})["id"]
    first = latest = call("/species", species("old 0", region, (0, 100)))["id"]
    renamings = []
    for n in range(1, times + 1):
        renamings.append(call("/revisions", revision("redescription", [latest], [species(f"old {n}", region, (0, 100))])))
        [latest] = renamings[-1]["successor_ids"]
    for renaming in reversed(renamings):
        call(f"/revisions/{renaming['id']}/withdrawal", REASON)

    late = timed(f"a survey that missed {times} withdrawals", "/surveys", full_survey(site, [f"old {times}"]))["id"]
    assert {(s["species"]["id"], s["version"]) for s in call(f"/surveys/{late}")["sightings"]} == {(first, times + 1)}
    timed("the revisions", "/revisions")


with running():
    north = call("/regions", {"name": "North"})["id"]
    log_a_survey_that_missed_many_withdrawals(north, 30)
    withdraw_a_common_species_split(north)
    withdraw_a_split_into_100(north)
    withdraw_a_lump_of_100(north)
