#!/usr/bin/env python3
"""Runs two real copies of the server on one database, and corrects the costliest sightings.

The argument is how many sightings to correct before their revision is withdrawn.
"""
import sys
from concurrent.futures import ThreadPoolExecutor

from service import call, full_survey, revision, running, species, timed

CORRECTED = int(sys.argv[1]) if len(sys.argv) > 1 else 200
REASON = {"reason": "A slip"}


def log(site, name):
    return call(f"/surveys/{call('/surveys', full_survey(site, [name]))['id']}")["sightings"]


def correction(seen, depth):
    return f"/sightings/{seen['id']}/depth", {"depth_m": depth, "version": seen["version"], "note": "x" * 2000}


def correct(what, seen, depth):
    timed(f"correct a sighting {what}", *correction(call(f"/sightings/{seen['id']}"), depth))
    return call(f"/sightings/{seen['id']}")


def correct_after_many_revisions(region, times):
    site = call("/sites", {"name": "Archive", "region_id": region})["id"]
    latest = call("/species", species("old 0", region, (0, 100)))["id"]
    call("/surveys", {**full_survey(site, ["old 0"]), "sightings": [{"name": "old 0", "depth_m": 500, "colonies": 1}]})
    for n in range(1, times + 1):
        [latest] = call("/revisions", revision("redescription", [latest], [species(f"old {n}", region, (0, 100))]))["successor_ids"]

    [seen] = call(f"/reviews?site_id={site}")["items"]
    assert correct(f"that went through {times} revisions", seen, 50)["species"]["id"] == latest


def correct_after_a_split_into_100(region):
    site = call("/sites", {"name": "Lagoon", "region_id": region})["id"]
    parent = call("/species", species("parent", region, (0, 100)))["id"]
    seen = log(site, "parent")[0]
    successors = [species(f"{n:0200}", region, *[(200 + n, 200 + n)] * 170) for n in range(100)]
    ids = call("/revisions", revision("split", [parent], successors))["successor_ids"]
    assert correct("with 100 candidates", seen, 299)["species"]["id"] == ids[99]


def correct_after_a_withdrawn_lump_of_100(region):
    site = call("/sites", {"name": "Pinnacle", "region_id": region})["id"]
    ids = [call("/species", species(f"part {n}", region, *[(200 + n, 200 + n)] * 1000))["id"] for n in range(100)]
    lump = call("/revisions", revision("lump", ids, [species("lata", region, (0, 100))]))
    call(f"/revisions/{lump['id']}/withdrawal", REASON)
    assert correct("whose candidates have 100,000 ranges", log(site, "lata")[0], 299)["species"]["id"] == ids[99]


def withdraw_after_many_corrections(region):
    site = call("/sites", {"name": "Wall", "region_id": region})["id"]
    ficta = call("/species", species("ficta", region, (0, 100)))["id"]
    successors = [species("alta", region, (0, 99.9)), species("ima", region, (100, 11000))]
    ids = call("/revisions", revision("split", [ficta], successors))["successor_ids"]
    lump = call("/revisions", revision("lump", ids, [species("una", region, (0, 11000))]))
    logged = [seen for _ in range(CORRECTED // 1000 + 1) for seen in log(site, "ficta")]
    with ThreadPoolExecutor(4) as reviewers:
        list(reviewers.map(lambda n: call(*correction(logged[n], 100 + n % 10000), copy=n % 2), range(CORRECTED)))

    timed(f"withdraw a lump, after {CORRECTED:,} corrections", f"/revisions/{lump['id']}/withdrawal", REASON)
    firm = {line["species"]["name"]: line["sightings"] for line in call(f"/sites/{site}/species")["firm"]}
    assert firm == {"alta": len(logged) - CORRECTED, "ima": CORRECTED}, firm


with running():
    north = call("/regions", {"name": "North"})["id"]
    correct_after_many_revisions(north, 200)
    correct_after_a_split_into_100(north)
    correct_after_a_withdrawn_lump_of_100(north)
    withdraw_after_many_corrections(north)
