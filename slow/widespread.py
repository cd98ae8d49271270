#!/usr/bin/env python3
"""Shows sightings whose candidates each live in a thousand regions. It takes over a minute.

    stet build && DATA=$(mktemp -d) PROGRAM=tmp/main PORT=8200 kit/bin/with-database slow/widespread.py
"""
import sys
from pathlib import Path

sys.path.insert(0, str(Path(__file__).resolve().parent.parent / "test"))
from service import call, full_survey, revision, running, species, timed

with running():
    regions = [call("/regions", {"name": f"Bay {n}"})["id"] for n in range(1000)]
    site = call("/sites", {"name": "Pinnacle", "region_id": regions[0]})["id"]
    names = [f"wide{n}" for n in range(80)]
    parents = [call("/species", species(name, regions[0], (0, 100)))["id"] for name in names]
    survey = call("/surveys", full_survey(site, names))["id"]

    # Twenty of these are as many as a request can hold.
    everywhere = [{"region_id": region, "min_depth_m": 0, "max_depth_m": 100} for region in regions]
    for name, parent in zip(names, parents):
        successors = [{"name": f"{name} {n}", "ranges": everywhere} for n in range(20)]
        call("/revisions", revision("split", [parent], successors))

    listed = timed("a site's list, whose species have 1,600,000 ranges", f"/sites/{site}/species")
    assert [len(line["candidates"]) for line in listed["undecided"]] == [20] * 80
    queue = timed("its reviews", f"/reviews?site_id={site}")["items"]
    for seen in queue + timed("its survey", f"/surveys/{survey}")["sightings"]:
        assert [candidate["fits"] for candidate in seen["candidates"]] == [True] * 20
