#!/usr/bin/env python3
"""Races surveys and revisions on two real copies, and checks that each is dated in its turn.

Postgres doesn't always give a lock to whoever has waited longest, though it does in a scene.
"""
from concurrent.futures import ThreadPoolExecutor
from datetime import datetime

from service import call, revision, running, species

DIVERS = 8
SURVEYS_EACH = 40
REVISIONS = 40


def made_at(record):
    return datetime.fromisoformat(record["made_at"].replace("Z", "+00:00"))


def log_surveys(site, copy):
    seen = {"name": "ficta", "depth_m": 5, "colonies": 1}
    for _ in range(SURVEYS_EACH):
        call("/surveys", {"site_id": site, "surveyed_on": "2020-01-01", "sightings": [seen]}, copy)


def redescribe(latest, region):
    """Returns how many surveys came before each revision."""
    counts = []
    for _ in range(REVISIONS):
        revised = call("/revisions", revision("redescription", [latest], [species("ficta", region, (0, 30))]))
        [latest] = revised["successor_ids"]
        counts.append(revised["reassigned"])
    return counts


with running():
    region = call("/regions", {"name": "North"})["id"]
    site = call("/sites", {"name": "Wall", "region_id": region})["id"]
    ficta = call("/species", species("ficta", region, (0, 30)))["id"]
    with ThreadPoolExecutor(DIVERS) as divers:
        racing = [divers.submit(log_surveys, site, n % 2) for n in range(DIVERS)]
        counts = redescribe(ficta, region)
        for logged in racing:
            logged.result()

    # A survey takes its sighting's id in its turn, so these are in the order that they were saved.
    histories = [call(f"/sightings/{n + 1}")["history"] for n in range(DIVERS * SURVEYS_EACH)]
    logged_at = [made_at(history[0]) for history in histories]
    revised_at = [made_at(listed) for listed in call("/revisions")["items"]]
    assert len(revised_at) == REVISIONS
    misdated = sum(
        any(other > at for other in logged_at[:count]) or any(other < at for other in logged_at[count:])
        for at, count in zip(revised_at, counts)
    )
    assert misdated == 0, f"{misdated} of {REVISIONS} revisions are dated out of their turn"
    for history in histories:
        assert history == sorted(history, key=made_at), history
